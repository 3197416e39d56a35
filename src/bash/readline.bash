# ---- Answering readline

# Prints the replies for the COMP_TYPE $1. $2 is the part of the word that readline won't replace.
# Reads: offers, offered, locale
# Changes: settings
_helpgen_answer__TOOL() {
  local purpose ends quote common
  _helpgen_purpose__TOOL "$1"

  # Readline may insert a lone word even when it was only asked for a list.
  if [[ $purpose == list ]] && ((${#offers[@]} > 1)); then
    _helpgen_list__TOOL
    return
  fi

  _helpgen_ends__TOOL "$2" || return
  if _helpgen_case_matters__TOOL; then
    _helpgen_with_casing__TOOL _helpgen_common_start__TOOL
    if [[ $purpose == insert_common ]] && _helpgen_case_misleads__TOOL "$common"; then
      _helpgen_list__TOOL
      echo # With an empty reply, they have nothing in common for readline to insert.
      return
    fi
  else
    _helpgen_common_start__TOOL
  fi

  ((${#ends[@]} > 0)) || return
  _helpgen_keep_escape_whole__TOOL "$quote" "$common"
  _helpgen_double_outer_quotes__TOOL "$quote"
  printf '%s\n' "${ends[@]}"
}

# Says what readline does with the replies, for the COMP_TYPE $1.
# Sets: purpose
_helpgen_purpose__TOOL() {
  local tab=9 show_all_if_ambiguous=33 second_tab=63 show_all_if_unmodified=64
  case $1 in
    "$tab" | "$show_all_if_ambiguous" | "$show_all_if_unmodified") purpose=insert_common ;;
    "$second_tab") purpose=list ;;
    *) purpose=insert_whole ;; # As menu-complete does.
  esac
}

# Prints the offers for the user to read.
# Reads: offers, offered
_helpgen_list__TOOL() {
  local lead=${offered[lead]}
  local names=("${offers[@]#"$lead"}")
  printf '%s\n' "${names[@]//$'\n'/?}"
}

# Finds what all of `ends` begin with.
# Reads: ends
# Sets: common
_helpgen_common_start__TOOL() {
  local end
  common=${ends[0]}
  for end in "${ends[@]}"; do
    while [[ $end != "$common"* ]]; do common=${common%?}; done
  done
}

# Readline inserts $2, which the replies have in common, where the quote $1 is open. If that stops
# halfway through an escape, an empty pair of quotes makes a reply differ sooner.
# Changes: ends
_helpgen_keep_escape_whole__TOOL() {
  if [[ $1 != \' && ${2//'\\'} == *\\ ]]; then
    ends[0]=${2%?}'""'${ends[0]:${#2}-1}
  fi
}

# Where the quote $1 is open, readline takes one at either end of a reply for the opening or the
# closing one.
# Changes: ends
_helpgen_double_outer_quotes__TOOL() {
  [[ $1 ]] || return
  ends=("${ends[@]/#"$1"/"$1$1"}")
  [[ ${ends[*]} ]] || ends=("$1") # Or it wouldn't close a quote that has nothing after it.
  ends=("${ends[@]/%"$1"/"$1$1"}")
}
