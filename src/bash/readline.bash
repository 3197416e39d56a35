# ---- Answering readline

# Prints the offers for the user to read.
_helpgen_list__TOOL() {
  local names=("${offers[@]#"${offered[lead]}"}")
  printf '%s\n' "${names[@]//$'\n'/?}"
}

# Prints, for each offer, the text that finishes it after $1, the part of the word that stays.
_helpgen_insertions__TOOL() {
  local offer ends=() starts common words=()
  local -A kept=()
  _helpgen_split__TOOL "$1" words kept || return
  local quote=${kept[quote]}
  [[ ! ${kept[is_expanded]} && $1 != '#'* && $quote != \$\' ]] || return
  [[ ! ${offered[are_in_home]} ]] && _helpgen_expands__TOOL "${kept[mask]}" && return
  for offer in "${offers[@]}"; do
    [[ $offer == "${kept[text]}"* ]] && ends+=("${offer:${#kept[text]}}")
  done
  _helpgen_escape__TOOL "$quote"
  [[ ${offered[are_in_home]} && ! $1 ]] && ends=("${ends[@]/#'\~/'/'~/'}")

  # After text such as ~: bash is still reading a user's name, and gives up on it at a quote.
  [[ ! ${offered[are_in_home]} ]] && _helpgen_expands__TOOL "${kept[mask]}/" && ends=("${ends[@]/#/'""'}")

  # At a Tab, readline inserts what all the replies begin with. An empty one makes it insert nothing.
  _helpgen_share__TOOL
  if [[ $ignores_case && $COMP_TYPE =~ ^(9|33|64)$ ]] && _helpgen_misleads__TOOL; then
    _helpgen_list__TOOL
    echo
    return
  fi
  ((${#ends[@]} > 0)) || return

  # If it would stop halfway through an escape, an empty pair of quotes makes a reply differ sooner.
  if [[ $quote != \' && ${common//'\\'} == *\\ ]]; then
    ends[0]=${common%?}'""'${ends[0]:${#common}-1}
  fi

  # Readline takes a quote at either end of a reply for the opening or the closing one.
  if [[ $quote ]]; then
    ends=("${ends[@]/#"$quote"/"$quote$quote"}")
    [[ ${ends[*]} ]] || ends=("$quote") # Or it wouldn't close a quote that has nothing after it.
    ends=("${ends[@]/%"$quote"/"$quote$quote"}")
  fi
  printf '%s\n' "${ends[@]}"
}

# Sets `common` to what readline finds that all of `ends` begin with. If it ignores case, `starts` is
# how each of them spells that.
_helpgen_share__TOOL() {
  local end
  [[ $ignores_case ]] && local LC_ALL=$locale && shopt -s nocasematch
  common=${ends[0]} starts=()
  for end in "${ends[@]}"; do
    while [[ $end != "$common"* ]]; do common=${common%?}; done
  done
  [[ $ignores_case ]] && for end in "${ends[@]}"; do starts+=("${end:0:${#common}}"); done
  shopt -u nocasematch
}

# Whether inserting `common`, which was found by ignoring case, would lose some of several offers.
_helpgen_misleads__TOOL() {
  local start
  ((${#offers[@]} > 1)) || return
  if [[ ${offered[are_paths]} ]]; then
    # Some may be spelled otherwise in the part of the word that stays, or be folders like a/ and A/.
    ((${#ends[@]} < ${#offers[@]})) || [[ $common == */ && $common == "${ends[0]}" ]] && return

    # A path may be respelled later. But readline loses its place if a letter has more bytes in one
    # case than in the other, so compare just where the characters begin.
    starts=("${starts[@]//[!$'\x80'-$'\xbf']/.}")
    starts=("${starts[@]//[!.]/+}")
  fi
  for start in "${starts[@]}"; do [[ $start == "${starts[0]}" ]] || return 0; done
  return 1
}

# Whether bash may replace a ~ in any word that begins with $1, which is a word's `mask`. It
# does at the start of a word, and after the first = or any : of one that looks like an assignment.
_helpgen_expands__TOOL() {
  local user=$'~[-+.@_[:alnum:]\x80-\xff]*' pattern
  if [[ $1 =~ ^[A-Za-z_][A-Za-z0-9_]*\+?= ]]; then
    pattern="(^[^=]*=|:)(~[^/:']*=)?$user(=~[^/:']*)?[/:]"
  else
    pattern="^$user((:|=~)[^/']*)?/"
  fi
  [[ $1 =~ $pattern ]]
}

# Escapes each of `ends`, for a place where the quote $1 is open.
_helpgen_escape__TOOL() {
  local quote=$1 all=${ends[*]} specials char escaped
  case $quote in
    \') specials=$'\'\n' ;;
    \") specials=$'\\"$`!\n' ;;
    *) specials=$'\\\'"$`! \t#&()*;<>?[]^{|}~\n' ;;
  esac
  while [[ $specials ]]; do
    char=${specials:0:1} specials=${specials:1}
    [[ $all == *"$char"* ]] || continue
    case $char in
      $'\n') escaped=$quote\$\'\\n\'$quote ;;
      [\'!]) escaped=$quote\\$char$quote ;;
      *) escaped=\\$char ;;
    esac
    ends=("${ends[@]//"$char"/"$escaped"}")
  done
}
