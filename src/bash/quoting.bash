# ---- Quoting the offers, so that the tool receives them exactly

# Works out what to type after $1, the part of the word that stays, to finish each offer. Fails if the
# shell may change that part, whatever follows it.
# Reads: offers, offered
# Sets: ends, and quote, the one that's open where they go
_helpgen_ends__TOOL() {
  local no_words=() offer start
  local -A kept=()
  _helpgen_split__TOOL "$1" no_words kept || return
  [[ ! ${kept[is_expanded]} && $1 != '#'* && ${kept[quote]} != \$\' ]] || return
  [[ ! ${offered[are_in_home]} ]] && _helpgen_expands__TOOL "${kept[mask]}" && return 1

  start=${kept[text]} quote=${kept[quote]} ends=()
  if [[ $start ]]; then
    for offer in "${offers[@]}"; do
      [[ $offer == "$start"* ]] && ends+=("${offer:${#start}}")
    done
  else
    ends=("${offers[@]}") # This is much quicker in a huge folder.
  fi
  _helpgen_escape__TOOL "$quote"

  if [[ ${offered[are_in_home]} ]]; then
    # This is the one ~ that the shell should replace.
    [[ $1 ]] || ends=("${ends[@]/#'\~/'/'~/'}")
  elif _helpgen_expands__TOOL "${kept[mask]}/"; then
    # After text such as ~: bash is still reading a user's name, and gives up on it at a quote.
    ends=("${ends[@]/#/'""'}")
  fi
  return 0
}

# Whether bash may replace a ~ in any word that begins with $1, which is a word's `mask`. It
# does at the start of a word, and after the first = or any : of one that looks like an assignment.
_helpgen_expands__TOOL() {
  local user=$'~[-+.@_[:alnum:]\x80-\xff]*' pattern
  if [[ $1 =~ ^[A-Za-z_][A-Za-z0-9_]*\+?= ]]; then
    pattern="(^[^=]*=|:)(~[^/:']*=)?$user(=~[^/:']*)?[/:]"
  else
    pattern="^$user((:|=~)[^/']*)?/"
  fi
  [[ $1 =~ $pattern ]]
}

# Escapes each of `ends`, for a place where the quote $1 is open.
# Changes: ends
_helpgen_escape__TOOL() {
  local quote=$1 all=${ends[*]} specials char escaped
  case $quote in
    \') specials=$'\'\n' ;;
    \") specials=$'\\"$`!\n' ;;
    *) specials=$'\\\'"$`! \t#&()*;<>?[]^{|}~\n' ;;
  esac
  while [[ $specials ]]; do
    char=${specials:0:1} specials=${specials:1}
    [[ $all == *"$char"* ]] || continue
    case $char in
      $'\n') escaped=$quote\$\'\\n\'$quote ;;
      [\'!]) escaped=$quote\\$char$quote ;;
      *) escaped=\\$char ;;
    esac
    ends=("${ends[@]//"$char"/"$escaped"}")
  done
}
