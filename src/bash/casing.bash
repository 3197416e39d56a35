# ---- Ignoring case, while readline's completion-ignore-case is on

# Whether the setting is on. Asking readline takes a subshell, so that's done once at most.
# Changes: settings, which is empty at first
_helpgen_ignores_case__TOOL() {
  [[ $settings ]] || settings=$(builtin bind -v 2> /dev/null)
  [[ $settings == *'completion-ignore-case on'* ]]
}

# Runs a command in which patterns match as they do for readline. It takes the user's locale to say
# which letters are the same.
# Reads: locale
# Changes: settings
_helpgen_with_casing__TOOL() {
  _helpgen_ignores_case__TOOL && local LC_ALL=$locale && shopt -s nocaseglob nocasematch
  "$@"
  shopt -u nocaseglob nocasematch
}

# Whether ignoring case could change what readline finds that the offers have in common. Other
# than for paths, it takes a capital or a character outside ASCII.
# Reads: offers, offered
# Changes: settings
_helpgen_case_matters__TOOL() {
  ((${#offers[@]} > 1)) || return
  [[ ${offered[are_paths]} || ${offers[*]} == *[A-Z$'\x80'-$'\xff']* ]] && _helpgen_ignores_case__TOOL
}

# Whether inserting $1, which all of `ends` begin with in some case, would lose some of the offers.
# Reads: offers, offered, ends, locale
# Changes: settings
_helpgen_case_misleads__TOOL() {
  local spellings spelling
  _helpgen_with_casing__TOOL _helpgen_spellings__TOOL "$1"
  if [[ ${offered[are_paths]} ]]; then
    # Some may be spelled otherwise in the part of the word that stays, or be folders like a/ and A/.
    ((${#ends[@]} < ${#offers[@]})) || [[ $1 == */ && $1 == "${ends[0]}" ]] && return

    # A path may be respelled later. But readline loses its place if a letter has more bytes in one
    # case than in the other, so compare just where the characters begin.
    spellings=("${spellings[@]//[!$'\x80'-$'\xbf']/.}")
    spellings=("${spellings[@]//[!.]/+}")
  fi
  for spelling in "${spellings[@]}"; do [[ $spelling == "${spellings[0]}" ]] || return 0; done
  return 1
}

# Finds how each of `ends` spells $1, which they all begin with in some case.
# Reads: ends
# Sets: spellings
_helpgen_spellings__TOOL() {
  local end size=${#1}
  spellings=()
  for end in "${ends[@]}"; do spellings+=("${end:0:size}"); done
}
