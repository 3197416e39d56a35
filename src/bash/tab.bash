#
# Text from the line or the description is only compared and printed. It must never reach eval,
# compgen, arithmetic or a subscript, since each of those can run what it's given.
#
# A subshell for each answer would be too slow, so a function answers in its caller's variables. Its
# comment lists all that it reads, changes or sets that way, including through the functions that it
# calls. A record is an associative array, and a flag is either yes or empty.

# Readline will replace $2, which is only the end of the word if that has a =, a : or an open quote.
_helpgen_complete_TOOL() {
  # The subshell keeps our settings out of the user's shell. Its last line isn't a reply, but says
  # whether the word may go on, as a folder's name does.
  mapfile -t COMPREPLY <<< "$(_helpgen_replies__TOOL "${COMP_LINE:0:COMP_POINT}" "${2-}")"
  [[ ${COMPREPLY[-1]} != unfinished ]] || compopt -o nospace
  unset 'COMPREPLY[-1]'
}

# Prints the replies for the line $1, of which readline will replace the end, $2.
_helpgen_replies__TOOL() {
  unset GLOBIGNORE
  set -f +eu
  shopt -s dotglob nullglob
  shopt -u failglob localvar_inherit nocaseglob nocasematch
  ((BASH_VERSINFO[0] * 100 + BASH_VERSINFO[1] < 502)) || shopt -u globskipdots

  local locale=${LC_ALL-} # That's the user's. Ours reads text as bytes.
  local IFS=' ' LC_ALL=C settings= words=() offers=()
  local -A last=() fit=() offered=()
  _helpgen_split__TOOL "$1" words last || return
  ((${#words[@]} > 0)) && [[ ${last[written]} == *"$2" ]] || return
  if [[ ${last[is_target]} ]]; then
    fit[value]=file fit[may_be_dashed]=yes
  else
    _helpgen_suggest__TOOL "${last[text]}" "${words[@]:1}"
  fi
  _helpgen_offer__TOOL
  _helpgen_answer__TOOL "$COMP_TYPE" "${last[written]%"$2"}"
  if [[ ${offered[has_folder]} ]]; then echo unfinished; else echo finished; fi
}
