#
# Text from the line or the description is only compared and printed. It must never reach eval,
# compgen, arithmetic or a subscript, since each of those can run what it's given.

# Readline will replace $2, which is only the end of the word if that has a =, a : or an open quote.
_helpgen_complete_TOOL() {
  # The subshell keeps our settings out of the user's shell. Its last line isn't a reply, but says
  # whether the word may go on, as a folder's name does.
  mapfile -t COMPREPLY <<< "$(_helpgen_replies__TOOL "${COMP_LINE:0:COMP_POINT}" "${2-}")"
  [[ ${COMPREPLY[-1]} != unfinished ]] || compopt -o nospace
  unset 'COMPREPLY[-1]'
}

_helpgen_replies__TOOL() {
  local locale=${LC_ALL-} # Text is read as bytes, but it takes the user's locale to ignore its case.
  local IFS=' ' LC_ALL=C words=() offers=() ignores_case=
  local -A last=() fit=() offered=()
  unset GLOBIGNORE
  set -f +eu
  shopt -s dotglob nullglob
  shopt -u failglob nocaseglob nocasematch
  ((BASH_VERSINFO[0] * 100 + BASH_VERSINFO[1] < 502)) || shopt -u globskipdots
  [[ $(builtin bind -v 2> /dev/null) == *'completion-ignore-case on'* ]] && ignores_case=yes

  _helpgen_split__TOOL "$1" words last || return
  ((${#words[@]} > 0)) && [[ ${last[written]} == *"$2" ]] || return
  if [[ ${last[is_target]} ]]; then
    fit[value]=file fit[may_be_dashed]=yes
  else
    _helpgen_suggest__TOOL "${last[text]}" "${words[@]:1}"
  fi
  _helpgen_offer__TOOL

  # A second Tab only lists the words. But readline may insert a lone one even then.
  if [[ $COMP_TYPE == 63 ]] && ((${#offers[@]} > 1)); then
    _helpgen_list__TOOL
  else
    _helpgen_insertions__TOOL "${last[written]%"$2"}"
  fi
  if [[ ${offered[has_folder]} ]]; then echo unfinished; else echo finished; fi
}
