# ---- Reading the shell's line

# Reads $1 as the shell would, but expands nothing. Sets `words` to the finished words, and `word` to
# the last one. `written` is how that was typed, and `bare` is the same with a ' for each piece that
# isn't plain, unquoted text. `quote` is the quote that's still open, and `is_expanded` says if the
# shell may change the word, other than at a ~. Redirections are left out of `words`, and `is_target`
# says if the last word belongs to one. Fails inside a comment or a substitution.
_helpgen_split__TOOL() {
  local rest=$1 piece mask
  local redirection='^(<<[<-]?|<[>&]?|>[>|&]?|&>>?)' descriptor='^([0-9]+|\{[A-Za-z0-9_]+})$'
  words=() word= written= bare= quote= is_expanded= is_target=
  while [[ $rest ]]; do
    piece=${rest:0:1} mask=\'
    case $quote:$rest in
      :[$' \t\n']*)
        _helpgen_end_word__TOOL || return 1
        rest=${rest:1}
        continue ;;
      :\\$'\n'*) [[ $written ]] && written+=${rest:0:2}; rest=${rest:2}; continue ;;
      :[\'\"]*) quote=$piece ;;
      :\$\'*) piece=${rest:0:2} quote=\$\' ;;
      :\$\"*) piece=${rest:0:2} quote=\" ;;
      \':\'* | \":\"* | \$\':\'*) quote= ;;
      \':*) piece=${rest%%\'*}; word+=$piece ;;
      \$\':*)
        [[ $rest =~ ^([^\'\\]|\\.)+ ]] || return 1
        piece=$BASH_REMATCH; word+=${piece@E} ;;
      :\\* | \":\\ | \":\\[$'$`"\\\n']*) piece=${rest:0:2}; [[ $piece == ?$'\n' ]] || word+=${piece:1} ;;
      :\$[\(\{]* | \":\$[\(\{]* | :\`* | \":\`* | :[\<\>]\(*)
        _helpgen_substitution__TOOL "$rest" || return 1
        word+=$piece is_expanded=yes ;;
      :[\<\>]* | :\&\>*)
        [[ $piece != '&' && $written =~ $descriptor ]] && written=
        _helpgen_end_word__TOOL && [[ $rest =~ $redirection ]] || return 1
        rest=${rest:${#BASH_REMATCH}} is_target=yes
        continue ;;
      *)
        piece=${rest:1}; piece=${rest:0:1}${piece%%[$' \t\n\'"\\$`<>&']*}
        word+=$piece
        [[ $quote ]] || mask=$piece
        [[ $piece == *[\$!]* || (! $quote && $piece == *[]*?}]*) ]] && is_expanded=yes ;;
    esac
    written+=$piece bare+=$mask rest=${rest:${#piece}}
  done
  return 0
}

_helpgen_end_word__TOOL() {
  [[ $written == '#'* ]] && return 1
  if [[ $written ]]; then
    [[ $is_target ]] || words+=("$word")
    is_target=
  fi
  word= written= bare= is_expanded=
}

# Sets `piece` to the $(...), ${...}, <(...) or `...` that $1 begins with. Fails if it isn't closed.
_helpgen_substitution__TOOL() {
  local at char closers=
  for ((at = 0; at < ${#1}; at++)); do
    char=${1:at:1}
    case ${closers:0:1}:$char in
      "$char:$char")
        closers=${closers:1}
        [[ $closers ]] || { piece=${1:0:at+1}; return 0; } ;;
      \':?) ;;
      *:\\) ((at++)) ;;
      \":?) ;;
      *:[\'\"\`]) closers=$char$closers ;;
      *:\() closers=")$closers" ;;
      *:\{) closers="}$closers" ;;
    esac
  done
  return 1
}
