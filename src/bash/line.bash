# ---- Reading the shell's line

# Reads the line $1 as the shell would, but expands nothing. Fails inside a comment or a substitution.
# Adds the finished words, apart from redirections, to the array that $2 names, and describes the
# last word in the record that $3 names:
#   text         the word without its quotes
#   written      how it was typed
#   mask         the same, with a ' for each piece that isn't plain, unquoted text
#   quote        the quote that's still open
#   is_expanded  whether the shell may change it, other than at a ~
#   is_target    whether it belongs to a redirection
_helpgen_split__TOOL() {
  local -n finished=$2 record=$3
  local rest=$1 piece piece_mask text= written= mask= quote= is_expanded= is_target=
  local redirection='^(<<[<-]?|<[>&]?|>[>|&]?|&>>?)' descriptor='^([0-9]+|\{[A-Za-z0-9_]+})$'
  while [[ $rest ]]; do
    piece=${rest:0:1} piece_mask=\'
    case $quote:$rest in
      :[$' \t\n']*)
        _helpgen_end_word__TOOL || return 1
        rest=${rest:1}
        continue ;;
      :\\$'\n'*) [[ $written ]] && written+=${rest:0:2}; rest=${rest:2}; continue ;;
      :[\'\"]*) quote=$piece ;;
      :\$\'*) piece=${rest:0:2} quote=\$\' ;;
      :\$\"*) piece=${rest:0:2} quote=\" ;;
      \':\'* | \":\"* | \$\':\'*) quote= ;;
      \':*) piece=${rest%%\'*}; text+=$piece ;;
      \$\':*)
        [[ $rest =~ ^([^\'\\]|\\.)+ ]] || return 1
        piece=$BASH_REMATCH; text+=${piece@E} ;;
      :\\* | \":\\ | \":\\[$'$`"\\\n']*) piece=${rest:0:2}; [[ $piece == ?$'\n' ]] || text+=${piece:1} ;;
      :\$[\(\{]* | \":\$[\(\{]* | :\`* | \":\`* | :[\<\>]\(*)
        _helpgen_substitution__TOOL "$rest" || return 1
        text+=$piece is_expanded=yes ;;
      :[\<\>]* | :\&\>*)
        [[ $piece != '&' && $written =~ $descriptor ]] && written=
        _helpgen_end_word__TOOL && [[ $rest =~ $redirection ]] || return 1
        rest=${rest:${#BASH_REMATCH}} is_target=yes
        continue ;;
      *)
        piece=${rest:1}; piece=${rest:0:1}${piece%%[$' \t\n\'"\\$`<>&']*}
        text+=$piece
        [[ $quote ]] || piece_mask=$piece
        [[ $piece == *[\$!]* || (! $quote && $piece == *[]*?}]*) ]] && is_expanded=yes ;;
    esac
    written+=$piece mask+=$piece_mask rest=${rest:${#piece}}
  done
  record[text]=$text record[written]=$written record[mask]=$mask record[quote]=$quote
  record[is_expanded]=$is_expanded record[is_target]=$is_target
}

# Keeps the word that's been read, and starts the next. Fails if the word began a comment.
# Changes: finished, text, written, mask, is_expanded, is_target
_helpgen_end_word__TOOL() {
  [[ $written == '#'* ]] && return 1
  if [[ $written ]]; then
    [[ $is_target ]] || finished+=("$text")
    is_target=
  fi
  text= written= mask= is_expanded=
}

# Finds the $(...), ${...}, <(...) or `...` that $1 begins with. Fails if it isn't closed.
# Sets: piece
_helpgen_substitution__TOOL() {
  local at char closers=
  for ((at = 0; at < ${#1}; at++)); do
    char=${1:at:1}
    case ${closers:0:1}:$char in
      "$char:$char")
        closers=${closers:1}
        [[ $closers ]] || { piece=${1:0:at+1}; return 0; } ;;
      \':?) ;;
      *:\\) ((at++)) ;;
      \":?) ;;
      *:[\'\"\`]) closers=$char$closers ;;
      *:\() closers=")$closers" ;;
      *:\{) closers="}$closers" ;;
    esac
  done
  return 1
}
