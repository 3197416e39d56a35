#
# Text from the line or the description is only compared and printed. It must never reach eval,
# compgen, arithmetic or a subscript, since each of those can run what it's given.

# Readline will replace $2, which is only the end of the word if that has a =, a : or an open quote.
_helpgen_complete_TOOL() {
  # The subshell keeps our settings out of the user's shell. Its last line isn't a reply, but says
  # whether the word may go on, as a folder's name does.
  mapfile -t COMPREPLY <<< "$(_helpgen_replies__TOOL "${COMP_LINE:0:COMP_POINT}" "${2-}")"
  [[ ${COMPREPLY[-1]} != unfinished ]] || compopt -o nospace
  unset 'COMPREPLY[-1]'
}

_helpgen_replies__TOOL() {
  local locale=${LC_ALL-} # Text is read as bytes, but it takes the user's locale to ignore its case.
  local IFS=' ' LC_ALL=C words=() offers=() lead= home= are_paths= ignores_case= ending=finished
  local word written bare quote is_expanded is_target
  unset GLOBIGNORE
  set -f +eu
  shopt -s dotglob nullglob
  shopt -u failglob nocaseglob nocasematch
  ((BASH_VERSINFO[0] * 100 + BASH_VERSINFO[1] < 502)) || shopt -u globskipdots
  [[ $(builtin bind -v 2> /dev/null) == *'completion-ignore-case on'* ]] && ignores_case=yes

  _helpgen_split__TOOL "$1" && ((${#words[@]} > 0)) && [[ $written == *"$2" ]] || return
  if [[ $is_target ]]; then
    _helpgen_offer__TOOL file "$word" dashed
  else
    _helpgen_suggest__TOOL "$word" "${words[@]:1}"
  fi

  # A second Tab only lists the words. But readline may insert a lone one even then.
  if [[ $COMP_TYPE == 63 ]] && ((${#offers[@]} > 1)); then
    _helpgen_list__TOOL
  else
    _helpgen_insertions__TOOL "${written%"$2"}"
  fi
  echo "$ending"
}

# Prints the offers for the user to read.
_helpgen_list__TOOL() {
  local names=("${offers[@]#"$lead"}")
  printf '%s\n' "${names[@]//$'\n'/?}"
}

# Reads $1 as the shell would, but expands nothing. Sets `words` to the finished words, and `word` to
# the last one. `written` is how that was typed, and `bare` is the same with a ' for each piece that
# isn't plain, unquoted text. `quote` is the quote that's still open, and `is_expanded` says if the
# shell may change the word, other than at a ~. Redirections are left out of `words`, and `is_target`
# says if the last word belongs to one. Fails inside a comment or a substitution.
_helpgen_split__TOOL() {
  local rest=$1 piece mask
  local redirection='^(<<[<-]?|<[>&]?|>[>|&]?|&>>?)' descriptor='^([0-9]+|\{[A-Za-z0-9_]+})$'
  words=() word= written= bare= quote= is_expanded= is_target=
  while [[ $rest ]]; do
    piece=${rest:0:1} mask=\'
    case $quote:$rest in
      :[$' \t\n']*)
        _helpgen_end_word__TOOL || return 1
        rest=${rest:1}
        continue ;;
      :\\$'\n'*) [[ $written ]] && written+=${rest:0:2}; rest=${rest:2}; continue ;;
      :[\'\"]*) quote=$piece ;;
      :\$\'*) piece=${rest:0:2} quote=\$\' ;;
      :\$\"*) piece=${rest:0:2} quote=\" ;;
      \':\'* | \":\"* | \$\':\'*) quote= ;;
      \':*) piece=${rest%%\'*}; word+=$piece ;;
      \$\':*)
        [[ $rest =~ ^([^\'\\]|\\.)+ ]] || return 1
        piece=$BASH_REMATCH; word+=${piece@E} ;;
      :\\* | \":\\ | \":\\[$'$`"\\\n']*) piece=${rest:0:2}; [[ $piece == ?$'\n' ]] || word+=${piece:1} ;;
      :\$[\(\{]* | \":\$[\(\{]* | :\`* | \":\`* | :[\<\>]\(*)
        _helpgen_substitution__TOOL "$rest" || return 1
        word+=$piece is_expanded=yes ;;
      :[\<\>]* | :\&\>*)
        [[ $piece != '&' && $written =~ $descriptor ]] && written=
        _helpgen_end_word__TOOL && [[ $rest =~ $redirection ]] || return 1
        rest=${rest:${#BASH_REMATCH}} is_target=yes
        continue ;;
      *)
        piece=${rest:1}; piece=${rest:0:1}${piece%%[$' \t\n\'"\\$`<>&']*}
        word+=$piece
        [[ $quote ]] || mask=$piece
        [[ $piece == *[\$!]* || (! $quote && $piece == *[]*?}]*) ]] && is_expanded=yes ;;
    esac
    written+=$piece bare+=$mask rest=${rest:${#piece}}
  done
  return 0
}

_helpgen_end_word__TOOL() {
  [[ $written == '#'* ]] && return 1
  if [[ $written ]]; then
    [[ $is_target ]] || words+=("$word")
    is_target=
  fi
  word= written= bare= is_expanded=
}

# Sets `piece` to the $(...), ${...}, <(...) or `...` that $1 begins with. Fails if it isn't closed.
_helpgen_substitution__TOOL() {
  local at char closers=
  for ((at = 0; at < ${#1}; at++)); do
    char=${1:at:1}
    case ${closers:0:1}:$char in
      "$char:$char")
        closers=${closers:1}
        [[ $closers ]] || { piece=${1:0:at+1}; return 0; } ;;
      \':?) ;;
      *:\\) ((at++)) ;;
      \":?) ;;
      *:[\'\"\`]) closers=$char$closers ;;
      *:\() closers=")$closers" ;;
      *:\{) closers="}$closers" ;;
    esac
  done
  return 1
}

# Adds to `offers` what `helpgen suggest` would. $1 is the unfinished word, and the earlier ones follow.
_helpgen_suggest__TOOL() {
  local typed=$1 at name ruled_out=() possible=() operand_count=0
  local awaiting= are_options_over= unmet left value
  local -A known=()
  shift

  # The facts about a command. An option is a position in the arrays from `letters` to `rivals`. A
  # value or an argument is its kind, and then any choices.
  local depth subcommands letters longs old_names values traits rivals demands arguments last_repeats
  _helpgen_load__TOOL "${*// /?} "
  shift "$depth"

  unmet=${demands[*]}
  _helpgen_read__TOOL "$@" && _helpgen_search__TOOL "$unmet" forced || return
  if [[ $are_options_over ]]; then
    [[ ! $unmet ]] && _helpgen_argument__TOOL && _helpgen_offer__TOOL "$value" "$typed" dashed
  elif [[ $awaiting ]]; then
    [[ ${traits[awaiting]} != *hidden* ]] && _helpgen_offer__TOOL "${values[awaiting]}" "$typed"
  elif [[ $typed == --*=* ]]; then
    lead=${typed%%=*}=
    _helpgen_find__TOOL "${typed%%=*}" && _helpgen_addable__TOOL "$at" &&
      _helpgen_offer__TOOL "${values[at]}" "${typed#*=}" dashed
  elif [[ $typed != -* && $# == 0 && ${subcommands[*]} ]]; then
    _helpgen_offer__TOOL "choice ${subcommands[*]}" "$typed"
  elif [[ $typed != -* ]] && _helpgen_argument__TOOL; then
    _helpgen_offer__TOOL "$value" "$typed"
  else
    for at in "${!longs[@]}"; do
      name=${longs[at]:-${letters[at]}}
      [[ $name == "$typed"* && ${traits[at]} != *attached* ]] && _helpgen_addable__TOOL "$at" &&
        offers+=("$name")
    done
  fi
}

# Offers the words for the value $1 that begin with $2, each after `lead`. They may only look like
# options if $3 is given.
_helpgen_offer__TOOL() {
  local choice
  case $1 in
    choice*)
      for choice in ${1#choice}; do
        [[ $choice == "$2"* && ($3 || $choice != -?*) ]] && offers+=("$lead$choice")
      done ;;
    file | folder) _helpgen_offer_paths__TOOL "$@" ;;
  esac
}

# Does that for a file or a folder. Sets `home` to what the shell will make of a leading ~/, if any.
_helpgen_offer_paths__TOOL() {
  local name=${2##*/} folder place paths path
  folder=${2:0:${#2}-${#name}} place=$folder
  [[ $written == '~/'* ]] && home=~/ place=$home${folder:2}
  _helpgen_glob__TOOL "$place$name"

  lead+=$folder are_paths=yes
  for path in "${paths[@]}"; do
    name=${path##*/}
    if [[ -d $path ]]; then
      name+=/ ending=unfinished
    elif [[ $1 == folder ]]; then
      continue
    fi
    if [[ ! $3 && $folder$name == -* ]]; then offers+=("./$lead$name"); else offers+=("$lead$name"); fi
  done
}

# Sets `paths` to those that begin with $1. Only in its last part can case be ignored.
_helpgen_glob__TOOL() {
  [[ $ignores_case ]] && local LC_ALL=$locale && shopt -s nocaseglob
  set +f
  paths=("$1"*)
  set -f
}

# Reads the words after the command's name, and fails at a mistake.
_helpgen_read__TOOL() {
  local word
  for word; do
    if [[ $awaiting ]]; then
      [[ $word != -?* ]] && _helpgen_attach__TOOL "$word" || return
    elif [[ $are_options_over || $word != -?* ]]; then
      _helpgen_argument__TOOL && _helpgen_allows__TOOL "$value" "$word" || return
      ((++operand_count))
    elif [[ $word == -- ]]; then
      are_options_over=yes
    elif [[ $word == --* ]]; then
      _helpgen_give__TOOL "${word%%=*}" || return
      [[ $word != *=* ]] || _helpgen_attach__TOOL "${word#*=}" || return
    else
      while [[ $word != - && ! $awaiting ]]; do
        _helpgen_give__TOOL "${word:0:2}" || return
        word=-${word:2}
      done
      [[ $word == - ]] || _helpgen_attach__TOOL "${word:1}" || return
    fi
  done
}

# Records that the option named $1 was typed, or fails if it can't be.
_helpgen_give__TOOL() {
  local rival
  _helpgen_find__TOOL "$1" && [[ ! ${ruled_out[at]} ]] || return
  [[ ${traits[at]} == *repeatable* ]] || ruled_out[at]=yes
  for rival in ${rivals[at]}; do ruled_out[rival]=yes; done
  _helpgen_narrow__TOOL "$unmet" "$at"
  unmet=$left awaiting=${values[at]:+$at}
}

# Gives $1 to the option that awaits a value. Fails if there's none, or if it's a wrong choice.
_helpgen_attach__TOOL() {
  [[ $awaiting ]] && _helpgen_allows__TOOL "${values[awaiting]}" "$1" && awaiting=
}

# Whether the value $1 may be the word $2.
_helpgen_allows__TOOL() {
  [[ $1 != choice* || ($2 != *' '* && "${1#choice} " == *" $2 "*) ]]
}

# Sets `at` to the option that $1 names or abbreviates, or fails.
_helpgen_find__TOOL() {
  local name found=()
  for at in "${!longs[@]}"; do
    for name in ${letters[at]} ${longs[at]} ${old_names[at]}; do
      [[ $name == "$1"* ]] || continue
      [[ $name == "$1" ]] && return
      [[ $1 == --?* ]] && found[at]=yes
    done
  done
  ((${#found[@]} == 1)) && at=${!found[*]}
}

# Sets `value` to the next argument's, or fails if there's none.
_helpgen_argument__TOOL() {
  value=${arguments[operand_count]}
  [[ ! $value && $last_repeats == true ]] && value=${arguments[-1]}
  [[ $value ]]
}

# Whether the option $1 is visible, and the line could be finished with it.
_helpgen_addable__TOOL() {
  [[ ${traits[$1]} != *hidden* && ! ${ruled_out[$1]} ]] || return
  [[ ${possible[$1]} ]] && return
  _helpgen_narrow__TOOL "$unmet" "$1"
  _helpgen_search__TOOL "$left"
}

# A demand such as ,3,x,5, needs one of its options, and has an x for each that's ruled out. Sets
# `left` to what remains of the demands $1 once the option $2 is given.
_helpgen_narrow__TOOL() {
  local demand rival
  left=
  for demand in $1; do [[ $demand == *,$2,* ]] || left+=" $demand"; done
  for rival in ${left:+${rivals[$2]}}; do left=${left//,$rival,/,x,}; done
}

# Whether visible options can meet all of the demands $1. Keeps each answer in `known`, and marks the
# options that led to a success in `possible`. $2 is given if the search has had no choice so far.
_helpgen_search__TOOL() {
  # Demands that are still as they were at first can be met as they would be on an empty line.
  [[ $1 == *x* ]] || return 0
  [[ ${known[$1]} ]] && return "${known[$1]}"

  local demand options tightest fewest= option left rival is_forced=
  for demand in $1; do
    [[ $demand == *x* ]] || continue
    options=(${demand//[,x]/ })
    [[ ! $fewest || ${#options[@]} -lt $fewest ]] && fewest=${#options[@]} tightest=${options[*]}
  done

  # Every valid line has such an option, so its rivals need no search of their own.
  if [[ $2 && $fewest == 1 ]]; then
    is_forced=yes
    for rival in ${rivals[tightest]}; do ruled_out[rival]=yes; done
  fi

  for option in $tightest; do
    [[ ${traits[option]} == *hidden* ]] && continue
    _helpgen_narrow__TOOL "$1" "$option"
    _helpgen_search__TOOL "$left" "$is_forced" && possible[option]=yes known[$1]=0 && return 0
  done
  known[$1]=1
  return 1
}

# Prints, for each offer, the text that finishes it after $1, the part of the word that stays.
_helpgen_insertions__TOOL() {
  local offer ends=() starts common
  _helpgen_split__TOOL "$1" && [[ ! $is_expanded && $1 != '#'* && $quote != \$\' ]] || return
  [[ ! $home ]] && _helpgen_expands__TOOL "$bare" && return
  for offer in "${offers[@]}"; do
    [[ $offer == "$word"* ]] && ends+=("${offer:${#word}}")
  done
  _helpgen_escape__TOOL
  [[ $home && ! $1 ]] && ends=("${ends[@]/#'\~/'/'~/'}")

  # After text such as ~: bash is still reading a user's name, and gives up on it at a quote.
  [[ ! $home ]] && _helpgen_expands__TOOL "$bare/" && ends=("${ends[@]/#/'""'}")

  # At a Tab, readline inserts what all the replies begin with. An empty one makes it insert nothing.
  _helpgen_share__TOOL
  if [[ $ignores_case && $COMP_TYPE =~ ^(9|33|64)$ ]] && _helpgen_misleads__TOOL; then
    _helpgen_list__TOOL
    echo
    return
  fi
  ((${#ends[@]} > 0)) || return

  # If it would stop halfway through an escape, an empty pair of quotes makes a reply differ sooner.
  if [[ $quote != \' && ${common//'\\'} == *\\ ]]; then
    ends[0]=${common%?}'""'${ends[0]:${#common}-1}
  fi

  # Readline takes a quote at either end of a reply for the opening or the closing one.
  if [[ $quote ]]; then
    ends=("${ends[@]/#"$quote"/"$quote$quote"}")
    [[ ${ends[*]} ]] || ends=("$quote") # Or it wouldn't close a quote that has nothing after it.
    ends=("${ends[@]/%"$quote"/"$quote$quote"}")
  fi
  printf '%s\n' "${ends[@]}"
}

# Sets `common` to what readline finds that all of `ends` begin with. If it ignores case, `starts` is
# how each of them spells that.
_helpgen_share__TOOL() {
  local end
  [[ $ignores_case ]] && local LC_ALL=$locale && shopt -s nocasematch
  common=${ends[0]} starts=()
  for end in "${ends[@]}"; do
    while [[ $end != "$common"* ]]; do common=${common%?}; done
  done
  [[ $ignores_case ]] && for end in "${ends[@]}"; do starts+=("${end:0:${#common}}"); done
  shopt -u nocasematch
}

# Whether inserting `common`, which was found by ignoring case, would lose some of several offers.
_helpgen_misleads__TOOL() {
  local start
  ((${#offers[@]} > 1)) || return
  if [[ $are_paths ]]; then
    # Some may be spelled otherwise in the part of the word that stays, or be folders like a/ and A/.
    ((${#ends[@]} < ${#offers[@]})) || [[ $common == */ && $common == "${ends[0]}" ]] && return

    # A path may be respelled later. But readline loses its place if a letter has more bytes in one
    # case than in the other, so compare just where the characters begin.
    starts=("${starts[@]//[!$'\x80'-$'\xbf']/.}")
    starts=("${starts[@]//[!.]/+}")
  fi
  for start in "${starts[@]}"; do [[ $start == "${starts[0]}" ]] || return 0; done
  return 1
}

# Whether bash may replace a ~ in any word that begins with $1, which is spelled as `bare` is. It
# does at the start of a word, and after the first = or any : of one that looks like an assignment.
_helpgen_expands__TOOL() {
  local user=$'~[-+.@_[:alnum:]\x80-\xff]*' pattern
  if [[ $1 =~ ^[A-Za-z_][A-Za-z0-9_]*\+?= ]]; then
    pattern="(^[^=]*=|:)(~[^/:']*=)?$user(=~[^/:']*)?[/:]"
  else
    pattern="^$user((:|=~)[^/']*)?/"
  fi
  [[ $1 =~ $pattern ]]
}

# Escapes each of `ends`, for a place where `quote` is open.
_helpgen_escape__TOOL() {
  local all=${ends[*]} specials char escaped
  case $quote in
    \') specials=$'\'\n' ;;
    \") specials=$'\\"$`!\n' ;;
    *) specials=$'\\\'"$`! \t#&()*;<>?[]^{|}~\n' ;;
  esac
  while [[ $specials ]]; do
    char=${specials:0:1} specials=${specials:1}
    [[ $all == *"$char"* ]] || continue
    case $char in
      $'\n') escaped=$quote\$\'\\n\'$quote ;;
      [\'!]) escaped=$quote\\$char$quote ;;
      *) escaped=\\$char ;;
    esac
    ends=("${ends[@]//"$char"/"$escaped"}")
  done
}
