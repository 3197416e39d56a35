# ---- Choosing what fits, as `helpgen suggest` does

# Decides what may be typed as the unfinished word $1. The words after the tool's name follow it.
# Sets: fit, whose keys are
#   value          a kind of value, and then any choices. Commands and options count as choices.
#   lead           the --name= that comes before the value, if any
#   may_be_dashed  whether a word that looks like an option will do
_helpgen_suggest__TOOL() {
  local typed=$1 at value
  shift

  # The facts about the command, which never change once they're loaded. An option is a position in
  # the arrays from `names` to `rivals`. A value or an argument is its kind, and then any choices.
  local depth subcommands names all_names values traits rivals demands arguments last_repeats
  _helpgen_load__TOOL "${*// /?} "
  shift "$depth"

  # The progress along the line: the options that can no longer be given, the demands that are left,
  # the option that awaits its value, the number of operands, and whether there's been a --.
  local ruled_out=() unmet=${demands[*]} awaiting= operand_count=0 are_options_over=
  _helpgen_read__TOOL "$@" || return

  # The findings of the search for dead ends.
  local possible=()
  local -A known=()
  _helpgen_search__TOOL "$unmet" forced || return

  if [[ $are_options_over ]]; then
    [[ ! $unmet ]] && _helpgen_argument__TOOL "$operand_count" &&
      fit[value]=$value fit[may_be_dashed]=yes
  elif [[ $awaiting ]]; then
    [[ ${traits[awaiting]} != *hidden* ]] && fit[value]=${values[awaiting]}
  elif [[ $typed == --*=* ]]; then
    _helpgen_find__TOOL "${typed%%=*}" && _helpgen_addable__TOOL "$at" &&
      fit[value]=${values[at]} fit[lead]=${typed%%=*}= fit[may_be_dashed]=yes
  elif [[ $typed != -* && $# == 0 && ${subcommands[*]} ]]; then
    fit[value]="choice ${subcommands[*]}"
  elif [[ $typed != -* ]] && _helpgen_argument__TOOL "$operand_count"; then
    fit[value]=$value
  else
    _helpgen_options__TOOL "$typed"
    fit[value]=$value fit[may_be_dashed]=yes
  fi
}

# Lists the options that begin with $1 and could come next, as the choices of a value.
# Reads: the facts, ruled_out, unmet
# Changes: the findings
# Sets: value
_helpgen_options__TOOL() {
  local at name
  value=choice
  for at in "${!names[@]}"; do
    name=${names[at]}
    [[ $name == "$1"* && ${traits[at]} != *attached* ]] && _helpgen_addable__TOOL "$at" &&
      value+=" $name"
  done
}

# Reads the words after the command's name, and fails at a mistake.
# Reads: the facts
# Changes: the progress
_helpgen_read__TOOL() {
  local word value
  for word; do
    if [[ $awaiting ]]; then
      [[ $word != -?* ]] && _helpgen_attach__TOOL "$word" || return
    elif [[ $are_options_over || $word != -?* ]]; then
      _helpgen_argument__TOOL "$operand_count" && _helpgen_allows__TOOL "$value" "$word" || return
      ((++operand_count))
    elif [[ $word == -- ]]; then
      are_options_over=yes
    elif [[ $word == --* ]]; then
      _helpgen_give__TOOL "${word%%=*}" || return
      [[ $word != *=* ]] || _helpgen_attach__TOOL "${word#*=}" || return
    else
      while [[ $word != - && ! $awaiting ]]; do
        _helpgen_give__TOOL "${word:0:2}" || return
        word=-${word:2}
      done
      [[ $word == - ]] || _helpgen_attach__TOOL "${word:1}" || return
    fi
  done
}

# Records that the option named $1 was typed, or fails if it can't be.
# Reads: the facts
# Changes: ruled_out, unmet, awaiting
_helpgen_give__TOOL() {
  local at rival left
  _helpgen_find__TOOL "$1" && [[ ! ${ruled_out[at]} ]] || return
  [[ ${traits[at]} == *repeatable* ]] || ruled_out[at]=yes
  for rival in ${rivals[at]}; do ruled_out[rival]=yes; done
  _helpgen_narrow__TOOL "$unmet" "$at"
  unmet=$left awaiting=${values[at]:+$at}
}

# Gives $1 to the option that awaits a value. Fails if there's none, or if it's a wrong choice.
# Reads: the facts
# Changes: awaiting
_helpgen_attach__TOOL() {
  [[ $awaiting ]] && _helpgen_allows__TOOL "${values[awaiting]}" "$1" && awaiting=
}

# Whether the value $1 may be the word $2.
_helpgen_allows__TOOL() {
  [[ $1 != choice* || ($2 != *' '* && "${1#choice} " == *" $2 "*) ]]
}

# Finds the option that $1 names or abbreviates, or fails.
# Reads: the facts
# Sets: at
_helpgen_find__TOOL() {
  local name found=()
  for at in "${!names[@]}"; do
    for name in ${all_names[at]}; do
      [[ $name == "$1"* ]] || continue
      [[ $name == "$1" ]] && return
      [[ $1 == --?* ]] && found[at]=yes
    done
  done
  ((${#found[@]} == 1)) && at=${!found[*]}
}

# Finds the value of the argument that follows $1 operands, or fails if there's none.
# Reads: the facts
# Sets: value
_helpgen_argument__TOOL() {
  value=${arguments[$1]}
  [[ ! $value && $last_repeats == true ]] && value=${arguments[-1]}
  [[ $value ]]
}

# Whether the option $1 is visible, and the line could be finished with it.
# Reads: the facts, ruled_out, unmet
# Changes: the findings
_helpgen_addable__TOOL() {
  [[ ${traits[$1]} != *hidden* && ! ${ruled_out[$1]} ]] || return
  [[ ${possible[$1]} ]] && return
  local left
  _helpgen_narrow__TOOL "$unmet" "$1"
  _helpgen_search__TOOL "$left"
}

# A demand such as ,3,x,5, needs one of its options, and has an x for each that's ruled out. Finds
# what remains of the demands $1 once the option $2 is given.
# Reads: the facts
# Sets: left
_helpgen_narrow__TOOL() {
  local demand rival
  left=
  for demand in $1; do [[ $demand == *,$2,* ]] || left+=" $demand"; done
  for rival in ${left:+${rivals[$2]}}; do left=${left//,$rival,/,x,}; done
}

# Whether visible options can meet all of the demands $1. Keeps each answer in `known`, and marks the
# options that led to a success in `possible`. $2 is given if the search has had no choice so far.
# Reads: the facts
# Changes: the findings, and ruled_out if $2 is given
_helpgen_search__TOOL() {
  # Demands that are still as they were at first can be met as they would be on an empty line.
  [[ $1 == *x* ]] || return 0
  [[ ${known[$1]} ]] && return "${known[$1]}"

  local demand options tightest fewest= option left rival is_forced=
  for demand in $1; do
    [[ $demand == *x* ]] || continue
    options=(${demand//[,x]/ })
    [[ ! $fewest || ${#options[@]} -lt $fewest ]] && fewest=${#options[@]} tightest=${options[*]}
  done

  # Every valid line has such an option, so its rivals need no search of their own.
  if [[ $2 && $fewest == 1 ]]; then
    is_forced=yes
    for rival in ${rivals[tightest]}; do ruled_out[rival]=yes; done
  fi

  for option in $tightest; do
    [[ ${traits[option]} == *hidden* ]] && continue
    _helpgen_narrow__TOOL "$1" "$option"
    _helpgen_search__TOOL "$left" "$is_forced" && possible[option]=yes known[$1]=0 && return 0
  done
  known[$1]=1
  return 1
}
