# ---- Finding the words to offer

# Offers the words for the value $1 that begin with $2, each after `lead`. They may only look like
# options if $3 is given.
_helpgen_offer__TOOL() {
  local choice
  case $1 in
    choice*)
      for choice in ${1#choice}; do
        [[ $choice == "$2"* && ($3 || $choice != -?*) ]] && offers+=("$lead$choice")
      done ;;
    file | folder) _helpgen_offer_paths__TOOL "$@" ;;
  esac
}

# Does that for a file or a folder. Sets `home` to what the shell will make of a leading ~/, if any.
_helpgen_offer_paths__TOOL() {
  local name=${2##*/} folder place paths path
  folder=${2:0:${#2}-${#name}} place=$folder
  [[ ${last[written]} == '~/'* ]] && home=~/ place=$home${folder:2}
  _helpgen_glob__TOOL "$place$name"

  lead+=$folder are_paths=yes
  for path in "${paths[@]}"; do
    name=${path##*/}
    if [[ -d $path ]]; then
      name+=/ ending=unfinished
    elif [[ $1 == folder ]]; then
      continue
    fi
    if [[ ! $3 && $folder$name == -* ]]; then offers+=("./$lead$name"); else offers+=("$lead$name"); fi
  done
}

# Sets `paths` to those that begin with $1. Only in its last part can case be ignored.
_helpgen_glob__TOOL() {
  [[ $ignores_case ]] && local LC_ALL=$locale && shopt -s nocaseglob
  set +f
  paths=("$1"*)
  set -f
}
