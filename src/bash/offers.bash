# ---- Finding the words to offer

# Finds the words that fit and begin with what's typed, each as the whole word that it would become.
# Reads: last, fit, locale
# Changes: settings
# Sets: offers, and offered, whose keys are
#   lead         what they begin with that isn't worth listing, such as --out=docs/
#   are_paths    whether they're files or folders
#   are_in_home  whether they begin with a ~/ that the shell is meant to replace
#   has_folder   whether any is a folder
_helpgen_offer__TOOL() {
  local typed=${last[text]:${#fit[lead]}}
  case ${fit[value]} in
    choice*) _helpgen_offer_choices__TOOL "$typed" ;;
    file | folder) _helpgen_offer_paths__TOOL "$typed" ;;
  esac
}

# Offers the choices that begin with $1.
# Reads: fit
# Sets: offers, offered
_helpgen_offer_choices__TOOL() {
  local lead=${fit[lead]} may_be_dashed=${fit[may_be_dashed]} choice
  for choice in ${fit[value]#choice}; do
    [[ $choice == "$1"* && ($may_be_dashed || $choice != -?*) ]] && offers+=("$lead$choice")
  done
  offered[lead]=$lead
}

# Offers the files or the folders that begin with $1.
# Reads: last, fit, locale
# Changes: settings
# Sets: offers, offered
_helpgen_offer_paths__TOOL() {
  local name=${1##*/} folder place paths path
  folder=${1:0:${#1}-${#name}} place=$folder
  [[ ${last[written]} == '~/'* ]] && place=~/${folder:2} offered[are_in_home]=yes
  _helpgen_with_casing__TOOL _helpgen_glob__TOOL "$place$name"

  local kind=${fit[value]} lead=${fit[lead]}$folder may_be_dashed=${fit[may_be_dashed]} has_folder=
  for path in "${paths[@]}"; do
    name=${path##*/}
    if [[ -d $path ]]; then
      name+=/ has_folder=yes
    elif [[ $kind == folder ]]; then
      continue
    fi
    if [[ $may_be_dashed || $folder$name != -* ]]; then
      offers+=("$lead$name")
    else
      offers+=("./$lead$name")
    fi
  done
  offered[lead]=$lead offered[are_paths]=yes offered[has_folder]=$has_folder
}

# Finds the paths that begin with $1. Only in its last part can case be ignored.
# Sets: paths
_helpgen_glob__TOOL() {
  set +f
  paths=("$1"*)
  set -f
}
