# Shared by the scripts that try the package from an importer's side.

package=$PWD
scratch=$(mktemp -d)
trap 'rm -rf "$scratch"' EXIT

# Makes an empty program that has added the package in this folder, and moves into it.
start_importer() {
  cd "$scratch"
  stet new app tool empty > /dev/null
  cd app
  stet add "$1" worlds/strata > /dev/null
  rm -f src/main.tests
}

release() {
  stet release > ../release.txt 2>&1 || { cat ../release.txt; exit 1; }
}
