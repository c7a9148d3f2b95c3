# Sourced by the scripts that try the package as a user would. They start at the package's top.
set -euo pipefail

package=$PWD
scratch=$(mktemp -d)
trap 'rm -rf "$scratch"' EXIT

fail() {
  echo "$1" >&2
  exit 1
}

# Goes to a new project that has just added the package, and has stdin as its main file. Its cache
# is empty, so nothing has been proved for it yet.
new_project() {
  cd "$(mktemp -d "$scratch/XXXXXX")"
  export STET_CACHE=$scratch/cache
  stet new user tool empty > /dev/null
  cd user
  cat > src/main.stet
  stet add "$package" local/nearsorted > ../log 2>&1 || fail "$(cat ../log)"
  STET_CACHE=$PWD/../cache
}
