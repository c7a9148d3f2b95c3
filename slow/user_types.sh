#!/usr/bin/env bash
# Proves what the map promises in a user's new project, for each pair of types that README.md lists.
# Run it from the package's top, after any change to the map or its proofs, or to Stet's version.
source test/user/project.sh
source test/user/programs.sh

# A proof that needs --thorough is close to being lost, so a plain `stet prove` has to pass.
check() {
  for program in one_put every_promise; do
    new_project < <($program "$@")
    SECONDS=0
    stet prove --time-limit none > ../log 2>&1 || fail "$(cat ../log)"
    echo "$1 and $2, $program: proved in $SECONDS s"
    stet release > ../log 2>&1 || fail "$(cat ../log)"
  done
}

check Int Int 1 2
check Int Text 1 '"a"'
check Text Int '"a"' 2
check Moment Int 'Moment.from_ms(1)' 2
check '(Int, Int)' Int '(1, 2)' 2
check '(Int, Int)' F64 '(1, 2)' 0.5
