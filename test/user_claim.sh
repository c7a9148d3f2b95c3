#!/usr/bin/env bash
# A user's true claim about a put is proved in their own project, and a false one isn't.
source test/user/project.sh
source test/user/programs.sh

new_project < <(one_put Int Int 1 2)
stet release > ../log 2>&1 || fail "$(cat ../log)"
[[ $(out/main) == 1 ]] || fail "the release prints the wrong size"

sed -i.true 's/is not none/is none/' src/main.stet
status=0
stet prove --thorough > ../log 2>&1 || status=$?
((status == 3)) && grep -q "the claim at src/main.stet:4" ../log || fail "$(cat ../log)"
