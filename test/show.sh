#!/bin/sh
# Checks that the built program finds a profile in the home folder.
set -eu

mkdir -p .config/letters
echo '{"picks": {"a": ["red", "red", "red"]}}' > .config/letters/profile.json
env -u XDG_CONFIG_HOME HOME="$PWD" "$PROGRAM" show > out
printf 'a  kept #ff0000\nKept 1 of 1.\n' | diff - out
