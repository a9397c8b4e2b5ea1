#!/bin/sh
# Checks that the built program finds a profile in the home folder.
set -eu

mkdir -p .config/letters
echo '{"picks": {"a": ["red", "red", "red"]}}' > .config/letters/profile.json
env -u XDG_CONFIG_HOME HOME="$PWD" "$PROGRAM" show > out
printf 'a  kept #ff0000\nKept 1 of 1.\n' | diff - out

# The last line of the error has to say what to do.
is_refused() {
  code=0
  env -u XDG_CONFIG_HOME HOME="$PWD" "$PROGRAM" --palette 256 "$@" 2> errors || code=$?
  [ "$code" = 1 ] && tail -n 1 errors | grep -e --profile
}

mkdir dotfiles
mv .config/letters/profile.json dotfiles
ln -s "$PWD/dotfiles/profile.json" .config/letters/profile.json
is_refused show
"$PROGRAM" --profile dotfiles/profile.json show | diff - out

for target in "$PWD/dotfiles/profile.json" ../../dotfiles/profile.json ../../dotfiles/missing.json; do
  ln -sf "$target" .config/letters/profile.json
  is_refused show
  is_refused forget a
  is_refused run true
  is_refused --profile .config/letters/profile.json show
done
"$PROGRAM" --profile dotfiles/profile.json show | diff - out
