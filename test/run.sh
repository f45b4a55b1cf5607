#!/bin/sh
# Runs the built program, $PROGRAM, on real files. It starts in an empty folder.
set -eu

# Runs a command, saves what it prints in the files out and err, and checks its exit code.
expect_exit() {
  expected_code=$1
  shift
  code=0
  "$@" > out 2> err || code=$?
  if [ "$code" != "$expected_code" ]; then
    echo "$*: expected exit code $expected_code, but got $code: $(cat out err)"
    exit 1
  fi
}

expect_text() {
  grep -qF -- "$2" "$1" || { echo "expected '$2' in $1, but got: $(cat "$1")"; exit 1; }
}

mkdir jam
echo 'enemies = []' > jam/world.py
cat > jam/game.py <<'PYTHON'
import world
open("the-game-ran", "w")
def play():
    world.enemies.append("bat")
def restart():
    pass
PYTHON

expect_exit 1 "$PROGRAM" jam/game.py --play play --restart restart
expect_text out 'world.enemies'
test ! -e the-game-ran

expect_exit 1 "$PROGRAM" jam/game.py --play play --restart restart --patch
patch -p1 -d jam < out
expect_exit 0 "$PROGRAM" jam/game.py --play play --restart restart

expect_exit 2 "$PROGRAM" missing.py --play play --restart restart
expect_text err 'no such file or folder'

expect_exit 0 "$PROGRAM" --help
expect_text out usage
