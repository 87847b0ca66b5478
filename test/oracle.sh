#!/bin/sh
# Has Go itself run made-up loops in every order, and fails if one that $PROGRAM calls harmless has
# two outcomes, if a variable differs and isn't named, or if a loop is left out.
# SEED and COUNT choose other loops, and any arguments are log lines to put in them.
set -eu
cp "$(dirname "$0")"/oracle/* .
export GOCACHE="${GOCACHE:-$PWD/cache}"
go run generate.go "${SEED:-1}" "${COUNT:-2000}" "$@" > loops.txt

mkdir game ordered
printf 'module game\ngo 1.24\n' > game/go.mod
cat game.go.txt loops.txt > game/game.go
status=0
"$PROGRAM" game > report.txt || status=$?
test "$status" = 1

# The same code, with each loop's order under the control of replay.go.
sed -E 's/range (runs|players) \{/range inOrder(\1) {/' game/game.go > ordered/game.go
cp replay.go.txt ordered/replay.go
go run -gcflags='-N -l' ordered/game.go ordered/replay.go
