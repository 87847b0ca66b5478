#!/bin/sh
# Gives a map, a slice or a pointer a second name in each way that Go has, and runs a loop that uses
# both names. $PROGRAM has to flag the loop just when Go gives it two outcomes.
set -eu
export GOCACHE="${GOCACHE:-$PWD/cache}"
mkdir game
printf 'module game\ngo 1.24\n' > game/go.mod
go run "$(dirname "$0")/names/generate.go" > game/game.go
go run -gcflags='-N -l' game/game.go 2>&1 | sort > outcomes.txt
"$PROGRAM" game > report.txt || test $? = 1
sed -En 's/^game.go:[0-9]+: (harmless)?.*, in (case[0-9]+).*/\2 \1/p' report.txt |
  sed 's/ harmless$/ same/; s/ $/ differs/' | sort > verdicts.txt

grep -q same outcomes.txt
grep -q differs outcomes.txt
for wrong in $(comm -3 outcomes.txt verdicts.txt | awk '{ print $1 }' | sort -u); do
  echo "Go says that $(grep "^$wrong " outcomes.txt): $(grep "^func $wrong(" game/game.go)"
done
cmp outcomes.txt verdicts.txt
