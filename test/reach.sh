#!/bin/sh
# Has Go itself say which methods each function ends up calling, and fails if the function's
# acceptance outlasts an edit to one of them, or doesn't outlast an edit to main.
set -eu
export GOCACHE="${GOCACHE:-$PWD/cache}"
template="$(dirname "$0")/reach/game.go.txt"
uses=$(sed -n 's/^func \(use[A-Za-z]*\)(.*/\1/p' "$template")
mkdir game
sed "s|// USES|$(for use in $uses; do printf 'running = "%s"; %s(); ' "$use" "$use"; done)|" "$template" > game/game.go
go run game/game.go 2>&1 | grep '^use' | sort -u > calls.txt
test "$(cut -d ' ' -f 1 calls.txt | uniq | wc -l)" = "$(echo "$uses" | wc -l)"

cp "$template" game/game.go
for line in $(grep -n '^func use' game/game.go | cut -d : -f 1); do
  "$PROGRAM" --reviewed list.txt --accept "game.go:$line" --because Read game > report.txt || test $? = 1
done
sed 's|// USES|println()|' "$template" > game/game.go
"$PROGRAM" --reviewed list.txt game > report.txt

for mark in $(cut -d ' ' -f 2 calls.txt | sort -u); do
  sed "s/mark(\"$mark\")/mark(\"edited\")/" "$template" > game/game.go
  "$PROGRAM" --reviewed list.txt game > report.txt 2> warnings.txt || test $? = 1
  for use in $(sed -n "s/ $mark\$//p" calls.txt); do
    if ! grep -q "^game.go:[0-9]*: unknown (over m, in $use)" report.txt; then
      echo "$use calls $mark, and is still accepted after an edit to it"
      exit 1
    fi
  done
done
