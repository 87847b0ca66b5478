#!/bin/sh
# Checks short packages whose meaning doubles in size with each line. Each has to be done in seconds.
set -eu

# Reads a package with one loop, whose verdict has to be $1.
check() {
  mkdir -p game
  { echo 'package game; import ("cmp"; "slices"); var _, _ = cmp.Less[int], slices.Sort[[]int]'; cat; } > game/game.go
  timeout 8 "$PROGRAM" game > report.txt || test $? = 1
  head -n 1 report.txt | grep -q "^game.go:[0-9]*: $1"
}

# Prints $1 for each of 40 steps, with THIS and NEXT as their numbers.
steps() {
  for i in $(seq 40); do echo "$1" | sed "s/THIS/$i/g; s/NEXT/$((i + 1))/g"; done
}

sorted='func f(m map[int]int) (xs []int) { for k := range m { xs = append(xs, k) }; slices.SortFunc(xs, by1); return }'

# A comparison that scrambles what it compares.
check unknown <<END
$sorted
func by1(a, b int) int { x, y := a, b
$(steps 'x ^= x << THIS; y ^= y << THIS')
return cmp.Or(cmp.Compare(x, y), cmp.Compare(a, b)) }
END
