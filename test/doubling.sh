#!/bin/sh
# Checks short packages whose meaning doubles in size with each line. Each has to be done in seconds.
set -eu

# Reads a package with one loop, whose verdict has to be $1.
check() {
  mkdir -p game
  { echo 'package game; import ("cmp"; "log"; "slices"); var _, _, _ = cmp.Less[int], log.Flags, slices.Sort[[]int]'; cat; } > game/game.go
  timeout 8 "$PROGRAM" game > report.txt || test $? = 1
  head -n 1 report.txt | grep -q "^game.go:[0-9]*: $1"
}

# Prints $1 for each of 40 steps, with THIS and NEXT as their numbers.
steps() {
  for i in $(seq 40); do echo "$1" | sed "s/THIS/$i/g; s/NEXT/$((i + 1))/g"; done
}

sorted='func f(m map[int]int) (xs []int) { for k := range m { xs = append(xs, k) }; slices.SortFunc(xs, by1); return }'

# A comparison that scrambles what it compares.
check unknown <<END
$sorted
func by1(a, b int) int { x, y := a, b
$(steps 'x ^= x << THIS; y ^= y << THIS')
return cmp.Or(cmp.Compare(x, y), cmp.Compare(a, b)) }
END

# The same, by calls.
check unknown <<END
$sorted
$(steps 'func byTHIS(a, b int) int { return byNEXT(a^a<<1, b^b<<1) }')
func by41(a, b int) int { return cmp.Compare(a, b) }
END

# A comparison with two ways through each of its calls.
check unknown <<END
$sorted
$(steps 'func byTHIS(a, b int) int { if a < b { return byNEXT(a, b) }; return byNEXT(a, b) }')
func by41(a, b int) int { return cmp.Compare(a, b) }
END

# Calls that each make two more, on the two halves of a tree.
tree="type Node struct { left, right *Node; runs int }
func f(m map[int]int, n *Node) { for _, v := range m { visit1(n, v) } }
$(steps 'func visitTHIS(n *Node, v int) { visitNEXT(n.left, v); visitNEXT(n.right, v) }')"
echo "$tree; func visit41(n *Node, v int) { n.runs += v }" | check harmless
echo "$tree; func visit41(n *Node, v int) { n.runs = v }" | check depends

# A loop's own variables, each made from two of the one before.
check depends <<END
func f(m map[int]int) (last int) { for _, x1 := range m {
$(steps 'xNEXT := xTHIS ^ xTHIS<<1')
last = x41 }; return }
END

# A logged value whose type holds two of the next, by way of helpers that each call the next twice.
check harmless <<END
func f(m map[int]int, all T1) (n int) { for _, v := range m { if v > n { n = v; say1(all) } }; return }
$(steps 'type TTHIS struct { left, right []TNEXT }; func sayTHIS(v any) { sayNEXT(v); sayNEXT(v) }')
type T41 bool; func say41(v any) { log.Print(v) }
END
