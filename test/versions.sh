#!/bin/sh
# Has Go itself say whether a loop's iterations share their variables, for each way to set the
# language's version. A loop that keeps a reference to one has to be harmless just where they don't,
# and one that keeps none has to be harmless everywhere. A go.mod above the package can't be seen,
# so there the verdicts have to be right for an older module.
set -eu
export GOCACHE="${GOCACHE:-$PWD/cache}" GOTOOLCHAIN=local
mkdir -p outer/game
cd outer # Go ignores a go.mod in TMPDIR itself, where a script starts.

# Checks a file with the build line $1, in the module that $2 describes.
compare() {
  cat > game/game.go <<END
$1

package main

import "sort"

type Player struct{ overs [2]int }
type Row struct{ key int; p *Player }

func (p *Player) runs() int                  { return p.overs[0] }
func (p *Player) self() *Player              { return p }
func put(rows map[int]Row, k int, p *Player) { rows[k] = Row{p: p} }

var m = map[int]Player{0: {}, 1: {}}

func keepsAddress(out map[int]*Player) { for k, v := range m { out[k] = &v } }
func keepsKey(out map[*int]bool)       { for k := range m { out[&k] = true } }
func keepsSlice(out [][]int)           { for k, v := range m { out[k] = v.overs[:] } }
func keepsReceiver(out []interface{})  { for k, v := range m { out[k] = v.self() } }
func keepsInCall(out map[int]Row)      { for k, v := range m { put(out, k, &v) } }
func keepsClosure(out []func() int)    { for k := range m { out[k] = func() int { return k } } }
func keepsInList() []Row {
	var rows []Row
	for k, v := range m { rows = append(rows, Row{key: k, p: &v}) }
	sort.Slice(rows, func(i, j int) bool { return rows[i].key < rows[j].key })
	return rows
}

func plainTotal(n int, by map[int]int) { for _, v := range m { n += v.runs(); by[v.runs()]++ } }
func plainList() (xs []int)            { for _, v := range m { xs = append(xs, v.runs()) }; sort.Ints(xs); return }
func plainCopy(out map[int]*Player)    { for k, v := range m { v := v; out[k] = &v } }

func main() {
	out := map[int]*Player{}
	if keepsAddress(out); out[0] == out[1] {
		println("unknown")
	} else {
		println("harmless")
	}
}
END
  expected=$(cd game && go run . 2>&1)
  "$PROGRAM" game > report.txt || test $? = 1
  if test "$(grep -c ": $expected (over m, in keeps" report.txt)" != 7 ||
    test "$(grep -c ': harmless (over m, in plain' report.txt)" != 3; then
    echo "With $2 and '$1', the loops that keep a reference should be $expected:"
    cat report.txt
    exit 1
  fi
}

printf 'module outer\ngo 1.21\n' > go.mod
for constraint in '' '//go:build go1.18' '//go:build go1.21 && !plan9' '//go:build go1.22' \
  '//go:build !plan9' '//go:build go1.22 || !plan9' '// +build go1.22'; do
  for module in '' 'go 1.9' 'go 1.21' '	go 1.21.13 // old' 'go 1.22rc1' 'go 1.22' 'go 1.24.0'; do
    printf 'module game\r\n// go 1.23\r\n%s\r\n' "$module" > game/go.mod
    compare "$constraint" "'$module'"
  done
  rm game/go.mod
  compare "$constraint" 'an older go.mod above'
done
