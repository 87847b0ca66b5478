#!/bin/sh
# Checks a package of 130,000 lines, with 10,000 loops and a struct of 10,000 fields.
set -eu
mkdir game
awk 'BEGIN {
  print "package game\nimport \"sort\"\ntype Game struct {"
  for (i = 0; i < 10000; i++) print "total" i " int"
  print "}"
  for (i = 0; i < 10000; i++) {
    print "func (g *Game) add" i "(v int) { g.total" i " += v }"
    print "func (g *Game) over" i "(runs map[string]int) (who string, names []string) {"
    print "best := 0\nfor k, v := range runs {\ng.add" i "(v)\nnames = append(names, k)"
    print "if v > best" (i % 2 ? " || v == best && k < who" : "") " { best, who = v, k }"
    print "}\nsort.Strings(names)\nreturn\n}\n"
  }
}' > game/game.go
status=0
"$PROGRAM" game > report.txt || status=$?
test "$status" = 1
test "$(tail -n 1 report.txt)" = '10,000 loops over maps: 5,000 order-dependent, 0 unknown, 5,000 harmless'
test "$(grep -c 'carried out by who (' report.txt)" = 5000

# One loop is accepted, beside 10,000 acceptances that hold for none.
awk 'BEGIN { for (i = 0; i < 10000; i++) printf "%032d Game.over%d: For another build\n", i, i }' > list.txt
place=$(head -n 1 report.txt | cut -d : -f 1,2)
status=0
"$PROGRAM" --reviewed list.txt --accept "$place" --because Read game > report.txt 2> warnings.txt || status=$?
test "$status" = 1
test "$(tail -n 1 report.txt)" = '10,000 loops over maps: 4,999 order-dependent, 0 unknown, 5,000 harmless, 1 accepted'
test "$(wc -l < list.txt) $(wc -l < warnings.txt)" = '10001 10000'

# Each loop logs its new leader, and so gets a second look.
sed 's/^import "sort"/import ("log"; "sort")/; s/best, who = v, k/&; log.Print(k)/' game/game.go > logging.go
mv logging.go game/game.go
status=0
"$PROGRAM" game > report.txt || status=$?
test "$status" = 1
test "$(tail -n 1 report.txt)" = '10,000 loops over maps: 5,000 order-dependent, 0 unknown, 5,000 harmless'
test "$(grep -c ', logging: ' report.txt)" = 10000
