#!/bin/sh
# Puts log lines all through the loops that oracle.sh makes up. A loop that's called harmless still
# has to have one outcome, and lines that show no variable, or only a key that the loop has no other
# use for, mustn't decide whether it's harmless.
set -eu
export GOCACHE="${GOCACHE:-$PWD/cache}" COUNT="${COUNT:-1000}"
sh "$(dirname "$0")/oracle.sh" 'log.Print(k)' 'log.Println(v, Quiet(v))' 'debugf("%s", k)' \
  'if debug { log.Print(d) }' 'log.Print(k, v)' 'log.Print(p, out)' 'debugf("%v", []Loud{Loud(v)})'

# Prints each loop's line, whether it's harmless and whether it logs, given the lines to put in.
verdicts() {
  { cat game.go.txt; go run generate.go "${SEED:-1}" "$COUNT" "$@"; } > game/game.go
  "$PROGRAM" game > report.txt || test $? = 1
  awk -F : '/^game.go/ { line = $2; harmless[line] = $3 ~ /^ harmless/ }
    /, logging: / { logs[line] = 1 }
    END { for (line in harmless) print line, harmless[line], logs[line] + 0 }' report.txt | sort
}

verdicts > quiet.txt
verdicts 'log.Print(1)' 'debugf("%v", "a")' 'if debug { log.Println() }' > logging.txt
join quiet.txt logging.txt | awk '
  $5 { harmless += $4 }
  $5 && $2 != $4 { print "logging changes the verdict on line", $1; wrong++ }
  END { print harmless, "harmless loops log"; exit wrong || harmless < NR / 10 }'
