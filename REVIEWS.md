# Reviews

## 2027-01-07, at bc9beab
Tried: about 110 hand-written loops, most of them on logging (helpers, `String` methods, several
results, winners, early exits) and on two names for one map or pointer. Also Go's own `std` and `cmd`
folders, of which 399 could be checked: none panicked, and the only change from the build before
logging was one new logging line. Also five large generated packages (the slowest took 12 s), and LIST
through a link, through a pipe, cut short, inside the package, written by four runs at once, and
written by the build before logging. Those found nothing more. Races between goroutines weren't tried.

Each input below is `game/a.go`, beside a go.mod that says `go 1.24`, and was run as `tmp/main game`.

### Bugs, worst first
**1. A loop with two outcomes is called harmless, where an embedded pointer's method was called
through an interface.**

```go
package main

type Player struct{ runs int }

func (p *Player) Join(side map[int]*Player) { side[len(side)] = p }

type Captain struct{ *Player }

func main() {
	side, captain := map[int]*Player{}, Captain{&Player{runs: 10}}
	for _, member := range []interface{ Join(map[int]*Player) }{captain, &Player{}} {
		member.Join(side)
	}
	for _, p := range side {
		p.runs += captain.runs
	}
	println(side[1].runs)
}
```

Right: flagged, with exit 1 (NOTES.md, rule 1). The captain is in `side`, and 200 runs of this program
printed 20 in 181 and 10 in 19.
It did: `a.go:14: harmless`, "p.runs is only changed in each entry's own place", and exit 0. With
`_ = captain.Player` before the loop, it says unknown.

**2. The same, where a closure keeps a named result that a bare `return` hands out.**

```go
package main

func newBoard() (board map[string]int, add func(map[string]int)) {
	board = map[string]int{"a": 1, "b": 2}
	add = func(from map[string]int) {
		for _, n := range from {
			board["b"] += n
		}
	}
	return
}

func main() {
	board, add := newBoard()
	add(board)
	println(board["b"])
}
```

Right: flagged, with exit 1 (rule 1). 200 runs printed 6 in 163 and 5 in 37.
It did: `a.go:6: harmless`, "board is a whole-number total or a flag", and exit 0. With
`return board, add`, it says unknown.

**3. The same, where a slice was converted to a type parameter.** This one is the least likely in a game.

```go
package main

type Game struct{ tape []byte }

func View[T ~[]byte | ~string](g *Game) T { return T(g.tape) }

func main() {
	g := &Game{tape: []byte{1, 1}}
	view := View[[]byte](g)
	for k := range map[int]bool{0: true, 1: true} {
		view[k] += g.tape[0]
	}
	println(view[1])
}
```

Right: flagged, with exit 1 (rule 1). 200 runs printed 3 in 164 and 2 in 36.
It did: `a.go:10: harmless`, "view is only changed in each entry's own place", and exit 0.

**4. Logging the key fails the build, in a loop that updates each entry through its pointer.** Users
are likelier to meet this than any of the others.

```go
package game

import "log"

type Player struct{ x, speed float64 }

func Move(players map[string]*Player) {
	for name, p := range players {
		log.Printf("moving %s", name)
		p.x += p.speed
	}
}
```

Right: harmless, with the logging line and exit 0. The loop is harmless without the log line (and so
with `_` for `name`), and README.md and the ticket say that logging doesn't count against a loop. The
key goes nowhere but to the log.
It did: `a.go:8: unknown`, "p.x is changed through a pointer that two keys may share", and exit 1. The
same happens with `total += p.runs; p.runs = 0`.

**5. Some statements that only log make a harmless loop "depend on order".**

```go
package game

import "log"

func Best(runs map[string]int) (best int) {
	for name, n := range runs {
		if n > best {
			best = n
		} else if n == 0 {
			log.Print(name, " got a duck")
		}
	}
	return best
}
```

Right: harmless, with the logging line and exit 0, for the same reason. It says so if the arm is
written `else { if n == 0 { … } }`.
It did: `a.go:6: depends on order, carried out by best`, "best keeps the value from whichever entry
sets it last", and exit 1. So does `else if debug { log.Print(name) }`.

NOTES.md also says that a statement that only reads and logs may stand anywhere, even among a winner's
assignments. But each of these gives the same wrong entry, after `best = n` in a plain `if n > best`:
- `switch { case n >= 100: log.Print("century"); case n >= 50: log.Print("fifty") }`
- `if s, ok := nick[name]; ok { log.Print(s) }`
- `for _, s := range p.scores { log.Print(s) }`, where the entry is a struct `p`

Such a `switch` between `found = true` and `break` gives "depends on order, carried out by found".

### Named gaps, for the owner to decide
README.md or NOTES.md names each of these. Each was run, and could hurt.
- **Everyday floating-point totals can be accepted,** though SPEC.md says that they're always flagged.
  `--accept` took `t := teams[i]; t.spin += v; teams[i] = t`, which is how Go adds to a struct in a map.
  It also took `at = at.Add(v)`, `n := t + v; t = n`, `p.spin += d[k]`, and `t += x` in a local closure.
  All are flagged until then, but no entry says "floating-point", so the person isn't warned.
- **An acceptance outlasts edits that make the loop depend on order.** It held when
  `var tick = func(k string) {}` became `{ seen += k }`, when a caller began to pass such a function,
  and when a constant that guards `seen = k` went from false to true.
- **Three kinds of program exit with 0 and have two outcomes in Go:** one that checksums a gob of a map;
  `n += 100 / v` with a zero and a `recover`; and `b := a; b.names = append(b.names, "x")` before a loop
  that collects into `a.names`, where `b.names[0]` is read before the sort. The last is "spare capacity",
  but takes only a copied struct.
- **Ordinary logging still fails the build:** `log.Print(err)`; a key whose type is a type parameter, even
  `K ~string`; a helper that calls `log.Print(fmt.Sprintf(format, args...))`; a struct whose `String`
  gives `Sprintf` a field with a `String` of its own; and `log.Print("done")` between a loop that doesn't
  log and the sort of a list in a field.

Also seen: given `--accept` twice, it accepts only the last place, and doesn't say so.
