# Reviews

## 2027-01-07, at bc9beab
Tried: about 110 hand-written loops, most of them on logging (helpers, `String` methods, several
results, winners, early exits) and on two names for one map or pointer. Also Go's own `std` and `cmd`
folders, of which 399 could be checked: none panicked, and the only change from the build before
logging was one new logging line. Also five large generated packages (the slowest took 12 s), and LIST
through a link, through a pipe, cut short, inside the package, written by four runs at once, and
written by the build before logging. Those found nothing more. Races between goroutines weren't tried.

Each input below is `game/a.go`, beside a go.mod that says `go 1.24`, and was run as `tmp/main game`.

### Bugs, worst first
**1. A loop with two outcomes is called harmless, where an embedded pointer's method was called
through an interface.**

```go
package main

type Player struct{ runs int }

func (p *Player) Join(side map[int]*Player) { side[len(side)] = p }

type Captain struct{ *Player }

func main() {
	side, captain := map[int]*Player{}, Captain{&Player{runs: 10}}
	for _, member := range []interface{ Join(map[int]*Player) }{captain, &Player{}} {
		member.Join(side)
	}
	for _, p := range side {
		p.runs += captain.runs
	}
	println(side[1].runs)
}
```

Right: flagged, with exit 1 (NOTES.md, rule 1). The captain is in `side`, and 200 runs of this program
printed 20 in 181 and 10 in 19.
It did: `a.go:14: harmless`, "p.runs is only changed in each entry's own place", and exit 0. With
`_ = captain.Player` before the loop, it says unknown.

**2. The same, where a closure keeps a named result that a bare `return` hands out.**

```go
package main

func newBoard() (board map[string]int, add func(map[string]int)) {
	board = map[string]int{"a": 1, "b": 2}
	add = func(from map[string]int) {
		for _, n := range from {
			board["b"] += n
		}
	}
	return
}

func main() {
	board, add := newBoard()
	add(board)
	println(board["b"])
}
```

Right: flagged, with exit 1 (rule 1). 200 runs printed 6 in 163 and 5 in 37.
It did: `a.go:6: harmless`, "board is a whole-number total or a flag", and exit 0. With
`return board, add`, it says unknown.

**3. The same, where a slice was converted to a type parameter.** This one is the least likely in a game.

```go
package main

type Game struct{ tape []byte }

func View[T ~[]byte | ~string](g *Game) T { return T(g.tape) }

func main() {
	g := &Game{tape: []byte{1, 1}}
	view := View[[]byte](g)
	for k := range map[int]bool{0: true, 1: true} {
		view[k] += g.tape[0]
	}
	println(view[1])
}
```

Right: flagged, with exit 1 (rule 1). 200 runs printed 3 in 164 and 2 in 36.
It did: `a.go:10: harmless`, "view is only changed in each entry's own place", and exit 0.

**4. Logging the key fails the build, in a loop that updates each entry through its pointer.** Users
are likelier to meet this than any of the others.

```go
package game

import "log"

type Player struct{ x, speed float64 }

func Move(players map[string]*Player) {
	for name, p := range players {
		log.Printf("moving %s", name)
		p.x += p.speed
	}
}
```

Right: harmless, with the logging line and exit 0. The loop is harmless without the log line (and so
with `_` for `name`), and README.md and the ticket say that logging doesn't count against a loop. The
key goes nowhere but to the log.
It did: `a.go:8: unknown`, "p.x is changed through a pointer that two keys may share", and exit 1. The
same happens with `total += p.runs; p.runs = 0`.

**5. Some statements that only log make a harmless loop "depend on order".**

```go
package game

import "log"

func Best(runs map[string]int) (best int) {
	for name, n := range runs {
		if n > best {
			best = n
		} else if n == 0 {
			log.Print(name, " got a duck")
		}
	}
	return best
}
```

Right: harmless, with the logging line and exit 0, for the same reason. It says so if the arm is
written `else { if n == 0 { … } }`.
It did: `a.go:6: depends on order, carried out by best`, "best keeps the value from whichever entry
sets it last", and exit 1. So does `else if debug { log.Print(name) }`.

NOTES.md also says that a statement that only reads and logs may stand anywhere, even among a winner's
assignments. But each of these gives the same wrong entry, after `best = n` in a plain `if n > best`:
- `switch { case n >= 100: log.Print("century"); case n >= 50: log.Print("fifty") }`
- `if s, ok := nick[name]; ok { log.Print(s) }`
- `for _, s := range p.scores { log.Print(s) }`, where the entry is a struct `p`

Such a `switch` between `found = true` and `break` gives "depends on order, carried out by found".

### Named gaps, for the owner to decide
README.md or NOTES.md names each of these. Each was run, and could hurt.
- **Everyday floating-point totals can be accepted,** though SPEC.md says that they're always flagged.
  `--accept` took `t := teams[i]; t.spin += v; teams[i] = t`, which is how Go adds to a struct in a map.
  It also took `at = at.Add(v)`, `n := t + v; t = n`, `p.spin += d[k]`, and `t += x` in a local closure.
  All are flagged until then, but no entry says "floating-point", so the person isn't warned.
- **An acceptance outlasts edits that make the loop depend on order.** It held when
  `var tick = func(k string) {}` became `{ seen += k }`, when a caller began to pass such a function,
  and when a constant that guards `seen = k` went from false to true.
- **Three kinds of program exit with 0 and have two outcomes in Go:** one that checksums a gob of a map;
  `n += 100 / v` with a zero and a `recover`; and `b := a; b.names = append(b.names, "x")` before a loop
  that collects into `a.names`, where `b.names[0]` is read before the sort. The last is "spare capacity",
  but takes only a copied struct.
- **Ordinary logging still fails the build:** `log.Print(err)`; a key whose type is a type parameter, even
  `K ~string`; a helper that calls `log.Print(fmt.Sprintf(format, args...))`; a struct whose `String`
  gives `Sprintf` a field with a `String` of its own; and `log.Print("done")` between a loop that doesn't
  log and the sort of a list in a field.

Also seen: given `--accept` twice, it accepts only the last place, and doesn't say so.

## 2027-01-07, second review, at eeec794
The code is as it was at the first review, so its five bugs still stand. This one looked elsewhere.

Tried: about 100 hand-written loops, on sorts, winners, totals, draws and the naming of carriers. These
found nothing more:
- About 2,000 programs from Go's own `test` folder. No report had fewer loops than go/types counts.
  Twelve were refused, for cgo, nesting or a bad import. One crashed it with a stack overflow and exit
  101, but Go's compiler refuses that one too (fixedbugs/bug398.go).
- Every system in `go tool dist list`, and 25 tags. A tag was refused only where `go build` fails too.
- 70 accepted places in 16 standard packages. All held after the files were renamed and reordered, after
  new comments, blank lines and CR LF, and after an unrelated function was added.
- Odd file and folder names, links, a pipe named `p.go`, a wrong GOROOT and a full standard output.
- A 10 MB table of bytes (6 s), a `switch` with 5,000 cases (1 s), and 20 loops that each reach 1,000
  functions (26 s, the slowest).

Each input below is `game/a.go`, beside a go.mod that says `go 1.24`, and was run as `tmp/main game`.

### Bugs, worst first
**1. A loop that surely depends on order is called unknown, and its carrier is shown as safe.** Users
are likelier to be hurt by this than by any of the others.

```go
package main

type Card struct{ runs int }

func Fall(cards map[string]*Card, side *Card) map[string]int {
	fellAt := map[string]int{}
	for name, c := range cards {
		side.runs += c.runs
		fellAt[name] = side.runs
	}
	return fellAt
}

func main() { println(Fall(map[string]*Card{"a": {1}, "b": {2}}, &Card{})["a"]) }
```

Right: depends on order, carried out by `fellAt` (SPEC.md, and rule 6 of NOTES.md). The total is read
midway, with no memory shared, and 200 runs printed 1 in 177 and 3 in 23. It does name `fellAt` if the
loop's two statements are swapped.
It did: `a.go:7: unknown`, "side.runs may be the same memory as c.runs", and "fellAt is only changed in
each entry's own place". So a person checks that `side` is never one of the cards, accepts the loop, and
gets exit 0.

**2. A loop with two outcomes is called harmless, where the `range` expression adds to the list.** This
one is rare.

```go
package main

import "sort"

type Row struct {
	name string
	runs int
}

type Card struct{ rows []Row }

func (c *Card) begin() map[string]int {
	c.rows = append(c.rows, Row{"extras", 4}, Row{"extras", 1})
	return map[string]int{"a": 0, "b": 0, "c": 0, "d": 0, "f": 0, "g": 0, "h": 0, "i": 0, "j": 0, "k": 0, "l": 0}
}

func main() {
	c := &Card{}
	c.rows = nil
	for name, n := range c.begin() {
		c.rows = append(c.rows, Row{name, n})
	}
	sort.Slice(c.rows, func(i, j int) bool { return c.rows[i].name < c.rows[j].name })
	println(c.rows[4].runs)
}
```

Right: flagged, with exit 1 (rules 1 and 4). Two rows tie, and 200 runs printed 1 in 164 and 4 in 36.
It did: `a.go:20: harmless`, "c.rows is fully sorted before any other use", and exit 0. With
`m := c.begin()` before the loop, it says "depends on order".

**3. The same, where the built-in `min` or `max` meets a NaN.** It shows in a game that checksums the
bits of its floats.

```go
package main

import "math"

func main() {
	nearest := 100.0
	for _, gap := range map[string]float64{"a": 1.5, "b": math.NaN(), "c": 2.25} {
		nearest = min(nearest, gap)
	}
	println(math.Float64bits(nearest))
}
```

Right: flagged (rule 1), or else named among what "harmless" takes for granted. NOTES.md offers this very
line as the safe form. The result is always a NaN, but on amd64 200 runs printed three different numbers
(153, 26 and 21 times). With `math.Min` they printed one.
It did: `a.go:7: harmless`, "nearest only keeps the smallest or the largest value", and exit 0.

**4. After a shuffle, the wrong variable is named as the carrier.**

```go
package main

import "math/rand"

func main() {
	rng, total := rand.New(rand.NewSource(1)), 0
	for _, xi := range map[string][3]int{"India": {1, 2, 3}, "Nepal": {10, 20, 30}} {
		rng.Shuffle(len(xi), func(i, j int) { xi[i], xi[j] = xi[j], xi[i] })
		total += xi[0]
	}
	println(total)
}
```

Right: carried out by `total` (rule 6). 200 runs printed 31 in 178 and 13 in 22.
It did: "carried out by xi", which doesn't outlast an iteration, and "total is a whole-number total or
a flag". With `[]int` for `[3]int`, it names `total`. It also misses `out` in `xs := []int{1, 2, 3};
rng.Shuffle(3, …); out[k] = xs[0]`.

**5. A plain whole-number total in a generic struct "depends on order".**

```go
package game

type Side[ID comparable] struct {
	runs         map[ID]int
	bonus, total int
}

func (s *Side[ID]) Sum() {
	for _, n := range s.runs {
		s.total += n + s.bonus
	}
}
```

Right: harmless, with exit 0 (SPEC.md, and rule 5). Nothing reads the total, and with `string` for `ID`
and no type parameter it says so.
It did: `a.go:9: depends on order, carried out by s.total`, "s.total is read while other entries are
still changing it", and exit 1. So does `for id := range s.runs { s.total += s.runs[id] }`.

**6. Sorts and winners that leave no tie are said to leave ties,** as with a map of grid positions.

```go
package game

import "sort"

func Cells(field map[[2]int]string) (cells [][2]int) {
	for at := range field {
		cells = append(cells, at)
	}
	sort.Slice(cells, func(i, j int) bool {
		a, b := cells[i], cells[j]
		return a[0] < b[0] || a[0] == b[0] && a[1] < b[1]
	})
	return cells
}
```

Right: harmless, with exit 0. NOTES.md says that "a sort is full if its comparison covers the whole
item", and no data can make these tie. With `type Pos struct{ x, y int }` for `[2]int`, it says so.
It did: `a.go:6: depends on order`, "cells is sorted, but items that tie stay in no fixed order", and
exit 1. These get the same words:
- the `Pos` version with `a, b := &cells[i], &cells[j]`, and a sort by `rows[i].Less(&rows[j])` where
  `Less` has a pointer receiver and compares every field;
- a sort by the field that holds the key, which NOTES.md says is enough, if the row is first named
  (`r := Row{k, v}; rows = append(rows, r)`) or if `rows` is a named result.

Likewise, README.md calls a winner harmless if its ties are broken by the key. But over a `map[Pos]int`,
`if n > best || n == best && (k.x < at.x || k.x == at.x && k.y < at.y) { best, at = n, k }` gives "at is
left to the order when entries tie, so compare their keys too".

### Named gaps, for the owner to decide
- **This machine's own system can't be checked with cgo off.** NOTES.md only turns cgo off for another
  system. So on linux/amd64, a file marked `//go:build !cgo` with an order-dependent loop is left out by
  `CGO_ENABLED=0 tmp/main --system linux/amd64 game`, and by `--tags '!cgo'`, with a warning and exit 0.
  `CGO_ENABLED=0 go build` compiles it.

Also seen: given `--system` twice, it checks only the last.
