package main

import (
	"cmp"
	"fmt"
	"log"
	"math"
	"math/rand"
	v2 "math/rand/v2"
	"slices"
	"sort"
)

var _, _, _ = cmp.Less[int], slices.Sort[[]int], math.Min
var _ = sort.Strings

type Player struct {
	name string
	runs int
	x    float64
}

type Row struct {
	name string
	runs int
}

type Side struct{ list []string }

type Game struct {
	total, best int
	catcher     string
	names       []string
	star        *Player
	gaps        map[string]float64
	rng         *rand.Rand
	dice        *v2.Rand // Only this kind is copied, since no generator of a copied kind is trusted.
	seed        int64
	isOver      bool
}

// A source that's new each time, and whose state isn't.
type seeded struct{ g *Game }

func (s seeded) Seed(int64)   {}
func (s seeded) Int63() int64 { s.g.seed += 1 << 32; return s.g.seed }

func (g *Game) add(runs int) { g.total += runs }
func (g *Game) peek() int    { return g.total }
func (g *Game) next() int    { g.best++; return g.best }
func (p *Player) tire()      { p.runs = p.runs/2 + 1 }

func (g *Game) offer(name string, runs int) {
	if runs > g.best || runs == g.best && name < g.catcher {
		g.best, g.catcher = runs, name
	}
}

func put(m map[string]int, name string, runs int) { m[name] = runs }
func bump(n *int, by int)                         { *n += by }
func roll(r *rand.Rand) int                       { return r.Intn(100) }
func show(values ...any) string                   { return fmt.Sprint(values) }

func putBoth(one, other *int, runs int) { *one = runs; *other = -runs }

func rollInto(n *int, r *rand.Rand) bool {
	*n = roll(r)
	return true
}

// These stand in for the type parameters, in the functions that have none.
type (
	M = map[string]int
	T = int
)

// as returns the same pointer or map, where the type parameter turns out to be int.
func as[To any](value any, otherwise To) To {
	if same, ok := value.(To); ok {
		return same
	}
	return otherwise
}

func addTo[N int | int8 | float64](total *N, amount N) { *total += amount }
func store[K comparable, V any](m map[K]V, key K, v V) { m[key] = v }

func keepMost[N cmp.Ordered](most *N, value N) {
	if value > *most {
		*most = value
	}
}

// These differ with the type argument alone.
var ranked, marked int

func mark[N int8 | int16]() { marked = int(N(100) + 100) }

func rank[N int8 | uint8](value int) {
	if N(value) > N(ranked) || N(value) == N(ranked) && value > ranked {
		ranked = value
	}
}

func (r Row) beats(other Row) bool {
	return r.name < other.name || r.name == other.name && r.runs < other.runs
}

func ahead[N int8 | uint8](x, y Row) bool {
	if N(x.runs) != N(y.runs) {
		return N(x.runs) < N(y.runs)
	}
	return x.beats(y)
}

func low[N int8 | uint8](r Row) int { return int(N(r.runs)) }

func aheadByLow[N int8 | uint8](x, y Row) bool {
	if low[N](x) != low[N](y) {
		return low[N](x) < low[N](y)
	}
	return x.beats(y)
}

var (
	debug bool
	heard int
)

func debugf(format string, args ...any) { log.Printf(format, args...) }

// Logging a Quiet changes nothing, and logging a Loud does.
type (
	Quiet int
	Loud  int
)

func (q Quiet) String() string { return fmt.Sprint(int(q) + marked) }
func (l Loud) String() string  { heard = int(l); return "" }

// replay.go takes this apart again.
func locals(values ...any) (text string) {
	for _, value := range values {
		text += fmt.Sprint(value, "\n")
	}
	return text
}
