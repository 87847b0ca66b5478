package main

import (
	"cmp"
	"fmt"
	"math"
	"math/rand"
	"slices"
	"sort"
)

var _, _, _ = cmp.Less[int], slices.Sort[[]int], math.Min
var _ = sort.Strings

type Player struct {
	name string
	runs int
	x    float64
}

type Row struct {
	name string
	runs int
}

type Game struct {
	total, best int
	catcher     string
	names       []string
	star        *Player
	gaps        map[string]float64
	rng         *rand.Rand
	isOver      bool
}

func (g *Game) add(runs int) { g.total += runs }
func (g *Game) peek() int    { return g.total }
func (g *Game) next() int    { g.best++; return g.best }
func (p *Player) tire()      { p.runs = p.runs/2 + 1 }

func (g *Game) offer(name string, runs int) {
	if runs > g.best || runs == g.best && name < g.catcher {
		g.best, g.catcher = runs, name
	}
}

func put(m map[string]int, name string, runs int) { m[name] = runs }
func bump(n *int, by int)                         { *n += by }
func show(values ...any) string                   { return fmt.Sprint(values) }

// replay.go takes this apart again.
func locals(values ...any) (text string) {
	for _, value := range values {
		text += fmt.Sprint(value, "\n")
	}
	return text
}

// Each generated function takes one line.
var loops = []func(runs, other map[string]int, players map[string]*Player, g *Game) string{
