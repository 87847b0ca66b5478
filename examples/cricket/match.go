// Package cricket is a small game whose replays sometimes go differently.
package cricket

import (
	"math"
	"math/rand"
	"sort"
)

type Fielder struct{ X, Y float64 }

type Match struct {
	Fielders map[string]Fielder
	Runs     map[string]int
	Economy  map[string]float64
	rng      *rand.Rand
}

func (m *Match) Catcher(x, y float64) (catcher string) {
	nearest := math.Inf(1)
	for name, f := range m.Fielders {
		if gap := math.Hypot(f.X-x, f.Y-y); gap < nearest {
			nearest, catcher = gap, name
		}
	}
	return catcher
}

func (m *Match) MendedCatcher(x, y float64) (catcher string) {
	nearest := math.Inf(1)
	for name, f := range m.Fielders {
		if gap := math.Hypot(f.X-x, f.Y-y); gap < nearest || gap == nearest && name < catcher {
			nearest, catcher = gap, name
		}
	}
	return catcher
}

func (m *Match) Fumbles() map[string]bool {
	fumbles := map[string]bool{}
	for name := range m.Fielders {
		fumbles[name] = m.rng.Intn(10) == 0
	}
	return fumbles
}

func (m *Match) Total() (total int) {
	for _, runs := range m.Runs {
		total += runs
	}
	return total
}

func (m *Match) TotalEconomy() (sum float64) {
	for _, rate := range m.Economy {
		sum += rate
	}
	return sum
}

func (m *Match) Batters() (names []string) {
	for name := range m.Runs {
		names = append(names, name)
	}
	sort.Strings(names)
	return names
}

func (m *Match) Announce(say func(string)) {
	for name := range m.Runs {
		say(name)
	}
}
