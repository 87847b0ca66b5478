package main

import (
	"fmt"
	"iter"
	"math"
	"math/rand"
	"os"
	"regexp"
	"slices"
	"strconv"
	"strings"
)

var names = []string{"a", "ab", "b", "bc"}
var order []string

func inOrder[V any](m map[string]V) iter.Seq2[string, V] {
	return func(yield func(string, V) bool) {
		for _, name := range order {
			if value, ok := m[name]; ok && !yield(name, value) {
				return
			}
		}
	}
}

func orders(rest []string) (all [][]string) {
	if len(rest) == 0 {
		return [][]string{nil}
	}
	for i, first := range rest {
		for _, tail := range orders(slices.Delete(slices.Clone(rest), i, i+1)) {
			all = append(all, append([]string{first}, tail...))
		}
	}
	return all
}

// The matches have ties, both zeros, NaN, two keys for one player, and two names for one map.
var matches = []struct {
	runs     [4]int
	gaps     [4]float64
	isShared bool
}{
	{[4]int{1, 2, 2, 1}, [4]float64{0.1, 0.2, 0.3, 1e17}, false},
	{[4]int{3, 1, 0, -2}, [4]float64{0, math.Copysign(0, -1), -1, -1}, true},
	{[4]int{-1, -1, 5, 5}, [4]float64{math.NaN(), 1, 1, -2}, true},
	{[4]int{2, 1, 7, 0}, [4]float64{0, math.Copysign(0, -1), 0, 2}, false},
}

// A loop that panics has no outcome. The checker takes for granted that none does.
func play(loop, match int) (outcome string, ok bool) {
	defer func() { recover() }()
	runs, other, players := map[string]int{}, map[string]int{"b": 1}, map[string]*Player{}
	g := &Game{gaps: map[string]float64{}, rng: rand.New(&counter{})}
	for i, name := range names {
		runs[name], g.gaps[name] = matches[match].runs[i], matches[match].gaps[i]
		players[name] = &Player{name: name, runs: runs[name]}
	}
	g.star = players["b"]
	if matches[match].isShared {
		other, players["ab"] = runs, players["bc"]
	}
	outcome = show(loops[loop](runs, other, players, g), runs, other, g.total, g.best, g.catcher, g.names)
	for _, name := range names {
		outcome += show(*players[name])
	}
	return outcome, true
}

type counter struct{ state int64 }

func (c *counter) Seed(int64)   {}
func (c *counter) Int63() int64 { c.state += 1 << 32; return c.state }

func differs(loop int) bool {
	for match := range matches {
		outcomes := map[string]bool{}
		for _, order = range orders(names) {
			if outcome, ok := play(loop, match); ok {
				outcomes[outcome] = true
			}
		}
		if len(outcomes) > 1 {
			return true
		}
	}
	return false
}

func read(path string) string {
	contents, err := os.ReadFile(path)
	if err != nil {
		panic(err)
	}
	return string(contents)
}

func main() {
	source := strings.Split(read("game/game.go"), "\n")
	firstLine := slices.IndexFunc(source, func(line string) bool { return strings.HasPrefix(line, "var loops") }) + 2
	reported := regexp.MustCompile(`(?m)^game.go:(\d+): (\w+)`).FindAllStringSubmatch(read("report.txt"), -1)
	counts := map[string]int{}
	for _, found := range reported {
		line, _ := strconv.Atoi(found[1])
		result := fmt.Sprint(found[2], " differs=", differs(line-firstLine))
		counts[result]++
		if result == "harmless differs=true" {
			fmt.Println("called harmless, but its outcome differs:", source[line-1])
		}
	}
	fmt.Println(counts)

	// A checker that flagged everything, or loops that never differed, would show nothing.
	isTelling := min(counts["harmless differs=false"], counts["depends differs=true"]) > len(loops)/10
	if len(reported) != len(loops) || counts["harmless differs=true"] > 0 || !isTelling {
		os.Exit(1)
	}
}
