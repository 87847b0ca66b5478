package main

import (
	"fmt"
	"io"
	"iter"
	"log"
	"maps"
	"math"
	"math/rand"
	v2 "math/rand/v2"
	"os"
	"regexp"
	"runtime"
	"slices"
	"strconv"
	"strings"
)

var names = []string{"a", "ab", "b", "bc"}

// The loop on this line takes this order, and any others keep to one.
var (
	variedLine int
	order      []string
)

func inOrder[V any](m map[string]V) iter.Seq2[string, V] {
	keys := names
	if _, _, line, _ := runtime.Caller(1); line == variedLine {
		keys = order
	}
	return func(yield func(string, V) bool) {
		for _, name := range keys {
			if value, ok := m[name]; ok && !yield(name, value) {
				return
			}
		}
	}
}

func orders(rest []string) (all [][]string) {
	if len(rest) == 0 {
		return [][]string{nil}
	}
	for i, first := range rest {
		for _, tail := range orders(slices.Delete(slices.Clone(rest), i, i+1)) {
			all = append(all, append([]string{first}, tail...))
		}
	}
	return all
}

// The matches have ties, both zeros, NaN, two keys for one player, and two names for one map.
var matches = []struct {
	runs     [4]int
	gaps     [4]float64
	isShared bool
}{
	{[4]int{1, 2, 2, 1}, [4]float64{0.1, 0.2, 0.3, 1e17}, false},
	{[4]int{3, 1, 0, -2}, [4]float64{0, math.Copysign(0, -1), -1, -1}, true},
	{[4]int{-1, -1, 5, 5}, [4]float64{math.NaN(), 1, 1, -2}, true},
	{[4]int{2, 1, 7, 0}, [4]float64{0, math.Copysign(0, -1), 0, 2}, false},
}

// What the generated functions pass to locals.
var localNames = []string{"a", "b", "f", "who", "found", "slots", "xs", "ys", "rows", "out", "q", "t", "tp", "tm", "lead", "sides[side].list"}

// play returns each variable's final value. A loop that panics has no outcome, since the checker
// takes for granted that none does.
func play(loop, match int) (outcome map[string]string) {
	defer func() { recover() }()
	runs, other, players := map[string]int{}, map[string]int{"b": 1}, map[string]*Player{}
	g := &Game{gaps: map[string]float64{}, rng: rand.New(&counter{}), dice: v2.New(v2.NewPCG(1, 2)), isOver: match%2 == 0}
	for i, name := range names {
		runs[name], g.gaps[name] = matches[match].runs[i], matches[match].gaps[i]
		players[name] = &Player{name: name, runs: runs[name]}
	}
	g.star = players["b"]
	if matches[match].isShared {
		other, players["ab"] = runs, players["bc"]
	}
	ranked, marked, heard = 0, 0, 0
	result := loops[loop](runs, other, players, g)

	outcome = map[string]string{
		"the result": result, "runs": show(runs), "other": show(other), "ranked": show(ranked), "marked": show(marked),
		"g.total": show(g.total), "g.best": show(g.best), "g.catcher": g.catcher, "g.names": show(g.names),
		"heard": show(heard),
	}
	if values := strings.Split(result, "\n"); len(values) > 1 {
		outcome["the result"] = "no early return"
		for i, name := range localNames {
			outcome[name] = values[i]
		}
	}
	for _, name := range names {
		outcome["p.name"] += show(players[name].name)
		outcome["p.runs"] += show(players[name].runs)
		outcome["p.x"] += show(players[name].x)
	}
	return outcome
}

type counter struct{ state int64 }

func (c *counter) Seed(int64)   {}
func (c *counter) Int63() int64 { c.state += 1 << 32; return c.state }

// differences lists the variables that two orders leave with different values.
func differences(loop, line int) []string {
	variedLine = line
	differing := map[string]bool{}
	for match := range matches {
		first := map[string]string{}
		for _, order = range orders(names) {
			for name, value := range play(loop, match) {
				if earlier, ok := first[name]; !ok {
					first[name] = value
				} else if value != earlier {
					differing[name] = true
				}
			}
		}
	}
	return slices.Sorted(maps.Keys(differing))
}

var pointee = regexp.MustCompile(`q := &([\w.]+)`)

// memoryOf gives one name to the variables that are the same memory in some match.
func memoryOf(name, source string) string {
	if target := pointee.FindStringSubmatch(source); name == "q" && target != nil {
		name = target[1]
	}
	switch name {
	case "other", "tm":
		return "runs"
	case "tp":
		return "g.total"
	case "the way out":
		return "the result"
	}
	return strings.Replace(name, "g.star.", "p.", 1)
}

func read(path string) string {
	contents, err := os.ReadFile(path)
	if err != nil {
		panic(err)
	}
	return string(contents)
}

var (
	entry = regexp.MustCompile(`(?m)^game.go:(\d+): (\w+)(?: on order, carried out by (.+))? \(over .*, in loop(\d+)\)\n((?:  .*\n)*)`)
	// The heading leaves these out: a zero's sign, and what's only unknown.
	aside = regexp.MustCompile(`: ([^:\n]+) (?:is left to the order when 0 ties|may be the same memory|may depend|is changed through a pointer|is sorted by a comparison)`)
)

// unnamed returns those of the differing variables that the report doesn't own up to.
func unnamed(differing, carriers []string, findings, source string) []string {
	// What a String method changes is reported as an unknown effect.
	named := map[string]bool{"heard": strings.Contains(findings, "unknown effect: it logs []main.Loud")}
	for _, name := range carriers {
		named[memoryOf(name, source)] = true
	}
	for _, found := range aside.FindAllStringSubmatch(findings, -1) {
		named[memoryOf(found[1], source)] = true
	}
	return slices.DeleteFunc(slices.Clone(differing), func(name string) bool { return named[memoryOf(name, source)] })
}

func main() {
	log.SetOutput(struct{ io.Writer }{io.Discard}) // With io.Discard itself, log formats nothing.
	log.SetFlags(0)
	ordered := read("ordered/game.go")
	lines := strings.Split(ordered, "\n")
	sources := strings.Split(ordered, "\nfunc loop")[1:]
	reported := entry.FindAllStringSubmatch(read("report.txt"), -1)
	counts := map[string]int{}
	for _, found := range reported {
		line, _ := strconv.Atoi(found[1])
		loop, _ := strconv.Atoi(found[4])
		verdict, carriers, source := found[2], strings.Split(found[3], ", "), sources[loop]
		isOutermost := strings.HasPrefix(lines[line-1], "func ")
		lines[line-1] = strings.Replace(lines[line-1], "inOrder", "", 1)

		differing := differences(loop, line)
		counts[fmt.Sprint(verdict, " differs=", len(differing) > 0)]++
		if len(differing) == 0 {
			continue
		}
		if verdict == "harmless" {
			counts["wrong"]++
			fmt.Println("called harmless, but these differ:", differing, "\n"+source)
		} else if verdict == "depends" && isOutermost {
			// What an outer loop goes on to do with a difference isn't the inner one's to name.
			if missed := unnamed(differing, carriers, found[5], source); len(missed) > 0 {
				counts["wrong"]++
				fmt.Println("these differ, and aren't named:", missed, "\n"+source, "\n"+found[0])
			}
			counts["carriers"] += len(carriers)
			counts["idle carriers"] += len(unnamed(carriers, differing, "", source))
		}
	}
	for _, line := range lines {
		if strings.Contains(line, "inOrder") {
			counts["wrong"]++
			fmt.Println("left out of the report:", line)
		}
	}
	fmt.Println(counts)

	// A checker that flagged or named everything, or loops that never differed, would show nothing.
	isTelling := min(counts["harmless differs=false"], counts["depends differs=true"]) > len(reported)/10 &&
		counts["idle carriers"] < counts["carriers"]/2
	if len(reported) != strings.Count(ordered, "inOrder") || counts["wrong"] > 0 || !isTelling {
		os.Exit(1)
	}
}
