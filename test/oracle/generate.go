//go:build ignore

// Prints the rest of game.go.txt: functions that each have a loop over a map, and perhaps more
// inside it. No line has two, since the report tells them apart by their lines.
package main

import (
	"fmt"
	"math/rand"
	"os"
	"regexp"
	"strconv"
	"strings"
)

// Each $NAME is replaced by one of its choices.
var grammar = map[string][]string{
	"LOOP": {
		"for k, v := range runs { p := players[k]; $BODY }",
		"for k, v := range runs { p := &Player{name: k}; $BODY }",
		"for _, p := range players { k, v := p.name, p.runs; $BODY }",
		"for k, p := range players { v := len(k); $BODY }",
	},
	"BODY":  {"d := g.gaps[k]; _, _, _, _ = k, v, p, d; $STEPS"},
	"STEPS": {"$STEP", "$STEP", "$STEP; $STEP", "$STEP; $STEP; $STEP", "$APPEND"}, // The last is judged by its sort alone.
	"STEP": {
		"$TOTAL $OP= $INT", "$TOTAL += $INT", "$TOTAL++", "a = $INT $OP a", "a = a $OP v $OP $INT",
		"$TOTAL = $INT", "a = max(a, $INT)", "a = min(a, $INT)", "a, b = a+v, b+$INT",
		"f += d", "f = math.Min(f, d)", "f = max(f, d)", "p.x += d", "who += k", "who = $TEXT",
		"found = found || $TEST", "found = true", "found = false", "$FLAG", "if v > 1 { $FLAG } else { $FLAG }", "out[$TEXT] = $INT",
		"delete($MAP, $TEXT)", "$MAP[k] = $INT", "out[k[:1]] = out[$SLICE] + v", "put($MAP, $TEXT, $INT)", "bump(&$NUMBER, $INT)",
		"g.add($INT)", "g.offer($TEXT, $INT)", "putBoth(&$NUMBER, &$NUMBER, $INT)", "p.tire()", "g.star.tire()", "p.name = $TEXT",
		"$APPEND", "$APPEND", "$APPEND", "$CONTEST", "$CONTEST", "$CONTEST", "$CONTEST", "$CONTEST",
		"if $TEST { $STEP }", "if $TEST { $STEP } else { $STEP }", "if $TEST { $EXIT }",
		"if $TEST { $STEP; $EXIT }", "for range 2 { $STEP }", "{ v := $INT; _ = v; $STEP }",
		"switch v { case 1: $STEP; fallthrough; case 2: $STEP }", "k = $TEXT",
		"{ $DRAW; $KEEP }", "{ $DRAW; $KEEP }", "$INNER", "$INNER", "$INNER", "$INNER",
		"if $TEST { $JUMP }", "switch { case $TEST: $STEP; $JUMP }", "for range 2 { $STEP; if $TEST { $JUMP } }",
		"$GENERIC", "$GENERIC", "$GENERIC", "$GENERIC", "$GENERIC", "$GENERIC",
	},
	"GENERIC": {
		"$AMOUNT += T($INT)", "$AMOUNT += T(d)", "a += int($AMOUNT)", "$AMOUNT = max($AMOUNT, T(v))",
		"if T(v) $ORDER t { t = T(v) }", "if T(v) $ORDER t || T(v) == t && k < who { t, who = T(v), k }",
		"addTo(&$NUMBER, $INT)", "addTo(&f, d)", "keepMost(&$NUMBER, $INT)", "keepMost(&f, d)", "keepMost(&who, k)",
		"store($MAP, $TEXT, $INT)", "store(tm, $TEXT, T(v))",
		"if v > 1 { mark[int8]() } else { mark[$WIDTH]() }", "if v > 1 { rank[int8](v) } else { rank[$SIGN](v) }",
	},
	"SLICE":  {"k[:1]", "k[1:]", "k[0:1]"},
	"AMOUNT": {"t", "t", "*tp", "tm[$TEXT]"},
	"WIDTH":  {"int8", "int16"},
	"SIGN":   {"int8", "uint8"},
	"INNER": {
		"\nfor k, v := range runs { _, _ = k, v; $STEP }", "\nfor _, v := range runs { _ = v; $STEP }",
		"\nfor k, p := range players { _, _ = k, p; $STEP; if $TEST { $JUMP } }",
		"\nfor j := range runs { if j $ORDER k { $JUMP } }; $STEP",
		"{ v := 0;\nfor j, w := range runs { if j != k { $GATHER } }; $KEEP }",
		"{ var zs []string;\nfor j := range players { zs = append(zs, j) }; $TIDY; v := len(zs[0]); $KEEP }",
	},
	"GATHER": {"v += w", "v = w", "v = w; break", "v = max(v, w)", "out[j] += w", "out[j] = w + len(k)", "out[k] = w"},
	"TIDY":   {"sort.Strings(zs)", "sort.Strings(zs)", "if $TEST { $JUMP }; sort.Strings(zs)", ""},
	// A loop labelled all is put around the one labelled this.
	"JUMP": {"break", "continue", "break this", "continue this", "continue this", "break all", "continue all"},
	"DRAW": {
		"r := $GENERATOR; v := r.Intn(100)", "v := $GENERATOR.Intn(100)", "r := $COPY; v := r.IntN(100)",
		"r := $GENERATOR; v := roll(r)", "v := 0; _ = rollInto(&v, $GENERATOR)", "v := 0; if rollInto(&v, g.rng) {}",
		"zs := []int{0}; ws := zs; ws[0] = roll(g.rng); v := zs[0]",
	},
	"GENERATOR": {"rand.New(rand.NewSource(int64(v)))", "rand.New(seeded{g})", "rand.New(&seeded{g})", "g.rng"},
	"COPY":      {"new(v2.Rand); *r = *g.dice", "v2.New(v2.NewPCG(1, 2)); *r = *g.dice"},
	"KEEP":      {"out[k] = v", "a += v * len(k)", "_ = v; $STEP"},
	"APPEND": {"xs = append(xs, $TEXT)", "rows = append(rows, Row{$TEXT, $INT})", "g.names = append(g.names, k)",
		"ys[b] = $TEXT; b++", "sides[side].list = append(sides[side].list, $TEXT)"},
	"EXIT": {"break", "continue", "return $TEXT", `return "hit"`},
	"CONTEST": {
		"if v $ORDER a { a = v }", "if d $ORDER f { f = d }", "if v $ORDER a { $PRIZES }",
		"if v $ORDER out[k[:1]] { out[k[:1]] = v }", "if $TEST && $BEATS { $PRIZES }",
		"if $BEATS { $PRIZES }", "if $BEATS { $PRIZES }", "if !found || $BEATS { found = true; $PRIZES }",
		"if v $ORDER a { $PRIZES } else if v $SAME a && k $ORDER who { who = k }",
		"if $FIRST d $ORDER f || d $SAME f && k $ORDER who { f, who, found = d, k, true }",
		"$LEAD", "$LEAD; $NUDGE",
	},
	"LEAD":   {"if p.runs $ORDER lead.runs || p.runs == lead.runs && k < who { lead, who = p, k }"},
	"NUDGE":  {"p.runs = -p.runs - len(k)", "g.star.runs -= len(k)"},
	"FLAG":   {"if !found { found = true }", "if found { found = false }"},
	"FIRST":  {"", "", "!found ||"},
	"BEATS":  {"(v $ORDER a || v $SAME a && k $ORDER who)", "(v < a || v == a && k < who)", "(k $ORDER who)"},
	"PRIZES": {"a, who = v, k", "a, who = v, k", "a, who, b = v, k, $INT", "a = v", "who = k"},
	"ORDER":  {"<", ">", "<", ">", "<=", ">="},
	"SAME":   {"==", "==", "==", "!=", "<="},
	"OP":     {"+", "+", "-", "*", "|", "&", "^", "&^"},
	"NUMBER": {"a", "b", "g.total", "p.runs"},
	"TOTAL":  {"$NUMBER", "$NUMBER", "$MAP[$TEXT]", "g.star.runs", "*q", "slots[v&3]"},
	"MAP":    {"out", "out", "runs", "other"},
	"INT":    {"v", "v", "v", "v", "3", "len(k)", "$TOTAL", "len($MAP)", "len(xs)", "$CALL"},
	"CALL":   {"g.peek()", "g.next()", "g.rng.Intn(6)", "rand.New(rand.NewSource(int64(v))).Intn(6)"},
	"TEXT":   {"k", "k", "k", "k[:1]", `"ab"`, "who", "p.name"},
	"TEST":   {"v > 1", "v == 1", `k != "ab"`, "$INT < 2", "found"},
	"AFTER": {
		"$USE; $SORT_NAMES; $SORT_ROWS; $SORT_GAME; $SORT_FILLED; $SORT_SIDE",
		"$USE; $SORT_ROWS; $SORT_NAMES; $SORT_GAME; $SORT_SIDE; $SORT_FILLED",
		"$USE; $SORT_ROWS; $SORT_FILLED; $SORT_SIDE; $SORT_GAME; $SORT_NAMES",
		"$USE; $SORT_GAME; $SORT_SIDE; $SORT_FILLED; $SORT_ROWS; $SORT_NAMES",
		"$USE; $SORT_FILLED; $SORT_GAME; $SORT_NAMES; $SORT_SIDE; $SORT_ROWS",
		"$USE; $SORT_SIDE; $SORT_FILLED; $SORT_NAMES; $SORT_ROWS; $SORT_GAME",
	},
	"SORT_GAME":   {"sort.Strings(g.names)"},
	"SORT_FILLED": {"sort.Strings(ys)"},
	"SORT_SIDE":   {"sort.Strings(sides[side].list)"},
	"USE":         {"", "", "", "", "b++", "swap()", "$PEEK", `if g.isOver { return "over" }`},
	// What this sees of a list stays in that list, so that no other variable carries the difference.
	"PEEK": {"xs, ys, rows = []string{show(xs)}, []string{show(ys)}, []Row{{name: show(rows)}}; " +
		"if len(g.names) > 0 { g.names = []string{show(g.names)} }"},
	"SORT_NAMES": {
		"sort.Strings(xs)", "slices.Sort(xs)", "if g.isOver { sort.Strings(xs) }",
		"slices.SortFunc(xs, func(x, y string) int { return cmp.Or($COMPARE, $COMPARE) })",
	},
	"COMPARE": {"cmp.Compare(y, x)", "cmp.Compare(g.gaps[x], g.gaps[y])", "cmp.Compare(len(x), len(y))"},
	"SORT_ROWS": {
		"sort.Slice(rows, func(i, j int) bool { x, y := rows[i], rows[j]; $LESS })",
	},
	"LESS": {
		"return x.name $ORDER y.name", "return x.runs $ORDER y.runs",
		"if x.runs != y.runs { return x.runs $ORDER y.runs }; return x.name $ORDER y.name",
		"return x.runs $ORDER y.runs || x.runs $SAME y.runs && x.name $ORDER y.name",
		"if x.name $ORDER y.name { return $RANKING(x, y) }; return $RANKING(x, y)",
		"s, t := &x, &y; $REBIND; if s.runs != t.runs { return s.runs < t.runs }; return $RANKING(rows[i], rows[j])",
	},
	"RANKING": {"ahead[$SIGN]", "aheadByLow[$SIGN]"},
	"REBIND":  {"", "x = Row{}", "x, y = y, x", "y = x"},
	"POINTEE": {"&a", "&g.total", "&g.star.runs", "new(int)", "&slots[1]"},
}

const (
	signature = "(runs, other M, players map[string]*Player, g *Game) string"
	before    = "var a, b int; var f float64; var who string; var found bool; var slots [4]int; " +
		"var xs []string; var rows []Row; ys := make([]string, 16); out := map[string]int{}; " +
		"var sides [2]Side; side := 0; swap := func() { side = 1 - side }; _ = swap; " +
		"lead := g.star; var t T; tp, tm := as(&g.total, new(T)), as(map[string]int(runs), map[string]T{}); q := $POINTEE; a = len(other) - 2"
	after = "$AFTER; return locals(a, b, f, who, found, slots, xs, ys, rows, out, *q, t, *tp, tm, lead == g.star, sides)"
)

// A function's type parameters, and what they're given.
var generics = [][2]string{
	{"", ""}, {"", ""}, {"", ""},
	{"[M ~map[string]int, T ~int | ~int8]", "[M, int]"},
	{"[M ~map[string]int, T int | float64]", "[M, int]"},
	{"[M ~map[string]int, T int | float64]", "[M, float64]"},
}

var name = regexp.MustCompile(`\$[A-Z_]+`)

func expand(text string, rng *rand.Rand) string {
	return name.ReplaceAllStringFunc(text, func(found string) string {
		choices := grammar[found[1:]]
		return expand(choices[rng.Intn(len(choices))], rng)
	})
}

// Go refuses a label that nothing uses.
func labelled(loop string) string {
	if strings.Contains(loop, " this") {
		loop = "this: " + loop
	}
	if strings.Contains(loop, " all") {
		loop = "all: for range 2 {\n" + loop + "; b++ }"
	}
	return loop
}

var gap = regexp.MustCompile(`(?:\{|;) (?:case)?| \}`)

// logging puts some of these statements among those of a loop's body. A loop that has no use for its
// key logs that too.
func logging(loop string, statements []string, rng *rand.Rand) string {
	if len(statements) > 0 {
		loop = strings.Replace(loop, "for _, p := range players {", `for key, p := range players { debugf("%s", key);`, 1)
	}
	body := strings.Index(loop, "d := ")
	return loop[:body] + gap.ReplaceAllStringFunc(loop[body:], func(found string) string {
		if len(statements) == 0 || strings.HasSuffix(found, "case") || rng.Intn(3) > 0 {
			return found
		}
		statement := statements[rng.Intn(len(statements))]
		if found == " }" {
			return "; " + statement + found
		}
		return found + statement + "; "
	})
}

// The arguments are a seed, a count, and any statements that log. Those change nothing else.
func main() {
	seed, _ := strconv.Atoi(os.Args[1])
	count, _ := strconv.Atoi(os.Args[2])
	rng := rand.New(rand.NewSource(int64(seed)))
	logRNG := rand.New(rand.NewSource(int64(seed)))
	list := ""
	for number := range count {
		generic := generics[rng.Intn(len(generics))]
		body := expand(before, rng) + "; " + labelled(logging(expand("$LOOP", rng), os.Args[3:], logRNG)) + "; " + expand(after, rng)
		fmt.Printf("func loop%d%s%s { %s }\n", number, generic[0], signature, body)
		list += fmt.Sprintf("loop%d%s,\n", number, generic[1])
	}
	fmt.Printf("var loops = []func%s{\n%s}\n", signature, list)
}
