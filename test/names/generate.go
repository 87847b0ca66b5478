//go:build ignore

// Prints a program whose functions each make a reference, get b from it, and run one loop on both.
// The program says which of them have two outcomes.
package main

import (
	"fmt"
	"strings"
)

// Each case has its own names, in which # is its number. Its reference has the type REF.
type kind struct{ base, ref, fresh string }

var kinds = []kind{
	{"map[int]byte", "Tape#", "Tape#{0: 1, 1: 1}"},
	{"[]byte", "Tape#", "Tape#{1, 1}"},
	{"[2]byte", "*Tape#", "&Tape#{1, 1}"},
}

const (
	loop         = "for k := range turns { HELD[k] += b[0] }; outcome = HELD[1]"
	declarations = `
type Tape# BASE
type Side# struct{ tape# REF }
var global#, kept# REF
func (t REF) self#() REF { return t }
type Team# struct{ REF }
type Club# struct{ *Team# }
type Box#[T any] struct{ REF }
type Teller# interface{ self#() REF }
`
)

// A holder is given the new reference, and goes by this name.
type holder struct{ setup, name string }

var holders = []holder{
	{"a := FRESH", "a"},
	{"global# = FRESH", "global#"},
	{"side := &Side#{FRESH}", "side.tape#"},
}

// These work for any holder. The first two make a b that's separate.
var ways = []string{
	"b := same(FRESH)",
	"_ = len(HELD); _ = HELD == nil; for range HELD[0] {}; b := same(FRESH)",
	"b := HELD",
	"var _, b = 0, HELD",
	"b := same(HELD)",
	"b := last(nil, HELD)",
	"b := HELD.self#()",
	"get := HELD.self#; b := get()",
	"b := (REF).self#(HELD)",
	"b := (REF)(HELD)",
	"b := *(&HELD)",
	"b := any(HELD).(REF)",
	"var b REF; switch found := any(HELD).(type) { case REF: b = found }",
	"b := func() REF { return HELD }()",
	"b := struct{ inner# REF }{HELD}.inner#",
	"b := map[int]REF{0: HELD}[0]",
	"var b REF; for _, b = range []REF{HELD} {}",
	"b := append([]REF(nil), HELD)[0]",
	"c := make(chan REF, 1); c <- HELD; b := <-c",
	"c := make(chan REF, 1); select { case c <- HELD: }; b := <-c",
	"func() { defer func(t REF) { kept# = t }(HELD) }(); b := kept#",
	"func() { defer func() { kept# = recover().(REF) }(); panic(HELD) }(); b := kept#",
	"b := same(FRESH); HELD = b",
	"b := same(FRESH); set(&HELD, b)",
}

// These hold it in an embedded field, and are named x.
var embedders = []holder{
	{"x := Team#{FRESH}", "x.Tape#"},
	{"x := &Team#{FRESH}", "x.Tape#"},
	{"x := Club#{&Team#{FRESH}}", "x.Tape#"},
	{"x := struct{ REF }{FRESH}", "x.Tape#"},
	{"x := Box#[int]{FRESH}", "x.Tape#"},
}

const stringer = `; DECLARE func (t REF) String() string { kept# = t; return "" }`

// All but the first call a promoted method without naming the field.
var promotions = []string{
	"b := same(FRESH)",
	"b := x.self#()",
	"b := Teller#(x).self#()",
	"get := Teller#(x).self#; b := get()",
	"b := Teller#.self#(x)",
	"b := struct{ Teller# }{x}.self#()",
	"b := any(x).(interface{ self#() REF }).self#()",
	"_ = fmt.Sprint(x); b := kept#" + stringer,
	"_ = fmt.Sprint([]any{x}); b := kept#" + stringer,
}

// These are whole functions. A method that's promoted through a pointer gets a place inside it.
var others = []struct{ held, body string }{
	{"x.Tape#", "x := Team#{FRESH}; b := Team#.self#(x)"},
	{"x.Tape#", "x := Club#{&Team#{FRESH}}; b := (*Club#).self#(&x)"},
	{"x.Tape#", "x := Team#{FRESH}; b := tell#(x); DECLARE func tell#[T Teller#](t T) REF { return t.self#() }"},
	{"x.tape#", "x := &Side#{FRESH}; b := view#[REF](x); DECLARE func view#[T REF](x *Side#) T { return T(x.tape#) }"},
	{"x.Slot#", "x := &struct{ Slot# }{Slot#{1, 1}}; b := Slot#{1, 1}; interface{ put#(Slot#) }(x).put#(b); " +
		"DECLARE type Slot# []byte; func (s *Slot#) put#(to Slot#) { *s = to }"},
	{"x.Pair#", "x := struct{ *Outer# }{&Outer#{Pair#{1, 1}}}; b := interface{ at#() *Pair# }(x).at#(); " +
		"DECLARE type Pair# [2]byte; type Outer# struct{ Pair# }; func (p *Pair#) at#() *Pair# { return p }"},
}

// A slice is converted to a type parameter with one of these constraints. The last two copy it.
var conversions = []struct{ constraint, argument string }{
	{"~[]byte", "[]byte"},
	{"~[]byte | ~string", "[]byte"},
	{"[]byte | [2]byte", "[]byte"},
	{"*[2]byte", "*[2]byte"},
	{"*[2]byte | [2]byte", "*[2]byte"},
	{"[2]byte", "[2]byte"},
	{"~string", "string"},
}

// A function that has the results a and run ends in one of these ways, and run has the loop.
var endings = []string{
	"return",
	"return a, run",
	"return FRESH, run",
	"return same(FRESH), run",
	"return func() (REF, func(REF)) { return a, run }()",
	"defer func() { a = FRESH }(); return nil, run",
	"defer func() { recover() }(); panic(0)",
}

const prelude = `package main

import "fmt"

var turns = map[int]bool{0: true, 1: true}

func same[T any](value T) T { return value }
func last[T any](values ...T) T { return values[len(values)-1] }
func set[T any](place *T, value T) { *place = value }

// Go takes the second turn first in one run out of eight.
func report(name string, play func() byte) {
	first, word := play(), "same"
	for range 500 {
		if play() != first {
			word = "differs"
		}
	}
	println(name, word)
}
`

var calls []string

// The loop comes last, unless the body has a place for it. What follows DECLARE goes outside the
// function.
func add(k kind, held, body string) {
	body, outside, _ := strings.Cut(body, "; DECLARE")
	if !strings.Contains(body, "LOOP") {
		body += "; LOOP"
	}
	text := declarations + "func case#() (outcome byte) { " + body + "; return }\n" + outside + "\n"
	text = strings.ReplaceAll(text, "LOOP", loop)
	text = strings.NewReplacer("BASE", k.base, "REF", k.ref, "FRESH", k.fresh, "HELD", held).Replace(text)
	fmt.Print(strings.ReplaceAll(text, "#", fmt.Sprint(len(calls))))
	calls = append(calls, fmt.Sprintf("report(\"case%d\", case%[1]d)\n", len(calls)))
}

func main() {
	fmt.Print(prelude)
	for _, k := range kinds {
		for _, h := range holders {
			for _, way := range ways {
				add(k, h.name, h.setup+"; "+way)
			}
		}
		for _, h := range embedders {
			for _, way := range promotions {
				add(k, h.name, h.setup+"; "+way)
			}
		}
		for _, other := range others {
			add(k, other.held, other.body)
		}
		for _, ending := range endings {
			add(k, "a", "made, run := func() (a REF, run func(REF)) { a = FRESH; run = func(b REF) { LOOP }; "+ending+" }(); run(made)")
		}
	}
	for _, c := range conversions {
		add(kinds[1], "x.tape#", "x := &Side#{FRESH}; b := view#["+c.argument+"](x); "+
			"DECLARE func view#[T "+c.constraint+"](x *Side#) T { return T(x.tape#) }")
	}
	fmt.Printf("func main() {\n%s}\n", strings.Join(calls, ""))
}
