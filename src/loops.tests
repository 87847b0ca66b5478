import ./samples
import ./syntax { Expr }

test "every loop over a map is found, wherever it is" {
  loops = check(Memory.new(samples.read(`
    type Scores map[string]int
    var start = func(s Scores) { for range s {} }
    func (s Scores) each(xs []int, a any) {
      for range xs { switch a.(type) { default: for range s { for range s {} } } }
      defer func() { for k := range maps.Keys(s) { _ = k } }()
    }
    func size[M ~map[K]int, K comparable](m M) { for range m {} }
    func both[M interface{ ~[]int | ~map[int]int; ~map[int]int }](m M) { for range m {} }
    func hidden(cache *sync.Map, s Scores) { cache.Range(nil); _ = maps.Values(s) }
    `)))
  expect loops.map(found => "{found.line} {found.function} {found.over}") == [
    "2 var.func s",
    "4 Scores.each s",
    "4 Scores.each s",
    "5 Scores.each.func s",
    "7 size m",
    "8 both m",
    "9 hidden cache",
    "9 hidden s",
  ]
}

test "so is one behind a method value, or a constraint that leaves only a map" {
  loops = check(Memory.new(samples.read(`
    func ranged(cache *sync.Map) { for range cache.Range {} }
    func kept(cache *struct{ sync.Map }) any { return cache.Range }
    func named(cache *sync.Map) { (*sync.Map).Range(cache, nil) }
    func reset(it *reflect.MapIter, m reflect.Value) { it.Reset(m) }
    type (A []int; B []int; Runs map[int]int)
    func narrowed[M interface{ Runs | A; ~map[int]int | B }](m M) { for range m {} }
    `)))
  expect loops.map(found => found.function) == ["ranged", "kept", "named", "reset", "narrowed"]
}

test "so is a sync.Map that's reached through an interface" {
  loops = check(Memory.new(samples.read(`
    type Store interface { Range(func(key, value any) bool) }
    var store Store = new(sync.Map)
    func first() (who any) { store.Range(func(k, _ any) bool { who = k; return false }); return }
    `)))
  expect loops.map(found => "{found.over} {verdict(found.findings)}") == ["store unknown"]
}

test "each of the library's methods that goes through a map is listed, however it's reached" {
  (type, method, signature) = each(
    ("*sync.Map", "Range", "(visit func(k, v interface\{}) (more bool))"),
    ("reflect.Value", "MapKeys", "() []reflect.Value"),
    ("reflect.Value", "MapRange", "() *reflect.MapIter"),
    ("reflect.Value", "Seq", "() iter.Seq[reflect.Value]"),
    ("reflect.Value", "Seq2", "() iter.Seq2[reflect.Value, reflect.Value]"),
    ("*reflect.MapIter", "Reset", "(reflect.Value)"),
  )
  way = each(
    "func f(x {type}) any \{ return x.{method} }",
    "func f(x struct \{ {type} }) any \{ return x.{method} }",
    "func f(x I) any \{ return x.{method} }",
    "func f(x struct \{ I }) any \{ return x.{method} }",
    "func f[T I](x T) any \{ return x.{method} }",
    "func f(x any) any \{ return x.(I).{method} }",
    "func f() any \{ return I.{method} }",
  )
  source = "type I interface \{ {method}{signature} }; var _ I = *new({type}); {way}"
  expect check(Memory.new(samples.read(source))).map(found => verdict(found.findings)) == [:unknown]
}

test "an interface's method that can't be the library's isn't listed" {
  expect check(Memory.new(samples.read(`
    type Deck interface { Reset(); Range(func(int, string) bool); Seq() []int }
    func f(deck Deck) { deck.Reset(); deck.Range(nil); deck.Seq() }
    `)))
    .is_empty()
}

test "a loop in a switch's tag or in the target of += is listed once" {
  statement = each(`switch FIRST { case "a": case "b": }`, `m[FIRST] += 1`)
  source = "func f(m map[string]int) \{ {statement} }"
  expect check(
    Memory.new(samples.read(source.replace("FIRST", "slices.Sorted(maps.Keys(m))[0]")))
  ).size == 1
}

const statements: List<Text> = [
  `_ = LOOP`,
  `var a, b = LOOP, LOOP; _, _ = a, b`,
  `m[LOOP]++; m[LOOP] <<= LOOP`,
  `m[LOOP] = m[0] + LOOP`,
  `if a := LOOP; a > LOOP {} else if LOOP > 0 {} else { return LOOP }`,
  `for i := LOOP; i < LOOP; i += LOOP { continue }`,
  `for m[LOOP] = range LOOP {}`,
  `xs := slices.Collect(maps.Keys(map[int]int{LOOP: 1})); _ = xs`,
  `switch a := LOOP; a + LOOP { case 1, 2: fallthrough; case LOOP: default: }`,
  `switch a := any(LOOP).(type) { case int, bool: _ = a; case string: default: }`,
  `switch any(LOOP).(type) { case int: default: }`,
  `select { case c <- LOOP: case m[LOOP] = <-c: default: }`,
  `go println(LOOP); defer println(LOOP); c <- LOOP`,
]

test "each loop is listed exactly once, in whatever kind of statement it is" {
  statement = each(statements)
  inner = each(
    `slices.Sorted(maps.Keys(m))[0]`,
    `len(slices.Collect(maps.Values(m)))`,
    `func() (n int) { for range maps.All(m) { n++ }; return }()`,
  )
  body = statement.replace("LOOP", inner)
  package = samples.read("func f(m map[int]int, c chan int) int \{ {body}; return 0 }")
  expect check(Memory.new(package)).size == body.count("maps.")
}

test "each use of the library's ways through a map is listed at its own line" {
  statement = each(
    statements + [
      `m[LOOP], m[LOOP] = LOOP, max(LOOP, slices.Max([]int{LOOP}))`,
      `switch { default: _ = LOOP; case LOOP > 0: _ = LOOP; case LOOP < 0: }`,
    ]
  )
  inner = each(
    "slices.Sorted(\nmaps.Keys(MAP))[0]",
    "len(slices.Collect(\nmaps.Values(MAP)))",
    "len(reflect.ValueOf(MAP).\nMapKeys())",
    "count(any(MAP).(interface\{ Range(func(k, v any) bool) }).\nRange)",
    "count(cache.\nRange)",
    "count(\nmaps.All[map[int]int])",
    "func() int \{ xs := slices.Collect(\nmaps.Keys(MAP)); return xs[0] }()",
  )

  // The loop on line 2 is over m2, and so on. The statement's own is left on line 1.
  var body = "", lines = List<Int>()
  for at, part in statement.split_text("LOOP") {
    if at > 0 {
      lines.push(at + 1)
      body.add(inner.replace("MAP", "m{at + 1}"))
    }

    body.add(part)
  }

  package = samples.read(
    "var m2, m3, m4, m5, m6 map[int]int; var cache sync.Map; func count(any) int \{ return 0 }; "
      + "func f(m map[int]int, c chan int) int \{ {body}; return 0 }"
  )
  loops = check(Memory.new(package)).filter(found => found.line > 1)
  expect loops.map(found => found.line) == lines
  expect loops.all(found => found.findings.all(finding => finding.line == found.line))
  expect not inner.contains("s(MAP)") or loops.all(found => found.over == "m{found.line}")
}

// Lists the functions of maps and the methods of reflect.Value in an expression, outermost first.
fn library_uses(expr: Expr) -> List<Text> {
  inner = expr.operands.flat_map(operand => library_uses(operand))
  :library(name) = expr.form else return inner
  if name.starts_with("maps.") or name.starts_with("reflect.Value.") {
    [name] + inner
  } else {
    inner
  }
}

fn expect_own_hidden_loops(block: [Statement]) {
  for statement in block {
    expect statement.hidden_loops.map(its => its.function)
      == statement.exprs().flat_map(expr => library_uses(expr))
    statement.each_block(inner => expect_own_hidden_loops(inner))
  }
}

// A fingerprint says which statement a loop is in, so no inner or earlier statement may take it.
test "a hidden loop belongs to the statement that it's written in, and they keep their order" {
  // The translation of `x += y` has x twice, which the next test is about.
  statement = each(statements.filter(its => not its.contains("]++")))
  inner = each(
    `len(reflect.ValueOf(maps.Keys(m)).MapKeys()[slices.Sorted(maps.Values(m))[0]].MapKeys())`,
    `len([]any{maps.All(m), func() { _ = maps.Keys(m) }, maps.Values(m)})`,
  )
  body = statement.replace("LOOP", inner)
  package = samples.read("func f(m map[int]int, c chan int) int \{ {body}; return 0 }")
  for function in package.functions { expect_own_hidden_loops(function.body) }
}

test "each loop is listed exactly once, whatever an assignment repeats of its target" {
  statement = each(
    `PLACE = PLACE`,
    `PLACE = PLACE + 1`,
    `PLACE = (PLACE) << PLACE`,
    `PLACE = 1 - PLACE`,
    `PLACE = PLACE * 2 * PLACE`,
    `PLACE = -PLACE`,
    `PLACE = int(PLACE)`,
    `PLACE = max(PLACE, 1)`,
    `PLACE, _ = PLACE + 1, 0`,
    `PLACE--`,
    `PLACE += PLACE`,
    `PLACE &^= PLACE &^ PLACE`,
    `for PLACE++; ; PLACE = PLACE + 1 {}`,
  )
  place = each(`m[LOOP]`, `ps[LOOP].n`, `*qs[m[LOOP] + LOOP]`)
  inner = each(
    `slices.Sorted(maps.Keys(m))[0]`,
    `len(slices.Collect(maps.Values(m)))`,
    `func() (n int) { for range maps.All(m) { n++ }; return }()`,
  )
  body = statement.replace("PLACE", place).replace("LOOP", inner)
  package = samples.read("func f(m map[int]int, ps []*struct\{ n int }, qs []*int) \{ {body} }")
  expect check(Memory.new(package)).size == body.count("maps.")
}

test "a loop is listed though it can't have any entries, or is never evaluated" {
  loops = check(Memory.new(samples.read(`
    func empty() { for range maps.Keys[map[int]int](nil) {} }
    func measured(m map[int]int) int { return len([1]func(){func() { for range m {} }}) }
    `)))
  expect loops.map(found => "{found.line} {found.function}") == ["1 empty", "2 measured.func"]
}

test "each loop is listed exactly once, wherever Go works out a constant from it" {
  declaration = each(
    `var _ = SIZE + 1`,
    `const (a = SIZE; b)`,
    `type T [SIZE]int`,
    `func f(xs [SIZE]int) { _ = [...]int{SIZE: 1} }`,
    `func f(m map[int]int) { const c = SIZE; switch 0 { case int(SIZE): } }`,
    `func f(m map[int]int) { for range maps.All(m) { m := m; m[0] += int(SIZE) } }`,
  )
  size = each(
    `len([1]func(){func() { _ = LOOP }})`,
    `unsafe.Sizeof(LOOP)`,
    `unsafe.Offsetof(struct{ a, b int }{b: LOOP}.b)`,
    `unsafe.Alignof(func() uintptr { return unsafe.Sizeof(LOOP) + uintptr(LOOP) })`,
  )
  inner = each(
    `slices.Sorted(maps.Keys(m))[0]`,
    `func() (n int) { for range maps.All(m) { n++ }; return }()`,
  )
  source = declaration.replace("SIZE", size).replace("LOOP", inner)
  expect check(Memory.new(samples.read("var m map[int]int; {source}"))).size
    == source.count("maps.")
}

test "each loop is listed exactly once, whatever the library's iterator is given" {
  statement = each(`for range ENTRIES {}`, `xs := slices.Collect(ENTRIES); _ = xs`, `_ = ENTRIES`)
  entries = each("maps.Keys", "maps.Values") + "[map[int]int]({each("nil", "m", "M(nil)")})"
  source = "func f[M ~map[int]int](m M) \{ {statement.replace("ENTRIES", entries)} }"
  expect check(Memory.new(samples.read(source))).size == 1
}

type Callee = a | b | c | d
type Step = call(Callee) | log_call(Callee) | count | store | say

fn go_steps(steps: [Step], place: Str) -> Text {
  steps
    .map(step => match step {
      :call(callee) => "{callee.name}(k); "
      :log_call(callee) => "log.Print({callee.name}(k)); "
      :count => "{place}.total++; "
      :store => "{place}.last = k; "
      :say => "{place}.say(); "
    })
    .join("")
}

// Each function has its own line, and so has each loop, whether or not the other loops are there.
fn findings_among(callees: [List<Step>; 4], bodies: [List<Step>?]) -> List<List<Finding>> {
  var source = "type Tally struct \{ total int; last string; say func() }; var own Tally\n"
  for at, callee in Callee.all {
    place = "{callee.name}s"
    source.add("var {place} Tally; func {callee.name}(k string) int \{ ")
    source.add("{go_steps(callees[at], place)}return 0 }\n")
  }

  for at, body in bodies {
    if body is some(steps) {
      source.add("func f{at}(m map[string]*Tally) \{ for k, p := range m \{ ")
      source.add("{go_steps(steps, "own")}p.total /= 2; log.Print(k) } }")
    }

    source.add("\n")
  }

  check(Memory.new(samples.read(source))).map(found => found.findings)
}

test "a loop's findings are the same whatever other loops there are" (
  callees: [List<Step>; 4],
  bodies: [List<Step>; 3],
) {
  together = findings_among(callees, bodies.map(body => some(body)))
  for at, body in bodies {
    alone = List.filled<List<Step>?>(at, none) + [some(body)]
    expect findings_among(callees, alone) == [together[at]]
  }
}
