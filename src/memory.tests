import ./samples { findings_in_package }

const declarations = `
  type Player struct{ runs, balls int; overs [4]int }
  type Team struct{ captain Player; runs int; caught, bowled map[string]int }
  func f[T any](p, q *Player, t *Team, n *int, xs []int, ps []Player, m, m2 map[string]int, g *T) {
    var plain, pointed int; var copied Player; n = &pointed; _, _ = plain, copied
    made, sent := map[string]int{}, map[string]int{}; m2 = sent; _ = len(made)
  `

fn may_overlap(a: Str, b: Str, extra: Str = "") -> Bool {
  overlap_in("{declarations}\n{extra}\n_, _ = {a}, {b} }")
}

// The first function ends by reading two places. This asks both ways round, since the answer
// mustn't depend on that.
fn overlap_in(source: Str) -> Bool {
  memory = Memory.new(samples.read(source))
  last = memory.package.functions[0].body.last() else panic("the body isn't empty")
  [first, second] = last.exprs()[2..]
      .filter_map(place => memory.spot(place, Until { line: last.line }))
    else panic("both are places")
  answer = memory.may_overlap(first, second)
  if answer != memory.may_overlap(second, first) { panic("the order matters") }
  answer
}

test "places that can be the same memory overlap" {
  expect may_overlap("p.runs", each("q.runs", "*q", "t.captain.runs", "ps[0].runs", "*t", "*n"))
  expect may_overlap("*n", each("pointed", "xs[0]", "p.overs[1]", "*t", "*g"))
  expect may_overlap("xs[0]", each("xs[1]", "p.overs[1]", "*p"))
  expect may_overlap("copied", each("copied", "copied.runs"))
  expect may_overlap(`m["a"]`, each(`m2["b"]`, `sent["a"]`))
}

test "fields, types and owners tell places apart" {
  expect not may_overlap("p.runs", each("p.balls", "t.runs", "xs[0]", "copied.runs", "pointed"))
  expect not may_overlap("plain", each("*n", "pointed", "*g"))
  expect not may_overlap(`made["a"]`, each(`m["a"]`, `sent["a"]`, "*n", "made"))
  expect not may_overlap(`t.caught["a"]`, each(`t.bowled["a"]`, `m["a"]`))
}

test "a field that's given another's map may be that map" {
  expect may_overlap(`t.caught["a"]`, `t.bowled["a"]`, "t.bowled = t.caught")
  expect may_overlap(`t.caught["a"]`, `m["a"]`, "*t = Team\{caught: m}")
}

test "so may a field that had its map as part of the library's struct" {
  expect may_overlap(
    `own.Headers["a"]`,
    `headers["a"]`,
    `type Own struct{ Type string; Headers map[string]string; Bytes []byte }; `
      + `var block pem.Block; headers := map[string]string{}; block.Headers = headers; own := Own(block)`,
  )
}

test "types say nothing in a package that uses unsafe" {
  expect may_overlap("p.runs", "t.runs", "_ = unsafe.Pointer(p)")
}

const sides = `
  type Card[ID, N] struct { who ID; runs N }
  type Extras struct { total, wides int }
  type Side[ID, N] struct {
    runs map[ID]int; isOut map[ID]bool; cards map[ID]*Card[ID, N]; order []ID; captain ID
    bonus, total int; score N; extras Extras; overs [4]int; say func(ID); byEnd map[int]N
  }
  func (s *Side[ID, N]) add(n int) { s.total += n; s.score += N(n); s.byEnd[0]++ }
  func (s *Side[ID, N]) peek() int { return s.total }
  func (s *Side[ID, N]) f(other *Side[ID, N], e *Extras, isOut map[ID]bool, out map[ID]int) {
    for id, n := range s.runs { _, _ = id, n; BODY }
  }
  `

fn findings_in_side(body: Str, is_generic: Bool) -> Text {
  source = sides.replace("BODY", body)
  package = if is_generic {
    source.replace("[ID, N] struct", "[ID comparable, N ~int] struct")
  } else {
    source.replace("[ID, N]", "") + "; type ID = string; type N = int"
  }

  findings_in_package(package)
}

test "a loop in a generic struct is judged as it is without the type parameters" {
  write = each(
    `s.total += n`,
    `s.score += N(n)`,
    `s.extras.wides++`,
    `s.add(n)`,
    `s.add(n); s.score++; s.byEnd[1]--`,
    `s.total = max(s.total, n)`,
  )
  value = each(
    `s.bonus`,
    `s.runs[id]`,
    `s.isOut[id]`,
    `isOut[s.captain]`,
    `s.cards[id].who`,
    `s.cards[id].runs`,
    `len(s.order)`,
    `slices.Contains(s.order, id)`,
    `s.say != nil`,
    `s.extras.total`,
    `s.overs[0]`,
    `other.bonus`,
    `e.total`,
    `s.total`,
    `other.total`,
    `s.peek()`,
    `*s`,
    `*e`,
  )
  body = "{write}; _ = {value}"
  expect findings_in_side(body, true) == findings_in_side(body, false)
}

test "generic types overlap wherever their type arguments could make them" {
  (parameters, a, b) = each(
    (`a *Box[T], b *Box[int]`, `a.count`, `b.count`),
    (`a *Box[T], b *Box[U]`, `a.item`, `*b`),
    (`a *Box[T], b *int`, `a.item`, `*b`),
    (`a *Box[T], b *struct{ n int }`, `a.item`, `b.n`),
    (`a *Box[T], b *struct{ item string; count int }`, `a.count`, `b.count`),
    (`a *T, b *Box[U]`, `*a`, `b.count`),
    (`a []T, b *Box[U]`, `a[0]`, `b.count`),
    (`a *[2]T, b []int`, `*a`, `b[0]`),
    (`a *[]T, b *[]int`, `*a`, `*b`),
    (`a map[string][]T, b map[string][]int`, `a[""]`, `b[""]`),
    (`a map[string]T, b map[string]map[int]U`, `a[""]`, `b[""]`),
    (`a *Nest[T], b *Nest[U]`, `*a`, `*b`),
  )
  source = `type Box[T any] struct{ item T; count int }; type Nest[T any] []Nest[T]; `
  expect overlap_in("{source}func f[T, U any]({parameters}) \{ _, _ = {a}, {b} }")
}

test "a generic struct may be inside another's field, once the package points there" {
  source = `type Box[T any] struct{ item T; count int }; `
    + `func f[T, U any](a *Box[T], b *Box[U]) { _, _ = a.item, b.count }; `
  expect not overlap_in(source)
  expect overlap_in(
    source + each(
      `func g(a *Box[Box[int]]) { f(a, &a.item) }`,
      `func g(a *Box[[1]Box[int]]) { f(a, &a.item[:][0]) }`,
      `func g(a *Box[struct{ inner Box[int] }]) { f(a, &a.item.inner) }`,
      `func (b *Box[T]) at() *T { return &b.item }`,
    )
  )
}

test "so it may be inside the elements of a slice that the package made" {
  source = `type Box[T any] struct{ items []T; count int }; `
    + `func f[T, U any](a *Box[T], b *Box[U]) { _ = any(a.items); _, _ = a.items[0], b.count }; `
  expect not overlap_in(source + `func g(ns []int) { _ = &ns[0] }`)
  expect overlap_in(
    source + each(
      `func g(a *Box[Box[int]]) { f(a, &a.items[0]) }`,
      `func g(a *Box[Box[int]]) { f(a, &(*[1]Box[int])(a.items)[0]) }`,
      `func g(a *Box[struct{ inner Box[int] }]) { f(a, &a.items[0].inner) }`,
      `func (b *Box[T]) at() *T { return &b.items[0] }`,
      `func (b *Box[T]) set(items []T) { b.items = items }`,
    )
  )
}
