import ./samples

const declarations = `
  type Player struct{ runs, balls int; overs [4]int }
  type Team struct{ captain Player; runs int; caught, bowled map[string]int }
  func f[T any](p, q *Player, t *Team, n *int, xs []int, ps []Player, m, m2 map[string]int, g *T) {
    var plain, pointed int; var copied Player; n = &pointed; _, _ = plain, copied
    made, sent := map[string]int{}, map[string]int{}; m2 = sent; _ = len(made)
  `

// Asks both ways round, since the answer mustn't depend on that.
fn may_overlap(a: Str, b: Str, extra: Str = "") -> Bool {
  memory = Memory.new(samples.read("{declarations}\n{extra}\n_, _ = {a}, {b} }"))
  last = memory.package.functions[0].body.last() else panic("the body isn't empty")
  [first, second] = last.exprs()[2..]
      .filter_map(place => memory.spot(place, Until { line: last.line }))
    else panic("both are places")
  answer = memory.may_overlap(first, second)
  if answer != memory.may_overlap(second, first) { panic("the order matters") }
  answer
}

test "places that can be the same memory overlap" {
  expect may_overlap("p.runs", each("q.runs", "*q", "t.captain.runs", "ps[0].runs", "*t", "*n"))
  expect may_overlap("*n", each("pointed", "xs[0]", "p.overs[1]", "*t", "*g"))
  expect may_overlap("xs[0]", each("xs[1]", "p.overs[1]", "*p"))
  expect may_overlap("copied", each("copied", "copied.runs"))
  expect may_overlap(`m["a"]`, each(`m2["b"]`, `sent["a"]`))
}

test "fields, types and owners tell places apart" {
  expect not may_overlap("p.runs", each("p.balls", "t.runs", "xs[0]", "copied.runs", "pointed"))
  expect not may_overlap("plain", each("*n", "pointed", "*g"))
  expect not may_overlap(`made["a"]`, each(`m["a"]`, `sent["a"]`, "*n", "made"))
  expect not may_overlap(`t.caught["a"]`, each(`t.bowled["a"]`, `m["a"]`))
}

test "a field that's given another's map may be that map" {
  expect may_overlap(`t.caught["a"]`, `t.bowled["a"]`, "t.bowled = t.caught")
  expect may_overlap(`t.caught["a"]`, `m["a"]`, "*t = Team\{caught: m}")
}

test "so may a field that had its map as part of the library's struct" {
  expect may_overlap(
    `own.Headers["a"]`,
    `headers["a"]`,
    `type Own struct{ Type string; Headers map[string]string; Bytes []byte }; `
      + `var block pem.Block; headers := map[string]string{}; block.Headers = headers; own := Own(block)`,
  )
}

test "types say nothing in a package that uses unsafe" {
  expect may_overlap("p.runs", "t.runs", "_ = unsafe.Pointer(p)")
}
