import ./samples { findings_in, findings_of }

const helpers = `
  func (g *Game) add(runs int) { g.total += runs }
  func (g *Game) addTwice(runs int) { g.add(runs); g.add(runs) }
  func (p *Player) move() { p.x += p.speed }
  func share(runs int) float64 { return float64(runs) / float64(total) }
  func put(m map[string]float64, name string, gap float64) { m[name] = gap }
  func putInitial(m map[string]float64, name string, gap float64) { name = name[:1]; m[name] = gap }
  func gcd(a, b int) int { if b == 0 { return a }; return gcd(b, a%b) }
  func ping(a int) { if a > 0 { pong(a - 1) } }
  func pong(a int) { who = text; ping(a) }
  type Side int
  func (Side) String() string { n = n*2 + 1; return "" }
  `

test "a callee's effects are the loop's, under the caller's names" {
  expect findings_of(`g.addTwice(v)`, helpers) == "g.total whole_total"
  expect findings_of(`other := g; other.add(v); _ = g.total`, helpers) == "other.total may_alias"
  expect findings_of(`total += v; gaps[k] = share(v)`, helpers)
    == "total read_midway, gaps unsettled_value"
  expect findings_of(`current().add(v)`, helpers + `; func current() *Game { return nil }`)
    == "g.total whole_total"
  expect findings_of(`players[who].move()`, helpers) == "players[who].x float_total"
}

test "a callee knows the key, the value and the iteration's own memory" {
  expect findings_of(`put(gaps, k, 1.5)`, helpers) == "gaps own_entry"
  expect findings_of(`putInitial(gaps, k, 1.5)`, helpers) == "gaps last_wins"
  expect findings_in(`for _, p := range players { p.move() }`, helpers) == "p.x own_entry"
  expect findings_of(`var p Player; p.move(); q := &Player{}; q.move()`, helpers) == ""
}

test "a function may call itself, and a longer cycle is unknown" {
  expect findings_of(`total += gcd(v, 6)`, helpers) == "total whole_total"
  expect findings_of(`ping(v)`, helpers).starts_with("unknown_effect")
}

test "a call that may be skipped for what came before isn't part of a plain total" {
  expect findings_of(`found = found || mark(v)`, `func mark(v int) bool { n++; return v > 0 }`)
    == "found running_value, n unsettled_value"
}

test "only the library's functions that are known to be harmless are" {
  expect findings_of(`total += len(fmt.Sprintf("%s %d", strings.ToUpper(k), v))`)
    == "total whole_total"
  expect findings_of(`xs := []int{v, n}; sort.Ints(xs); total += slices.Max(xs)`)
    == "total whole_total"
  expect findings_of(`g.names[v] = ""; found = found || slices.Contains(g.names, k)`)
    == "g.names read_midway, found unsettled_value"
  expect findings_of(
    each(
      "fmt.Println(k)",
      "_ = fmt.Sprint(Side(v))",
      "sort.Strings(g.names)",
      "_ = strings.Map(nil, k)",
    ),
    helpers,
  ) == "unknown_effect"
}

test "a function that's passed to the library among several results is unknown" {
  pairs = `
    func tester(k string) (string, func(rune) bool) { return k, func(rune) bool { who = k; return true } }
    func halves(k string) (string, string) { return k[:1], k[1:] }
    `
  expect findings_of(`n += strings.IndexFunc(tester(k))`, pairs) == "unknown_effect, n whole_total"
  expect findings_of(`n += strings.Index(halves(k))`, pairs) == "n whole_total"
}

const generics = `
  func empty[T any]() { kept = []T{} }
  type Box[T any] struct{}
  func (Box[T]) label() { type Label int; kept = Label(1) }
  func rank[N int8 | uint8](v int) { if N(v) > N(best) || N(v) == N(best) && v > best { best = v } }
  func raise[N ~int](most *N, v N) { if v > *most { *most = v } }
  func flag[T any](T) { found = true }
  var kept any
  `

test "a generic function may do something else for each type that it's given" {
  expect findings_of(
    each(
      `if v > 1 { empty[int]() } else { empty[string]() }`,
      `if v > 1 { Box[int]{}.label() } else { Box[string]{}.label() }`,
    ),
    generics,
  ) == "kept last_wins"
  expect findings_of(`if v > 1 { rank[int8](v) } else { rank[uint8](v) }`, generics)
    == "best last_wins"
  expect findings_of(`raise(&best, v); flag(k); flag(v)`, generics)
    == "best extreme, found same_value"
}

test "so may one of the library's" {
  expect findings_of(
    `if v > 1 { result = slices.Clone[A](g.names) } else { result = slices.Clone[B](g.names) }`,
    `type (A []string; B []string)`,
  ) == "result mixed_changes"
}
