import ./findings { carriers }
import ./samples { carriers_of, findings_in, findings_of, first_findings }

const dice = `
  var rng *rand.Rand
  func roll(r *rand.Rand) int { return r.Intn(6) }
  func (g *Game) next() int { g.best = g.best*1103515245 + 12345; return g.best }
  `

test "drawing from a shared generator is flagged, and names what keeps the numbers" {
  expect findings_of(`gaps[k] = rng.Float64()`, dice) == "rng shared_generator, gaps drawn_value"
  expect carriers_of(`gaps[k] = rand.Float64()`) == ["gaps"]
  expect carriers_of(`r := roll(rng); six := r == 5; if six { total += v }; n++`, dice) == ["total"]
  expect carriers_of(`n++; if roll(rng) < 3 { continue }; total += v`, dice) == ["total"]
  expect carriers_of(`x := 0; for range 2 { total += x; x = roll(rng) }`, dice) == ["total"]
  expect carriers_of(`if rng.Intn(v) == 0 { return true }`, dice) == ["the result"]
}

test "the generator is named if nothing else keeps its numbers" {
  expect carriers_of(`rand.Intn(v)`) == ["math/rand's generator"]
  expect carriers_of(`roll(rng)`, dice) == ["rng"]
}

test "a generator that each entry makes for itself is harmless" {
  expect findings_of(`r := rand.New(rand.NewSource(int64(v))); total += roll(r) + r.Intn(2)`, dice)
    == "total whole_total"
  expect carriers_of(
    each(`var s rand.Source = rng; r := rand.New(s)`, `same := *rng; r := &same`)
      + `; total += roll(r)`,
    dice,
  ) == ["total"]
}

const sources = `
  type Seeded struct { g *Game }
  func (s Seeded) Int63() int64 { s.g.best++; return int64(s.g.best) }
  func (Seeded) Seed(int64) {}
  type Listed []int64
  func (s Listed) Int63() int64 { n++; return int64(n) }
  func (Listed) Seed(int64) {}
  func become[T any](p, other *T) { *p = *other }
  `

test "a new generator isn't the entry's own if its state is elsewhere" {
  made = each(
    `r := rand.New(Seeded{g})`,
    `r := rand.New(&Seeded{g})`,
    `r := rand.New(new(Listed))`,
    `r := rand.New(slices.Clone(Listed{}))`,
    `r := new(rand.Rand); *r = *rng`,
    `r := rand.New(rand.NewSource(1)); *r = *rng`,
    `r := rand.New(rand.NewSource(1)); same := r; *same = *rng`,
    `r := rand.New(rand.NewSource(1)); become(r, rng)`,
    `type R rand.Rand; r := new(rand.Rand); *(*R)(r) = R(*rng)`,
    `r := new(rand.Rand); *(*[4]int)(unsafe.Pointer(r)) = *(*[4]int)(unsafe.Pointer(rng))`,
  )
  draw = each(`r.Intn(100)`, `roll(r)`)
  expect carriers_of("{made}; gaps[k] = float64({draw})", "{dice}\n{sources}").has("gaps")
}

test "what's kept from a counter or a home-made generator carries the difference" {
  expect findings_of(`gaps[k] = float64(n); n++`) == "n read_midway, gaps unsettled_value"
  expect carriers_of(`gaps[k] = float64(n); n++`) == ["gaps"]
  expect carriers_of(`gaps[k] = float64(g.next())`, dice) == ["g.best", "gaps"]
}

test "if anything else changes what a contest holds, all of its prizes carry the difference" {
  expect carriers_of(
    `if v > 1 { if v > best { best = v } }; if v > best || v == best && k < who { best, who = v, k }`
  ) == ["best", "who"]
  expect carriers_of(`if v > best || v == best && k < who { best, who = v, k }; n += best`) == ["n"]
}

test "a drawn prize carries the difference, though its contest is settled" {
  expect carriers_of(`r := roll(rng); if k > who { n, who = r, k }`, dice).has("n")
}

test "a total that's read midway is named too, if it may not end up the same" {
  expect carriers_of(`who = k; n = min(n, v); _ = n; n += v`) == ["who", "n"]
  expect carriers_of(`who = k; _ = n; *p += v; n += total`, `var p = &total`) == ["who", "n"]
}

test "a loop that changes its own map unsettles all that it keeps" {
  expect carriers_of(`total += v; runs["extras"]++`) == ["runs", "total"]
}

test "a difference is followed through an entry's own place, a call and an inner loop" {
  expect carriers_of(`gaps[k] = rng.Float64(); total += int(gaps[k])`, dice) == ["gaps", "total"]
  expect carriers_of(
    `x := 0; put(&x, roll(rng)); total += x`,
    dice + `; func put(p *int, v int) { *p = v }`,
  ) == ["total"]
  expect carriers_of(`for range 9 { total++; if roll(rng) == 0 { break } }`, dice) == ["total"]
  expect carriers_of(`rng.Shuffle(2, func(i, j int) { g.names[i] = g.names[j] })`, dice)
    == ["g.names"]
}

test "all that an early exit sets carries the difference" {
  expect carriers_of(`if v > 9 { n = 1; best = 1; break }; if v < 0 { n = 2; best = 2; break }`)
    == ["n", "best"]
  expect carriers_of(`if v > 9 { n = 1; return 1 }; if v < 0 { n = 2; return 2 }`)
    == ["n", "the result"]
  expect carriers_of(`total += v; if v > 9 { n = total; break }`) == ["total", "n"]
}

test "what reads memory that may be changing is unknown, and not a plain total" {
  expect findings_of(`who = k; *p += v; n += total`, `var p = &total`)
    == "who last_wins, p may_alias, n doubtful_value"
}

test "a filled list carries the difference if anything else moves its counter" {
  expect findings_in(
    `xs := make([]string, 9); for k, v := range runs { xs[n] = k; n++; n += v }; sort.Strings(xs)`
  ) == "n mixed_changes, xs unsettled_value"
}

test "all that a call changes carries the difference, even two places of one type" {
  expect carriers_of(`put(&n, &best, v)`, `func put(a, b *int, v int) { *a = v; *b = -v }`)
    == ["n", "best"]
}

test "a difference is followed through a pointer to the iteration's own memory" {
  expect carriers_of(
    each(
      `x := 0; ok := draw(&x); _ = ok; total += x`,
      `x := 0; if draw(&x) {}; total += x`,
      `x := 0; p := &x; *p = roll(rng); total += x`,
      `xs := []int{0}; ys := xs; ys[0] = roll(rng); total += xs[0]`,
      `xs := []int{0}; _ = copy(xs, rng.Perm(3)); total += xs[0]`,
    ),
    dice + `; func draw(p *int) bool { *p = roll(rng); return true }`,
  ).has("total")
}

const fielding =
  `func (g *Game) keeper() *Player { return nil }; func bowler() *Player { return nil }`

test "a carrier that's reached through a call is named by that call" {
  expect carriers_of(`g.keeper().name = k; bowler().name = k`, fielding)
    == ["Game.keeper(...).name", "bowler(...).name"]
}

test "a carrier's name says where the place is, whatever leads to it" {
  (place, word) = each(
    (`bowler()`, "bowler"),
    (`g.keeper()`, "keeper"),
    (`(*Game).keeper(g)`, "keeper"),
    (`result.(*Player)`, "result"),
    (`result.(func() *Player)()`, "result"),
    (`result.(interface{ keeper() *Player }).keeper()`, "result.keeper"),
    (`(<-queue)`, "queue"),
    (`[]*Player{bowler()}[0]`, "Player"),
    (`cmp.Or(bowler(), nil)`, "cmp.Or"),
    (`(*Player)(players[""])`, "players"),
    (`slices.Clone(team)[1:][0]`, "Clone"),
  )
  names = carriers_of("{place}.name = k", "{fielding}; var queue chan *Player; var team []*Player")
  expect names.size == 1
  expect names[0].contains(word)
}

const cards = `
  type Card struct{ runs, balls int }
  func after(other, side *Card) int { _ = other.runs; return side.runs }
  `

// Returns the carriers of a loop in which side, rival and each c may be the same card.
fn carriers_among_cards(body: Str) -> List<Text> {
  function =
    `func h(cards map[string]*Card, side, rival *Card, out map[string]int, kept map[string]Card) { `
      + "for name, c := range cards \{ _, _ = name, c; {body} } }"
  carriers(first_findings("", "{cards}\n{function}"))
}

test "no doubt about shared memory hides a carrier, wherever in the loop it arises" {
  (first, second, carrier) = each(
    ("side.runs += len(name)", "out[name] = side.runs", "out"),
    ("out[name] = side.runs", "side.runs++", "out"),
    ("side.runs++", "out[name] = after(rival, side)", "out"),
    ("side.runs++", "kept[name] = *side", "kept"),
    ("*side = Card\{runs: len(name)}", "out[name] = side.runs", "out"),
    ("side.runs += len(name)", "side.runs *= 2", "side.runs"),
    ("side.runs++", "if side.runs > 3 \{ total += len(name) }", "total"),
    ("side.runs++", "c.balls = side.runs", "c.balls"),
    ("c.balls = len(name)", "if len(name) > 3 \{ break }", "c.balls"),
  )
  doubt = each("", "_ = c.runs", "_ = *rival", "rival.runs = 0", "_ = after(rival, c)")
  body =
    each("{doubt}; {first}; {second}", "{first}; {doubt}; {second}", "{first}; {second}; {doubt}")
  expect carriers_among_cards(body).has(carrier)
}

test "a doubt alone makes nothing a carrier" {
  expect carriers_among_cards(
    each(
      `side.runs += c.runs; out[name] = rival.runs`,
      `side.runs++; kept[name] = *rival`,
      `c.runs = len(name); out[name] = c.runs`,
    )
  ) == []
}

test "nor does a doubt about a sort hide a carrier" {
  (rest, carrier) = each((`gaps[k] = float64(len(xs))`, "gaps"), (`if v > 9 { break }`, "xs"))
  body = "var xs []string; for k, v := range runs \{ _ = v; xs = append(xs, k); {rest} }; "
    + `slices.SortFunc(xs, result.(func(a, b string) int))`
  expect carriers(first_findings(body, "")).has(carrier)
}
