import ./samples { carriers_of, findings_of }

const dice = `
  var rng *rand.Rand
  func roll(r *rand.Rand) int { return r.Intn(6) }
  func (g *Game) next() int { g.best = g.best*1103515245 + 12345; return g.best }
  `

test "drawing from a shared generator is flagged, and names what keeps the numbers" {
  expect findings_of(`gaps[k] = rng.Float64()`, dice) == "rng shared_generator, gaps drawn_value"
  expect carriers_of(`gaps[k] = rand.Float64()`) == ["gaps"]
  expect carriers_of(`r := roll(rng); six := r == 5; if six { total += v }; n++`, dice) == ["total"]
  expect carriers_of(`n++; if roll(rng) < 3 { continue }; total += v`, dice) == ["total"]
  expect carriers_of(`x := 0; for range 2 { total += x; x = roll(rng) }`, dice) == ["total"]
  expect carriers_of(`if rng.Intn(v) == 0 { return true }`, dice) == ["the result"]
}

test "the generator is named if nothing else keeps its numbers" {
  expect carriers_of(`rand.Intn(v)`) == ["math/rand's generator"]
  expect carriers_of(`roll(rng)`, dice) == ["rng"]
}

test "a generator that each entry makes for itself is harmless" {
  expect findings_of(`r := rand.New(rand.NewSource(int64(v))); total += roll(r) + r.Intn(2)`, dice)
    == "total whole_total"
  expect carriers_of(
    each(`var s rand.Source = rng; r := rand.New(s)`, `same := *rng; r := &same`)
      + `; total += roll(r)`,
    dice,
  ) == ["total"]
}

test "what's kept from a counter or a home-made generator carries the difference" {
  expect findings_of(`gaps[k] = float64(n); n++`) == "n read_midway, gaps unsettled_value"
  expect carriers_of(`gaps[k] = float64(n); n++`) == ["gaps"]
  expect carriers_of(`gaps[k] = float64(g.next())`, dice) == ["g.best", "gaps"]
}
