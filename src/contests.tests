import ./samples { carriers_of, findings_in, findings_of }

fn findings_of_gaps(body: Str) -> Text { findings_in("for k, d := range gaps \{ _ = k; {body} }") }

test "the best whole number is harmless, but not who had it" {
  expect findings_of(each(`if v > best { best = v }`, `if k != "" && !(best >= v) { best = v }`))
    == "best extreme"
  expect findings_of(each(`if v > best { best = v; who = k }`, `if best <= v { who, best = k, v }`))
    == "who tie, best settled_winner"
  expect findings_of(`if runs[k] > g.runs[who] { who = k }`) == "who last_wins"
  expect findings_of(`if g.runs[k] > g.runs[who] { who = k }`) == "who tie"
  expect findings_in(
    `for _, p := range players { if p.runs > g.runs[p.name] { g.runs[p.name] = p.runs } }`
  ) == "g.runs extreme"
}

test "the nearest fielder takes the catch, and a tie is left to the order" {
  expect carriers_of(`if d := gaps[k]; d < nearest { nearest = d; who = k }`) == ["who"]
  expect findings_of_gaps(`if d < nearest { nearest = d }`) == "nearest signed_zero"
}

test "a tie that's broken by the key is harmless" {
  expect findings_of(
    each(
      `if v > best || v == best && k < who { best = v; who = k }`,
      `if v > best { best, who = v, k } else if v == best && k < who { who = k }`,
      `switch { case v < best: case v > best || k > who: best, who = v, k }`,
      `if cmp.Or(cmp.Compare(best, v), strings.Compare(k, who)) < 0 { best, who = v, k }`,
    )
  ) == "best settled_winner, who settled_winner"
  expect findings_of(
    `if !found || v > best || v == best && k < who { found, best, who, n = true, v, k, v*2 }`
  ) == "found settled_winner, best settled_winner, who settled_winner, n settled_winner"
  expect findings_of_gaps(`if d < nearest || d == nearest && k < who { nearest = d; who = k }`)
    == "nearest settled_winner, who settled_winner"
  expect findings_of(
    `g.offer(k, v)`,
    `func (g *Game) offer(k string, v int) { if v > g.best || v == g.best && k < g.catcher { g.best = v; g.catcher = k } }`,
  ) == "g.best settled_winner, g.catcher settled_winner"
}

test "a tie-break that leaves something open is flagged" {
  expect carriers_of(`if v > best || v == best && len(k) < len(who) { best, who = v, k }`)
    == ["who"]
  expect carriers_of(
    each(
      `if v > best || k < who { best, who = v, k }`,
      `if v > best && k < who { best, who = v, k }`,
      `if who == "" || v > best || v == best && k < who { best, who = v, k }`,
      `if v > best { best = v } else if v == best && k < who { who = k }`,
    )
  ) == ["best", "who"]
  expect findings_of_gaps(
    each(
      `if !found || d < nearest || d == nearest && k < who { nearest, who, found = d, k, true }`,
      `if !(d >= nearest) { nearest = d }`,
    )
  ).starts_with("nearest not_a_number")
}

test "a contest whose rule shifts from entry to entry is flagged" {
  expect carriers_of(`if v*len(k) > best*len(k) { best = v }`) == ["best"]
  expect carriers_of(`if v > best { best = v }; n += best`) == ["n"]
  expect findings_of(`if v > best { best = v }; if v < best { best = v }`) == "best mixed_changes"
  expect carriers_of(
    `if v > g.runs[k[:1]] || v == g.runs[k[:1]] && k < who { g.runs[k[:1]], who = v, k }`
  ) == ["g.runs", "who"]
  expect carriers_of(
    `seen := false; if v > best && mark(&seen) { best = v }; if seen { n++ }`,
    `func mark(b *bool) bool { *b = true; return true }`,
  ).has("best")
}

test "a flag that's tested before it's set is harmless only if it goes one way" {
  expect findings_of(`if v > 1 && !found { found = true }; if k == "" { found = true }`)
    == "found same_value"
  expect findings_of(`if v > 1 { if !found { found = true } } else { if found { found = false } }`)
    == "found mixed_changes"
}

test "a contest that keeps a pointer depends on what that points to" {
  star = `var star *Player`
  contest = `if p.runs > star.runs || p.runs == star.runs && k < who { star, who = p, k }`
  expect findings_in("for k, p := range players \{ {contest} }", star)
    == "star settled_winner, who settled_winner"
  expect findings_of("p := players[k]; {contest}", star)
    == "star settled_winner, who settled_winner"
  expect findings_of(
    each(
      "p := &Player\{runs: v}; {contest}; p.runs = 0",
      "own := Player\{runs: v}; p := &own; {contest}; own.runs = 0",
      "p := &Player\{runs: v}; offer(k, p); p.runs = 0",
    ),
    "{star}; func offer(k string, p *Player) \{ {contest} }",
  ) == "star last_wins, who last_wins"

  // The first to hold the lead may be changed by the loop, as well as by the contest.
  expect findings_of("p := &Player\{runs: v}; {contest}; players[k].runs++", star)
    .contains("players[k].runs may_alias")
}

test "a callee may keep the best of the values that it's given" {
  helpers = `
    type Score struct { runs int }; type Side struct { top Score; who string }; var side *Side
    func (s *Side) offer(k string, x Score) {
      if x.runs > s.top.runs || x.runs == s.top.runs && k < s.who { s.top, s.who = x, k }
    }
    `
  expect findings_of(`side.offer(k, Score{v})`, helpers)
    == "side.top settled_winner, side.who settled_winner"
}
