import ./loops
import ./memory { Memory }
import ./samples { carriers_of, findings_in, findings_of }

test "only calls of Print, Printf and Println are logging" {
  expect findings_of(each(`log.Print(k, nil)`, `log.Printf("%d", v)`, `(log.Println)()`))
    == "logging"
  expect findings_of(
    each(
      `log.Fatalf(k)`,
      `log.Panicln(k)`,
      `log.Output(1, k)`,
      `log.SetPrefix(k)`,
      `slog.Info(k)`,
      `println(k)`,
      `_ = log.Print`,
    )
  ) == "unknown_effect"
  expect findings_of(`log.Default().Print(k)`) == "unknown_effect, unknown_effect"
  expect findings_of(`Println(k)`, `func Println(k string) { who = k }`) == "who last_wins"
}

test "working out what to log still counts" {
  expect findings_of(`total += v; log.Print(total)`) == "total read_midway, logging"
  expect findings_of(`log.Print(rand.Intn(6))`) == "math/rand's generator shared_generator, logging"
  expect findings_of(`log.Print(name(k))`, `func name(k string) string { who = k; return k }`)
    == "who last_wins, logging"
}

test "the first call is the first that's written, though a default is tried last" {
  package = samples.read(
    "func f(m map[int]int) \{ for k := range m \{ switch k \{\n"
      + "default: log.Print(k)\ncase 1: log.Print(k) } } }"
  )
  expect loops.check(Memory.new(package))[0].findings.map(finding => finding.line) == [2]
}

fn findings_after_setup(statements: Str) -> Text {
  tape = `type Tape struct{}; func (Tape) Write(line []byte) (int, error) { text += string(line); return 0, nil }`
  findings_of(`log.Print(k)`, "{tape}\nfunc setUp(w io.Writer) \{ {statements} }")
}

test "the log may go to a file" {
  expect findings_after_setup(
    each(
      `log.SetOutput(os.Stdout); log.SetFlags(0)`,
      `log.SetOutput(io.Discard)`,
      `f, _ := os.Create("log"); log.Default().SetOutput(io.MultiWriter(os.Stderr, f))`,
      `log.New(w, "", 0).SetOutput(Tape{})`,
      `log.Default().Print(1)`,
    )
  ) == "logging"
}

test "a log that may go anywhere else can change the game" {
  expect findings_after_setup(
    each(
      `log.SetOutput(Tape{})`,
      `log.SetOutput(w)`,
      `log.SetOutput(new(strings.Builder))`,
      `log.SetOutput(io.MultiWriter(os.Stderr, &Tape{}))`,
      `set := log.SetOutput; set(w)`,
      `l := log.Default(); l.SetOutput(w)`,
      `var l interface{ SetOutput(io.Writer) } = log.Default(); l.SetOutput(w)`,
      `*log.Default() = *log.New(w, "", 0)`,
      `slog.SetDefault(slog.New(slog.NewTextHandler(w, nil)))`,
    )
  ) == "unknown_effect, logging"
}

const tracing = `
  var debug bool
  func trace(k string) { if debug { log.Print(k) } }
  func score(v int) int { log.Print(v); return 2 * v }
  func tally(k string) { log.Print(k); n++ }
  `

// Puts each kind of log line in the place of LOG.
fn with_logging(code: Str) -> Text {
  code.replace("LOG", each(`log.Print(k)`, `trace(k); trace(k)`, `if debug { log.Print(k) }`))
}

test "a winner may be logged" {
  contest = each(
    `if v > best { LOG; best = v }`,
    `if k != "" && v > best { best = v } else { LOG }`,
    `if v > best { best = v } else if v == best { LOG }`,
  )
  expect findings_of(with_logging(contest), tracing) == "best extreme, logging"
}

test "a winner's ties may be settled by the key, with logging" {
  contest = with_logging(`if v > best || v == best && k < who { best = v; LOG; who = k }`)
  expect findings_of(contest, tracing) == "best settled_winner, who settled_winner, logging"
}

test "an ending is the same whatever it logs" {
  search = with_logging(`if v > 9 { found = true; LOG; break }; if v < 0 { found = true; break }`)
  expect findings_of(search, tracing) == "found same_exit, logging"
}

test "a list may be filled with logging between the steps" {
  fill =
    `xs := make([]string, 9); i := 0; for k := range runs { xs[i] = k; LOG; i++ }; sort.Strings(xs)`
  expect findings_in(with_logging(fill), tracing) == "xs sorted_list, i whole_total, logging"
}

test "a function that logs may be part of a total, a contest or an ending" {
  expect findings_of(`found = found || score(v) > 0`, tracing) == "found whole_total, logging"
  expect findings_of(`if score(v) > best { best = score(v) }`, tracing) == "best extreme, logging"
  expect findings_of(`if v > 9 { n = score(1); break }`, tracing) == "n same_exit, logging"
}

test "a line that does more than log isn't passed over" {
  expect carriers_of(`if v > best { best = v; log.Print(best) }`) == ["best"]
  expect carriers_of(`if v > best { best = v; tally(k) }`, tracing) == ["best", "n"]
  expect carriers_of(`if v > best { best = v; if debug { trace(k); continue } }`, tracing)
    == ["best"]
  expect carriers_of(`if v > 9 { found = true; tally(k); break }`, tracing) == ["found", "n"]
  expect carriers_of(`total += v; if v > 9 { log.Print(k); break }`) == ["total"]

  // The last arm never runs, so it settles no tie.
  dead = `if v > best { best, who = v, k } else if true { trace(k) } else if v == best && k < who { who = k }`
  expect carriers_of(dead, tracing).has("who")
}

test "in a loop that's flagged anyway, a winner with a log line is named as a carrier too" {
  expect carriers_of(`if v > best { best, who = v, k; log.Print(k) }`) == ["best", "who"]
  expect carriers_of(`sum += 0.1; if v > best { best = v; log.Print(k) }`) == ["sum", "best"]
}

test "logging isn't a use of the list of a loop that logs, unless it shows the list" {
  collect = `for k := range runs { log.Print(k); g.names = append(g.names, k) }`
  before_sort = each("for range 2 \{ {collect} }", "{collect}; log.Print(1)")
  expect findings_in("{before_sort}; sort.Strings(g.names)") == "g.names sorted_list, logging"
  expect findings_in("{collect}; log.Print(g.names[0]); sort.Strings(g.names)")
    == "g.names unsorted_list, logging"
}

test "a loop that doesn't log may have a log line before its sort, but not in its comparison" {
  expect findings_in(
    `for k := range runs { g.names = append(g.names, k) }; log.Print(1); sort.Strings(g.names)`
  ) == "g.names sorted_list"
  expect findings_in(
    `var xs []int; for _, v := range runs { xs = append(xs, v) }; log.Print(1); sort.Ints(xs)`
  ) == "xs sorted_list"
  expect findings_in(
    `var xs []int; for _, v := range runs { xs = append(xs, v) }; `
      + `slices.SortFunc(xs, func(a, b int) int { return cmp.Or(cmp.Compare(score(a), score(b)), cmp.Compare(a, b)) })`,
    tracing,
  ) == "xs unclear_sort"
}

const values = `
  type Over int
  type Tree[T any] struct { label T; branches []Tree[T]; parent *Tree[T] }
  type Club struct { games []Game; last *Game }
  var club Club
  func halves(k string) (string, Over) { return k, 1 }
  `

test "any value without methods may be logged, and so may a time" {
  value = each(
    "Over(v)",
    "runs",
    "players[k]",
    "*players[k]",
    "[]Player\{\{name: k}}",
    "Tree[string]\{}",
    "halves(k)",
    "time.Duration(v), time.Time\{}",
  )
  expect findings_of("total += v; log.Print({value})", values) == "total whole_total, logging"
  expect findings_in(`for _, p := range players { p.runs /= 2; log.Print(p) }`)
    == "p.runs own_entry, logging"
}

test "a total that's logged midway is read midway, whatever it's inside" {
  expect findings_of("g.total += v; log.Print({each("g", "*g", "&g.total")})")
    == "g.total read_midway, logging"
  expect findings_in(
    "for k := range gaps \{ g.runs[k[:1]]++; log.Print({each("g.runs", "g", "*g")}) }"
  ) == "g.runs read_midway, logging"
  expect findings_in(`for k := range gaps { club.games[0].runs[k[:1]]++; log.Print(club) }`, values)
    == "club.games[0].runs read_midway, logging"
  expect findings_of(`g.total += v; log.Print([]*Game{g})`) == "g.total whole_total, logging"
}

test "a list that's logged before its sort is used" {
  append = "g.names = append(g.names, k)"
  code = each(
    "for k := range runs \{ {append}; log.Print(g) }",
    "for k := range runs \{ {append}; log.Print(k) }; log.Print(g)",
  )
  expect findings_in("{code}; sort.Strings(g.names)")
    == if code.ends_with("}") {
      "g.names read_midway, logging"
    } else {
      "g.names unsorted_list, logging"
    }
}

test "what's inside a logged value adds no carrier to a loop that's flagged anyway" {
  expect carriers_of(`g.total += rand.Intn(6); n++; g.best++; log.Print(g)`) == ["g.total"]
  expect carriers_of(`g.total += v; log.Print(g); fmt.Print(k)`) == []
}

test "a value that may call any method is unknown" {
  value = each(
    "result",
    "[]error\{}",
    "[]any\{k}...",
    "&Tree[any]\{}",
    "struct\{ fmt.Stringer }\{}",
    "reflect.Value\{}",
  )
  expect findings_of("log.Print({value})", values) == "unknown_effect, logging"
}

const methods = `
  type Side int
  func (s Side) String() string { return []string{"home", "away"}[s] }
  func (p *Player) String() string { log.Print(1); return fmt.Sprintf("%s %d", p.name, p.runs) }
  type Share int
  func (s Share) String() string { return fmt.Sprint(int(s) / total) }
  type Loud int
  func (l Loud) String() string { n++; return "" }
  type Fault[T any] struct{}
  func (*Fault[T]) Error() string { best = rand.Intn(6); return "" }
  type Odd int
  func (Odd) GoString() string { found = true; return "" }
  type Own int
  func (Own) Format(fmt.State, rune) { who = text }
  type Cached struct{ Text string }
  func (c *Cached) String() string { c.Text += "."; return c.Text }
  var cached *Cached
  func pair() (int, Loud) { return 0, 0 }
  `

test "a method that only reads may format what's logged" {
  value = each("Side(v)", "[]Side\{}", "players[k]", "Fault[int]\{}", "Share(v)")
  expect findings_of("best += v; log.Print({value})", methods) == "best whole_total, logging"
  expect findings_in(`for _, p := range players { p.runs /= 2; log.Print(p) }`, methods)
    == "p.runs own_entry, logging"
  expect findings_of(`total += v; log.Print(Share(v))`, methods) == "total read_midway, logging"
}

test "a method that does more is an unknown effect, wherever its value is" {
  value = each(
    "Loud(v)",
    "Odd(v), k",
    "k, Own(v)",
    "&Fault[int]\{}",
    "struct\{ Loud }\{}",
    "&struct\{ All [2]map[Loud]int }\{}",
    "[]*Cached\{cached}",
    "pair()",
  )
  expect findings_of("log.Println({value})", methods) == "unknown_effect, logging"
}

test "such a method is reported in a loop that's flagged anyway" {
  expect findings_of(`who = k; log.Print(Loud(v))`, methods)
    == "who last_wins, unknown_effect, logging"
}

test "following a method doesn't change the entry of a loop that doesn't log" {
  source = `
    type Side int; var who int; var m map[int]int
    func (Side) String() string { pong(); return "" }
    func ping() { pong() }
    func pong() { who = who * who + 1; ping() }
    func a() { for range m { log.Print(LOGGED) } }
    func b() { for range m { ping() } }
    `
  entries = ["1", "Side(1)"].map(value => {
    loops.check(Memory.new(samples.read(source.replace("LOGGED", value))))[1].findings
  })

  expect entries[0] == entries[1]
}

const helpers = `
  func debugf(format string, args ...any) { if found { log.Printf("debug: "+format, args...) } }
  func (g *Game) note(what any) { debugf("%v %d", what, 1) }
  func swapped(args ...any) { args[0] = Loud(1); log.Print(args...) }
  func swapping(args ...any) { swapped(args...); log.Print(args...) }
  func replaced(what any) { what = Loud(1); log.Print(what) }
  func show[T any](what T) { log.Print(what) }
  func named() (string, Loud) { return "", 0 }
  func boxed() (string, *struct{ Inner Loud }) { return "", nil }
  `

test "a helper that passes values on to the log is judged by what each call gives it" {
  code = "{methods}\n{helpers}"
  call = each(`debugf("")`, `debugf("%s %d", k, v)`, `g.note(Side(v))`)
  expect findings_of("total += v; {call}", code) == "total whole_total, logging"
  expect findings_of(`if v > best { best = v; g.note(k) }`, code) == "best extreme, logging"
  expect findings_of(`g.total += v; debugf("%v", g)`, code) == "g.total read_midway, logging"
}

test "a helper is unknown if it may log a value whose method does more than read" {
  call = each(
    `g.note(Loud(v))`,
    `debugf("%v", result)`,
    `debugf("%v", []any{Loud(v)}...)`,
    `debugf(named())`,
    `debugf(boxed())`,
    `swapped(k)`,
    `swapping(k)`,
    `replaced(k)`,
    `show(Loud(v))`,
  )
  expect findings_of(call, "{methods}\n{helpers}") == "unknown_effect, logging"
}

test "a loop inside a helper doesn't know what the helper was given" {
  package = samples.read(`func f(m map[int]int, what any) { for range m { log.Print(what) } }`)
  expect loops.check(Memory.new(package))[0].findings[0].detail
    == "logs what, which may call a method whose effect isn't known here"
}

test "a loop doesn't log just because it makes a function that would" {
  later = `func later(what any) func() { return func() { log.Print(what) } }`
  expect findings_of(`total += v; _ = later(result)`, later) == "total whole_total"
}

test "an entry that's deleted and logged isn't put back" {
  decay = with_logging(`if v == 0 { delete(runs, k); LOG; continue }; runs[k] = v - 1`)
  expect findings_of(decay, tracing) == "runs own_entry, logging"
}

const keyed = `
  var by map[string]float64
  func trace(k string) { if found { log.Print(k) } }
  func debugf(format string, args ...any) { log.Printf(format, args...) }
  func (p *Player) move(k string) { trace("moving " + k); p.x += p.speed }
  func (p *Player) push(k string) { trace(k); p.x += by[k] }
  func pace(k string) float64 { trace(k); return 2 }
  func boost(k string) (x float64) { trace(k); x = by[k]; return }
  func both(k string) (string, float64) { return k, by[k] }
  func second(k any, x float64, rest ...int) float64 { log.Print(k); return x }
  func third(k string, rest ...float64) float64 { trace(k); return rest[0] }
  func far(k string, steps int) float64 { if steps > 0 { return far(k, steps-1) }; return by[k] }
  `

test "a key that only goes to the log leaves a loop as it is without the key" {
  update = each(`p.x += p.speed`, `total += p.runs; p.runs = 0`)
  logging = each(
    `log.Printf("moving %s", k)`,
    `log.Print(strings.ToUpper(k), by[k], p.x)`,
    `trace(k)`,
    `debugf("%s", k)`,
    `if k == who { log.Print("the captain") } else { trace(k) }`,
    `switch k { case "a", "b": trace("an opener") }`,
    `if x, ok := by[k]; ok { log.Print(x) }`,
    `label := "player " + k; log.Print(label)`,
    `label := "player"; if k == who { label = "captain" }; log.Print(label)`,
    `for _, letter := range k { log.Print(letter) }`,
  )
  body = each("{logging}; {update}", "{update}; {logging}", "if p.isOut \{ {logging}; {update} }")
  expect findings_in("for k, p := range players \{ {body} }", keyed)
    == findings_in("for _, p := range players \{ {update} }", keyed) + ", logging"
}

test "a function that makes the update may log the key too" {
  body = each(`p.move(k)`, `p.move("a" + k)`, `p.x += pace(k)`, `p.x += second(k, 2)`)
  expect findings_in("for k, p := range players \{ {body} }", keyed) == "p.x own_entry, logging"
}

test "a key that reaches the update in any way can tell apart two entries with one pointer" {
  update = each(
    `p.x += by[k]`,
    `x := by[k]; log.Print(x); p.x += x`,
    `x := 1.0; if k == who { x = 2 }; p.x += x`,
    `x, y := 1.0, 1.0; for range 3 { p.x += x; x = y; y = by[k] }`,
    `var xs [1]float64; xs[0] = by[k]; p.x += xs[0]`,
    `xs := []float64{1}; ys := xs; xs[0] = by[k]; p.x += ys[0]`,
    `xs := []float64{1}; _ = append(xs[:0], by[k]); p.x += xs[0]`,
    `x := 1.0; at := &x; x = by[k]; p.x += *at`,
    `if k == who { log.Print(k); p.x += 1 } else { p.x *= 3 }`,
    `if k == who { log.Print(k); continue }; p.x += p.speed`,
    `switch k { case "a": p.x += 1 }`,
    `for range k { p.x += p.speed }`,
    `x := 1.0; for _, letter := range k { x = float64(letter) }; p.x += x`,
    `p.push(k)`,
    `p.x += boost(k)`,
    `p.x += second(both(k))`,
    `p.x += third(both(k))`,
    `p.x += far(k, 1)`,
    `log.Print(mark(p, k))`,
  )
  mark = `func mark(p *Player, k string) int { p.x += by[k]; return 0 }`
  expect findings_in("for k, p := range players \{ log.Print(k); {update} }", "{keyed}\n{mark}")
    .contains("p.x shared_pointer")
}

test "nor may the key go to anything else that the entry's place is read for" {
  body = each(
    `gaps[k] = p.x; p.x = 0`,
    `total += len(k) * p.runs; p.runs = 0`,
    `if k == who { total += p.runs }; p.runs = 0`,
  )
  expect findings_in("for k, p := range players \{ log.Print(k); {body} }")
    .contains("shared_pointer")
}

const around_sort = `
  var all, ranks []string
  func debugf(format string, args ...any) { log.Printf(format, args...) }
  func report(g *Game) { log.Print(g.names, all) }
  type Count int
  func (Count) String() string { return fmt.Sprint(total) }
  type First struct{ g *Game }
  func (f First) String() string { return f.g.names[0] + all[0] }
  `

test "a log line is a use of a list just when it may show the list, whether or not the loop logs" {
  (list, collect) = each(
    ("g.names", `for k := range runs { LOG; g.names = append(g.names, k) }`),
    ("all", `for k := range runs { LOG; all = append(all, k) }`),
    ("all", `all = make([]string, 9); i := 0; for k := range runs { LOG; all[i] = k; i++ }`),
  )
  (line, is_use) = each(
    (`log.Print("sorting")`, false),
    (`log.Printf("%d of %v", g.total, runs)`, false),
    (`debugf("sorting %d", n)`, false),
    (`if found { log.Println(Count(n)) }`, false),
    (`for _, p := range players { log.Print(p.name) }`, false),
    (`slices.SortFunc(ranks, func(a, b string) int { log.Print(a); return 0 })`, false),
    ("log.Print({list})", true),
    ("log.Print({list}[0])", true),
    ("debugf(\"%v\", {list})", true),
    (`log.Print(g, all)`, true),
    (`debugf("%v %v", g, all)`, true),
    (`report(g)`, true),
    (`log.Print(First{g})`, true),
    (`log.Print(result)`, true),
    (`log.Fatal("sorting")`, true),
  )
  body = "{collect.replace("LOG", each("", "log.Print(k)"))}; {line}; sort.Strings({list})"
  expect findings_in(body, around_sort)
    .starts_with("{list} {if is_use { "un" } else { "" }}sorted_list")
}

test "nor does a log line hide that a list was empty before its loop" {
  body = `rows = nil; log.Print("collecting"); for k, v := range runs { rows = append(rows, Row{k, v}) }; `
    + `slices.SortFunc(rows, func(a, b Row) int { return cmp.Compare(a.name, b.name) })`
  expect findings_in(body, `type Row struct{ name string; runs int }; var rows []Row`)
    == "rows sorted_list"
}

test "a log line before the sort may use the list, if the log may go to the package's own code" {
  body = `for k := range runs { g.names = append(g.names, k) }; log.Print(1); sort.Strings(g.names)`
  expect findings_in(body, `func setUp(w io.Writer) { log.SetOutput(w) }`)
    == "g.names unsorted_list"
}

test "a log line before the sort adds a carrier only to a flagged loop that logs" {
  body = `for k := range runs { LOG; who = k; g.names = append(g.names, k) }; log.Print(1); sort.Strings(g.names)`
  expect findings_in(body.replace("LOG", "")) == "who last_wins, g.names sorted_list"
  expect findings_in(body.replace("LOG", "log.Print(k)"))
    == "who last_wins, g.names unsorted_list, logging"
}
