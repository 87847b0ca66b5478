// Whole reports of small packages, each of which has several kinds of loop side by side.
import server/scenarios { CommandResult }
import ./games { go_mod }
import ../main { accept, on_one_machine, refusal, run_on, run_once }

with scenarios

const winners = """
  package game

  func Catcher(gap map[string]int) (who string) \{
  \tnearest := 1000
  \tfor name, d := range gap \{
  \t\tif d < nearest \{
  \t\t\tnearest, who = d, name
  \t\t}
  \t}
  \treturn who
  }

  func Mended(gap map[string]int) (who string) \{
  \tnearest := 1000
  \tfor name, d := range gap \{
  \t\tif d < nearest || d == nearest && name < who \{
  \t\t\tnearest, who = d, name
  \t\t}
  \t}
  \treturn who
  }

  func Longest(hits map[string]int) (best int) \{
  \tfor _, n := range hits \{
  \t\tif n > best \{
  \t\t\tbest = n
  \t\t}
  \t}
  \treturn best
  }

  """

const logging = """
  package game

  import (
  \t"log"
  \t"sort"
  )

  type Game struct \{
  \tnames []string
  \tlast  string
  \ttotal int
  }

  func debugf(format string, args ...any) \{ log.Printf(format, args...) }

  func Best(runs map[string]int) (best int) \{
  \tfor name, n := range runs \{
  \t\tif n > best \{
  \t\t\tdebugf("%s leads", name)
  \t\t\tbest = n
  \t\t}
  \t}
  \treturn best
  }

  func (g *Game) Add(runs map[string]int) \{
  \tfor _, n := range runs \{
  \t\tg.total += n
  \t\tdebugf("%v", g)
  \t}
  }

  func (g *Game) Quiet(runs map[string]int) \{
  \tfor name := range runs \{
  \t\tg.last = name
  \t\tg.names = append(g.names, name)
  \t}
  \tlog.Print("sorting")
  \tsort.Strings(g.names)
  }

  func (g *Game) Loud(runs map[string]int) \{
  \tfor name := range runs \{
  \t\tlog.Print(name)
  \t\tg.last = name
  \t\tg.names = append(g.names, name)
  \t}
  \tlog.Print("sorting")
  \tsort.Strings(g.names)
  }

  func Faults(faults map[string]error) \{
  \tfor _, err := range faults \{
  \t\tlog.Print(err)
  \t}
  }

  """

const hidden = """
  package game

  import (
  \t"maps"
  \t"slices"
  \t"strings"
  )

  type Runs map[string]int

  type Cache interface \{
  \tRange(func(key, value any) bool)
  }

  func Tally(seen map[string]int, home map[string]int, away any, cache Cache) \{
  \tseen[strings.Join(
  \t\tslices.Sorted(maps.Keys(Runs(home))),
  \t\tstrings.TrimSpace(" , "),
  \t)] += len(slices.Collect(
  \t\tmaps.Values(away.(Runs)),
  \t))
  \tcache.
  \t\tRange(func(key, value any) bool \{ return true })
  }

  func Call(load func() Runs, say func(string)) \{
  \tfor name := range load() \{
  \t\tsay(name)
  \t}
  }

  """

test "a winner is harmless only if its ties are settled" {
  expect run_once([("a.go", winners), go_mod]) == CommandResult {
    exit_code: 1,
    stdout: """
      a.go:5: depends on order, carried out by who (over gap, in Catcher)
        line 6, choosing a winner: who is left to the order when entries tie, so compare their keys too
        line 6, choosing a winner: nearest is settled by the comparison, even where entries tie

      a.go:15: harmless (over gap, in Mended)
        line 16, choosing a winner: nearest is settled by the comparison, even where entries tie
        line 16, choosing a winner: who is settled by the comparison, even where entries tie
      a.go:24: harmless (over hits, in Longest)
        line 25, choosing a winner: best only keeps the smallest or the largest value

      3 loops over maps: 1 order-dependent, 0 unknown, 2 harmless

      """,
  }
}

test "a draw is harmless only from the entry's own generator" {
  source = """
    package game

    import "math/rand"

    func Shared(seeds map[string]int64, rng *rand.Rand) map[string]int \{
    \tluck := map[string]int\{}
    \tfor name := range seeds \{
    \t\tluck[name] = rng.Intn(6)
    \t}
    \treturn luck
    }

    func Own(seeds map[string]int64) map[string]int \{
    \tluck := map[string]int\{}
    \tfor name, seed := range seeds \{
    \t\trng := rand.New(rand.NewSource(seed))
    \t\tluck[name] = rng.Intn(6)
    \t}
    \treturn luck
    }

    """
  expect run_once([("a.go", source), go_mod]) == CommandResult {
    exit_code: 1,
    stdout: """
      a.go:7: depends on order, carried out by luck (over seeds, in Shared)
        line 8, drawing random numbers: luck depends on which of the numbers from rng each entry gets
        line 8, drawing random numbers: rng deals out its numbers in the order of the entries

      a.go:15: harmless (over seeds, in Own)
        line 17, collecting: luck is only changed in each entry's own place

      2 loops over maps: 1 order-dependent, 0 unknown, 1 harmless

      """,
  }
}

test "a list is harmless only if it's fully sorted before anything can see it" {
  source = """
    package game

    import "sort"

    type Row struct \{
    \tname string
    \truns int
    }

    func ByRuns(runs map[string]int) []Row \{
    \tvar rows []Row
    \tfor name, n := range runs \{
    \t\trows = append(rows, Row\{name, n})
    \t}
    \tsort.Slice(rows, func(i, j int) bool \{ return rows[i].runs > rows[j].runs })
    \treturn rows
    }

    func ByName(runs map[string]int) []Row \{
    \tvar rows []Row
    \tfor name, n := range runs \{
    \t\trows = append(rows, Row\{name, n})
    \t}
    \tsort.Slice(rows, func(i, j int) bool \{ return rows[i].name < rows[j].name })
    \treturn rows
    }

    func Backwards(runs map[string]int, check func()) (names []string) \{
    \tfor name := range runs \{
    \t\tnames = append(names, name)
    \t}
    \tcheck()
    \tsort.Sort(sort.Reverse(sort.StringSlice(names)))
    \treturn names
    }

    func Recovers(runs map[string]int, check func()) (names []string) \{
    \tdefer func() \{ recover() }()
    \tfor name := range runs \{
    \t\tnames = append(names, name)
    \t}
    \tcheck()
    \tsort.Strings(names)
    \treturn names
    }

    """
  expect run_once([("a.go", source), go_mod]) == CommandResult {
    exit_code: 1,
    stdout: """
      a.go:12: depends on order, carried out by rows (over runs, in ByRuns)
        line 13, collecting: rows is sorted, but items that tie stay in no fixed order
      a.go:39: depends on order, carried out by names (over runs, in Recovers)
        line 40, collecting: names is in the order of the entries, and may be used before a sort

      a.go:21: harmless (over runs, in ByName)
        line 22, collecting: rows is fully sorted before any other use
      a.go:29: harmless (over runs, in Backwards)
        line 30, collecting: names is fully sorted before any other use

      4 loops over maps: 2 order-dependent, 0 unknown, 2 harmless

      """,
  }
}

test "a loop may prune its map, but not add to it, cut a total short or join text" {
  source = """
    package game

    func Prune(runs map[string]int) \{
    \tfor name, n := range runs \{
    \t\tif n == 0 \{
    \t\t\tdelete(runs, name)
    \t\t}
    \t}
    }

    func Twin(runs map[string]int) \{
    \tfor name, n := range runs \{
    \t\truns[name+"*"] = n
    \t}
    }

    func UntilDuck(runs map[string]int) (total int) \{
    \tfor _, n := range runs \{
    \t\tif n == 0 \{
    \t\t\tbreak
    \t\t}
    \t\ttotal += n
    \t}
    \treturn total
    }

    func Card(runs map[string]int) (text string) \{
    \tfor name := range runs \{
    \t\ttext += name
    \t}
    \treturn text
    }

    """
  expect run_once([("a.go", source), go_mod]) == CommandResult {
    exit_code: 1,
    stdout: """
      a.go:12: depends on order, carried out by runs (over runs, in Twin)
        line 13, collecting: runs keeps the value from whichever entry sets it last
      a.go:18: depends on order, carried out by total (over runs, in UntilDuck)
        line 22, counting: total only takes in the entries that come before the loop ends early
      a.go:28: depends on order, carried out by text (over runs, in Card)
        line 29, collecting: text is joined together in the order of the entries

      a.go:4: harmless (over runs, in Prune)
        line 6, updating: runs is only changed in each entry's own place

      4 loops over maps: 3 order-dependent, 0 unknown, 1 harmless

      """,
  }
}

test "a log line is seen through, unless its loop logs and is flagged anyway" {
  expect run_once([("a.go", logging), go_mod]) == CommandResult {
    exit_code: 1,
    stdout: """
      a.go:27: depends on order, carried out by g.total (over runs, in Game.Add)
        line 28, counting: g.total is read while other entries are still changing it
        line 29 (in debugf), logging: it writes to the log
      a.go:34: depends on order, carried out by g.last (over runs, in Game.Quiet)
        line 35, choosing a winner: g.last keeps the value from whichever entry sets it last
        line 36, collecting: g.names is fully sorted before any other use
      a.go:43: depends on order, carried out by g.last, g.names (over runs, in Game.Loud)
        line 45, choosing a winner: g.last keeps the value from whichever entry sets it last
        line 46, collecting: g.names is in the order of the entries, and may be used before a sort
        line 44, logging: it writes to the log

      a.go:53: unknown (over faults, in Faults)
        line 54, unknown effect: it logs err, which may call a method whose effect isn't known here
        line 54, logging: it writes to the log

      a.go:17: harmless (over runs, in Best)
        line 18, choosing a winner: best only keeps the smallest or the largest value
        line 19 (in debugf), logging: it writes to the log

      5 loops over maps: 3 order-dependent, 1 unknown, 1 harmless

      """,
  }
}

test "a loop that's hidden in a library call is listed at the line of its name" {
  expect run_once([("b.go", hidden), go_mod]) == CommandResult {
    exit_code: 1,
    stdout: """
      b.go:20: unknown (over away, in Tally)
        line 20, unknown effect: it calls maps.Values, and where the entries go isn't followed
      b.go:23: unknown (over cache, in Tally)
        line 23, unknown effect: it calls sync.Map.Range, and where the entries go isn't followed
      b.go:27: unknown (over load(...), in Call)
        line 28, unknown effect: it calls say, which could be any function

      b.go:17: harmless (over home, in Tally)
        line 17, collecting: the list is fully sorted before any other use

      4 loops over maps: 0 order-dependent, 3 unknown, 1 harmless

      """,
  }
}

test "committed acceptances hold for loops that log and for hidden ones" {
  list = """
    a6037352b44fadc660dc96e7401bfdba Game.Add: Only one entry
    09e58d38840c3cfabb6fbe97f37155c3 Game.Quiet: Only one entry
    b0f382eb2c2e7b6bd9bd7972c3482cd7 Game.Loud: Only one entry
    c9dcfd7bc2e0cd70c7c8e2952ab53979 Faults: Only one entry
    75a11ef4315dbe2ae73e1b6c821a7426 Tally: Only one entry
    b65f5de63c4a17f3ed18417f1c0f037f Tally: Only one entry
    68cf5ac69480ccbfb16d97b56a5700e8 Call: Only one entry

    """
  on_one_machine(() => {
    scenarios.write_file("reviewed.txt", list)
    outcome = run_on([("a.go", logging), ("b.go", hidden), go_mod], "--reviewed reviewed.txt")
    expect outcome == CommandResult {
      stdout: """
        a.go:27: accepted: depends on order, carried out by g.total (over runs, in Game.Add)
          line 28, counting: g.total is read while other entries are still changing it
          line 29 (in debugf), logging: it writes to the log
          reason: Only one entry
        a.go:34: accepted: depends on order, carried out by g.last (over runs, in Game.Quiet)
          line 35, choosing a winner: g.last keeps the value from whichever entry sets it last
          line 36, collecting: g.names is fully sorted before any other use
          reason: Only one entry
        a.go:43: accepted: depends on order, carried out by g.last, g.names (over runs, in Game.Loud)
          line 45, choosing a winner: g.last keeps the value from whichever entry sets it last
          line 46, collecting: g.names is in the order of the entries, and may be used before a sort
          line 44, logging: it writes to the log
          reason: Only one entry
        a.go:53: accepted: unknown (over faults, in Faults)
          line 54, unknown effect: it logs err, which may call a method whose effect isn't known here
          line 54, logging: it writes to the log
          reason: Only one entry
        b.go:20: accepted: unknown (over away, in Tally)
          line 20, unknown effect: it calls maps.Values, and where the entries go isn't followed
          reason: Only one entry
        b.go:23: accepted: unknown (over cache, in Tally)
          line 23, unknown effect: it calls sync.Map.Range, and where the entries go isn't followed
          reason: Only one entry
        b.go:27: accepted: unknown (over load(...), in Call)
          line 28, unknown effect: it calls say, which could be any function
          reason: Only one entry

        a.go:17: harmless (over runs, in Best)
          line 18, choosing a winner: best only keeps the smallest or the largest value
          line 19 (in debugf), logging: it writes to the log
        b.go:17: harmless (over home, in Tally)
          line 17, collecting: the list is fully sorted before any other use

        9 loops over maps: 0 order-dependent, 0 unknown, 2 harmless, 7 accepted

        """,
    }
  })
}

test "a winner whose ties are settled can't be accepted" {
  expect run_once([("a.go", winners), go_mod], accept("a.go:15", "Ties are settled"))
    == refusal("can't accept \"a.go:15\": what's there is harmless already")
}
