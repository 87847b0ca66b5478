// What the report says of loops that don't log.
import server/scenarios { CommandResult }
import ./games { go_mod, sides }
import ../main { run_once, warning }

with scenarios

test "a loop with an unknown effect is reported, and the exit code is 1" {
  source = "package a\nimport \"maps\"\nvar m map[int]int\nvar keys = maps.Keys(m)"
  expect run_once([("a.go", source)]) == CommandResult {
    exit_code: 1,
    stdout: """
      a.go:4: unknown (over m, in var)
        line 4, unknown effect: it calls maps.Keys, and where the entries go isn't followed

      1 loop over maps: 0 order-dependent, 1 unknown, 0 harmless

      """,
  }
}

test "each maps.Keys in a statement is listed at its own line" {
  expect run_once([("b.go", sides), go_mod]) == CommandResult {
    exit_code: 1,
    stdout: """
      b.go:11: unknown (over away, in Sides)
        line 11, unknown effect: it calls maps.Keys, and where the entries go isn't followed

      b.go:10: harmless (over home, in Sides)
        line 10, collecting: the list is fully sorted before any other use

      2 loops over maps: 0 order-dependent, 1 unknown, 1 harmless

      """,
  }
}

test "a loop that's written twice is listed twice, and one in the target of += once" {
  first = """
    package game

    import (
    \t"maps"
    \t"slices"
    )

    func Credit(a, o map[string]int) \{
    \to[slices.Sorted(maps.Keys(a))[0]] = o[slices.Sorted(maps.Keys(a))[0]] + 1
    \to[slices.Sorted(maps.Keys(a))[0]] += 1
    }

    """
  files: List<(Str, Str)> = [
    ("tool.go", "//go:build ignore\n\npackage main\n"),
    ("first.go", first),
  ]
  expect run_once(files) == CommandResult {
    stdout: """
      first.go:9: harmless (over a, in Credit)
        line 9, collecting: the list is fully sorted before any other use
      first.go:9: harmless (over a, in Credit)
        line 9, collecting: the list is fully sorted before any other use
      first.go:10: harmless (over a, in Credit)
        line 10, collecting: the list is fully sorted before any other use

      3 loops over maps: 0 order-dependent, 0 unknown, 3 harmless

      """,
    stderr: warning("tool.go"),
  }
}

test "a closure's map may be the one that a bare return handed out" {
  source = """
    package main

    func newBoard() (board map[string]int, add func(map[string]int)) \{
    \tboard = map[string]int\{"a": 1, "b": 2}
    \tadd = func(from map[string]int) \{
    \t\tfor _, n := range from \{
    \t\t\tboard["b"] += n
    \t\t}
    \t}
    \treturn
    }

    func main() \{
    \tboard, add := newBoard()
    \tadd(board)
    \tprintln(board["b"])
    }

    """
  expect run_once([("a.go", source), go_mod]) == CommandResult {
    exit_code: 1,
    stdout: """
      a.go:6: unknown (over from, in newBoard.func)
        line 7, counting: board may be the same memory as from, which the loop also uses

      1 loop over maps: 0 order-dependent, 1 unknown, 0 harmless

      """,
  }
}

test "an embedded pointer may be in the map, if its method is called through an interface" {
  source = """
    package main

    type Player struct\{ runs int }

    func (p *Player) Join(side map[int]*Player) \{ side[len(side)] = p }

    type Captain struct\{ *Player }

    func main() \{
    \tside, captain := map[int]*Player\{}, Captain\{&Player\{runs: 10}}
    \tfor _, member := range []interface\{ Join(map[int]*Player) }\{captain, &Player\{}} \{
    \t\tmember.Join(side)
    \t}
    \tfor _, p := range side \{
    \t\tp.runs += captain.runs
    \t}
    \tprintln(side[1].runs)
    }

    """
  expect run_once([("a.go", source), go_mod]) == CommandResult {
    exit_code: 1,
    stdout: """
      a.go:14: unknown (over side, in main)
        line 15, counting: p.runs may be the same memory as captain.Player.runs, which the loop also uses

      1 loop over maps: 0 order-dependent, 1 unknown, 0 harmless

      """,
  }
}

test "a doubt about shared memory doesn't hide the carrier of a total that's read midway" {
  source = """
    package main

    type Card struct\{ runs int }

    func Fall(cards map[string]*Card, side *Card) map[string]int \{
    \tfellAt := map[string]int\{}
    \tfor name, c := range cards \{
    \t\tside.runs += c.runs
    \t\tfellAt[name] = side.runs
    \t}
    \treturn fellAt
    }

    func main() \{ println(Fall(map[string]*Card\{"a": \{1}, "b": \{2}}, &Card\{})["a"]) }

    """
  expect run_once([("a.go", source), go_mod]) == CommandResult {
    exit_code: 1,
    stdout: """
      a.go:7: depends on order, carried out by side.runs, fellAt (over cards, in Fall)
        line 8, counting: side.runs is read while other entries are still changing it
        line 9, collecting: fellAt depends on what the entries before have left in side.runs

      1 loop over maps: 1 order-dependent, 0 unknown, 0 harmless

      """,
  }
}

test "a plain total in a generic struct is harmless" {
  source = """
    package game

    type Side[ID comparable] struct \{
    \truns         map[ID]int
    \tbonus, total int
    }

    func (s *Side[ID]) Sum() \{
    \tfor _, n := range s.runs \{
    \t\ts.total += n + s.bonus
    \t}
    }

    func (s *Side[ID]) SumByKey() \{
    \tfor id := range s.runs \{
    \t\ts.total += s.runs[id]
    \t}
    }

    func (s *Side[ID]) Double() \{
    \tfor _, n := range s.runs \{
    \t\ts.total += n + s.total
    \t}
    }

    """
  expect run_once([("a.go", source), go_mod]) == CommandResult {
    exit_code: 1,
    stdout: """
      a.go:21: depends on order, carried out by s.total (over s.runs, in Side.Double)
        line 22, counting: s.total is read while other entries are still changing it

      a.go:9: harmless (over s.runs, in Side.Sum)
        line 10, counting: s.total is a whole-number total or a flag
      a.go:15: harmless (over s.runs, in Side.SumByKey)
        line 16, counting: s.total is a whole-number total or a flag

      3 loops over maps: 1 order-dependent, 0 unknown, 2 harmless

      """,
  }
}
