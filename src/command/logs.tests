// What the report says of loops that log, and of log lines before a sort.
import server/scenarios { CommandResult }
import ./games { go_mod }
import ../main { run_once }

with scenarios

test "a loop that logs and adds up runs is harmless" {
  source = """
    package game

    import "log"

    func Total(runs map[string]int) int \{
    \ttotal := 0
    \tfor name, n := range runs \{
    \t\tlog.Printf("%s scored %d", name, n)
    \t\ttotal += n
    \t}
    \treturn total
    }

    """
  expect run_once([("a.go", source)]) == CommandResult {
    stdout: """
      a.go:7: harmless (over runs, in Total)
        line 9, counting: total is a whole-number total or a flag
        line 8, logging: it writes to the log

      1 loop over maps: 0 order-dependent, 0 unknown, 1 harmless

      """,
  }
}

test "there's one line for logging, which comes last and is for the first call" {
  source = """
    package game

    import (
    \tdebug "log"
    \t"sort"
    )

    func trace(name string) \{ debug.Println("saw", name) }

    func Names(runs map[string]int) []string \{
    \tvar names []string
    \tfor name, n := range runs \{
    \t\ttrace(name)
    \t\tnames = append(names, name)
    \t\tdebug.Print(n)
    \t}
    \tsort.Strings(names)
    \treturn names
    }

    func Dump(runs map[string]int) \{
    \tfor name, n := range runs \{
    \t\tdebug.Print(name)
    \t\tdebug.Printf("%d", n)
    \t}
    }

    """
  expect run_once([("a.go", source)]) == CommandResult {
    stdout: """
      a.go:12: harmless (over runs, in Names)
        line 14, collecting: names is fully sorted before any other use
        line 13 (in trace), logging: it writes to the log
      a.go:22: harmless (over runs, in Dump)
        line 23, logging: it writes to the log

      2 loops over maps: 0 order-dependent, 0 unknown, 2 harmless

      """,
  }
}

test "a loop may log and then end early" {
  source = """
    package game

    import "log"

    func Valid(runs map[string]int) bool \{
    \tfor name, n := range runs \{
    \t\tif n < 0 \{
    \t\t\tlog.Printf("%s has %d runs", name, n)
    \t\t\treturn false
    \t\t}
    \t}
    \treturn true
    }

    """
  expect run_once([("a.go", source)]) == CommandResult {
    stdout: """
      a.go:6: harmless (over runs, in Valid)
        line 9, choosing a winner: the result is the same, whichever entry ends the loop
        line 8, logging: it writes to the log

      1 loop over maps: 0 order-dependent, 0 unknown, 1 harmless

      """,
  }
}

test "a loop may log its key while it updates each entry through its pointer" {
  source = """
    package game

    import "log"

    type Player struct \{
    \tx, speed float64
    \truns     int
    }

    func Move(players map[string]*Player) \{
    \tfor name, p := range players \{
    \t\tlog.Printf("moving %s", name)
    \t\tp.x += p.speed
    \t}
    }

    func Bank(players map[string]*Player) (total int) \{
    \tfor name, p := range players \{
    \t\tlog.Print(name)
    \t\ttotal += p.runs
    \t\tp.runs = 0
    \t}
    \treturn total
    }

    func Push(players map[string]*Player, by map[string]float64) \{
    \tfor name, p := range players \{
    \t\tlog.Print(name)
    \t\tp.x += by[name]
    \t}
    }

    """
  expect run_once([("a.go", source), go_mod]) == CommandResult {
    exit_code: 1,
    stdout: """
      a.go:27: unknown (over players, in Push)
        line 29, updating: p.x is changed through a pointer that two keys may share
        line 28, logging: it writes to the log

      a.go:11: harmless (over players, in Move)
        line 13, updating: p.x is only changed in each entry's own place
        line 12, logging: it writes to the log
      a.go:18: harmless (over players, in Bank)
        line 20, counting: total is a whole-number total or a flag
        line 21, updating: p.runs is only changed in each entry's own place
        line 19, logging: it writes to the log

      3 loops over maps: 0 order-dependent, 1 unknown, 2 harmless

      """,
  }
}

test "a loop that logs is still flagged for what else it does" {
  source = """
    package game

    import "log"

    func Spin(spin map[string]float64) (total float64) \{
    \tfor name, s := range spin \{
    \t\tlog.Println(name, s)
    \t\ttotal += s
    \t}
    \treturn total
    }

    func Catcher(gap map[string]int) string \{
    \tfor name, d := range gap \{
    \t\tif d < 2 \{
    \t\t\tlog.Println(name, "takes it")
    \t\t\treturn name
    \t\t}
    \t}
    \treturn ""
    }

    """
  expect run_once([("a.go", source)]) == CommandResult {
    exit_code: 1,
    stdout: """
      a.go:6: depends on order, carried out by total (over spin, in Spin)
        line 8, counting: total is a floating-point total, which rounds differently in each order
        line 7, logging: it writes to the log
      a.go:14: depends on order, carried out by the result (over gap, in Catcher)
        line 17, choosing a winner: the result comes from whichever matching entry is reached first
        line 16, logging: it writes to the log

      2 loops over maps: 2 order-dependent, 0 unknown, 0 harmless

      """,
  }
}

test "log.Fatal, a logger's methods and other printing are unknown" {
  source = """
    package game

    import (
    \t"fmt"
    \t"log"
    )

    func Check(runs map[string]int, out *log.Logger) \{
    \tfor name := range runs \{
    \t\tlog.Print(name)
    \t\tlog.Fatal(name)
    \t}
    \tfor name := range runs \{
    \t\tout.Print(name)
    \t}
    \tfor name := range runs \{
    \t\tfmt.Println(name)
    \t}
    }

    """
  expect run_once([("a.go", source)]) == CommandResult {
    exit_code: 1,
    stdout: """
      a.go:9: unknown (over runs, in Check)
        line 11, unknown effect: it calls log.Fatal, whose effect isn't known here
        line 10, logging: it writes to the log
      a.go:13: unknown (over runs, in Check)
        line 14, unknown effect: it calls log.Logger.Print, whose effect isn't known here
      a.go:16: unknown (over runs, in Check)
        line 17, unknown effect: it calls fmt.Println, whose effect isn't known here

      3 loops over maps: 0 order-dependent, 3 unknown, 0 harmless

      """,
  }
}

test "a log line before the sort is a use of the list only if it shows the list" {
  source = """
    package game

    import (
    \t"log"
    \t"sort"
    )

    type Game struct\{ names []string }

    func (g *Game) List(runs map[string]int) \{
    \tfor name := range runs \{
    \t\tg.names = append(g.names, name)
    \t}
    \tlog.Print("sorting")
    \tsort.Strings(g.names)
    }

    func (g *Game) Show(runs map[string]int) \{
    \tfor name := range runs \{
    \t\tg.names = append(g.names, name)
    \t}
    \tlog.Print(g.names)
    \tsort.Strings(g.names)
    }

    """
  expect run_once([("a.go", source), go_mod]) == CommandResult {
    exit_code: 1,
    stdout: """
      a.go:19: depends on order, carried out by g.names (over runs, in Game.Show)
        line 20, collecting: g.names is in the order of the entries, and may be used before a sort

      a.go:11: harmless (over runs, in Game.List)
        line 12, collecting: g.names is fully sorted before any other use

      2 loops over maps: 1 order-dependent, 0 unknown, 1 harmless

      """,
  }
}
