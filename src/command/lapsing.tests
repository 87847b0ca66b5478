// Which changes to a package an acceptance outlasts.
import server/scenarios { CommandResult }
import ./games { boost, go_mod, pace, score, sides, step }
import ../main { accept, headings, lapsed, on_one_machine, run_on }

with scenarios

const moved_step = """
  package game

  // Step moves every effect on.
  func Step(effects map[string]Effect) \{
  \t// One ball at a time.
  \tfor _, e := range effects \{ e.Tick() }
  }

  """

const names_function = """

  func names(runs map[string]int) (ns []string) \{
  \tfor n := range runs \{
  \t\tns = append(ns, n)
  \t}
  \treturn ns
  }

  """

test "an acceptance outlasts a move, and not a change to what the loop does" {
  (ticks, sorts) = ("Each effect only changes itself", "Every caller sorts the list")
  reviewed = "--reviewed reviewed.txt"
  on_one_machine(() => {
    scenarios.write_file("game/score.go", score.replace("game\n", "game\n{names_function}"))
    expect run_on([("field.go", boost + step)], accept("field.go:10", ticks)) == CommandResult {
      exit_code: 1,
      stdout: """
        score.go:4: depends on order, carried out by ns (over runs, in names)
          line 5, collecting: ns is in the order of the entries, and may be used before a sort

        field.go:10: accepted: unknown (over effects, in Step)
          line 11, unknown effect: it calls e.Tick, which could be any function
          reason: Each effect only changes itself

        score.go:11: harmless (over runs, in Total)
          line 12, counting: n is a whole-number total or a flag

        3 loops over maps: 1 order-dependent, 0 unknown, 1 harmless, 1 accepted

        """,
    }

    expect run_on([], accept("score.go:4", sorts)) == CommandResult {
      stdout: """
        field.go:10: accepted: unknown (over effects, in Step)
          line 11, unknown effect: it calls e.Tick, which could be any function
          reason: Each effect only changes itself
        score.go:4: accepted: depends on order, carried out by ns (over runs, in names)
          line 5, collecting: ns is in the order of the entries, and may be used before a sort
          reason: Every caller sorts the list

        score.go:11: harmless (over runs, in Total)
          line 12, counting: n is a whole-number total or a flag

        3 loops over maps: 0 order-dependent, 0 unknown, 1 harmless, 2 accepted

        """,
    }

    saved = scenarios.read_file("reviewed.txt") else panic("it was saved")
    expect saved.lines().map(line => line.cut(' ').1) == ["Step: {ticks}", "names: {sorts}"]

    doubled = score.replace("n += r", "n += 2 * r") + names_function
    moved: List<(Str, Str)> = [("field.go", boost), ("step.go", moved_step), ("score.go", doubled)]
    expect run_on(moved, reviewed) == CommandResult {
      stdout: """
        score.go:11: accepted: depends on order, carried out by ns (over runs, in names)
          line 12, collecting: ns is in the order of the entries, and may be used before a sort
          reason: Every caller sorts the list
        step.go:6: accepted: unknown (over effects, in Step)
          line 6, unknown effect: it calls e.Tick, which could be any function
          reason: Each effect only changes itself

        score.go:4: harmless (over runs, in Total)
          line 5, counting: n is a whole-number total or a flag

        3 loops over maps: 0 order-dependent, 0 unknown, 1 harmless, 2 accepted

        """,
    }

    leaky = boost.replace("func (b", "var last *Boost\n\nfunc (b").replace("--", "--; last = b")
    expect run_on([("field.go", leaky)], reviewed) == CommandResult {
      exit_code: 1,
      stdout: """
        step.go:6: unknown (over effects, in Step)
          line 6, unknown effect: it calls e.Tick, which could be any function

        score.go:11: accepted: depends on order, carried out by ns (over runs, in names)
          line 12, collecting: ns is in the order of the entries, and may be used before a sort
          reason: Every caller sorts the list

        score.go:4: harmless (over runs, in Total)
          line 5, counting: n is a whole-number total or a flag

        3 loops over maps: 0 order-dependent, 1 unknown, 1 harmless, 1 accepted

        """,
      stderr: lapsed("Step", ticks),
    }

    cut_short = doubled.replace("ns, n)\n", "ns, n)\n\t\tif runs[n] > 100 \{\n\t\t\tbreak\n\t\t}\n")
    expect run_on([("field.go", boost), ("score.go", cut_short)], reviewed) == CommandResult {
      exit_code: 1,
      stdout: """
        score.go:11: depends on order, carried out by ns (over runs, in names)
          line 12, collecting: ns is in the order of the entries, and may be used before a sort

        step.go:6: accepted: unknown (over effects, in Step)
          line 6, unknown effect: it calls e.Tick, which could be any function
          reason: Each effect only changes itself

        score.go:4: harmless (over runs, in Total)
          line 5, counting: n is a whole-number total or a flag

        3 loops over maps: 1 order-dependent, 0 unknown, 1 harmless, 1 accepted

        """,
      stderr: lapsed("names", sorts),
    }

    expect scenarios.read_file("reviewed.txt") == saved
  })
}

test "an acceptance outlasts a new loop that enters the same cycle of calls elsewhere" {
  before = """
    package game

    func ping(n int) \{
    \tif n > 0 \{
    \t\tpong(n - 1)
    \t}
    }

    func pong(n int) \{
    \tif n > 0 \{
    \t\tping(n - 1)
    \t}
    }

    func Bat(runs map[string]int) \{
    \tfor _, n := range runs \{
    \t\tping(n)
    \t}
    }

    """
  bowl = "func Bowl(runs map[string]int) \{\n\tfor _, n := range runs \{\n\t\tpong(n)\n\t}\n}\n\n"
  after = before.replace("func Bat", bowl + "func Bat")
  on_one_machine(() => {
    expect run_on([("a.go", before), go_mod], accept("a.go:16", "It only counts down"))
      == CommandResult {
        stdout: """
          a.go:16: accepted: unknown (over runs, in Bat)
            line 17 (in ping), unknown effect: it is part of a cycle of calls
            reason: It only counts down

          1 loop over maps: 0 order-dependent, 0 unknown, 0 harmless, 1 accepted

          """,
      }

    expect run_on([("a.go", after)], accept("a.go:16", "So does this one")) == CommandResult {
      stdout: """
        a.go:16: accepted: unknown (over runs, in Bowl)
          line 17 (in pong), unknown effect: it is part of a cycle of calls
          reason: So does this one
        a.go:22: accepted: unknown (over runs, in Bat)
          line 23 (in ping), unknown effect: it is part of a cycle of calls
          reason: It only counts down

        2 loops over maps: 0 order-dependent, 0 unknown, 0 harmless, 2 accepted

        """,
    }
  })
}

test "a committed acceptance holds for a maps.Keys on a later line of its statement" {
  on_one_machine(() => {
    scenarios.write_file(
      "reviewed.txt",
      "b656050e4b0d5d5a298ced1f274151cf Sides: The caller sorts it\n",
    )
    outcome = run_on([("b.go", sides)], "--reviewed reviewed.txt")
    expect headings(outcome) == ["b.go:11: accepted: unknown", "b.go:10: harmless"]
    expect outcome.exit_code == 0 and outcome.stderr == ""
  })
}

test "an acceptance lapses if a total turns to floats, though the entry is the same" {
  on_one_machine(() => {
    scenarios.write_file("game/pace.go", pace.replace("float64", "Speed"))
    whole = run_on([("type.go", "package game; type Speed int")], accept("pace.go:4"))
    expect whole.exit_code == 0
    floats = run_on([("type.go", "package game; type Speed float64")], "--reviewed reviewed.txt")
    expect floats.exit_code == 1 and floats.stderr == lapsed("Pace", "Read it")
    expect floats.stdout.lines()[..2] == whole.stdout.replace("accepted: ", "").lines()[..2]
  })
}

test "a build whose helper differs needs its own acceptance, in the same list" {
  files: List<(Str, Str)> = [
    (
      "a.go",
      "package game; var say func(); func f(m map[int]int) \{ for range m \{ say() }; done() }",
    ),
    ("b.go", "//go:build !demo\npackage game; func done() \{}"),
    ("c.go", "//go:build demo\npackage game; func done() \{ say() }"),
  ]
  on_one_machine(() => {
    expect run_on(files, "--tags '' {accept("a.go:1")}").exit_code == 0
    expect run_on([], "--system ios/arm64 --reviewed reviewed.txt").exit_code == 0
    expect run_on([], "--tags demo --reviewed reviewed.txt").exit_code == 1
    expect run_on([], "--tags demo {accept("a.go:1")}").exit_code == 0
    expect run_on([], "--tags '' --reviewed reviewed.txt").exit_code == 0
  })
}
