// Reading the list of accepted loops, and adding to it.
import server/scenarios { CommandResult }
import ./games { boost, catcher, catcher_report, pace, score, score_entry, step }
import ../main { accept, headings, lapsed, on_one_machine, refusal, run_on, warning }

with scenarios

// The fingerprint of the catcher's loop.
const catcher_print = "3cdcbce24a3dfffebc471cf92f5f564d"

const accepted_catcher = """
  catch.go:4: accepted: depends on order, carried out by who (over near, in Catcher)
    line 5, choosing a winner: who keeps the value from whichever entry sets it last
    reason: Only one is near

  {score_entry}
  2 loops over maps: 0 order-dependent, 0 unknown, 1 harmless, 1 accepted

  """

// Checks score.go and catch.go against this list, which has to be left as it was.
fn run_reviewed(list: Str) -> CommandResult {
  var outcome = CommandResult {}
  on_one_machine(() => {
    scenarios.write_file("reviewed.txt", list)
    outcome = run_on([("score.go", score), ("catch.go", catcher)], "--reviewed reviewed.txt")
    expect scenarios.read_file("reviewed.txt") == list
  })

  outcome
}

fn write_two_loops() {
  scenarios.write_file("game/field.go", boost + step)
  scenarios.write_file("game/catch.go", catcher)
}

test "a loop is accepted while its line is in the list" {
  line = "{catcher_print} Catcher: Only one is near"
  for list in [line, "\r\n{line}\r\n", "{catcher_print} Catcher: An older reason\n{line}\n"] {
    expect run_reviewed(list) == CommandResult { stdout: accepted_catcher }
  }

  expect run_reviewed("") == CommandResult { exit_code: 1, stdout: catcher_report("catch.go", 4) }
}

test "an acceptance that holds for no loop only gets a warning" {
  reason = `It's "C:\nets", मैच`
  others = "{"0".repeat(32)} Catcher: {reason}\n{catcher_print} Total: Edited by hand\n"
  stderr = lapsed("Catcher", reason) + lapsed("Total", "Edited by hand")
  expect run_reviewed(others)
    == CommandResult { exit_code: 1, stdout: catcher_report("catch.go", 4), stderr }
  expect run_reviewed("{others}{catcher_print} Catcher: Only one is near\n")
    == CommandResult { stdout: accepted_catcher, stderr }
}

test "an acceptance of a harmless loop gets a warning, and another's holds beside it" {
  source = """
    package game

    import "log"

    func Dump(runs map[string]int) \{
    \tfor name := range runs \{
    \t\tlog.Print(name)
    \t}
    }

    func Announce(runs map[string]int, say func(string)) \{
    \tfor name := range runs \{
    \t\tsay(name)
    \t}
    }

    """
  on_one_machine(() => {
    list = """
      1045b1445ad55fd4623187ef33996c78 Dump: Debugging
      bffb651260c4c47dbc964877f3c96d6e Announce: Only commentary

      """
    scenarios.write_file("reviewed.txt", list)
    expect run_on([("a.go", source)], "--reviewed reviewed.txt") == CommandResult {
      stdout: """
        a.go:12: accepted: unknown (over runs, in Announce)
          line 13, unknown effect: it calls say, which could be any function
          reason: Only commentary

        a.go:6: harmless (over runs, in Dump)
          line 7, logging: it writes to the log

        2 loops over maps: 0 order-dependent, 0 unknown, 1 harmless, 1 accepted

        """,
      stderr: lapsed("Dump", "Debugging"),
    }
  })
}

test "a list that's missing, or has a conflict marker, is refused" {
  on_one_machine(() => {
    expect run_on([("score.go", score)], "--reviewed reviewed.txt")
      == refusal("\"reviewed.txt\": no such file or folder")
    expect scenarios.read_file("reviewed.txt") is none
  })

  expect run_reviewed("<<<<<<< HEAD\n=======\n>>>>>>> nets\n")
    == refusal("reviewed.txt: line 1 is neither blank nor an acceptance")
  expect run_reviewed("{catcher_print} Catcher: Only one is near\n\n=======\n")
    == refusal("reviewed.txt: line 3 is neither blank nor an acceptance")
}

test "a refusal prints no report, and leaves the list as it was" {
  before: Text? = each(none, "\r\n{catcher_print} Catcher: Only one is near")
  mixed = "package game; func f(m map[int]float64, say func(), x float64) "
    + "\{ for range m \{ say() }; for _, v := range m \{ x += v } }"
  files: List<(Str, Str)> = [
    ("score.go", score),
    ("catch.go", catcher),
    ("pace.go", pace),
    ("mixed.go", mixed),
    ("tool.go", "//go:build ignore\n{catcher}"),
  ]
  (both, one_line) =
    ("--accept needs --reviewed and --because", "isn't blank and has no line break")
  no_loop = "this build has no loop over a map there"
  cases: List<(Text, Text)> = [
    ("--accept catch.go:4", both),
    ("--accept catch.go:4 --because Fine", both),
    ("--accept catch.go:4 --reviewed reviewed.txt", both),
    ("--because Fine", "--because needs --accept"),
    ("--because Fine --reviewed reviewed.txt", "--because needs --accept"),
    (accept("catch.go:4", ""), one_line),
    (accept("catch.go:4", " \t\u{a0}"), one_line),
    (accept("catch.go:4", "One\nTwo"), one_line),
    (accept("catch.go:4", "One\r"), one_line),
    (accept("catch.go:4", "One\u{2028}Two"), one_line),
    (accept("catch.go:5"), "\"catch.go:5\": {no_loop}"),
    (accept("catch.go"), "\"catch.go\": {no_loop}"),
    (accept("game/catch.go:4"), "\"game/catch.go:4\": {no_loop}"),
    (accept("tool.go:5"), "\"tool.go:5\": {no_loop}"),
    (accept("score.go:4"), "\"score.go:4\": what's there is harmless already"),
    (accept("pace.go:4", "There is only one captain"), "\"pace.go:4\": a floating-point total"),
    (accept("mixed.go:1"), "\"mixed.go:1\": a floating-point total"),
  ]
  on_one_machine(() => {
    if before is some(list) { scenarios.write_file("reviewed.txt", list) }
    for (options, message) in cases {
      outcome = run_on(files, options)
      expect outcome is CommandResult { exit_code: 2, stdout: "", .. }
      expect outcome.stderr.contains(message)
      expect scenarios.read_file("reviewed.txt") == before
    }

    scenarios.write_file("reviewed.txt", "\n=======\n")
    expect run_on([], accept("catch.go:4")) == CommandResult {
      exit_code: 2,
      stderr: warning("tool.go")
        + "replay-order: reviewed.txt: line 2 is neither blank nor an acceptance\n",
    }

    expect scenarios.read_file("reviewed.txt") == "\n=======\n"
  })
}

test "accepting again replaces the reason, and keeps another build's acceptance" {
  other = "{"0".repeat(32)} Phone: For Android\n\n"
  on_one_machine(() => {
    scenarios.write_file("reviewed.txt", other)
    first = run_on([("score.go", score), ("catch.go", catcher)], accept("catch.go:4", "-x: first"))
    expect first.stdout.contains("  reason: -x: first\n")
    expect run_on([], accept("catch.go:4", "Only one is near"))
      == CommandResult { stdout: accepted_catcher, stderr: lapsed("Phone", "For Android") }
    expect scenarios.read_file("reviewed.txt")
      == "{other}{catcher_print} Catcher: Only one is near\n"
  })
}

test "a nested loop needs its own acceptance" {
  source = """
    package game

    func Announce(teams map[string]map[string]int, say func(string)) \{
    \tfor _, team := range teams \{
    \t\tfor name := range team \{
    \t\t\tsay(name)
    \t\t}
    \t}
    }

    """
  on_one_machine(() => {
    expect run_on([("say.go", source)], accept("say.go:4", "Only commentary")) == CommandResult {
      exit_code: 1,
      stdout: """
        say.go:5: unknown (over team, in Announce)
          line 6, unknown effect: it calls say, which could be any function

        say.go:4: accepted: unknown (over teams, in Announce)
          line 6, unknown effect: it calls say, which could be any function
          reason: Only commentary

        2 loops over maps: 0 order-dependent, 1 unknown, 0 harmless, 1 accepted

        """,
    }
  })
}

test "each loop on a line is accepted, and only those, however they're laid out later" {
  source = "package game; func f(m map[int]int, say func()) \{"
    + "for range m \{ say() }|for range m \{}|for range m \{ say() }\nfor range m \{ say() } }"
  on_one_machine(() => {
    _ = run_on([("a.go", source.replace("|", ";"))], accept("a.go:1"))
    expect headings(run_on([("a.go", source.replace("|", "\n"))], "--reviewed reviewed.txt")) == [
      "a.go:4: unknown",
      "a.go:1: accepted: unknown",
      "a.go:3: accepted: unknown",
      "a.go:2: harmless",
    ]
    one_line = source.replace("|", ";").replace("\n", ";")
    expect headings(run_on([("a.go", one_line)], "--reviewed reviewed.txt")) == [
      "a.go:1: unknown",
      "a.go:1: accepted: unknown",
      "a.go:1: accepted: unknown",
      "a.go:1: harmless",
    ]
  })
}

test "two people can accept at once" {
  on_one_machine(() => {
    write_two_loops()
    scenarios.check_concurrent("{accept("field.go:10")} game", "{accept("catch.go:4")} game")
  })
}

test "the list is saved whole or not at all" {
  on_one_machine(() => {
    write_two_loops()
    _ = run_on([], accept("field.go:10"))
    scenarios.check_all_or_nothing("{accept("catch.go:4")} game")
  })
}
