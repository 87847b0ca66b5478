// These tests run the real main on a simulated machine.
import server/scenarios { CommandResult, run_command }

with scenarios

const go_mod: (Str, Str) = ("go.mod", "module game\n\ngo 1.24\n")

// The commands in the scene share a disk, which is empty at first.
fn on_one_machine(scene: fn()) { scenarios.run(main, autostart: false, scene) }

// Within a scene, writes these files into the folder `game`, and runs the command on that.
fn run_on(files: [(Str, Str)], options: Str = "") -> CommandResult {
  for (name, contents) in files { scenarios.write_file("game/{name}", contents) }
  run_command("{options} game")
}

// The same, on a machine of its own.
fn run_once(files: [(Str, Str)], options: Str = "") -> CommandResult {
  var outcome = CommandResult {}
  on_one_machine(() => outcome = run_on(files, options))
  outcome
}

fn refusal(message: Str) -> CommandResult {
  CommandResult { exit_code: 2, stderr: "replay-order: {message}\n" }
}

test "a package that can't be checked is refused" {
  files: List<(Str, Str)> = [
    ("syntax/a.go", "package a\nfunc f() \{"),
    ("types/a.go", "package a\nvar x int = y"),
    ("imports/a.go", "package a\nimport _ \"example.com/dice\""),
    ("empty/a_test.go", "package a"),
  ]
  on_one_machine(() => {
    for (path, contents) in files { scenarios.write_file(path, contents) }
    expect run_command("syntax") == refusal("a.go:2:11: expected '}', found 'EOF'")
    expect run_command("types") == refusal("a.go:2:13: undefined: y")
    expect run_command("imports") == refusal(
      "a.go:2:10: could not import example.com/dice "
        + "(a self-contained package imports only the standard library)"
    )
    expect run_command("empty") == refusal("empty has no Go files")
    expect run_command("missing") == refusal("\"missing\": no such file or folder")
  })
}

test "a package's files are checked together, apart from those that aren't built" {
  files: List<(Str, Str)> = [
    ("a.go", "package a\nimport \"math/rand\"\nvar x = rand.Intn(faces)"),
    ("b.go", "package a\nconst faces = 6"),
    ("b_test.go", "not Go"),
    ("tool.go", "//go:build ignore\n\npackage main"),
  ]
  expect run_once(files) == CommandResult {
    stdout: "0 loops over maps: 0 order-dependent, 0 unknown, 0 harmless\n",
    stderr: "replay-order: build constraints leave out tool.go, so it wasn't checked\n",
  }
}

test "a folder isn't a source, whatever its name" {
  files: List<(Str, Str)> = [
    ("a.go", "package a"),
    ("assets.go/pitch.txt", "green"),
    ("go.mod/notes.txt", "old"),
  ]
  expect run_once(files)
    == CommandResult { stdout: "0 loops over maps: 0 order-dependent, 0 unknown, 0 harmless\n" }
}

test "a loop with an unknown effect is reported, and the exit code is 1" {
  source = "package a\nimport \"maps\"\nvar m map[int]int\nvar keys = maps.Keys(m)"
  expect run_once([("a.go", source)]) == CommandResult {
    exit_code: 1,
    stdout: """
      a.go:4: unknown (over m, in var)
        line 4, unknown effect: it calls maps.Keys, and where the entries go isn't followed

      1 loop over maps: 0 order-dependent, 1 unknown, 0 harmless

      """,
  }
}

test "before Go 1.22, a pointer to the loop's variable leads to the last entry" {
  source =
    "package a\nfunc f(m map[int]int, out map[int]*int) \{ for k, v := range m \{ out[k] = &v } }"
  expect run_once([("a.go", source), ("go.mod", "module a\n\ngo 1.21\n")]) == CommandResult {
    exit_code: 1,
    stdout: """
      a.go:2: unknown (over m, in f)
        line 2, unknown effect: it may keep a reference to v, which all entries share before Go 1.22
        line 2, collecting: out is only changed in each entry's own place

      1 loop over maps: 0 order-dependent, 1 unknown, 0 harmless

      """,
  }
}

const score = """
  package game

  func Total(runs map[string]int) (n int) \{
  \tfor _, r := range runs \{
  \t\tn += r
  \t}
  \treturn n
  }

  """

const catcher = """
  package game

  func Catcher(near map[string]bool) (who string) \{
  \tfor name := range near \{
  \t\twho = name
  \t}
  \treturn who
  }

  """

fn unnamed_build(names: Str) -> Text {
  "replay-order: build constraints leave out {names}, "
    + "so name the build to check with --system OS/ARCH or --tags A,B\n"
}

test "a package with a file for another system is refused" {
  expect run_once([("score.go", score), ("catch_android.go", catcher)])
    == CommandResult { exit_code: 2, stderr: unnamed_build("catch_android.go") }
}

fn warning(name: Str) -> Text {
  "replay-order: build constraints leave out {name}, so it wasn't checked\n"
}

const score_entry = """
  score.go:4: harmless (over runs, in Total)
    line 5, counting: n is a whole-number total or a flag

  """

const score_report = score_entry + "\n1 loop over maps: 0 order-dependent, 0 unknown, 1 harmless\n"

// The report of score.go, and of a file with the catcher's loop.
fn catcher_report(name: Str, line: Int) -> Text {
  """
    {name}:{line}: depends on order, carried out by who (over near, in Catcher)
      line {line + 1}, choosing a winner: who keeps the value from whichever entry sets it last

    {score_entry}
    2 loops over maps: 1 order-dependent, 0 unknown, 1 harmless

    """
}

test "a named build's files are checked, and the others only get a warning" {
  files: List<(Str, Str)> = [("score.go", score), ("catch_android.go", catcher)]
  expect run_once(files, "--system android/arm64")
    == CommandResult { exit_code: 1, stdout: catcher_report("catch_android.go", 4) }
  for options in ["--system windows/amd64", "--tags demo", "--tags ''"] {
    expect run_once(files, options)
      == CommandResult { stdout: score_report, stderr: warning("catch_android.go") }
  }
}

test "tags choose files" {
  nets = "//go:build practice && !ranked\n\n{catcher}"
  files: List<(Str, Str)> = [("score.go", score), ("nets.go", nets)]
  expect run_once(files, "--tags demo,practice")
    == CommandResult { exit_code: 1, stdout: catcher_report("nets.go", 6) }
  expect run_once(files, "--tags practice,ranked")
    == CommandResult { stdout: score_report, stderr: warning("nets.go") }
}

test "a loop is judged by the named system's helpers and standard library" {
  files: List<(Str, Str)> = [
    (
      "field.go",
      "package game\n\nfunc Greet(near map[string]bool) \{\n"
        + "\tfor name := range near \{\n\t\tnote(name)\n\t}\n}\n",
    ),
    (
      "note_js.go",
      "package game\n\nimport \"syscall/js\"\n\nvar page js.Value\nvar last string\n\n"
        + "func note(name string) \{ last = name }\n",
    ),
    ("note_other.go", "//go:build !js\n\npackage game\n\nfunc note(name string) \{}\n"),
  ]
  expect run_once(files, "--system js/wasm") == CommandResult {
    exit_code: 1,
    stdout: """
      field.go:4: depends on order, carried out by last (over near, in Greet)
        line 5 (in note), choosing a winner: last keeps the value from whichever entry sets it last

      1 loop over maps: 1 order-dependent, 0 unknown, 0 harmless

      """,
    stderr: warning("note_other.go"),
  }
}

test "one build's standard library isn't taken for another's" {
  source = "package game; import \"math/bits\"; var _ [32]int = [bits.UintSize]int\{}"
  on_one_machine(() => {
    expect run_on([("a.go", source)], "--system android/arm").exit_code == 0
    expect run_on([("a.go", source)], "--system android/arm64").exit_code == 2
  })
}

test "the cgo tag chooses the package's files, and not the library's that need C" {
  source = "//go:build cgo\n\npackage game; import _ \"net\""
  expect run_once([("score.go", score), ("online.go", source)], "--system android/arm64 --tags cgo")
    == CommandResult { stdout: score_report }
}

test "a system that Go doesn't know is refused" {
  value = each(
    "androd/arm64",
    "android/arm46",
    "arm64/android",
    "linux/linux",
    "arm64/arm64",
    "linux/test",
    "test/amd64",
    "unix/amd64",
    "linux/gc",
    "gc/amd64",
    "Linux/amd64",
    "x_linux/amd64",
    "linux/amd64.v1",
    "linux/amd64/v1",
    "linux/amd64 ",
    "android",
    "android/",
    "/arm64",
    "/",
    "",
  )
  expect run_once([("score.go", score), ("catch_android.go", catcher)], "--system '{value}'")
    == refusal("--system \"{value}\" isn't an OS/ARCH that Go knows, such as android/arm64")
}

test "each file that's left out is named, even if the rest can't be compiled" {
  rest = each(
    "package game; var _ = Catcher",
    "package game; func f() \{",
    "//go:build ignore\n\npackage main",
  )
  files: List<(Str, Str)> = [
    ("a.go", rest),
    ("catch_android.go", catcher),
    ("catch_ios.go", catcher),
  ]
  warnings = if rest.contains("ignore") { warning("a.go") } else { "" }
  expect run_once(files) == CommandResult {
    exit_code: 2,
    stderr: warnings + unnamed_build("catch_android.go, catch_ios.go"),
  }
}

test "a file that's marked ignore only gets a warning, and a test file doesn't" {
  name = each("tool.go", "tool_android.go")
  header = each(
    "//go:build ignore\n\n",
    "//go:build ignore\n",
    "\u{feff}//go:build ignore\r\n\r\n",
    "// Copyright\n\n/* and\nmore */\n  //go:build\tignore \n// +build ignore\n\n",
  )
  files: List<(Str, Str)> = [("score.go", score), ("a_android_test.go", catcher)]
  expect run_once(files + [(name, header + catcher)])
    == CommandResult { stdout: score_report, stderr: warning(name) }
}

test "no other mention of ignore lets a file go unchecked" {
  source = each(
    "//go:build ignore && android\n\npackage game",
    "//go:build ignore || android\n\npackage game",
    "//go:build !ignore\n\npackage game",
    "//go:build ignored\n\npackage game",
    "//go:build ignore\n//go:build android\n\npackage game",
    "// +build ignore\n\npackage game",
    "// go:build ignore\n\npackage game",
    "/*\n//go:build ignore\n*/\n\npackage game",
    "/* not */ //go:build ignore\n\npackage game",
    "package game\n\n//go:build ignore\n",
  )
  expect run_once([("score.go", score), ("catch_android.go", source)])
    == CommandResult { exit_code: 2, stderr: unnamed_build("catch_android.go") }
}

test "where nothing in the folder names a version, loop variables may be shared" {
  files: List<(Str, Str)> = [
    (
      "copy.go",
      """
        package game

        func Shared(runs map[string]int, out map[string]*int) \{
        \tfor k, v := range runs \{
        \t\tout[k] = &v
        \t}
        }

        func Copied(runs map[string]int, out map[string]*int) \{
        \tfor k, v := range runs \{
        \t\tc := v
        \t\tout[k] = &c
        \t}
        }

        """,
    ),
    (
      "newer.go",
      """
        //go:build go1.22

        package game

        func Newer(runs map[string]int, out map[string]*int) \{
        \tfor k, v := range runs \{
        \t\tout[k] = &v
        \t}
        }

        """,
    ),
  ]
  on_one_machine(() => {
    scenarios.write_file("go.mod", "module cricket\n\ngo 1.21\n")
    expect run_on(files) == CommandResult {
      exit_code: 1,
      stdout: """
        copy.go:4: unknown (over runs, in Shared)
          line 4, unknown effect: it may keep a reference to v, which all entries share before Go 1.22
          line 5, collecting: out is only changed in each entry's own place

        copy.go:10: harmless (over runs, in Copied)
          line 12, collecting: out is only changed in each entry's own place
        newer.go:6: harmless (over runs, in Newer)
          line 7, collecting: out is only changed in each entry's own place

        3 loops over maps: 0 order-dependent, 1 unknown, 2 harmless

        """,
    }
  })
}

test "a loop that's written twice is listed twice, and one in the target of += once" {
  first = """
    package game

    import (
    \t"maps"
    \t"slices"
    )

    func Credit(a, o map[string]int) \{
    \to[slices.Sorted(maps.Keys(a))[0]] = o[slices.Sorted(maps.Keys(a))[0]] + 1
    \to[slices.Sorted(maps.Keys(a))[0]] += 1
    }

    """
  files: List<(Str, Str)> = [
    ("tool.go", "//go:build ignore\n\npackage main\n"),
    ("first.go", first),
  ]
  expect run_once(files) == CommandResult {
    stdout: """
      first.go:9: harmless (over a, in Credit)
        line 9, collecting: the list is fully sorted before any other use
      first.go:9: harmless (over a, in Credit)
        line 9, collecting: the list is fully sorted before any other use
      first.go:10: harmless (over a, in Credit)
        line 10, collecting: the list is fully sorted before any other use

      3 loops over maps: 0 order-dependent, 0 unknown, 3 harmless

      """,
    stderr: warning("tool.go"),
  }
}

// The fingerprint of the catcher's loop.
const catcher_print = "3cdcbce24a3dfffebc471cf92f5f564d"

const accepted_catcher = """
  catch.go:4: accepted: depends on order, carried out by who (over near, in Catcher)
    line 5, choosing a winner: who keeps the value from whichever entry sets it last
    reason: Only one is near

  {score_entry}
  2 loops over maps: 0 order-dependent, 0 unknown, 1 harmless, 1 accepted

  """

// Checks score.go and catch.go against this list, which has to be left as it was.
fn run_reviewed(list: Str) -> CommandResult {
  var outcome = CommandResult {}
  on_one_machine(() => {
    scenarios.write_file("reviewed.txt", list)
    outcome = run_on([("score.go", score), ("catch.go", catcher)], "--reviewed reviewed.txt")
    expect scenarios.read_file("reviewed.txt") == list
  })

  outcome
}

fn lapsed(function: Str, reason: Str) -> Text {
  "replay-order: an acceptance in {function} holds for no loop: \"{reason}\"\n"
}

test "a loop is accepted while its line is in the list" {
  line = "{catcher_print} Catcher: Only one is near"
  for list in [line, "\r\n{line}\r\n", "{catcher_print} Catcher: An older reason\n{line}\n"] {
    expect run_reviewed(list) == CommandResult { stdout: accepted_catcher }
  }

  expect run_reviewed("") == CommandResult { exit_code: 1, stdout: catcher_report("catch.go", 4) }
}

test "an acceptance that holds for no loop only gets a warning" {
  reason = `It's "C:\nets", मैच`
  others = "{"0".repeat(32)} Catcher: {reason}\n{catcher_print} Total: Edited by hand\n"
  stderr = lapsed("Catcher", reason) + lapsed("Total", "Edited by hand")
  expect run_reviewed(others)
    == CommandResult { exit_code: 1, stdout: catcher_report("catch.go", 4), stderr }
  expect run_reviewed("{others}{catcher_print} Catcher: Only one is near\n")
    == CommandResult { stdout: accepted_catcher, stderr }
}

test "a list that's missing, or has a conflict marker, is refused" {
  on_one_machine(() => {
    expect run_on([("score.go", score)], "--reviewed reviewed.txt")
      == refusal("\"reviewed.txt\": no such file or folder")
    expect scenarios.read_file("reviewed.txt") is none
  })

  expect run_reviewed("<<<<<<< HEAD\n=======\n>>>>>>> nets\n")
    == refusal("reviewed.txt: line 1 is neither blank nor an acceptance")
  expect run_reviewed("{catcher_print} Catcher: Only one is near\n\n=======\n")
    == refusal("reviewed.txt: line 3 is neither blank nor an acceptance")
}

fn accept(place: Str, reason: Str = "Read it") -> Text {
  "--reviewed reviewed.txt --accept '{place}' --because '{reason}'"
}

const boost = """
  package game

  type Effect interface\{ Tick() }

  type Boost struct\{ left int }

  func (b *Boost) Tick() \{ b.left-- }

  """

const step = """

  func Step(effects map[string]Effect) \{
  \tfor _, e := range effects \{
  \t\te.Tick()
  \t}
  }

  """

const pace = """
  package game

  func Pace(speeds map[string]float64) (x float64) \{
  \tfor name, v := range speeds \{
  \t\tif name == "captain" \{
  \t\t\tx = v
  \t\t} else \{
  \t\t\tx += v
  \t\t}
  \t}
  \treturn x
  }

  """

test "a refusal prints no report, and leaves the list as it was" {
  before: Text? = each(none, "\r\n{catcher_print} Catcher: Only one is near")
  mixed = "package game; func f(m map[int]float64, say func(), x float64) "
    + "\{ for range m \{ say() }; for _, v := range m \{ x += v } }"
  files: List<(Str, Str)> = [
    ("score.go", score),
    ("catch.go", catcher),
    ("pace.go", pace),
    ("mixed.go", mixed),
    ("tool.go", "//go:build ignore\n{catcher}"),
  ]
  (both, one_line) =
    ("--accept needs --reviewed and --because", "isn't blank and has no line break")
  no_loop = "this build has no loop over a map there"
  cases: List<(Text, Text)> = [
    ("--accept catch.go:4", both),
    ("--accept catch.go:4 --because Fine", both),
    ("--accept catch.go:4 --reviewed reviewed.txt", both),
    ("--because Fine", "--because needs --accept"),
    ("--because Fine --reviewed reviewed.txt", "--because needs --accept"),
    (accept("catch.go:4", ""), one_line),
    (accept("catch.go:4", " \t\u{a0}"), one_line),
    (accept("catch.go:4", "One\nTwo"), one_line),
    (accept("catch.go:4", "One\r"), one_line),
    (accept("catch.go:4", "One\u{2028}Two"), one_line),
    (accept("catch.go:5"), "\"catch.go:5\": {no_loop}"),
    (accept("catch.go"), "\"catch.go\": {no_loop}"),
    (accept("game/catch.go:4"), "\"game/catch.go:4\": {no_loop}"),
    (accept("tool.go:5"), "\"tool.go:5\": {no_loop}"),
    (accept("score.go:4"), "\"score.go:4\": what's there is harmless already"),
    (accept("pace.go:4", "There is only one captain"), "\"pace.go:4\": a floating-point total"),
    (accept("mixed.go:1"), "\"mixed.go:1\": a floating-point total"),
  ]
  on_one_machine(() => {
    if before is some(list) { scenarios.write_file("reviewed.txt", list) }
    for (options, message) in cases {
      outcome = run_on(files, options)
      expect outcome is CommandResult { exit_code: 2, stdout: "", .. }
      expect outcome.stderr.contains(message)
      expect scenarios.read_file("reviewed.txt") == before
    }

    scenarios.write_file("reviewed.txt", "\n=======\n")
    expect run_on([], accept("catch.go:4")) == CommandResult {
      exit_code: 2,
      stderr: warning("tool.go")
        + "replay-order: reviewed.txt: line 2 is neither blank nor an acceptance\n",
    }

    expect scenarios.read_file("reviewed.txt") == "\n=======\n"
  })
}

test "accepting again replaces the reason, and keeps another build's acceptance" {
  other = "{"0".repeat(32)} Phone: For Android\n\n"
  on_one_machine(() => {
    scenarios.write_file("reviewed.txt", other)
    first = run_on([("score.go", score), ("catch.go", catcher)], accept("catch.go:4", "-x: first"))
    expect first.stdout.contains("  reason: -x: first\n")
    expect run_on([], accept("catch.go:4", "Only one is near"))
      == CommandResult { stdout: accepted_catcher, stderr: lapsed("Phone", "For Android") }
    expect scenarios.read_file("reviewed.txt")
      == "{other}{catcher_print} Catcher: Only one is near\n"
  })
}

fn write_two_loops() {
  scenarios.write_file("game/field.go", boost + step)
  scenarios.write_file("game/catch.go", catcher)
}

test "two people can accept at once" {
  on_one_machine(() => {
    write_two_loops()
    scenarios.check_concurrent("{accept("field.go:10")} game", "{accept("catch.go:4")} game")
  })
}

test "the list is saved whole or not at all" {
  on_one_machine(() => {
    write_two_loops()
    _ = run_on([], accept("field.go:10"))
    scenarios.check_all_or_nothing("{accept("catch.go:4")} game")
  })
}

const moved_step = """
  package game

  // Step moves every effect on.
  func Step(effects map[string]Effect) \{
  \t// One ball at a time.
  \tfor _, e := range effects \{ e.Tick() }
  }

  """

const names_function = """

  func names(runs map[string]int) (ns []string) \{
  \tfor n := range runs \{
  \t\tns = append(ns, n)
  \t}
  \treturn ns
  }

  """

test "an acceptance outlasts a move, and not a change to what the loop does" {
  (ticks, sorts) = ("Each effect only changes itself", "Every caller sorts the list")
  reviewed = "--reviewed reviewed.txt"
  on_one_machine(() => {
    scenarios.write_file("game/score.go", score.replace("game\n", "game\n{names_function}"))
    expect run_on([("field.go", boost + step)], accept("field.go:10", ticks)) == CommandResult {
      exit_code: 1,
      stdout: """
        score.go:4: depends on order, carried out by ns (over runs, in names)
          line 5, collecting: ns is in the order of the entries, and may be used before a sort

        field.go:10: accepted: unknown (over effects, in Step)
          line 11, unknown effect: it calls e.Tick, which could be any function
          reason: Each effect only changes itself

        score.go:11: harmless (over runs, in Total)
          line 12, counting: n is a whole-number total or a flag

        3 loops over maps: 1 order-dependent, 0 unknown, 1 harmless, 1 accepted

        """,
    }

    expect run_on([], accept("score.go:4", sorts)) == CommandResult {
      stdout: """
        field.go:10: accepted: unknown (over effects, in Step)
          line 11, unknown effect: it calls e.Tick, which could be any function
          reason: Each effect only changes itself
        score.go:4: accepted: depends on order, carried out by ns (over runs, in names)
          line 5, collecting: ns is in the order of the entries, and may be used before a sort
          reason: Every caller sorts the list

        score.go:11: harmless (over runs, in Total)
          line 12, counting: n is a whole-number total or a flag

        3 loops over maps: 0 order-dependent, 0 unknown, 1 harmless, 2 accepted

        """,
    }

    saved = scenarios.read_file("reviewed.txt") else panic("it was saved")
    expect saved.lines().map(line => line.cut(' ').1) == ["Step: {ticks}", "names: {sorts}"]

    doubled = score.replace("n += r", "n += 2 * r") + names_function
    moved: List<(Str, Str)> = [("field.go", boost), ("step.go", moved_step), ("score.go", doubled)]
    expect run_on(moved, reviewed) == CommandResult {
      stdout: """
        score.go:11: accepted: depends on order, carried out by ns (over runs, in names)
          line 12, collecting: ns is in the order of the entries, and may be used before a sort
          reason: Every caller sorts the list
        step.go:6: accepted: unknown (over effects, in Step)
          line 6, unknown effect: it calls e.Tick, which could be any function
          reason: Each effect only changes itself

        score.go:4: harmless (over runs, in Total)
          line 5, counting: n is a whole-number total or a flag

        3 loops over maps: 0 order-dependent, 0 unknown, 1 harmless, 2 accepted

        """,
    }

    leaky = boost.replace("func (b", "var last *Boost\n\nfunc (b").replace("--", "--; last = b")
    expect run_on([("field.go", leaky)], reviewed) == CommandResult {
      exit_code: 1,
      stdout: """
        step.go:6: unknown (over effects, in Step)
          line 6, unknown effect: it calls e.Tick, which could be any function

        score.go:11: accepted: depends on order, carried out by ns (over runs, in names)
          line 12, collecting: ns is in the order of the entries, and may be used before a sort
          reason: Every caller sorts the list

        score.go:4: harmless (over runs, in Total)
          line 5, counting: n is a whole-number total or a flag

        3 loops over maps: 0 order-dependent, 1 unknown, 1 harmless, 1 accepted

        """,
      stderr: lapsed("Step", ticks),
    }

    cut_short = doubled.replace("ns, n)\n", "ns, n)\n\t\tif runs[n] > 100 \{\n\t\t\tbreak\n\t\t}\n")
    expect run_on([("field.go", boost), ("score.go", cut_short)], reviewed) == CommandResult {
      exit_code: 1,
      stdout: """
        score.go:11: depends on order, carried out by ns (over runs, in names)
          line 12, collecting: ns is in the order of the entries, and may be used before a sort

        step.go:6: accepted: unknown (over effects, in Step)
          line 6, unknown effect: it calls e.Tick, which could be any function
          reason: Each effect only changes itself

        score.go:4: harmless (over runs, in Total)
          line 5, counting: n is a whole-number total or a flag

        3 loops over maps: 1 order-dependent, 0 unknown, 1 harmless, 1 accepted

        """,
      stderr: lapsed("names", sorts),
    }

    expect scenarios.read_file("reviewed.txt") == saved
  })
}

test "a nested loop needs its own acceptance" {
  source = """
    package game

    func Announce(teams map[string]map[string]int, say func(string)) \{
    \tfor _, team := range teams \{
    \t\tfor name := range team \{
    \t\t\tsay(name)
    \t\t}
    \t}
    }

    """
  on_one_machine(() => {
    expect run_on([("say.go", source)], accept("say.go:4", "Only commentary")) == CommandResult {
      exit_code: 1,
      stdout: """
        say.go:5: unknown (over team, in Announce)
          line 6, unknown effect: it calls say, which could be any function

        say.go:4: accepted: unknown (over teams, in Announce)
          line 6, unknown effect: it calls say, which could be any function
          reason: Only commentary

        2 loops over maps: 0 order-dependent, 1 unknown, 0 harmless, 1 accepted

        """,
    }
  })
}

fn headings(outcome: CommandResult) -> List<Text> {
  outcome.stdout.lines().filter(line => line.contains(".go:")).map(line => line.cut_text(" (").0)
}

test "each loop on a line is accepted, and only those, however they're laid out later" {
  source = "package game; func f(m map[int]int, say func()) \{"
    + "for range m \{ say() }|for range m \{}|for range m \{ say() }\nfor range m \{ say() } }"
  on_one_machine(() => {
    _ = run_on([("a.go", source.replace("|", ";"))], accept("a.go:1"))
    expect headings(run_on([("a.go", source.replace("|", "\n"))], "--reviewed reviewed.txt")) == [
      "a.go:4: unknown",
      "a.go:1: accepted: unknown",
      "a.go:3: accepted: unknown",
      "a.go:2: harmless",
    ]
    one_line = source.replace("|", ";").replace("\n", ";")
    expect headings(run_on([("a.go", one_line)], "--reviewed reviewed.txt")) == [
      "a.go:1: unknown",
      "a.go:1: accepted: unknown",
      "a.go:1: accepted: unknown",
      "a.go:1: harmless",
    ]
  })
}

test "an acceptance lapses if a total turns to floats, though the entry is the same" {
  on_one_machine(() => {
    scenarios.write_file("game/pace.go", pace.replace("float64", "Speed"))
    whole = run_on([("type.go", "package game; type Speed int")], accept("pace.go:4"))
    expect whole.exit_code == 0
    floats = run_on([("type.go", "package game; type Speed float64")], "--reviewed reviewed.txt")
    expect floats.exit_code == 1 and floats.stderr == lapsed("Pace", "Read it")
    expect floats.stdout.lines()[..2] == whole.stdout.replace("accepted: ", "").lines()[..2]
  })
}

test "a build whose helper differs needs its own acceptance, in the same list" {
  files: List<(Str, Str)> = [
    (
      "a.go",
      "package game; var say func(); func f(m map[int]int) \{ for range m \{ say() }; done() }",
    ),
    ("b.go", "//go:build !demo\npackage game; func done() \{}"),
    ("c.go", "//go:build demo\npackage game; func done() \{ say() }"),
  ]
  on_one_machine(() => {
    expect run_on(files, "--tags '' {accept("a.go:1")}").exit_code == 0
    expect run_on([], "--system ios/arm64 --reviewed reviewed.txt").exit_code == 0
    expect run_on([], "--tags demo --reviewed reviewed.txt").exit_code == 1
    expect run_on([], "--tags demo {accept("a.go:1")}").exit_code == 0
    expect run_on([], "--tags '' --reviewed reviewed.txt").exit_code == 0
  })
}

test "a loop that logs and adds up runs is harmless" {
  source = """
    package game

    import "log"

    func Total(runs map[string]int) int \{
    \ttotal := 0
    \tfor name, n := range runs \{
    \t\tlog.Printf("%s scored %d", name, n)
    \t\ttotal += n
    \t}
    \treturn total
    }

    """
  expect run_once([("a.go", source)]) == CommandResult {
    stdout: """
      a.go:7: harmless (over runs, in Total)
        line 9, counting: total is a whole-number total or a flag
        line 8, logging: it writes to the log

      1 loop over maps: 0 order-dependent, 0 unknown, 1 harmless

      """,
  }
}

test "there's one line for logging, which comes last and is for the first call" {
  source = """
    package game

    import (
    \tdebug "log"
    \t"sort"
    )

    func trace(name string) \{ debug.Println("saw", name) }

    func Names(runs map[string]int) []string \{
    \tvar names []string
    \tfor name, n := range runs \{
    \t\ttrace(name)
    \t\tnames = append(names, name)
    \t\tdebug.Print(n)
    \t}
    \tsort.Strings(names)
    \treturn names
    }

    func Dump(runs map[string]int) \{
    \tfor name, n := range runs \{
    \t\tdebug.Print(name)
    \t\tdebug.Printf("%d", n)
    \t}
    }

    """
  expect run_once([("a.go", source)]) == CommandResult {
    stdout: """
      a.go:12: harmless (over runs, in Names)
        line 14, collecting: names is fully sorted before any other use
        line 13 (in trace), logging: it writes to the log
      a.go:22: harmless (over runs, in Dump)
        line 23, logging: it writes to the log

      2 loops over maps: 0 order-dependent, 0 unknown, 2 harmless

      """,
  }
}

test "a loop may log and then end early" {
  source = """
    package game

    import "log"

    func Valid(runs map[string]int) bool \{
    \tfor name, n := range runs \{
    \t\tif n < 0 \{
    \t\t\tlog.Printf("%s has %d runs", name, n)
    \t\t\treturn false
    \t\t}
    \t}
    \treturn true
    }

    """
  expect run_once([("a.go", source)]) == CommandResult {
    stdout: """
      a.go:6: harmless (over runs, in Valid)
        line 9, choosing a winner: the result is the same, whichever entry ends the loop
        line 8, logging: it writes to the log

      1 loop over maps: 0 order-dependent, 0 unknown, 1 harmless

      """,
  }
}

test "a loop that logs is still flagged for what else it does" {
  source = """
    package game

    import "log"

    func Spin(spin map[string]float64) (total float64) \{
    \tfor name, s := range spin \{
    \t\tlog.Println(name, s)
    \t\ttotal += s
    \t}
    \treturn total
    }

    func Catcher(gap map[string]int) string \{
    \tfor name, d := range gap \{
    \t\tif d < 2 \{
    \t\t\tlog.Println(name, "takes it")
    \t\t\treturn name
    \t\t}
    \t}
    \treturn ""
    }

    """
  expect run_once([("a.go", source)]) == CommandResult {
    exit_code: 1,
    stdout: """
      a.go:6: depends on order, carried out by total (over spin, in Spin)
        line 8, counting: total is a floating-point total, which rounds differently in each order
        line 7, logging: it writes to the log
      a.go:14: depends on order, carried out by the result (over gap, in Catcher)
        line 17, choosing a winner: the result comes from whichever matching entry is reached first
        line 16, logging: it writes to the log

      2 loops over maps: 2 order-dependent, 0 unknown, 0 harmless

      """,
  }
}

test "log.Fatal, a logger's methods and other printing are unknown" {
  source = """
    package game

    import (
    \t"fmt"
    \t"log"
    )

    func Check(runs map[string]int, out *log.Logger) \{
    \tfor name := range runs \{
    \t\tlog.Print(name)
    \t\tlog.Fatal(name)
    \t}
    \tfor name := range runs \{
    \t\tout.Print(name)
    \t}
    \tfor name := range runs \{
    \t\tfmt.Println(name)
    \t}
    }

    """
  expect run_once([("a.go", source)]) == CommandResult {
    exit_code: 1,
    stdout: """
      a.go:9: unknown (over runs, in Check)
        line 11, unknown effect: it calls log.Fatal, whose effect isn't known here
        line 10, logging: it writes to the log
      a.go:13: unknown (over runs, in Check)
        line 14, unknown effect: it calls log.Logger.Print, whose effect isn't known here
      a.go:16: unknown (over runs, in Check)
        line 17, unknown effect: it calls fmt.Println, whose effect isn't known here

      3 loops over maps: 0 order-dependent, 3 unknown, 0 harmless

      """,
  }
}

test "a loop that only logs no longer needs its acceptance, and another's still holds" {
  source = """
    package game

    import "log"

    func Dump(runs map[string]int) \{
    \tfor name := range runs \{
    \t\tlog.Print(name)
    \t}
    }

    func Announce(runs map[string]int, say func(string)) \{
    \tfor name := range runs \{
    \t\tsay(name)
    \t}
    }

    """
  on_one_machine(() => {
    list = """
      1045b1445ad55fd4623187ef33996c78 Dump: Debugging
      bffb651260c4c47dbc964877f3c96d6e Announce: Only commentary

      """
    scenarios.write_file("reviewed.txt", list)
    expect run_on([("a.go", source)], "--reviewed reviewed.txt") == CommandResult {
      stdout: """
        a.go:12: accepted: unknown (over runs, in Announce)
          line 13, unknown effect: it calls say, which could be any function
          reason: Only commentary

        a.go:6: harmless (over runs, in Dump)
          line 7, logging: it writes to the log

        2 loops over maps: 0 order-dependent, 0 unknown, 1 harmless, 1 accepted

        """,
      stderr: lapsed("Dump", "Debugging"),
    }
  })
}

test "a closure's map may be the one that a bare return handed out" {
  source = """
    package main

    func newBoard() (board map[string]int, add func(map[string]int)) \{
    \tboard = map[string]int\{"a": 1, "b": 2}
    \tadd = func(from map[string]int) \{
    \t\tfor _, n := range from \{
    \t\t\tboard["b"] += n
    \t\t}
    \t}
    \treturn
    }

    func main() \{
    \tboard, add := newBoard()
    \tadd(board)
    \tprintln(board["b"])
    }

    """
  expect run_once([("a.go", source), go_mod]) == CommandResult {
    exit_code: 1,
    stdout: """
      a.go:6: unknown (over from, in newBoard.func)
        line 7, counting: board may be the same memory as from, which the loop also uses

      1 loop over maps: 0 order-dependent, 1 unknown, 0 harmless

      """,
  }
}

test "an embedded pointer may be in the map, if its method is called through an interface" {
  source = """
    package main

    type Player struct\{ runs int }

    func (p *Player) Join(side map[int]*Player) \{ side[len(side)] = p }

    type Captain struct\{ *Player }

    func main() \{
    \tside, captain := map[int]*Player\{}, Captain\{&Player\{runs: 10}}
    \tfor _, member := range []interface\{ Join(map[int]*Player) }\{captain, &Player\{}} \{
    \t\tmember.Join(side)
    \t}
    \tfor _, p := range side \{
    \t\tp.runs += captain.runs
    \t}
    \tprintln(side[1].runs)
    }

    """
  expect run_once([("a.go", source), go_mod]) == CommandResult {
    exit_code: 1,
    stdout: """
      a.go:14: unknown (over side, in main)
        line 15, counting: p.runs may be the same memory as captain.Player.runs, which the loop also uses

      1 loop over maps: 0 order-dependent, 1 unknown, 0 harmless

      """,
  }
}

test "a doubt about shared memory doesn't hide the carrier of a total that's read midway" {
  source = """
    package main

    type Card struct\{ runs int }

    func Fall(cards map[string]*Card, side *Card) map[string]int \{
    \tfellAt := map[string]int\{}
    \tfor name, c := range cards \{
    \t\tside.runs += c.runs
    \t\tfellAt[name] = side.runs
    \t}
    \treturn fellAt
    }

    func main() \{ println(Fall(map[string]*Card\{"a": \{1}, "b": \{2}}, &Card\{})["a"]) }

    """
  expect run_once([("a.go", source), go_mod]) == CommandResult {
    exit_code: 1,
    stdout: """
      a.go:7: depends on order, carried out by side.runs, fellAt (over cards, in Fall)
        line 8, counting: side.runs is read while other entries are still changing it
        line 9, collecting: fellAt depends on what the entries before have left in side.runs

      1 loop over maps: 1 order-dependent, 0 unknown, 0 harmless

      """,
  }
}

test "a loop may log its key while it updates each entry through its pointer" {
  source = """
    package game

    import "log"

    type Player struct \{
    \tx, speed float64
    \truns     int
    }

    func Move(players map[string]*Player) \{
    \tfor name, p := range players \{
    \t\tlog.Printf("moving %s", name)
    \t\tp.x += p.speed
    \t}
    }

    func Bank(players map[string]*Player) (total int) \{
    \tfor name, p := range players \{
    \t\tlog.Print(name)
    \t\ttotal += p.runs
    \t\tp.runs = 0
    \t}
    \treturn total
    }

    func Push(players map[string]*Player, by map[string]float64) \{
    \tfor name, p := range players \{
    \t\tlog.Print(name)
    \t\tp.x += by[name]
    \t}
    }

    """
  expect run_once([("a.go", source), go_mod]) == CommandResult {
    exit_code: 1,
    stdout: """
      a.go:27: unknown (over players, in Push)
        line 29, updating: p.x is changed through a pointer that two keys may share
        line 28, logging: it writes to the log

      a.go:11: harmless (over players, in Move)
        line 13, updating: p.x is only changed in each entry's own place
        line 12, logging: it writes to the log
      a.go:18: harmless (over players, in Bank)
        line 20, counting: total is a whole-number total or a flag
        line 21, updating: p.runs is only changed in each entry's own place
        line 19, logging: it writes to the log

      3 loops over maps: 0 order-dependent, 1 unknown, 2 harmless

      """,
  }
}

test "a plain total in a generic struct is harmless" {
  source = """
    package game

    type Side[ID comparable] struct \{
    \truns         map[ID]int
    \tbonus, total int
    }

    func (s *Side[ID]) Sum() \{
    \tfor _, n := range s.runs \{
    \t\ts.total += n + s.bonus
    \t}
    }

    func (s *Side[ID]) SumByKey() \{
    \tfor id := range s.runs \{
    \t\ts.total += s.runs[id]
    \t}
    }

    func (s *Side[ID]) Double() \{
    \tfor _, n := range s.runs \{
    \t\ts.total += n + s.total
    \t}
    }

    """
  expect run_once([("a.go", source), go_mod]) == CommandResult {
    exit_code: 1,
    stdout: """
      a.go:21: depends on order, carried out by s.total (over s.runs, in Side.Double)
        line 22, counting: s.total is read while other entries are still changing it

      a.go:9: harmless (over s.runs, in Side.Sum)
        line 10, counting: s.total is a whole-number total or a flag
      a.go:15: harmless (over s.runs, in Side.SumByKey)
        line 16, counting: s.total is a whole-number total or a flag

      3 loops over maps: 1 order-dependent, 0 unknown, 2 harmless

      """,
  }
}

test "an acceptance outlasts a new loop that enters the same cycle of calls elsewhere" {
  before = """
    package game

    func ping(n int) \{
    \tif n > 0 \{
    \t\tpong(n - 1)
    \t}
    }

    func pong(n int) \{
    \tif n > 0 \{
    \t\tping(n - 1)
    \t}
    }

    func Bat(runs map[string]int) \{
    \tfor _, n := range runs \{
    \t\tping(n)
    \t}
    }

    """
  bowl = "func Bowl(runs map[string]int) \{\n\tfor _, n := range runs \{\n\t\tpong(n)\n\t}\n}\n\n"
  after = before.replace("func Bat", bowl + "func Bat")
  on_one_machine(() => {
    expect run_on([("a.go", before), go_mod], accept("a.go:16", "It only counts down"))
      == CommandResult {
        stdout: """
          a.go:16: accepted: unknown (over runs, in Bat)
            line 17 (in ping), unknown effect: it is part of a cycle of calls
            reason: It only counts down

          1 loop over maps: 0 order-dependent, 0 unknown, 0 harmless, 1 accepted

          """,
      }

    expect run_on([("a.go", after)], accept("a.go:16", "So does this one")) == CommandResult {
      stdout: """
        a.go:16: accepted: unknown (over runs, in Bowl)
          line 17 (in pong), unknown effect: it is part of a cycle of calls
          reason: So does this one
        a.go:22: accepted: unknown (over runs, in Bat)
          line 23 (in ping), unknown effect: it is part of a cycle of calls
          reason: It only counts down

        2 loops over maps: 0 order-dependent, 0 unknown, 0 harmless, 2 accepted

        """,
    }
  })
}

test "a log line before the sort is a use of the list only if it shows the list" {
  source = """
    package game

    import (
    \t"log"
    \t"sort"
    )

    type Game struct\{ names []string }

    func (g *Game) List(runs map[string]int) \{
    \tfor name := range runs \{
    \t\tg.names = append(g.names, name)
    \t}
    \tlog.Print("sorting")
    \tsort.Strings(g.names)
    }

    func (g *Game) Show(runs map[string]int) \{
    \tfor name := range runs \{
    \t\tg.names = append(g.names, name)
    \t}
    \tlog.Print(g.names)
    \tsort.Strings(g.names)
    }

    """
  expect run_once([("a.go", source), go_mod]) == CommandResult {
    exit_code: 1,
    stdout: """
      a.go:19: depends on order, carried out by g.names (over runs, in Game.Show)
        line 20, collecting: g.names is in the order of the entries, and may be used before a sort

      a.go:11: harmless (over runs, in Game.List)
        line 12, collecting: g.names is fully sorted before any other use

      2 loops over maps: 1 order-dependent, 0 unknown, 1 harmless

      """,
  }
}

const sides = """
  package game

  import (
  \t"maps"
  \t"slices"
  )

  func Sides(home, away map[string]int) [][]string \{
  \treturn [][]string\{
  \t\tslices.Sorted(maps.Keys(home)),
  \t\tslices.Collect(maps.Keys(away)),
  \t}
  }

  """

test "each maps.Keys in a statement is listed at its own line" {
  expect run_once([("b.go", sides), go_mod]) == CommandResult {
    exit_code: 1,
    stdout: """
      b.go:11: unknown (over away, in Sides)
        line 11, unknown effect: it calls maps.Keys, and where the entries go isn't followed

      b.go:10: harmless (over home, in Sides)
        line 10, collecting: the list is fully sorted before any other use

      2 loops over maps: 0 order-dependent, 1 unknown, 1 harmless

      """,
  }
}

test "an acceptance holds for a loop that was listed at its statement's line" {
  on_one_machine(() => {
    scenarios.write_file(
      "reviewed.txt",
      "b656050e4b0d5d5a298ced1f274151cf Sides: The caller sorts it\n",
    )
    outcome = run_on([("b.go", sides)], "--reviewed reviewed.txt")
    expect headings(outcome) == ["b.go:11: accepted: unknown", "b.go:10: harmless"]
    expect outcome.exit_code == 0 and outcome.stderr == ""
  })
}
