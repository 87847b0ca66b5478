import ./loops
import ./memory { Memory }
import ./samples { findings_of }

test "only calls of Print, Printf and Println are logging" {
  expect findings_of(each(`log.Print(k, nil)`, `log.Printf("%d", v)`, `(log.Println)()`))
    == "logging"
  expect findings_of(
    each(
      `log.Fatalf(k)`,
      `log.Panicln(k)`,
      `log.Output(1, k)`,
      `log.SetPrefix(k)`,
      `slog.Info(k)`,
      `println(k)`,
      `_ = log.Print`,
    )
  ) == "unknown_effect"
  expect findings_of(`log.Default().Print(k)`) == "unknown_effect, unknown_effect"
  expect findings_of(`Println(k)`, `func Println(k string) { who = k }`) == "who last_wins"
}

test "working out what to log still counts" {
  expect findings_of(`total += v; log.Print(total)`) == "total read_midway, logging"
  expect findings_of(`log.Print(rand.Intn(6))`) == "math/rand's generator shared_generator, logging"
  expect findings_of(`log.Print(name(k))`, `func name(k string) string { who = k; return k }`)
    == "who last_wins, logging"
}

test "the first call is the first that's written, though a default is tried last" {
  package = samples.read(
    "func f(m map[int]int) \{ for k := range m \{ switch k \{\n"
      + "default: log.Print(k)\ncase 1: log.Print(k) } } }"
  )
  expect loops.check(Memory.new(package))[0].findings.map(finding => finding.line) == [2]
}

fn findings_after_setup(statements: Str) -> Text {
  tape = `type Tape struct{}; func (Tape) Write(line []byte) (int, error) { text += string(line); return 0, nil }`
  findings_of(`log.Print(k)`, "{tape}\nfunc setUp(w io.Writer) \{ {statements} }")
}

test "the log may go to a file" {
  expect findings_after_setup(
    each(
      `log.SetOutput(os.Stdout); log.SetFlags(0)`,
      `log.SetOutput(io.Discard)`,
      `f, _ := os.Create("log"); log.Default().SetOutput(io.MultiWriter(os.Stderr, f))`,
      `log.New(w, "", 0).SetOutput(Tape{})`,
      `log.Default().Print(1)`,
    )
  ) == "logging"
}

test "a log that may go anywhere else can change the game" {
  expect findings_after_setup(
    each(
      `log.SetOutput(Tape{})`,
      `log.SetOutput(w)`,
      `log.SetOutput(new(strings.Builder))`,
      `log.SetOutput(io.MultiWriter(os.Stderr, &Tape{}))`,
      `set := log.SetOutput; set(w)`,
      `l := log.Default(); l.SetOutput(w)`,
      `var l interface{ SetOutput(io.Writer) } = log.Default(); l.SetOutput(w)`,
      `*log.Default() = *log.New(w, "", 0)`,
      `slog.SetDefault(slog.New(slog.NewTextHandler(w, nil)))`,
    )
  ) == "unknown_effect, logging"
}
