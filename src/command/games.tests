// The Go files that several tests of the command share, and what it says of them.

pub const go_mod: (Str, Str) = ("go.mod", "module game\n\ngo 1.24\n")

pub const score = """
  package game

  func Total(runs map[string]int) (n int) \{
  \tfor _, r := range runs \{
  \t\tn += r
  \t}
  \treturn n
  }

  """

pub const catcher = """
  package game

  func Catcher(near map[string]bool) (who string) \{
  \tfor name := range near \{
  \t\twho = name
  \t}
  \treturn who
  }

  """

pub const score_entry = """
  score.go:4: harmless (over runs, in Total)
    line 5, counting: n is a whole-number total or a flag

  """

// The report of score.go, and of a file with the catcher's loop.
pub fn catcher_report(name: Str, line: Int) -> Text {
  """
    {name}:{line}: depends on order, carried out by who (over near, in Catcher)
      line {line + 1}, choosing a winner: who keeps the value from whichever entry sets it last

    {score_entry}
    2 loops over maps: 1 order-dependent, 0 unknown, 1 harmless

    """
}

pub const boost = """
  package game

  type Effect interface\{ Tick() }

  type Boost struct\{ left int }

  func (b *Boost) Tick() \{ b.left-- }

  """

pub const step = """

  func Step(effects map[string]Effect) \{
  \tfor _, e := range effects \{
  \t\te.Tick()
  \t}
  }

  """

pub const pace = """
  package game

  func Pace(speeds map[string]float64) (x float64) \{
  \tfor name, v := range speeds \{
  \t\tif name == "captain" \{
  \t\t\tx = v
  \t\t} else \{
  \t\t\tx += v
  \t\t}
  \t}
  \treturn x
  }

  """

pub const sides = """
  package game

  import (
  \t"maps"
  \t"slices"
  )

  func Sides(home, away map[string]int) [][]string \{
  \treturn [][]string\{
  \t\tslices.Sorted(maps.Keys(home)),
  \t\tslices.Collect(maps.Keys(away)),
  \t}
  }

  """
