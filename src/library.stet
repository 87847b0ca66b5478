// What's known about the functions of Go's standard library. Any other has an unknown effect,
// apart from the logging that logging.stet deals with.

pub type Behavior =
  | computes    // It has no effect, if it's given only numbers, strings and booleans.
  | inspects    // It only reads its operands, and the slices and maps among them.
  | rearranges  // It only changes the slice that it's given.
  | makes_generator
  | draws(has_receiver: Bool)
  | unknown

const computing_packages: List<Text> = [
  "math", "math/bits", "strconv", "strings", "time.Duration", "unicode", "unicode/utf8",
]

pub fn behavior(name: Str) -> Behavior {
  if computing_packages.has(name.cut_last('.').0) { return :computes }
  if name.cut('.') is ("math/rand" | "math/rand/v2" | "crypto/rand", some(function)) {
    return if function.starts_with("New") { :makes_generator } else { :draws(function.has('.')) }
  }

  match name {
    "errors.New" | "fmt.Errorf" | "fmt.Sprint" | "fmt.Sprintf" | "fmt.Sprintln" => :computes
    "cmp.Compare" | "cmp.Less" | "cmp.Or" | "maps.Clone" | "strings.Join" => :inspects
    "slices.BinarySearch" | "slices.Clone" | "slices.Contains" | "slices.Equal" => :inspects
    "slices.Index" | "slices.Max" | "slices.Min" => :inspects
    "slices.Reverse" | "slices.Sort" | "sort.Float64s" | "sort.Ints" | "sort.Strings" => :rearranges
    else => :unknown
  }
}

expect behavior("strings.ToUpper") == :computes
expect behavior("strings.Builder.WriteString") == :unknown
