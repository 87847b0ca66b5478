// Reads a Go condition as a test that compares two things, column by column.
import ./ranking { Relation, Test, both, either, negation }
import ./syntax { Expr, Package }

// The same measure of each thing, such as a.runs and b.runs.
pub data Column { first: Expr, second: Expr, may_be_nan: Bool }

pub type Comparison {
  package: read Package,
  pairs: List<(Expr, Expr)>,  // Each name for the second thing, with its match for the first.
  pub readonly columns: List<Column> = [],
  flags: List<Size> = [],  // The columns that are like `found`, below.
}

// When a three-way comparison is negative, and when it's positive.
pub data Sign { negative: Test, positive: Test }

pub fn Comparison.new(package: Package, take pairs: List<(Expr, Expr)>) -> Comparison {
  Comparison { package, pairs }
}

table relations_of(operator: Str) -> List<Relation>? {
  "<"  => [:less]
  "<=" => [:less, :equal]
  "==" => [:equal]
  "!=" => [:less, :greater, :unordered]
  ">=" => [:greater, :equal]
  ">"  => [:greater]
  else => none
}

// Returns none if the condition does anything but compare columns.
pub fn Comparison.test(edit self, condition: Expr) -> Test? {
  if @flag(condition) is some(test) { return test }
  match (condition.form, condition.operands[..]) {
    (:constant("true"), _) => :always(true)
    (:constant("false"), _) => :always(false)
    (:operator("unary !"), [inner]) => negation(try @test(inner))
    (:operator("&&" | "||"), [first, ..]) => {
      var test = try @test(first)
      for operand in condition.operands[1..] {
        next = try @test(operand)
        test = if condition.form == :operator("&&") { both(test, next) } else { either(test, next) }
      }

      test
    }
    (:operator(name), [left, right]) => @relation(try relations_of(name), left, right)
    (:library("cmp.Less"), [left, right]) => @compare([:less], left, right, false)
    else => none
  }
}

fn Comparison.relation(edit self, holds_if: [Relation], left: Expr, right: Expr) -> Test? {
  if right.form == :constant("0") {
    Sign { negative, positive } = try @sign(left)
    otherwise: Test =
      :choose(positive, :always(holds_if.has(:greater)), :always(holds_if.has(:equal)))
    return :choose(negative, :always(holds_if.has(:less)), otherwise)
  }

  @compare(holds_if, left, right, not @package.is_exact(left.type_id))
}

// `a - b` isn't understood, since it can overflow and then has the wrong sign.
pub fn Comparison.sign(edit self, expr: Expr) -> Sign? {
  match (expr.form, expr.operands[..]) {
    (:constant(text), _) => {
      number = try text.to_int()
      Sign { negative: :always(number < 0), positive: :always(number > 0) }
    }
    (:library("cmp.Compare" | "strings.Compare"), [left, right]) => Sign {
      negative: try @compare([:less], left, right, false),
      positive: try @compare([:greater], left, right, false),
    }
    (:library("cmp.Or"), operands) => {
      var sign = Sign { negative: :always(false), positive: :always(false) }
      for operand in reverse operands {
        Sign { negative, positive } = try @sign(operand)
        sign = Sign {
          negative: either(negative, both(negation(positive), sign.negative)),
          positive: either(positive, both(negation(negative), sign.positive)),
        }
      }

      sign
    }
    (:operator("unary -"), [inner])
        if inner.form is :library(_) and inner.form != :library("cmp.Or") => {
      sign = try @sign(inner)
      Sign { negative: sign.positive, positive: sign.negative }
    }
    else => none
  }
}

fn Comparison.compare(
  edit self,
  holds_if: [Relation],
  left: Expr,
  right: Expr,
  may_be_nan: Bool,
) -> Test? {
  if @is_column(left, right) {
    return :compare(@number(Column { first: left, second: right, may_be_nan }), holds_if)
  }

  if not @is_column(right, left) { return none }
  :compare(
    @number(Column { first: right, second: left, may_be_nan }),
    holds_if.map(r => mirrored(r)),
  )
}

table mirrored(relation: Relation) -> Relation {
  :less      => :greater
  :greater   => :less
  :equal     => :equal
  :unordered => :unordered
}

fn Comparison.is_column(self, first: Expr, second: Expr) -> Bool {
  first != second and second.replaced(@pairs) == first
}

fn Comparison.number(edit self, take column: Column) -> Size {
  if @columns.find(column) is some(number) { return number }
  @columns.push(column)
  @columns.size - 1
}

// In `if !found || … { found = true }`, found is a column in which a newcomer either ties or wins.
fn Comparison.flag(edit self, condition: Expr) -> Test? {
  (held, newcomer) = try @pairs.first_where(pair => pair.0 == condition)
  :constant("true" | "false") = newcomer.form else return none
  is_raised = newcomer.form == :constant("true")
  column = @number(Column { first: newcomer, second: held, may_be_nan: false })
  @flags.push_unique(column)
  :compare(column, [if is_raised { :equal } else { :greater }])
}

// Makes the test fail where a newcomer's flag is the lesser, which never happens.
pub fn Comparison.with_flags(self, take test: Test) -> Test {
  var whole = test
  for column in @flags { whole = both(negation(:compare(column, [:less])), whole) }
  whole
}
