// Decides whether a sort's comparison function puts every two different items in order.
import ./comparisons { Comparison }
import ./effects { Sorting }
import ./memory { Memory, Spot }
import ./ownership { Ownership }
import ./ranking { Test }
import ./syntax { Arm, Expr, Field, Function, FunctionId, Package, Statement }
import ./walker { LogView, Walker }

pub data Sort {
  list: Expr,
  spots: List<Spot>,
  comparator: Expr,
  takes_indexes: Bool,  // As sort.Slice's does. The one for slices.SortFunc takes the items.
  key_field: Field?,    // No two items have the same value in this field.
}

type Reader {
  package: read Package,
  ownership: read Ownership,
  comparison: Comparison,
  calls: List<FunctionId> = [],       // Those that are being read, so that recursion is noticed.
  generics: Set<FunctionId> = Set(),  // The generic functions that have been read.
  repeats_generic: Bool = false,
  evaluated: List<Expr> = [],
  size: Int = 0,  // Of all that's been evaluated, with its variables written out.
}

// Each `x ^= x << 13` doubles what x stands for, and each branch may double the calls to read.
// A comparison of a hundred fields stays well below this.
const max_size = 100_000

// Each local variable that has been assigned, with its value.
type Bindings = List<(Expr, Expr)>

pub fn sorting_by(edit walker: Walker, sort: Sort, log_view: LogView) -> Sorting {
  Memory { package, ownership } = walker.memory
  :function(id) = sort.comparator.form else return :unclear
  function = package.functions[id]
  item_type = package.types[sort.list.type_id].element else return :unclear
  parameters = function.parameters.map(parameter => package.variable(parameter))
  items = parameters.map(parameter => if sort.takes_indexes {
    Expr { form: :element, type_id: item_type, operands: [sort.list, parameter] }
  } else {
    parameter
  })

  [first, second] = items else return :unclear

  var reader = Reader { package, ownership, comparison: Comparison.new(package, [(second, first)]) }
  goes_first = reader.read(function, function.body, []) else return :unclear
  if not reader.evaluated.all(expr => walker.is_pure_in(expr, log_view)) { return :unclear }

  // A column mustn't depend on where an item is, or on the list, which changes as it's sorted.
  columns = reader.comparison.columns
  for column in columns {
    if reader.repeats_generic and is_generic(package, column.second) { return :unclear }
    rest = column.second.without(items[1..])
    if parameters.any(parameter => rest.mentions(parameter)) { return :unclear }
    for effect in walker.expr_effects(rest, log_view) {
      if effect.deed is :access(access)
          and sort.spots.any(spot => walker.memory.may_overlap(access.spot, spot)) {
        return :unclear
      }
    }
  }

  ranks = ranking.ranks(goes_first, columns.size)
  if ranking.answer_on_tie(goes_first, ranks) != false { return :unclear }
  if columns.any(column => column.may_be_nan) { return :floats }
  ranked = ranks.map(rank => columns[rank.column].first)
  if sort.key_field is some(field) and ranked.has(first.field(field)) { return :full }
  if covers(package, ranked, first) { :full } else { :ties }
}

// `N(a.runs)` is spelled the same whatever N stands for, so in two calls it may be two measures.
fn is_generic(package: Package, expr: Expr) -> Bool {
  expr.operands.any(operand => is_generic(package, operand)) or match expr.form {
    :variable(_) | :field(_) | :item | :element | :entry | :dereference => false
    :call(id) => package.functions[id].is_generic
    else => package.types[expr.type_id].is_generic
  }
}

// Says whether two items that tie in all the ranked columns can't be told apart.
fn covers(package: Package, ranked: [Expr], part: Expr) -> Bool {
  type = package.types[part.type_id]
  if type.kind == :record {
    return type.fields.all(field => covers(package, ranked, part.field(field)))
  }

  ranked.has(part) and package.is_exact(part.type_id)
}

// Returns the test of whether the block puts the first item before the second. It's none unless the
// block only names values, branches and returns.
fn Reader.read(edit self, function: Function, block: [Statement], bindings: Bindings) -> Test? {
  statement = try block.first()
  rest = block[1..]
  match statement.action {
    :give_back([value]) => @read_result(try @evaluate(value, bindings))
    :assign(targets, values) if targets.size == values.size => {
      var named: Bindings = []
      for index, target in targets {
        :variable(id) = target.form else return none
        if not @package.declares(function.locals, id) { return none }

        // A pointer that's been taken stands for the value that the variable had then.
        is_new = @package.variables[id].origin == :local and not bindings.any(b => b.0 == target)
        if @ownership.is_addressed(id) and not is_new { return none }
        named.insert(0, (target, try @evaluate(values[index], bindings)))
      }

      @read(function, rest, named + copy bindings)
    }
    :branch(arms) | :breakable([Statement { action: :branch(arms), .. }]) =>
      @read_arms(function, arms, rest, bindings)
    else => none
  }
}

fn Reader.read_arms(
  edit self,
  function: Function,
  arms: [Arm],
  rest: [Statement],
  bindings: Bindings,
) -> Test? {
  arm = arms.first() else return @read(function, rest, bindings)
  taken = try @read(function, arm.body, bindings)
  if arm.condition.form == :constant("true") { return taken }
  condition = try @evaluate(arm.condition, bindings)
  :choose(
    try @comparison.test(condition),
    taken,
    try @read_arms(function, arms[1..], rest, bindings),
  )
}

fn Reader.read_result(edit self, value: Expr) -> Test? {
  if value.form is :call(id) {
    if @calls.has(id) { return none }
    callee = @package.functions[id]
    if callee.is_generic and not @generics.add(id) { @repeats_generic = true }
    var bindings: Bindings = []
    for position, parameter in callee.parameters {
      bindings.push((@package.variable(parameter), try value.operands.get(position)))
    }

    @calls.push(id)
    test = @read(callee, callee.body, bindings)
    _ = @calls.pop()
    return test
  }

  if @package.kind(value.type_id) == :boolean { return @comparison.test(value) }
  (try @comparison.sign(value)).negative
}

// Returns none once the comparison has grown too large to read.
fn Reader.evaluate(edit self, expr: Expr, bindings: Bindings) -> Expr? {
  value = expr.replaced(bindings)
  @evaluated.push(expr)
  @size += size_of(value)
  if @size > max_size { none } else { value }
}

fn size_of(expr: Expr) -> Int { 1 + expr.operands.sum(operand => size_of(operand)) }
