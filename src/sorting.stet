// Follows a collected list from the end of its loop, to see whether it's fully sorted before any
// other use. More may be appended to it on the way.
import ./comparators { Sort, sorting_by }
import ./effects { Effect, Sorting }
import ./memory { Spot }
import ./syntax { Expr, Function, Package, Statement, StatementId, TypeId }
import ./walker { Walker }

type Search {
  loop_id: StatementId,
  list: Expr,
  spot: Spot,
  way_there: List<Spot>,  // What's read to find the list, such as g for g.names.
  is_hidden: Bool,        // It's a local that no call can reach.
  may_return: Bool,       // Nothing sees it once the function has returned.
}

type Trail =
  | before_loop
  | unsorted(skips: List<StatementId>)  // A jump may have skipped to the end of these statements.
  | ended(Sorting)

// No statement has this id, so a jump to it never comes back.
const out_of_function = 0

pub fn sorting_after(
  edit walker: Walker,
  function: Function,
  loop_id: StatementId,
  list: Expr,
) -> Sorting {
  memory = walker.memory
  spot = memory.spot(list, Int.max_value()) else panic("what's assigned is a place")
  way_there = walker.expr_effects(list).filter_map(effect => {
    if effect.deed is :access(access) { access.spot } else { none }
  })

  var is_hidden = false, may_return = false
  if spot.base is :variable(id) {
    variable = memory.package.variables[id]
    is_hidden = variable.origin is not (:global | :imported)
      and not variable.is_captured
      and not memory.ownership.is_addressed(id)
    may_return = is_hidden and variable.origin != :result
  }

  search = Search { loop_id, list, spot, way_there, is_hidden, may_return }
  if search.follow(edit walker, function.body) is :ended(sorting) { sorting } else { :missing }
}

fn Search.follow(self, edit walker: Walker, block: [Statement]) -> Trail {
  var trail: Trail = :before_loop
  for statement in block {
    trail = match trail {
      :before_loop => @leave(edit walker, statement)
      :unsorted(skips) => @pass(edit walker, statement, skips)
      :ended(_) => return trail
    }
  }

  trail
}

// Follows the list out of a statement, if the loop is in it.
fn Search.leave(self, edit walker: Walker, statement: Statement) -> Trail {
  if statement.id == @loop_id { return :unsorted([]) }
  var trail: Trail = :before_loop
  statement.each_block(block => if trail == :before_loop { trail = @follow(edit walker, block) })

  // An outer loop may run any of its statements again, before it ends.
  if statement.action is :repeat(_) | :range(_) and trail is :unsorted(skips) {
    trail = @pass(edit walker, statement, skips)
  }

  :unsorted(skips) = trail else return trail
  :unsorted(skips.filter(id => id != statement.id))
}

fn Search.pass(self, edit walker: Walker, statement: Statement, skips: List<StatementId>) -> Trail {
  if statement.action is :evaluate(call) and @sort_by(edit walker, call) is some(sorting) {
    return :ended(if skips.is_empty() { sorting } else { :missing })
  }

  effects = walker.statement_effects(statement)
  if effects.any(effect => @is_use(walker, effect)) { return :ended(:missing) }
  :unsorted(skips + @jumps_in(statement).filter(id => id < statement.id))
}

fn Search.is_use(self, walker: Walker, effect: Effect) -> Bool {
  :access(access) = effect.deed else return not @is_hidden
  if access.act is :append(list, _) and list == @list { return false }
  walker.memory.may_overlap(access.spot, @spot)
    or (access.act.is_write()
      and @way_there.any(spot => walker.memory.may_overlap(access.spot, spot)))
}

fn Search.jumps_in(self, statement: Statement) -> List<StatementId> {
  var targets: List<StatementId> = match statement.action {
    :jump(:out_of(id) | :next_of(id)) => [id]
    :jump(:to_label) => [out_of_function]
    :give_back(_) if not @may_return => [out_of_function]
    else => []
  }

  statement.each_block(block => for inner in block { targets.append(@jumps_in(inner)) })
  targets
}

// Returns none if the call isn't a sort of the whole list.
fn Search.sort_by(self, edit walker: Walker, call: Expr) -> Sorting? {
  package = walker.memory.package
  :library(name) = call.form else return none
  match (name[..], call.operands[..]) {
    ("sort.Strings" | "sort.Ints" | "sort.Float64s" | "slices.Sort", [list]) if list == @list =>
      natural_sorting(package, list.type_id)
    ("sort.Sort" | "sort.Stable", [order]) => @sort_interface(package, order)
    (
      "sort.Slice" | "sort.SliceStable" | "slices.SortFunc" | "slices.SortStableFunc",
      [list, comparator],
    ) if list == @list => {
      takes_indexes = name.starts_with("sort.")
      sorting_by(edit walker, Sort { list, spot: @spot, comparator, takes_indexes })
    }
    else => none
  }
}

fn Search.sort_interface(self, package: Package, order: Expr) -> Sorting? {
  match (order.form, order.operands[..]) {
    (:library("sort.Reverse"), [inner]) => @sort_interface(package, inner)
    (:operator("as sort.StringSlice" | "as sort.IntSlice" | "as sort.Float64Slice"), [list])
      if list == @list => natural_sorting(package, list.type_id)
    else => if order.mentions(@list) { :unclear } else { none }
  }
}

// Says how fully a list is sorted by its elements' own order.
pub fn natural_sorting(package: Package, list_type: TypeId) -> Sorting {
  element = package.types[list_type].element else return :unclear
  if package.is_exact(element) { :full } else { :floats }
}
