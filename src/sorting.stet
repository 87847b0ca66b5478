// Follows a collected list from the end of its loop, to see whether it's fully sorted before any
// other use. More may be appended to it on the way.
import ./comparators { Sort, sorting_by }
import ./effects { Effect, Sorting }
import ./looks { Look }
import ./memory { Memory, Spot }
import ./ownership { has_goto }
import ./syntax { Expr, Field, Function, Package, Statement, StatementId, TypeId }
import ./walker { Walker }

type Search {
  loop_id: StatementId,
  list: Expr,
  spots: List<Spot>,      // Where the collected order can be seen.
  way_there: List<Spot>,  // What's read to find the list, such as g for g.names.
  is_hidden: Bool,        // No call can reach it, or change the way there.
  may_return: Bool,       // Nothing sees it once the function has returned.
  is_filled: Bool,
  has_goto: Bool,
  look: Look,
}

type Trail = before_loop | unsorted(Unsorted) | ended(Sorting)

type Unsorted {
  skips: List<StatementId> = [],  // A jump may have skipped to the end of these statements.
  key_field: Field?,              // Each item holds a different key of the map in this field.
}

// No statement has this id, so a jump to it never comes back.
const out_of_function = 0

// A list that `is_filled` had its elements written in place, where another slice may see them.
pub fn sorting_after(
  edit walker: Walker,
  function: Function,
  loop_id: StatementId,
  list: Expr,
  look: Look,
  is_filled: Bool,
) -> Sorting {
  memory = walker.memory
  variable_spot = memory.spot(list) else return :missing
  spots: List<Spot> = if is_filled {
    [variable_spot, memory.spot_inside(list) else panic("a list is a slice")]
  } else {
    [variable_spot]
  }

  way_there = walker.expr_effects(list, look.in_loop).filter_map(effect => {
    if effect.deed is :access(access) { access.spot } else { none }
  })

  is_result = variable_spot.base is :variable(id) and memory.package.variables[id].origin == :result
  is_hidden = (spots + way_there).all(spot => is_out_of_reach(memory, spot))
    and not (is_result and may_recover(function.body))
  search = Search {
    loop_id,
    list,
    spots,
    way_there,
    is_hidden,
    may_return: is_hidden and not is_result,
    is_filled,
    has_goto: has_goto(function.body),
    look,
  }

  if search.follow(edit walker, function.body) is :ended(sorting) { sorting } else { :missing }
}

// Says whether the spot is in a local that no call can reach.
fn is_out_of_reach(memory: Memory, spot: Spot) -> Bool {
  :variable(id) = spot.base else return false
  variable = memory.package.variables[id]
  variable.origin is not (:global | :imported)
    and not variable.is_captured
    and not memory.ownership.is_addressed(id)
}

// A function that recovers from a panic returns its results as they stand.
fn may_recover(block: [Statement]) -> Bool {
  block.any(statement => statement.has(inner => {
    inner.action is :evaluate(call) and call.form is :unknown(:deferred_call, _)
  }))
}

fn Search.follow(self, edit walker: Walker, block: [Statement]) -> Trail {
  var trail: Trail = :before_loop
  for index, statement in block {
    trail = match trail {
      :before_loop if statement.id == @loop_id =>
        :unsorted(Unsorted { key_field: @key_field(edit walker, block[..index], statement) })
      :before_loop => @leave(edit walker, statement)
      :unsorted(state) => @pass(edit walker, statement, state)
      :ended(_) => return trail
    }
  }

  trail
}

// Follows the list out of a statement, if the loop is in it.
fn Search.leave(self, edit walker: Walker, statement: Statement) -> Trail {
  var trail: Trail = :before_loop
  statement.each_block(block => if trail == :before_loop { trail = @follow(edit walker, block) })

  // An outer loop may run any of its statements again, before it ends.
  if statement.action is :repeat(_) | :range(_) and trail is :unsorted(state) {
    trail = @pass(edit walker, statement, state)
  }

  if edit trail is :unsorted(state) { state.skips.retain(id => id != statement.id) }
  trail
}

fn Search.pass(self, edit walker: Walker, statement: Statement, state: Unsorted) -> Trail {
  if statement.action is :evaluate(call)
      and @sort_by(edit walker, call, state.key_field) is some(sorting) {
    return :ended(if state.skips.is_empty() { sorting } else { :missing })
  }

  other_sort = if statement.action is :evaluate(call) { plain_sort(call) } else { none }
  effects = match other_sort {
    some(sort) => walker.sort_effects(sort.list, sort.comparator, @look.around_loop)
    none => walker.statement_effects(statement, @look.around_loop)
  }

  if effects.any(effect => @is_use(walker, effect)) { return :ended(:missing) }
  :unsorted(Unsorted {
    skips: state.skips + @jumps_in(statement).filter(id => id < statement.id),
    key_field: if effects.any(effect => @is_append(effect)) { none } else { state.key_field },
  })
}

// Returns the field that holds the key, if the list is empty before the loop, and each entry adds
// at most one struct literal to it.
fn Search.key_field(self, edit walker: Walker, before: [Statement], map_loop: Statement) -> Field? {
  :range(range) = map_loop.action else panic("a loop over a map is a range")
  key = try range.key
  Memory { package, ownership } = walker.memory
  if @has_goto or not ownership.never_changes(key) { return none }
  if not package.is_exact(package.variables[key].type_id) { return none }

  latest = try before.last_where(statement => {
    effects = walker.statement_effects(statement, @look.around_loop)
    effects.any(effect => @is_use(walker, effect) or @is_append(effect))
  })

  :assign([target], [value]) = latest.action else return none
  if target != @list or not is_empty_list(value) { return none }

  loop_effects = walker.statement_effects(map_loop, @look.in_loop)
  if loop_effects.count(effect => @is_append(effect)) != 1 { return none }
  [item] = @items_appended(range.body) else return none
  :literal(_, fields) = item.form else return none
  fields.get(try item.operands.find(package.variable(key)))
}

// Leaves out what inner loops and calls append.
fn Search.items_appended(self, block: [Statement]) -> List<Expr> {
  var items = List<Expr>()
  for statement in block {
    match statement.action {
      :assign([target], [value]) if target == @list =>
        items.extend(value.appended_to(target) else [])
      :repeat(_) | :range(_) => {}
      else => statement.each_block(inner => items.append(@items_appended(inner)))
    }
  }

  items
}

fn is_empty_list(value: Expr) -> Bool {
  match (value.form, value.operands[..]) {
    (:constant(_) | :literal(_, _), []) => true
    (:builtin("make"), [size, ..]) => size.form == :constant("0")
    else => false
  }
}

fn Search.is_append(self, effect: Effect) -> Bool {
  effect.deed is :access(access) and access.act is :append(list, _) and list == @list
}

fn Search.is_use(self, walker: Walker, effect: Effect) -> Bool {
  if @look.around_loop.overlooks(effect) { return false }
  :access(access) = effect.deed else return not @is_hidden
  if @is_append(effect) and not @is_filled { return false }
  @spots.any(spot => walker.memory.may_overlap(access.spot, spot))
    or (access.act.is_write()
      and @way_there.any(spot => walker.memory.may_overlap(access.spot, spot)))
}

fn Search.jumps_in(self, statement: Statement) -> List<StatementId> {
  var targets: List<StatementId> = match statement.action {
    :jump(:out_of(id) | :next_of(id)) => [id]
    :jump(:to_label) => [out_of_function]
    :give_back(_) if not @may_return => [out_of_function]
    else => []
  }

  statement.each_block(block => for inner in block { targets.append(@jumps_in(inner)) })
  targets
}

// Returns none if the call isn't a sort of the whole list.
fn Search.sort_by(self, edit walker: Walker, call: Expr, key_field: Field?) -> Sorting? {
  PlainSort { list, comparator, takes_indexes } = plain_sort(call) else {
    is_sort = call.form is :library("sort.Sort" | "sort.Stable")
    return if is_sort and call.mentions(@list) { :unclear } else { none }
  }

  if list != @list { return none }
  function = comparator else return natural_sorting(walker.memory.package, list.type_id)
  sort = Sort { list, spots: @spots, comparator: function, takes_indexes, key_field }
  sorting_by(edit walker, sort, @look.in_loop)
}

// A call that only rearranges a slice. With no comparator, it goes by the items' own order.
type PlainSort { list: Expr, comparator: Expr? = none, takes_indexes: Bool = false }

fn plain_sort(call: Expr) -> PlainSort? {
  :library(name) = call.form else return none
  match (name[..], call.operands[..]) {
    ("sort.Strings" | "sort.Ints" | "sort.Float64s" | "slices.Sort", [list]) => PlainSort { list }
    ("sort.Sort" | "sort.Stable", [order]) => PlainSort { list: try naturally_ordered(order) }
    (
      "sort.Slice" | "sort.SliceStable" | "slices.SortFunc" | "slices.SortStableFunc",
      [list, comparator],
    ) => PlainSort { list, comparator, takes_indexes: name.starts_with("sort.") }
    else => none
  }
}

// Returns the slice behind a sort.Interface, if that's one of the library's own.
fn naturally_ordered(order: Expr) -> Expr? {
  match (order.form, order.operands[..]) {
    (:library("sort.Reverse"), [inner]) => naturally_ordered(inner)
    (:conversion("sort.StringSlice" | "sort.IntSlice" | "sort.Float64Slice"), [list]) => list
    else => none
  }
}

// Says how fully a list is sorted by its elements' own order.
pub fn natural_sorting(package: Package, list_type: TypeId) -> Sorting {
  element = package.types[list_type].element else return :unclear
  if package.is_exact(element) { :full } else { :floats }
}
