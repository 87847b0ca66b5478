// Works out which variables and fields own the map, the slice or the object that they refer to.
// Two owners never refer to the same one, which tells apart two maps of the same type.
import ./syntax { Expr, Function, Package, Span, Statement, TypeId, VariableId }

// Fields go by their names alone, since one struct type can be converted to another.
pub type Holder = variable(VariableId) | field(Text)

// The time until a statement has ended, or by default any time at all.
pub data Until {
  line: Int = Int.max_value(),
  locals: Span? = none,  // Those of the statement's function.
}

pub type Ownership {
  borrowers: Set<Holder> = Set(),  // They may be given a reference that something else has too.
  // From which line something else may have their reference.
  first_leaks: Map<Holder, Int> = Map(),
  captured_results: Set<VariableId> = Set(),
  addressed: Set<VariableId> = Set(),
  pointed_into: Set<Text> = Set(),  // The fields that a pointer or a slice may lead to or into.
  // The same, for the types of slices' and arrays' items.
  pub readonly pointed_items: Set<TypeId> = Set(),
  assigned: Set<VariableId> = Set(),
  copied: Set<TypeId> = Set(),  // What a pointer to one of these leads to may be a copy of another.
}

// These only look inside their first operand, and keep no reference to it.
const inspectors: List<Text> = ["len", "cap", "delete", "clear", "copy"]

const allocators: List<Text> = ["maps.Clone", "slices.Clone", "slices.Collect", "slices.Sorted"]

// Any other source of random numbers may keep its state anywhere, even if it's new itself.
const new_sources: List<Text> = [
  "math/rand.NewSource", "math/rand/v2.NewPCG", "math/rand/v2.NewChaCha8",
]

pub fn Ownership.new(package: Package) -> Ownership {
  var ownership = Ownership { copied: Set.of(package.type_arguments) }
  for id, variable in package.variables {
    if variable.origin == :imported { ownership.addressed.add(id) }
    if variable.origin is :imported | :parameter { ownership.borrowers.add(:variable(id)) }
    if variable.origin == :result and variable.is_captured { ownership.captured_results.add(id) }
  }

  for receiver in package.hidden_receivers { ownership.scan_value(package, receiver, 0) }
  for function in package.functions {
    ownership.scan_returns(package, function, function.body)
    ownership.scan_block(package, function.body, if has_goto(function.body) { 0 } else { none })
  }

  ownership
}

// Returns the holder that expr names, if it's only ever given references that are new.
pub fn Ownership.owner(self, expr: Expr) -> Holder? {
  holder = try holder_of(expr)
  if @borrowers.has(holder) { none } else { holder }
}

// Says whether nothing else can have the owner's reference in that time.
pub fn Ownership.is_sealed(self, owner: Holder, until: Until) -> Bool {
  // The caller gets a result however its function ends, and a function literal may run after that.
  if owner is :variable(id) and @captured_results.has(id) {
    if not (until.locals is some(own) and own.first <= id < own.end) { return false }
  }

  if @first_leaks.get(owner) is some(leak) { leak > until.line } else { true }
}

pub fn Ownership.is_addressed(self, id: VariableId) -> Bool { @addressed.has(id) }

pub fn Ownership.is_pointed_into(self, field: Str) -> Bool { @pointed_into.has(field) }

// A copy is shallow, so after `*r = *shared`, r is new but the state behind it isn't.
pub fn Ownership.is_copied(self, pointee: TypeId) -> Bool { @copied.has(pointee) }

// Says whether a parameter or a range's variable keeps the value that it began with.
pub fn Ownership.never_changes(self, id: VariableId) -> Bool {
  not @assigned.has(id) and not @addressed.has(id)
}

// Says whether expr gives nil, or a reference that nothing else has.
pub fn is_fresh(expr: Expr) -> Bool {
  match (expr.form, expr.operands[..]) {
    (:constant(_) | :literal(_, _) | :builtin("make" | "new"), _) => true
    (:address, [inner]) => inner.form is :literal(_, _)
    (:builtin("append"), [list, ..]) => is_fresh(list)
    (:conversion(_), [inner]) => is_fresh(inner)
    (:library("math/rand.New" | "math/rand/v2.New"), [source]) =>
      source.form is :library(name) and new_sources.has(name)
    (:library(name), _) => allocators.has(name) or new_sources.has(name)
    else => false
  }
}

fn holder_of(expr: Expr) -> Holder? {
  match expr.form {
    :variable(id) => :variable(id)
    :field(field) if not field.is_imported => :field(field.name)
    else => none
  }
}

pub fn has_goto(block: [Statement]) -> Bool {
  block.any(statement => statement.has(inner => inner.action is :jump(:to_label)))
}

// A deferred function can see what a return statement puts in a result.
fn Ownership.scan_returns(edit self, package: Package, function: Function, block: [Statement]) {
  for statement in block {
    statement.each_block(inner => @scan_returns(package, function, inner))
    :give_back(values) = statement.action else continue
    for position, id in function.results {
      is_kept = values.is_empty()
        or (values.size == function.results.size
          and (is_fresh(values[position]) or values[position] == package.variable(id)))
      if package.variables[id].is_captured and not is_kept { @borrowers.add(:variable(id)) }
    }
  }
}

// What a loop leaks has leaked before its next iteration, so it counts from `repeats_from`.
fn Ownership.scan_block(edit self, package: Package, block: [Statement], repeats_from: Int?) {
  for statement in block {
    line = repeats_from else statement.line
    match statement.action {
      :assign(targets, values) => @scan_assignment(package, targets, values, line)
      :range(range) => {
        @scan_operands(package, range.over, line)
        for id in range.variables() { @borrowers.add(:variable(id)) }
      }
      else => for expr in statement.exprs() { @scan_value(package, expr, line) }
    }

    inner_from = if statement.action is :repeat(_) | :range(_) { some(line) } else { repeats_from }
    statement.each_block(inner => @scan_block(package, inner, inner_from))
  }
}

fn Ownership.scan_assignment(
  edit self,
  package: Package,
  targets: [Expr],
  values: [Expr],
  line: Int,
) {
  is_paired = targets.size == values.size
  if not is_paired { @scan_value(package, values[0], line) }
  for index, target in targets {
    @scan_operands(package, target, line)
    if target.root().form is :variable(id) { @assigned.add(id) }
    if target.form == :dereference { @copied.add(target.type_id) }
    if is_paired and values[index].appended_to(target) is some(items) {
      for item in items { @scan_value(package, item, line) }
      continue
    }

    if is_paired { @scan_value(package, values[index], line) }
    if holder_of(target) is some(holder) and not (is_paired and is_fresh(values[index])) {
      @borrowers.add(holder)
    }
  }
}

// Scans an expression whose value may be kept.
fn Ownership.scan_value(edit self, package: Package, expr: Expr, line: Int) {
  @leak(package, expr, line)
  @scan_operands(package, expr, line)
}

fn Ownership.scan_operands(edit self, package: Package, expr: Expr, line: Int) {
  match expr.form {
    :address => {
      place = expr.operands[0]
      @point_into(place)
      if place.root().form is :variable(id) { @addressed.add(id) }
      if holder_of(place) is some(holder) { @borrowers.add(holder) }
      if place.container() is some(container) { @leak(package, container, line) }
    }
    :literal(_, fields) => for index, field in fields {
      if not is_fresh(expr.operands[index]) { @borrowers.add(:field(field.name)) }
    }
    // The library's struct can be converted to one of this package's, with the same fields.
    :field(field) if field.is_imported => _ = @borrowers.add(:field(field.name))
    // A conversion to a type parameter may copy a slice's contents, or else keep the slice.
    :conversion(_) if package.kind(expr.type_id) == :other => for operand in expr.operands {
      if operand.form == :contents { @leak(package, operand.operands[0], line) }
    }
    :builtin("new") => for value in expr.operands { @copied.add(value.type_id) }
    else => {}
  }

  is_inspecting = match expr.form {
    :dereference | :element | :entry | :contents | :operator("==" | "!=") => true
    :builtin(name) => inspectors.has(name)
    else => false
  }

  for index, operand in expr.operands {
    if index > 0 or not is_inspecting { @leak(package, operand, line) }
    @scan_operands(package, operand, line)
  }
}

fn Ownership.point_into(edit self, place: Expr) {
  if place.form is :field(field) { @pointed_into.add(field.name) }
  if place.form is :item | :element { @pointed_items.add(place.type_id) }
  if place.form is :field(_) | :item { @point_into(place.operands[0]) }
}

fn Ownership.leak(edit self, package: Package, expr: Expr, line: Int) {
  holder = holder_of(expr) else return

  // Lines only tell what comes first within one call of one function.
  is_in_one_call = holder is :variable(id)
    and package.variables[id].origin is :local | :result
    and not package.variables[id].is_captured
  from = if is_in_one_call { line } else { 0 }
  @first_leaks[holder] = min(from, @first_leaks.get(holder) else from)
}
