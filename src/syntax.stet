// A type-checked Go package, as go/parser and go/types see it. syntax.go only translates: what
// the code means for a loop's order is decided in Stet.
import grants

// A Go file, or the go.mod that's beside them.
pub data Source { name: Text, contents: List<u8> }

// What the user gave for --system and --tags. By default it's this machine's system, with no tags.
pub data Build { system: Text? = none, tags: Text? = none }

pub data SkippedFile {
  name: Text,
  is_marked_ignore: Bool,  // Its build line is just `//go:build ignore`.
}

// Go doesn't know the system, or the sources don't parse, don't type-check or aren't
// self-contained.
pub data Rejected { message: Text }

pub port Go {
  // Lists the files that build constraints leave out, which are those that `read` passes over.
  skipped(sources: [Source], build: Build) readonly -> List<SkippedFile> fails Rejected
  read(sources: [Source], build: Build, goroot: grants.Readable) readonly -> Package fails Rejected

  // Lists the top-level declarations of the package that `read` gives, and then any junctions.
  outline(sources: [Source], build: Build, goroot: grants.Readable) readonly -> List<Piece>
    fails Rejected
}

// A top-level declaration. Or with an empty digest it's a junction, such as an interface's method,
// which only holds links that many declarations may share.
pub data Piece {
  digest: Text,          // Of its syntax, without comments or layout.
  links: List<PieceId>,  // What it can run directly.
}

// A position in the outline.
pub type PieceId = Int

pub data Package {
  types: List<Type>,
  variables: List<Variable>,
  functions: List<Function>,
  type_arguments: List<TypeId>,  // All that any type parameter stands for, in no fixed order.
  // What a promoted method is given where no call spells it out, such as `_.Player` when a
  // Captain's method is called through an interface. They're in no fixed order.
  hidden_receivers: List<Expr>,
  uses_unsafe: Bool,
  may_redirect_log: Bool,  // To something other than a file, such as a writer of its own.
}

// These are positions in the Package's lists.
pub type TypeId = Int
pub type VariableId = Int
pub type FunctionId = Int

pub type Kind = integer | float | string | boolean | pointer | slice | map | array | record | other

// Types that can describe the same memory share an id. So a type's name, its tags and an array's
// length are left out. Complex numbers count as floats.
pub data Type {
  kind: Kind,
  is_generic: Bool,      // It mentions a type parameter.
  may_hold_float: Bool,  // It, a field or an item is a float, an interface or a type parameter.
  key: TypeId?,
  element: TypeId?,
  fields: List<Field>,
}

// It's a type parameter of no one kind, or else a generic function, channel or interface.
pub fn Type.may_be_any(self) -> Bool { @is_generic and @kind == :other }

pub data Field { name: Text, type_id: TypeId, is_imported: Bool }

pub type Origin = global | imported | parameter | result | local

pub data Variable {
  name: Text,
  type_id: TypeId,
  origin: Origin,
  is_captured: Bool,  // A function literal uses it, and doesn't declare it.
}

// All that Go leaves implicit is spelled out, so `p.runs` is a field of a dereference of p.
pub data Expr { form: Form, type_id: TypeId, operands: List<Expr> }

pub type Form =
  | constant(Text)  // Also "nil", and "zero" for a zero value.
  | blank           // Go's `_`, as the target of an assignment.
  | stand_in(StandIn)
  | variable(VariableId)
  | field(Field)  // of a struct
  | item          // of an array, then the index
  | element       // of a slice, then the index
  | entry         // of a map, then the key
  | dereference
  | address
  | contents        // All of a slice's elements, as in `xs...` and `string(xs)`.
  | operator(Text)  // It only computes. A chain such as `a + b + c` is one Expr.
  | conversion(type_name: Text)
  | assertion(type_name: Text)
  | method(Text)  // A method as a value. Any receiver is the first operand.
  | literal(type_name: Text, fields: List<Field>)  // A struct's has the field of each operand.
  | builtin(Text)
  | call(FunctionId)  // The receiver is the first operand.
  | function(FunctionId)  // A function of this package as a value.
  | library(Text)  // A call such as "math/rand.Rand.Intn", or with no operands the function itself.
  | log  // A call of log.Print, log.Printf or log.Println.
  | logged(Formatting)  // Its operand, as the log or a helper that logs it is given it.
  | unknown(deed: Unknown, name: Text)

// A value that isn't in the source. Nothing is known of it but its type.
pub type StandIn =
  | left_out      // It takes the place of a part that `without` has removed.
  | any_index     // It picks any item of what's logged.
  | any_receiver  // It's whatever a promoted method is called on.

// What the checker can't follow. In the report's words, NAME is the form's name.
pub table Unknown    | words: Str {
  any_call           | "calls NAME, which could be any function"
  several_results    | "passes several results at once to NAME"
  deferred_call      | "defers a call"
  goroutine          | "starts a goroutine"
  send               | "sends on a channel"
  receive            | "receives from a channel"
  select             | "waits on channels"
  generic_index      | "indexes a value of a type parameter"
  generic_conversion | "converts a value of a type parameter"
  new_syntax         | "uses syntax that isn't understood"
}

// What the log may run to turn a value into text.
pub type Formatting =
  | runs(List<FunctionId>)  // The package's own methods, such as String.
  // It's a parameter that's only logged, so each call has marked its argument as logged.
  | passed_on
  | unknown

// A function, a method, a function literal, a declaration of package variables, or an operand
// that was folded into a constant.
pub data Function {
  name: Text,
  file: Text,
  declaration: Declaration,  // The top-level one that it is, or is in.
  is_generic: Bool,          // It or its receiver has type parameters.
  parameters: List<VariableId>,
  results: List<VariableId>,
  locals: Span,
  body: List<Statement>,
}

pub data Declaration { id: PieceId, statements_before: Int }

// Variables are numbered as they first appear, so a piece of code declares a run of them.
pub data Span { first: VariableId, end: VariableId }

// Statements are numbered in the order that they begin, so an inner one has a larger id.
pub type StatementId = Int

pub data Statement {
  id: StatementId,
  line: Int,
  action: Action,
  hidden_loops: List<HiddenLoop>,  // Those in its own expressions, in the order they're written.
}

// A use of a library function, such as maps.Keys, that hands out a map's entries with no range
// statement in the package. It isn't part of an Expr, since two expressions that are spelled alike
// have to be equal whatever lines they're on.
pub data HiddenLoop {
  function: Text,
  line: Int,             // That of the function's name.
  over: Expr,            // The first operand, or the function itself if it has none.
  sorted_into: TypeId?,  // The list's type, if the entries go straight to slices.Sorted.
}

pub type Action =
  | assign(targets: List<Expr>, values: List<Expr>)  // Also `var x T`, `x++` and `x += y`.
  | evaluate(Expr)
  | branch(List<Arm>)           // The first arm that holds runs. An else has the condition "true".
  | breakable(List<Statement>)  // It's around a switch's branch, or a for loop's last step.
  | repeat(List<Statement>)     // It may run any number of times.
  | range(Range)
  | jump(Jump)
  | give_back(List<Expr>)  // A return.

pub data Arm { condition: Expr, body: List<Statement> }
pub type Jump = out_of(StatementId) | next_of(StatementId) | to_label

// A range over maps.Keys(m), maps.Values(m) or maps.All(m) is given as one over m.
pub data Range {
  over: Expr,
  key: VariableId?,
  value: VariableId?,
  shares_variables: Bool,  // All iterations have the same key and value, as before Go 1.22.
  locals: Span,
  body: List<Statement>,
}

// Returns the key and the value, or whichever of them the loop names.
pub fn Range.variables(self) -> List<VariableId> { [@key, @value].filter_map(id => id) }

// Calls visit on each block that's directly inside the statement.
pub fn Statement.each_block(self, visit: fn([Statement])) {
  match @action {
    :branch(arms) => for arm in arms { visit(arm.body) }
    :breakable(body) | :repeat(body) => visit(body)
    :range(range) => visit(range.body)
    :assign(_, _) | :evaluate(_) | :jump(_) | :give_back(_) => {}
  }
}

// Says whether the statement, or one that's inside it at any depth, is wanted.
pub fn Statement.has(self, is_wanted: fn(Statement) -> Bool) -> Bool {
  var is_found = is_wanted(self)
  @each_block(block => is_found = is_found or block.any(inner => inner.has(is_wanted)))
  is_found
}

// Returns the statement's own expressions, without those of its blocks.
pub fn Statement.exprs(self) -> List<Expr> {
  match @action {
    :assign(targets, values) => targets + values
    :evaluate(expr) => [expr]
    :branch(arms) => arms.map(arm => arm.condition)
    :range(range) => [range.over]
    :give_back(values) => values
    :breakable(_) | :repeat(_) | :jump(_) => []
  }
}

pub fn Package.kind(self, type_id: TypeId) -> Kind { @types[type_id].kind }

// Spells an expression for a report. It leaves out & and *, as Go does in `p.runs`.
pub fn Package.spell(self, expr: Expr) -> Text {
  match (expr.form, expr.operands[..]) {
    (:constant(value), _) => value
    (:blank | :stand_in(_), _) => "_"
    (:variable(id), _) => @variables[id].name
    (:field(field), [base]) => "{@spell(base)}.{field.name}"
    (:item | :element | :entry, [base, index]) => "{@spell(base)}[{@spell(index)}]"
    (:dereference | :address | :contents | :logged(_), [inner]) => @spell(inner)
    (:operator("[:]") | :conversion(_) | :assertion(_), [inner, ..]) => @spell(inner)
    (:method(name), [receiver, ..]) => "{@spell(receiver)}.{name}"
    (:method(name), []) => name
    (:library(name) | :builtin(name), _) => "{name}(...)"
    (:call(id), _) => "{@functions[id].name}(...)"
    (:unknown(:any_call, _), [callee, ..]) => "{@spell(callee)}(...)"
    (:unknown(_, _), [source, ..]) => @spell(source)
    (:literal(type_name, _), _) => "{type_name}\{...}"
    else => "..."
  }
}

// Returns the value that this one is stored inside: for `g.team.runs[2]` with arrays, that's `*g`.
pub fn Expr.root(self) -> read Expr {
  if @form is :field(_) | :item { @operands[0].root() } else { self }
}

// Returns the pointer, the slice or the map that this place is reached through.
pub fn Expr.container(self) -> read Expr? {
  root = @root()
  if root.form is :dereference | :element | :entry { root.operands[0] } else { none }
}

// Returns what's added, if this is `append(list, ...)`.
pub fn Expr.appended_to(self, list: Expr) -> [Expr]? {
  if @form == :builtin("append") and @operands[0] == list { @operands[1..] } else { none }
}

pub fn Expr.mentions(self, part: Expr) -> Bool {
  self == part or @operands.any(operand => operand.mentions(part))
}

// Returns the variable that a place's spelling begins with.
pub fn Expr.first_variable(self) -> VariableId? {
  match @form {
    :variable(id) => id
    :field(_) | :item | :element | :entry | :dereference | :address | :logged(_) =>
      @operands[0].first_variable()
    else => none
  }
}

// Replaces the first of each pair by the second, wherever it appears.
pub fn Expr.replaced(self, pairs: [(Expr, Expr)]) -> Expr {
  if pairs.first_where(pair => pair.0 == self) is some(pair) { return pair.1 }
  Expr {
    form: @form,
    type_id: @type_id,
    operands: @operands.map(operand => operand.replaced(pairs)),
  }
}

// Replaces each of the parts by a stand-in, which leaves what else the expression depends on.
pub fn Expr.without(self, parts: [Expr]) -> Expr {
  @replaced(
    parts.map(
      part => (part, Expr { form: :stand_in(:left_out), type_id: part.type_id, operands: [] })
    )
  )
}

// Says whether two values of the type that are == can't be told apart, as 0 and -0 can.
pub fn Package.is_exact(self, type_id: TypeId) -> Bool {
  @kind(type_id) is :integer | :string | :boolean
}

pub fn Package.may_hold_reference(self, type_id: TypeId) -> Bool {
  type = @types[type_id]
  match type.kind {
    :integer | :float | :string | :boolean => false
    :array => type.element is some(item) and @may_hold_reference(item)
    :record => type.fields.any(field => @may_hold_reference(field.type_id))
    :pointer | :slice | :map | :other => true
  }
}

pub fn Package.variable(self, id: VariableId) -> Expr {
  Expr { form: :variable(id), type_id: @variables[id].type_id, operands: [] }
}

pub fn Expr.field(self, field: Field) -> Expr {
  Expr { form: :field(field), type_id: field.type_id, operands: [self] }
}

// A package's variable is numbered where it's first used, so it can be in any span.
pub fn Package.declares(self, span: Span, id: VariableId) -> Bool {
  span.first <= id < span.end and @variables[id].origin is not (:global | :imported)
}
