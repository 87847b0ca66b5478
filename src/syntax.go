// The Go side of syntax.stet. stet adds its types and a main function to this package, which it
// builds from this one file. So all that makes one of those types has to be here, and what only asks
// go/types a question is in go/checked. The sections are, in order:
//
//   - Entry points: the port's operations.
//   - The translator: what it keeps while it works.
//   - Types and variables
//   - Expressions
//   - Calls
//   - Functions: the declarations, where a translation begins.
//   - Statements
//   - Branches and loops
//   - Hidden loops: maps.Keys and its kin.
package main

import (
	"cmp"
	"go/ast"
	"go/token"
	"go/types"
	"slices"
	"strings"

	"replayorder/go/checked"
	"replayorder/go/nesting"
)

// Entry points

func Skipped(sources []Source, build Build) (files []SkippedFile, err error) {
	b, err := checked.NewBuild(build.System, build.Tags)
	if err != nil {
		return nil, rejected(err)
	}
	for _, source := range sources {
		if file := checked.Source(source); !file.IsModule() && !b.Includes(file) {
			files = append(files, SkippedFile{Name: file.Name, IsMarkedIgnore: file.IsMarkedIgnore()})
		}
	}
	return files, nil
}

func Outline(sources []Source, build Build, goroot string) (pieces []Piece, err error) {
	p, err := check(sources, build, goroot)
	if err != nil {
		return nil, rejected(err)
	}
	for _, piece := range p.Outline() {
		pieces = append(pieces, Piece(piece))
	}
	return pieces, nil
}

func Read(sources []Source, build Build, goroot string) (Package, error) {
	p, err := check(sources, build, goroot)
	if err != nil {
		return Package{}, rejected(err)
	}
	out := translate(p)
	for _, function := range out.Functions {
		if nesting.IsTooDeep(function) {
			return Package{}, Rejected{Message: function.File + ": " + function.Name + " is nested too deeply to check"}
		}
	}
	return out, nil
}

func check(sources []Source, build Build, goroot string) (*checked.Package, error) {
	b, err := checked.NewBuild(build.System, build.Tags)
	if err != nil {
		return nil, err
	}
	var files []checked.Source
	for _, source := range sources {
		files = append(files, checked.Source(source))
	}
	return checked.Read(files, b, goroot)
}

func rejected(err error) Rejected {
	return Rejected{Message: strings.ToValidUTF8(err.Error(), "?")}
}

// The translator

type translator struct {
	source        *checked.Package
	info          *types.Info
	formats       *checked.Formats
	logParameters *checked.LogParameters
	out           Package
	shapes        checked.Shapes
	variableIDs   map[*types.Var]Int
	functionIDs   map[*types.Func]Int
	typeNames     checked.TypeNames
	pending       []pendingLoop // Those of the statement that's being translated.
	statements    Int           // How many have been numbered.
	file          *ast.File
	declaration   Declaration
	function      Function // The one that's being translated.
	targets       []target // The statements that a break or a continue can name, outermost first.
}

type target struct {
	id     Int
	label  string
	isLoop bool
}

func translate(p *checked.Package) Package {
	t := translator{
		source:        p,
		info:          p.Info,
		formats:       p.Formats(),
		logParameters: p.LogParameters(),
		variableIDs:   map[*types.Var]Int{},
		functionIDs:   map[*types.Func]Int{},
		typeNames:     checked.TypeNames{},
	}
	t.out.UsesUnsafe = slices.Contains(p.Types.Imports(), types.Unsafe)
	t.out.MayRedirectLog = p.MayRedirectLog()
	t.declarations()
	for _, method := range p.Promotions() {
		t.promote(method)
	}
	for _, instance := range p.Info.Instances {
		for argument := range instance.TypeArgs.Types() {
			t.out.TypeArguments = append(t.out.TypeArguments, t.typeID(argument))
		}
	}
	return t.out
}

// Types and variables

func (t *translator) typeID(of types.Type) Int {
	id, isNew := t.shapes.ID(of)
	if !isNew {
		return id
	}
	t.out.Types = append(t.out.Types, Type{})
	out := Type{Kind: KindOther, IsGeneric: checked.IsGeneric(of), MayHoldFloat: checked.MayHoldFloat(of)}
	switch core := checked.Core(of).(type) {
	case nil:
		if checked.IsAlwaysInteger(of) {
			out.Kind = KindInteger
		}
	case *types.Basic:
		out.Kind = basicKind(core.Info())
	case *types.Pointer:
		out.Kind, out.Element = KindPointer, pointerTo(t.typeID(core.Elem()))
	case *types.Slice:
		out.Kind, out.Element = KindSlice, pointerTo(t.typeID(core.Elem()))
	case *types.Array:
		out.Kind, out.Element = KindArray, pointerTo(t.typeID(core.Elem()))
	case *types.Map:
		out.Kind, out.Element = KindMap, pointerTo(t.typeID(core.Elem()))
		out.Key = pointerTo(t.typeID(core.Key()))
	case *types.Struct:
		out.Kind = KindRecord
		for i := range core.NumFields() {
			out.Fields = append(out.Fields, t.field(core.Field(i)))
		}
	}
	t.out.Types[id] = out
	return id
}

// typeOperand stands for a type that a call is given, which its type id may not tell.
func (t *translator) typeOperand(of types.Type) Expr {
	return t.node(FormConstant{t.typeNames.Of(of)}, types.Typ[types.String])
}

func basicKind(info types.BasicInfo) Kind {
	switch {
	case info&types.IsInteger != 0:
		return KindInteger
	case info&(types.IsFloat|types.IsComplex) != 0:
		return KindFloat
	case info&types.IsString != 0:
		return KindString
	case info&types.IsBoolean != 0:
		return KindBoolean
	}
	return KindOther
}

func pointerTo(id Int) *Int { return &id }

func (t *translator) field(v *types.Var) Field {
	return Field{Name: v.Name(), TypeID: t.typeID(v.Type()), IsImported: v.Pkg() != t.source.Types}
}

func (t *translator) variable(v *types.Var) Expr {
	id, ok := t.variableIDs[v]
	if !ok {
		origin := OriginGlobal
		if v.Pkg() != t.source.Types {
			origin = OriginImported
		}
		id = t.declare(v, origin)
	}
	if variable := &t.out.Variables[id]; id < t.function.Locals.First {
		variable.IsCaptured = variable.Origin != OriginGlobal && variable.Origin != OriginImported
	}
	return t.node(FormVariable{id}, v.Type())
}

func (t *translator) declare(v *types.Var, origin Origin) Int {
	id := len(t.out.Variables)
	t.variableIDs[v] = id
	t.out.Variables = append(t.out.Variables, Variable{Name: v.Name(), TypeID: t.typeID(v.Type()), Origin: origin})
	return id
}

// Expressions

func (t *translator) node(form Form, of types.Type, operands ...Expr) Expr {
	return Expr{Form: form, TypeID: t.typeID(of), Operands: operands}
}

// exprs leaves out the expressions that are missing, and those that are types.
func (t *translator) exprs(list ...ast.Expr) (out []Expr) {
	for _, e := range list {
		if e != nil && !t.info.Types[e].IsType() {
			out = append(out, t.expr(e))
		}
	}
	return out
}

func (t *translator) expr(e ast.Expr) Expr {
	of := t.source.TypeOf(e)
	if value := t.info.Types[e].Value; value != nil {
		text := value.ExactString()
		if _, ok := types.Unalias(of).(*types.Named); ok {
			text += " as " + t.typeNames.Of(of)
		}
		return t.node(FormConstant{text}, of)
	}
	switch e := e.(type) {
	case *ast.ParenExpr:
		return t.expr(e.X)
	case *ast.Ident:
		return t.name(e, of)
	case *ast.SelectorExpr:
		return t.selector(e, of)
	case *ast.IndexExpr:
		return t.index(e, of)
	case *ast.IndexListExpr:
		return t.expr(e.X)
	case *ast.SliceExpr:
		whole := t.expr(e.X)
		if _, ok := checked.Core(t.source.TypeOf(e.X)).(*types.Array); ok {
			whole = t.address(whole, t.source.TypeOf(e.X))
		}
		operands := []Expr{whole}
		if e.Low == nil {
			operands = append(operands, t.node(FormConstant{"0"}, types.Typ[types.Int]))
		}
		return t.node(FormOperator{"[:]"}, of, append(operands, t.exprs(e.Low, e.High, e.Max)...)...)
	case *ast.StarExpr:
		return t.node(FormDereference{}, of, t.expr(e.X))
	case *ast.UnaryExpr:
		switch e.Op {
		case token.AND:
			return t.address(t.expr(e.X), t.source.TypeOf(e.X))
		case token.ARROW:
			return t.node(FormUnknown{Deed: UnknownReceive}, of, t.expr(e.X))
		}
		return t.node(FormOperator{"unary " + e.Op.String()}, of, t.expr(e.X))
	case *ast.BinaryExpr:
		left, form := t.expr(e.X), FormOperator{e.Op.String()}
		if left.Form == form && e.Op.Precedence() != token.EQL.Precedence() {
			return t.node(form, of, append(left.Operands, t.expr(e.Y))...)
		}
		return t.node(form, of, left, t.expr(e.Y))
	case *ast.TypeAssertExpr:
		return t.node(FormAssertion{t.typeNames.Of(of)}, of, t.expr(e.X))
	case *ast.CompositeLit:
		return t.literal(e, of)
	case *ast.CallExpr:
		return t.call(e, of)
	case *ast.FuncLit:
		id := t.newFunction()
		t.define(id, strings.TrimSuffix(t.function.Name, ".func")+".func", e, t.source.TypeOf(e).(*types.Signature), e.Body)
		return t.node(FormFunction{id}, of)
	}
	return t.node(FormUnknown{Deed: UnknownNewSyntax}, of)
}

func (t *translator) name(e *ast.Ident, of types.Type) Expr {
	if e.Name == "_" {
		return t.node(FormBlank{}, of)
	}
	switch object := t.info.ObjectOf(e).(type) {
	case *types.Var:
		if _, isDeclared := t.variableIDs[object]; !isDeclared && t.info.Defs[e] != nil && object.Parent() != t.source.Types.Scope() {
			t.declare(object, OriginLocal)
		}
		return t.variable(object)
	case *types.Func:
		if id, ok := t.functionIDs[object.Origin()]; ok {
			return t.node(FormFunction{id}, of)
		}
		return t.library(e, e, checked.LibraryName(object), of)
	}
	return t.node(FormConstant{e.Name}, of)
}

func (t *translator) address(place Expr, of types.Type) Expr {
	if place.Form == (FormDereference{}) {
		return place.Operands[0]
	}
	return t.node(FormAddress{}, types.NewPointer(of), place)
}

// throughPointer gives what value points to, or value itself if it isn't a pointer.
func (t *translator) throughPointer(value Expr, of types.Type) (Expr, types.Type) {
	if pointer, ok := checked.Core(of).(*types.Pointer); ok {
		return t.node(FormDereference{}, pointer.Elem(), value), pointer.Elem()
	}
	return value, of
}

// fields follows a selection's path of field numbers, which includes the embedded fields.
func (t *translator) fields(out Expr, of types.Type, path []int) (Expr, types.Type) {
	for _, number := range path {
		out, of = t.throughPointer(out, of)
		field := checked.Core(of).(*types.Struct).Field(number)
		out, of = t.node(FormField{t.field(field)}, field.Type(), out), field.Type()
	}
	return out, of
}

func (t *translator) selector(e *ast.SelectorExpr, of types.Type) Expr {
	selection := t.info.Selections[e]
	if selection == nil {
		return t.name(e.Sel, of)
	}
	if selection.Kind() == types.FieldVal {
		out, _ := t.fields(t.expr(e.X), t.source.TypeOf(e.X), selection.Index())
		return out
	}
	out := t.node(FormMethod{selection.String()}, of)
	if selection.Kind() == types.MethodVal {
		out = t.node(FormMethod{e.Sel.Name}, of, t.receiver(e))
	} else {
		t.promote(selection)
	}
	// A library's method is named even if it isn't called here, as in `range cache.Range`.
	method := selection.Obj().(*types.Func)
	if types.IsInterface(method.Signature().Recv().Type()) {
		if name, ok := checked.MapMethodBehind(method); ok {
			return t.library(e, e.Sel, name, of, out.Operands...)
		}
	} else if method.Pkg() != t.source.Types {
		out.Operands = append(out.Operands, t.library(e.Sel, e.Sel, checked.LibraryName(method), of))
	}
	return out
}

// receiver gives the value that the method is really passed.
func (t *translator) receiver(e *ast.SelectorExpr) Expr {
	return t.receiverIn(t.expr(e.X), t.source.TypeOf(e.X), t.info.Selections[e])
}

// promote notes what a method is passed, when it's called on a value that isn't known here.
func (t *translator) promote(method *types.Selection) {
	value := t.node(FormStandIn{StandInAnyReceiver}, method.Recv())
	t.out.HiddenReceivers = append(t.out.HiddenReceivers, t.receiverIn(value, method.Recv(), method))
}

func (t *translator) receiverIn(value Expr, of types.Type, selection *types.Selection) Expr {
	path := selection.Index()
	out, of := t.fields(value, of, path[:len(path)-1])
	if types.IsInterface(of) {
		return out
	}
	out, of = t.throughPointer(out, of)
	if _, ok := types.Unalias(selection.Obj().(*types.Func).Signature().Recv().Type()).(*types.Pointer); ok {
		return t.address(out, of)
	}
	return out
}

func (t *translator) index(e *ast.IndexExpr, of types.Type) Expr {
	if t.info.Types[e.Index].IsType() {
		return t.expr(e.X)
	}
	base, baseType := t.throughPointer(t.expr(e.X), t.source.TypeOf(e.X))
	var form Form = FormUnknown{Deed: UnknownGenericIndex}
	switch checked.Core(baseType).(type) {
	case *types.Array:
		form = FormItem{}
	case *types.Slice:
		form = FormElement{}
	case *types.Map:
		form = FormEntry{}
	case *types.Basic:
		form = FormOperator{"[]"}
	}
	return t.node(form, of, base, t.expr(e.Index))
}

func (t *translator) literal(e *ast.CompositeLit, of types.Type) Expr {
	// Inside a []*T literal, {...} is short for &T{...}.
	if pointer, ok := checked.Core(of).(*types.Pointer); ok {
		return t.address(t.literal(e, pointer.Elem()), pointer.Elem())
	}
	record, isRecord := checked.Core(of).(*types.Struct)
	var fields []Field
	var operands []Expr
	for number, value := range e.Elts {
		pair, hasKey := value.(*ast.KeyValueExpr)
		switch {
		case isRecord && hasKey:
			fields = append(fields, t.field(t.info.Uses[pair.Key.(*ast.Ident)].(*types.Var)))
			value = pair.Value
		case isRecord:
			fields = append(fields, t.field(record.Field(number)))
		case hasKey:
			operands = append(operands, t.node(FormOperator{":"}, t.source.TypeOf(pair.Value), t.expr(pair.Key), t.expr(pair.Value)))
			continue
		}
		operands = append(operands, t.expr(value))
	}
	return t.node(FormLiteral{t.typeNames.Of(of), fields}, of, operands...)
}

// Calls

func (t *translator) call(e *ast.CallExpr, of types.Type) Expr {
	if t.info.Types[e.Fun].IsType() {
		return t.conversion(e.Args[0], of)
	}
	name, selector := checked.CalleeName(e.Fun)
	switch callee := t.info.Uses[name].(type) {
	case *types.Builtin:
		operands := t.exprs(e.Args...)
		if e.Ellipsis.IsValid() {
			operands[1] = Expr{Form: FormContents{}, TypeID: operands[1].TypeID, Operands: []Expr{operands[1]}}
		}
		if callee.Name() == "make" {
			operands = append(operands, t.typeOperand(of))
		}
		return t.node(FormBuiltin{callee.Name()}, of, operands...)
	case *types.Func:
		if selection := t.info.Selections[selector]; selection == nil {
			return t.functionCall(e, callee, of, nil)
		} else if selection.Kind() == types.MethodVal && !types.IsInterface(callee.Signature().Recv().Type()) {
			return t.functionCall(e, callee, of, []Expr{t.receiver(selector)})
		}
	}
	return t.node(FormUnknown{UnknownAnyCall, types.ExprString(e.Fun)}, of, append(t.exprs(e.Fun), t.exprs(e.Args...)...)...)
}

func (t *translator) functionCall(e *ast.CallExpr, callee *types.Func, of types.Type, receiver []Expr) Expr {
	name, _ := checked.CalleeName(e.Fun)
	arguments := t.exprs(e.Args...)
	if id, ok := t.functionIDs[callee.Origin()]; ok {
		for i, argument := range e.Args {
			if t.logParameters.Logs(callee, i, t.info.TypeOf(argument)) {
				arguments[i] = t.logged(argument, arguments[i])
			}
		}
		parameters := callee.Signature().Params()
		if last := parameters.Len() - 1; callee.Signature().Variadic() && !e.Ellipsis.IsValid() && len(arguments) >= last {
			arguments = append(arguments[:last:last], t.node(FormLiteral{}, parameters.At(last).Type(), arguments[last:]...))
		}
		// This tells f[A]() from f[B]().
		for argument := range t.info.Instances[name].TypeArgs.Types() {
			arguments = append(arguments, t.typeOperand(argument))
		}
		return t.node(FormCall{id}, of, append(receiver, arguments...)...)
	}
	// In f(g()), only g's first result has a type id, and the others may be functions.
	if len(e.Args) == 1 && !checked.HasOnlyBasicResults(t.info.TypeOf(e.Args[0])) {
		arguments[0] = t.node(FormUnknown{UnknownSeveralResults, checked.LibraryName(callee)}, t.source.TypeOf(e.Args[0]), arguments[0])
	}
	if t.source.IsLogging(callee) {
		for i, argument := range e.Args {
			arguments[i] = t.logged(argument, arguments[i])
		}
		return t.node(FormLog{}, of, arguments...)
	}
	// fmt calls a value's String method, which a type id doesn't tell of.
	for i, argument := range e.Args {
		_, isSeveral := t.info.TypeOf(argument).(*types.Tuple)
		if callee.Pkg().Path() == "fmt" && (isSeveral || types.NewMethodSet(t.source.TypeOf(argument)).Len() > 0) {
			arguments[i] = t.node(FormConversion{"any"}, types.NewInterfaceType(nil, nil), arguments[i])
		}
	}
	out := t.library(e, name, checked.LibraryName(callee), of, append(receiver, arguments...)...)
	if checked.ReturnsGivenType(e, callee) {
		return t.node(FormConversion{t.typeNames.Of(of)}, of, out)
	}
	return out
}

// logged adds what the log may run to format a value, which its type id doesn't tell.
func (t *translator) logged(e ast.Expr, value Expr) Expr {
	return Expr{Form: FormLogged{t.formatting(e)}, TypeID: value.TypeID, Operands: []Expr{value}}
}

func (t *translator) formatting(e ast.Expr) Formatting {
	name, _ := e.(*ast.Ident)
	if variable, ok := t.info.Uses[name].(*types.Var); ok && t.logParameters.IsPassedOn(variable) {
		return FormattingPassedOn{}
	}
	if !checked.HasOnlyBasicResults(t.info.TypeOf(e)) {
		return FormattingUnknown{}
	}
	var methods []Int
	for _, method := range t.formats.Methods(t.info.TypeOf(e)) {
		id, ok := t.functionIDs[method]
		if !ok {
			return FormattingUnknown{}
		}
		methods = append(methods, id)
	}
	return FormattingRuns{methods}
}

func (t *translator) conversion(value ast.Expr, to types.Type) Expr {
	operand := t.expr(value)
	from, into := t.out.Types[operand.TypeID], t.out.Types[t.typeID(to)]
	mayCopy := into.Kind == KindString || into.Kind == KindArray || checked.Core(to) == nil
	if mayCopy && from.Kind == KindSlice {
		operand = Expr{Form: FormContents{}, TypeID: operand.TypeID, Operands: []Expr{operand}}
	} else if mayCopy && checked.Core(t.source.TypeOf(value)) == nil {
		return t.node(FormUnknown{Deed: UnknownGenericConversion}, to, operand)
	}
	return t.node(FormConversion{t.typeNames.Of(to)}, to, operand)
}

// Functions

func (t *translator) declarations() {
	// The functions are numbered first, since a call may come before its function.
	for _, file := range t.source.Files {
		for _, declaration := range file.Decls {
			if d, ok := declaration.(*ast.FuncDecl); ok && d.Body != nil {
				t.functionIDs[t.info.Defs[d.Name].(*types.Func)] = t.newFunction()
			}
		}
	}
	for _, t.file = range t.source.Files {
		for _, declaration := range t.file.Decls {
			switch d := declaration.(type) {
			case *ast.FuncDecl:
				function := t.info.Defs[d.Name].(*types.Func)
				name := strings.TrimPrefix(checked.LibraryName(function), function.Pkg().Path()+".")
				if d.Body != nil {
					t.define(t.functionIDs[function], name, d, function.Signature(), d.Body)
				}
				t.foldedOperands(d, name)
			case *ast.GenDecl:
				if d.Tok == token.VAR {
					t.defineStatement("var", &ast.DeclStmt{Decl: d})
				}
				t.foldedOperands(d, d.Tok.String())
			}
			t.declaration = Declaration{ID: t.declaration.ID + 1, StatementsBefore: t.statements}
		}
	}
}

// A constant such as unsafe.Sizeof(x) is translated without x, in which a loop may be written. So
// x becomes a function that nothing calls.
func (t *translator) foldedOperands(declaration ast.Decl, name string) {
	for _, operand := range t.source.FoldedOperands(declaration) {
		t.defineStatement(name, &ast.ExprStmt{X: operand})
	}
}

func (t *translator) defineStatement(name string, s ast.Stmt) {
	t.define(t.newFunction(), name, s, &types.Signature{}, &ast.BlockStmt{List: []ast.Stmt{s}})
}

func (t *translator) newFunction() Int {
	t.out.Functions = append(t.out.Functions, Function{})
	return len(t.out.Functions) - 1
}

func (t *translator) define(id Int, name string, at ast.Node, signature *types.Signature, body *ast.BlockStmt) {
	outer, outerTargets := t.function, t.targets
	out := Function{Name: name, File: t.source.Position(at).Filename, Declaration: t.declaration, Locals: Span{First: len(t.out.Variables)}}
	out.IsGeneric = signature.TypeParams().Len() > 0 || signature.RecvTypeParams().Len() > 0
	t.function, t.targets = out, nil
	if signature.Recv() != nil {
		out.Parameters = append(out.Parameters, t.declare(signature.Recv(), OriginParameter))
	}
	for parameter := range signature.Params().Variables() {
		out.Parameters = append(out.Parameters, t.declare(parameter, OriginParameter))
	}
	for result := range signature.Results().Variables() {
		out.Results = append(out.Results, t.declare(result, OriginResult))
	}
	out.Body = t.block(body.List...)
	out.Locals.End = len(t.out.Variables)
	t.out.Functions[id] = out
	t.function, t.targets = outer, outerTargets
}

// Statements

// statement takes its number before the statements inside it are made.
func (t *translator) statement(at ast.Node, action func(id Int) Action) []Statement {
	t.statements++
	id := t.statements
	out := Statement{ID: id, Line: t.source.Position(at).Line, Action: action(id)}
	out.HiddenLoops = t.takePending()
	return []Statement{out}
}

func (t *translator) simple(at ast.Node, action Action) []Statement {
	return t.statement(at, func(Int) Action { return action })
}

func (t *translator) assign(at ast.Node, target, value Expr) []Statement {
	return t.simple(at, ActionAssign{Targets: []Expr{target}, Values: []Expr{value}})
}

func (t *translator) unknown(at ast.Node, deed Unknown, operands ...ast.Expr) []Statement {
	return t.simple(at, ActionEvaluate{t.node(FormUnknown{Deed: deed}, types.Typ[types.Invalid], t.exprs(operands...)...)})
}

func (t *translator) block(list ...ast.Stmt) []Statement {
	return t.apart(func() (out []Statement) {
		for _, s := range list {
			out = append(out, t.stmt(s, "")...)
		}
		return out
	})
}

func (t *translator) stmt(s ast.Stmt, label string) []Statement {
	switch s := s.(type) {
	case nil, *ast.EmptyStmt:
		return nil
	case *ast.BlockStmt:
		return t.block(s.List...)
	case *ast.LabeledStmt:
		return t.stmt(s.Stmt, s.Label.Name)
	case *ast.ExprStmt:
		return t.simple(s, ActionEvaluate{t.expr(s.X)})
	case *ast.DeclStmt:
		return t.variables(s.Decl.(*ast.GenDecl))
	case *ast.AssignStmt:
		if s.Tok != token.ASSIGN && s.Tok != token.DEFINE {
			return t.update(s, s.Lhs[0], strings.TrimSuffix(s.Tok.String(), "="), t.expr(s.Rhs[0]))
		}
		assign := ActionAssign{Values: t.exprs(s.Rhs...), Targets: t.exprs(s.Lhs...)}
		if collected := t.collection(s, assign); collected != nil {
			return collected
		}
		return t.simple(s, assign)
	case *ast.IncDecStmt:
		return t.update(s, s.X, s.Tok.String()[:1], t.node(FormConstant{"1"}, t.source.TypeOf(s.X)))
	case *ast.ReturnStmt:
		return t.simple(s, ActionGiveBack{t.exprs(s.Results...)})
	case *ast.GoStmt:
		return t.unknown(s, UnknownGoroutine, s.Call)
	case *ast.DeferStmt:
		return t.unknown(s, UnknownDeferredCall, s.Call)
	case *ast.SendStmt:
		return t.unknown(s, UnknownSend, s.Chan, s.Value)
	case *ast.BranchStmt:
		return t.jump(s)
	case *ast.IfStmt:
		return append(t.block(s.Init), t.statement(s, func(Int) Action { return ActionBranch{t.ifArms(s)} })...)
	case *ast.ForStmt:
		return t.forLoop(s, label)
	case *ast.RangeStmt:
		return t.rangeLoop(s, label)
	case *ast.SwitchStmt:
		return t.valueSwitch(s, label)
	case *ast.TypeSwitchStmt:
		return t.typeSwitch(s, label)
	case *ast.SelectStmt:
		return t.selectCases(s, label)
	}
	return t.unknown(s, UnknownNewSyntax)
}

func (t *translator) update(at ast.Node, target ast.Expr, operator string, amount Expr) []Statement {
	place := t.expr(target)
	return t.assign(at, place, t.node(FormOperator{operator}, t.source.TypeOf(target), place, amount))
}

func (t *translator) variables(d *ast.GenDecl) (out []Statement) {
	if d.Tok != token.VAR {
		return nil
	}
	for _, spec := range d.Specs {
		spec := spec.(*ast.ValueSpec)
		assign := ActionAssign{Values: t.exprs(spec.Values...)}
		for _, name := range spec.Names {
			assign.Targets = append(assign.Targets, t.expr(name))
			if spec.Values == nil {
				assign.Values = append(assign.Values, t.node(FormConstant{"zero"}, t.source.TypeOf(name)))
			}
		}
		out = append(out, t.simple(spec, assign)...)
	}
	return out
}

// Branches and loops

func (t *translator) condition(form Form, operands ...Expr) Expr {
	return t.node(form, types.Typ[types.Bool], operands...)
}

func (t *translator) ifArms(s *ast.IfStmt) []Arm {
	arms := []Arm{{Condition: t.expr(s.Cond), Body: t.block(s.Body)}}
	if next, ok := s.Else.(*ast.IfStmt); ok && next.Init == nil {
		return append(arms, t.ifArms(next)...)
	} else if s.Else != nil {
		return append(arms, Arm{Condition: t.condition(FormConstant{"true"}), Body: t.block(s.Else)})
	}
	return arms
}

// jumpTarget makes a statement that a break, and in a loop a continue, can name.
func (t *translator) jumpTarget(at ast.Node, label string, isLoop bool, action func(id Int) Action) []Statement {
	return t.statement(at, func(id Int) Action {
		t.targets = append(t.targets, target{id, label, isLoop})
		defer func() { t.targets = t.targets[:len(t.targets)-1] }()
		return action(id)
	})
}

func (t *translator) jump(s *ast.BranchStmt) []Statement {
	switch s.Tok {
	case token.FALLTHROUGH:
		return nil // valueSwitch deals with it.
	case token.GOTO:
		return t.simple(s, ActionJump{JumpToLabel{}})
	}
	for _, target := range slices.Backward(t.targets) {
		if s.Label != nil && s.Label.Name != target.label {
			continue
		}
		if s.Tok == token.BREAK {
			return t.simple(s, ActionJump{JumpOutOf{target.id}})
		} else if target.isLoop {
			return t.simple(s, ActionJump{JumpNextOf{target.id}})
		}
	}
	panic("go/types accepted a jump with no target")
}

func (t *translator) forLoop(s *ast.ForStmt, label string) []Statement {
	return append(t.block(s.Init), t.jumpTarget(s, label, true, func(id Int) Action {
		var test []Statement
		if s.Cond != nil {
			test = t.statement(s, func(Int) Action {
				isDone := t.condition(FormOperator{"unary !"}, t.expr(s.Cond))
				leave := t.apart(func() []Statement { return t.simple(s, ActionJump{JumpOutOf{id}}) })
				return ActionBranch{[]Arm{{isDone, leave}}}
			})
		}
		body := append(test, t.block(s.Body)...)
		if s.Post == nil {
			return ActionRepeat{body}
		}
		// It has a block to itself, since a continue runs it without what comes before.
		post := t.statement(s.Post, func(Int) Action { return ActionBreakable{t.block(s.Post)} })
		return ActionRepeat{append(body, post...)}
	})...)
}

// collection spells out `list := slices.Collect(maps.Keys(m))` as the loop that it stands for.
func (t *translator) collection(s *ast.AssignStmt, assign ActionAssign) []Statement {
	list, value := assign.Targets[0], assign.Values[0]
	if s.Tok != token.DEFINE || len(s.Lhs) > 1 || value.Form != (FormLibrary{"slices.Collect"}) || len(value.Operands) == 0 {
		return nil
	}
	iterator, ok := t.takeIterator(value.Operands[0])
	if !ok {
		return nil
	}
	of := t.source.TypeOf(s.Lhs[0])
	empty := t.apart(func() []Statement { return t.assign(s, list, t.node(FormConstant{"nil"}, of)) })
	return append(empty, t.statement(iterator.name, func(Int) Action {
		item := types.NewVar(token.NoPos, t.source.Types, "item", checked.Core(of).(*types.Slice).Elem())
		id := t.declare(item, OriginLocal)
		out := Range{Over: iterator.Over, Key: &id, Locals: Span{id, id + 1}}
		if iterator.Function == "maps.Values" {
			out.Key, out.Value = nil, &id
		}
		longer := t.node(FormBuiltin{"append"}, of, list, t.variable(item))
		out.Body = t.apart(func() []Statement { return t.assign(iterator.name, list, longer) })
		return ActionRange{out}
	})...)
}

func (t *translator) rangeLoop(s *ast.RangeStmt, label string) []Statement {
	return t.jumpTarget(s, label, true, func(Int) Action {
		over := t.expr(s.X)
		iterator, ok := t.takeIterator(over)
		if ok {
			over = iterator.Over
		}
		out := Range{Over: over, Locals: Span{First: len(t.out.Variables)}}
		out.SharesVariables = t.source.SharesLoopVariables(t.file)
		out.Key = t.rangeVariable(s, s.Key, &out.Body)
		out.Value = t.rangeVariable(s, s.Value, &out.Body)
		if iterator.Function == "maps.Values" {
			out.Key, out.Value = nil, out.Key
		}
		out.Body = append(out.Body, t.block(s.Body)...)
		out.Locals.End = len(t.out.Variables)
		return ActionRange{out}
	})
}

// rangeVariable turns `for x = range` into `for item := range` with a body that assigns to x.
func (t *translator) rangeVariable(s *ast.RangeStmt, e ast.Expr, body *[]Statement) *Int {
	name, isName := e.(*ast.Ident)
	if e == nil || isName && name.Name == "_" {
		return nil
	}
	if s.Tok == token.DEFINE {
		return pointerTo(t.declare(t.info.Defs[name].(*types.Var), OriginLocal))
	}
	item := types.NewVar(token.NoPos, t.source.Types, "item", t.source.TypeOf(e))
	id := t.declare(item, OriginLocal)
	assign := t.apart(func() []Statement { return t.assign(s, t.expr(e), t.variable(item)) })
	*body = append(*body, assign...)
	return &id
}

func (t *translator) cases(at ast.Node, label string, mayFallThrough bool, arms func() []Arm) []Statement {
	return t.jumpTarget(at, label, false, func(Int) Action {
		branch := t.statement(at, func(Int) Action {
			// The default is tried last, wherever it's written.
			all := arms()
			if i := slices.IndexFunc(all, func(arm Arm) bool { return arm.Condition.Form == nil }); i >= 0 {
				otherwise := Arm{t.condition(FormConstant{"true"}), all[i].Body}
				all = append(slices.Delete(all, i, i+1), otherwise)
			}
			return ActionBranch{all}
		})
		if mayFallThrough {
			return ActionRepeat{branch} // Any case may follow any other.
		}
		return ActionBreakable{branch}
	})
}

// tag puts what a switch tests into a variable, since Go evaluates it only once.
func (t *translator) tag(at ast.Node, e ast.Expr, out *[]Statement) Expr {
	value, tag := t.expr(e), types.NewVar(token.NoPos, t.source.Types, "tag", t.source.TypeOf(e))
	t.declare(tag, OriginLocal)
	*out = append(*out, t.assign(at, t.variable(tag), value)...)
	return t.variable(tag)
}

func (t *translator) valueSwitch(s *ast.SwitchStmt, label string) []Statement {
	out := t.block(s.Init)
	var tag Expr
	if s.Tag != nil {
		tag = t.tag(s, s.Tag, &out)
	}
	mayFallThrough := checked.MayFallThrough(s)
	return append(out, t.cases(s, label, mayFallThrough, func() (arms []Arm) {
		for _, clause := range s.Body.List {
			clause := clause.(*ast.CaseClause)
			tests := t.exprs(clause.List...)
			for i := range tests {
				if s.Tag != nil {
					tests[i] = t.condition(FormOperator{"=="}, tag, tests[i])
				}
			}
			arm := Arm{Body: t.block(clause.Body...)}
			if mayFallThrough && tests != nil {
				arm.Condition = t.condition(FormOperator{"case"}, tests...)
			} else if len(tests) == 1 {
				arm.Condition = tests[0]
			} else if tests != nil {
				arm.Condition = t.condition(FormOperator{"||"}, tests...)
			}
			arms = append(arms, arm)
		}
		return arms
	})...)
}

func (t *translator) typeSwitch(s *ast.TypeSwitchStmt, label string) []Statement {
	out := t.block(s.Init)
	var assertion ast.Expr
	if assign, ok := s.Assign.(*ast.AssignStmt); ok {
		assertion = assign.Rhs[0]
	} else {
		assertion = s.Assign.(*ast.ExprStmt).X
	}
	value := t.tag(s, ast.Unparen(assertion).(*ast.TypeAssertExpr).X, &out)
	return append(out, t.cases(s, label, false, func() (arms []Arm) {
		for _, clause := range s.Body.List {
			arm := Arm{Condition: t.condition(FormOperator{"case"}, value)}
			if v, ok := t.info.Implicits[clause].(*types.Var); ok {
				t.declare(v, OriginLocal)
				arm.Body = t.assign(clause, t.variable(v), t.node(FormOperator{"assert"}, v.Type(), value))
			}
			arm.Body = append(arm.Body, t.block(clause.(*ast.CaseClause).Body...)...)
			arms = append(arms, arm)
		}
		return arms
	})...)
}

func (t *translator) selectCases(s *ast.SelectStmt, label string) []Statement {
	// Every case's channel and value are evaluated before any case runs, so they take its line.
	out := t.unknown(s, UnknownSelect)
	for _, clause := range s.Body.List {
		for _, comm := range t.block(clause.(*ast.CommClause).Comm) {
			comm.Line = t.source.Position(s).Line
			out = append(out, comm)
		}
	}
	return append(out, t.cases(s, label, false, func() (arms []Arm) {
		for _, clause := range s.Body.List {
			arms = append(arms, Arm{t.condition(FormOperator{"case"}), t.block(clause.(*ast.CommClause).Body...)})
		}
		return arms
	})...)
}

// Hidden loops
//
// Each is noted as its expression is translated, and is pending until the statement that it's
// written in is finished and takes it.

type pendingLoop struct {
	HiddenLoop
	whole ast.Node // The use, with its operands.
	name  *ast.Ident
}

// library makes a use of one of the library's functions, and notes any loop that it hides.
func (t *translator) library(whole ast.Node, name *ast.Ident, function string, of types.Type, operands ...Expr) Expr {
	out := t.node(FormLibrary{function}, of, operands...)
	if checked.HidesLoop(function) {
		loop := HiddenLoop{Function: function, Line: t.source.Position(name).Line, Over: out}
		if len(operands) > 0 {
			loop.Over = operands[0]
		}
		t.pending = append(t.pending, pendingLoop{loop, whole, name})
	} else if function == "slices.Sorted" && len(operands) == 1 && isIterator(operands[0]) {
		t.pending[len(t.pending)-1].SortedInto = pointerTo(out.TypeID)
	}
	return out
}

// An iterator is noted after its operands, so when it has just been translated it's the last pending.
func isIterator(e Expr) bool {
	return e.Form == FormLibrary{"maps.Keys"} || e.Form == FormLibrary{"maps.Values"} || e.Form == FormLibrary{"maps.All"}
}

// takeIterator is for a caller that turns the iterator it has just translated into a range, so the
// loop isn't hidden after all. It refuses one whose operand has no map type, as nil hasn't.
func (t *translator) takeIterator(e Expr) (iterator pendingLoop, ok bool) {
	if !isIterator(e) || t.out.Types[e.Operands[0].TypeID].Kind != KindMap {
		return pendingLoop{}, false
	}
	last := len(t.pending) - 1
	iterator, t.pending = t.pending[last], t.pending[:last]
	return iterator, true
}

// takePending gives the loops in the order that they're written, with each before its operands.
func (t *translator) takePending() (loops []HiddenLoop) {
	slices.SortFunc(t.pending, func(a, b pendingLoop) int {
		return cmp.Or(cmp.Compare(a.whole.Pos(), b.whole.Pos()), cmp.Compare(b.whole.End(), a.whole.End()))
	})
	for _, loop := range t.pending {
		loops = append(loops, loop.HiddenLoop)
	}
	t.pending = nil
	return loops
}

// apart makes statements while another is unfinished, without letting them take its pending loops.
func (t *translator) apart(translate func() []Statement) []Statement {
	outer := t.pending
	t.pending = nil
	out := translate()
	t.pending = outer
	return out
}
