// The Go side of syntax.stet. stet adds its types and a main function to this package.
package main

import (
	"go/ast"
	"go/token"
	"go/types"
	"strings"

	"replayorder/go/checked"
)

func Read(sources []Source, goroot string) (Package, error) {
	var files []checked.Source
	for _, source := range sources {
		files = append(files, checked.Source(source))
	}
	p, err := checked.Read(files, goroot)
	if err != nil {
		return Package{}, Rejected{Message: strings.ToValidUTF8(err.Error(), "?")}
	}
	t := translator{
		source:      p,
		info:        p.Info,
		out:         Package{Skipped: p.Skipped},
		variableIDs: map[*types.Var]Int{},
		functionIDs: map[*types.Func]Int{},
	}
	for _, initializer := range p.Info.InitOrder {
		t.out.InitialValues = append(t.out.InitialValues, t.expr(initializer.Rhs))
	}
	return t.out, nil
}

type translator struct {
	source      *checked.Package
	info        *types.Info
	out         Package
	shapes      checked.Shapes
	variableIDs map[*types.Var]Int
	functionIDs map[*types.Func]Int
}

// Types and variables

func (t *translator) typeID(of types.Type) Int {
	id, isNew := t.shapes.ID(of)
	if !isNew {
		return id
	}
	t.out.Types = append(t.out.Types, Type{})
	out := Type{Kind: KindOther, IsGeneric: checked.IsGeneric(of), MayHoldFloat: checked.MayHoldFloat(of)}
	switch core := checked.Core(of).(type) {
	case *types.Basic:
		out.Kind = basicKind(core.Info())
	case *types.Pointer:
		out.Kind, out.Element = KindPointer, pointerTo(t.typeID(core.Elem()))
	case *types.Slice:
		out.Kind, out.Element = KindSlice, pointerTo(t.typeID(core.Elem()))
	case *types.Array:
		out.Kind, out.Element = KindArray, pointerTo(t.typeID(core.Elem()))
	case *types.Map:
		out.Kind, out.Element = KindMap, pointerTo(t.typeID(core.Elem()))
		out.Key = pointerTo(t.typeID(core.Key()))
	case *types.Struct:
		out.Kind = KindRecord
		for i := range core.NumFields() {
			out.Fields = append(out.Fields, t.field(core.Field(i)))
		}
	}
	t.out.Types[id] = out
	return id
}

func basicKind(info types.BasicInfo) Kind {
	switch {
	case info&types.IsInteger != 0:
		return KindInteger
	case info&(types.IsFloat|types.IsComplex) != 0:
		return KindFloat
	case info&types.IsString != 0:
		return KindString
	case info&types.IsBoolean != 0:
		return KindBoolean
	}
	return KindOther
}

func pointerTo(id Int) *Int { return &id }

func (t *translator) field(v *types.Var) Field {
	return Field{Name: v.Name(), TypeID: t.typeID(v.Type()), IsImported: v.Pkg() != t.source.Types}
}

func (t *translator) variable(v *types.Var) Expr {
	id, ok := t.variableIDs[v]
	if !ok {
		origin := OriginGlobal
		if v.Pkg() != t.source.Types {
			origin = OriginImported
		}
		id = t.declare(v, origin)
	}
	return t.node(FormVariable{id}, v.Type())
}

func (t *translator) declare(v *types.Var, origin Origin) Int {
	id := len(t.out.Variables)
	t.variableIDs[v] = id
	t.out.Variables = append(t.out.Variables, Variable{Name: v.Name(), TypeID: t.typeID(v.Type()), Origin: origin})
	return id
}

// Expressions

func (t *translator) node(form Form, of types.Type, operands ...Expr) Expr {
	return Expr{Form: form, TypeID: t.typeID(of), Operands: operands}
}

// typeOf gives the type of v in `v, ok := m[k]`.
func (t *translator) typeOf(e ast.Expr) types.Type {
	of := t.info.TypeOf(e)
	if tuple, ok := of.(*types.Tuple); ok && tuple.Len() > 0 {
		return tuple.At(0).Type()
	}
	if of == nil {
		return types.Typ[types.Invalid]
	}
	return types.Default(of)
}

// exprs leaves out the expressions that are missing, and those that are types.
func (t *translator) exprs(list ...ast.Expr) (out []Expr) {
	for _, e := range list {
		if e != nil && !t.info.Types[e].IsType() {
			out = append(out, t.expr(e))
		}
	}
	return out
}

func (t *translator) expr(e ast.Expr) Expr {
	of := t.typeOf(e)
	if value := t.info.Types[e].Value; value != nil {
		text := value.ExactString()
		if _, ok := types.Unalias(of).(*types.Named); ok {
			text += " as " + of.String()
		}
		return t.node(FormConstant{text}, of)
	}
	switch e := e.(type) {
	case *ast.ParenExpr:
		return t.expr(e.X)
	case *ast.Ident:
		return t.name(e, of)
	case *ast.SelectorExpr:
		return t.selector(e, of)
	case *ast.IndexExpr:
		return t.index(e, of)
	case *ast.IndexListExpr:
		return t.expr(e.X)
	case *ast.SliceExpr:
		whole := t.expr(e.X)
		if _, ok := checked.Core(t.typeOf(e.X)).(*types.Array); ok {
			whole = t.address(whole, t.typeOf(e.X))
		}
		return t.node(FormOperator{"[:]"}, of, append([]Expr{whole}, t.exprs(e.Low, e.High, e.Max)...)...)
	case *ast.StarExpr:
		return t.node(FormDereference{}, of, t.expr(e.X))
	case *ast.UnaryExpr:
		switch e.Op {
		case token.AND:
			return t.address(t.expr(e.X), t.typeOf(e.X))
		case token.ARROW:
			return t.node(FormUnknown{"receives from a channel"}, of, t.expr(e.X))
		}
		return t.node(FormOperator{"unary " + e.Op.String()}, of, t.expr(e.X))
	case *ast.BinaryExpr:
		left, form := t.expr(e.X), FormOperator{e.Op.String()}
		if left.Form == form && e.Op.Precedence() != token.EQL.Precedence() {
			return t.node(form, of, append(left.Operands, t.expr(e.Y))...)
		}
		return t.node(form, of, left, t.expr(e.Y))
	case *ast.TypeAssertExpr:
		return t.node(FormOperator{"assert " + of.String()}, of, t.expr(e.X))
	case *ast.CompositeLit:
		return t.literal(e, of)
	}
	return t.node(FormUnknown{"uses syntax that isn't understood"}, of)
}

func (t *translator) name(e *ast.Ident, of types.Type) Expr {
	if v, ok := t.info.ObjectOf(e).(*types.Var); ok && e.Name != "_" {
		return t.variable(v)
	}
	return t.node(FormConstant{e.Name}, of)
}

func (t *translator) address(place Expr, of types.Type) Expr {
	if place.Form == (FormDereference{}) {
		return place.Operands[0]
	}
	return t.node(FormAddress{}, types.NewPointer(of), place)
}

// throughPointer gives what value points to, or value itself if it isn't a pointer.
func (t *translator) throughPointer(value Expr, of types.Type) (Expr, types.Type) {
	if pointer, ok := checked.Core(of).(*types.Pointer); ok {
		return t.node(FormDereference{}, pointer.Elem(), value), pointer.Elem()
	}
	return value, of
}

// fields follows a selection's path of field numbers, which includes the embedded fields.
func (t *translator) fields(base ast.Expr, path []int) (Expr, types.Type) {
	out, of := t.expr(base), t.typeOf(base)
	for _, number := range path {
		out, of = t.throughPointer(out, of)
		field := checked.Core(of).(*types.Struct).Field(number)
		out, of = t.node(FormField{t.field(field)}, field.Type(), out), field.Type()
	}
	return out, of
}

func (t *translator) selector(e *ast.SelectorExpr, of types.Type) Expr {
	selection := t.info.Selections[e]
	if selection == nil {
		return t.name(e.Sel, of)
	}
	if selection.Kind() == types.FieldVal {
		out, _ := t.fields(e.X, selection.Index())
		return out
	}
	return t.node(FormUnknown{"uses a method as a value"}, of)
}

func (t *translator) index(e *ast.IndexExpr, of types.Type) Expr {
	if t.info.Types[e.Index].IsType() {
		return t.expr(e.X)
	}
	base, baseType := t.throughPointer(t.expr(e.X), t.typeOf(e.X))
	var form Form = FormUnknown{"indexes a value of a type parameter"}
	switch checked.Core(baseType).(type) {
	case *types.Array:
		form = FormItem{}
	case *types.Slice:
		form = FormElement{}
	case *types.Map:
		form = FormEntry{}
	case *types.Basic:
		form = FormOperator{"[]"}
	}
	return t.node(form, of, base, t.expr(e.Index))
}

func (t *translator) literal(e *ast.CompositeLit, of types.Type) Expr {
	// Inside a []*T literal, {...} is short for &T{...}.
	if pointer, ok := checked.Core(of).(*types.Pointer); ok {
		return t.address(t.literal(e, pointer.Elem()), pointer.Elem())
	}
	record, isRecord := checked.Core(of).(*types.Struct)
	var fields []Field
	var operands []Expr
	for number, value := range e.Elts {
		pair, hasKey := value.(*ast.KeyValueExpr)
		switch {
		case isRecord && hasKey:
			fields = append(fields, t.field(t.info.Uses[pair.Key.(*ast.Ident)].(*types.Var)))
			value = pair.Value
		case isRecord:
			fields = append(fields, t.field(record.Field(number)))
		case hasKey:
			operands = append(operands, t.expr(pair.Key))
			value = pair.Value
		}
		operands = append(operands, t.expr(value))
	}
	return t.node(FormLiteral{fields}, of, operands...)
}
