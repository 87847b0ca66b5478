package checked

import (
	"go/ast"
	"go/types"
	"slices"
	"strings"
)

// CalleeName finds the name in `f`, `x.f` or `f[T]`.
func CalleeName(callee ast.Expr) (*ast.Ident, *ast.SelectorExpr) {
	switch e := ast.Unparen(callee).(type) {
	case *ast.Ident:
		return e, nil
	case *ast.SelectorExpr:
		return e.Sel, e
	case *ast.IndexExpr:
		return CalleeName(e.X)
	case *ast.IndexListExpr:
		return CalleeName(e.X)
	}
	return nil, nil
}

// LibraryName is like "math/rand.Intn" or "math/rand.Rand.Intn", as the Stet side knows it.
func LibraryName(function *types.Func) string {
	name := function.Name()
	if receiver := function.Signature().Recv(); receiver != nil {
		of := types.Unalias(receiver.Type())
		if pointer, ok := of.(*types.Pointer); ok {
			of = types.Unalias(pointer.Elem())
		}
		if named, ok := of.(*types.Named); ok {
			name = named.Obj().Name() + "." + name
		}
	}
	return function.Pkg().Path() + "." + name
}

// importedName is like "log.Print" or "(*log.Logger).Print". It's empty for the package's own
// functions, since the package may itself be named log.
func (p *Package) importedName(object types.Object) string {
	if function, ok := object.(*types.Func); ok && function.Pkg() != p.Types {
		return function.FullName()
	}
	return ""
}

// isAbstract is true of an interface's method, and so of a type parameter's.
func isAbstract(function *types.Func) bool {
	receiver := function.Signature().Recv()
	return receiver != nil && types.IsInterface(receiver.Type())
}

func (p *Package) isImported(of types.Type, path, name string) bool {
	named, ok := types.Unalias(of).(*types.Named)
	return ok && p.declaredIn(named.Obj(), path) && named.Obj().Name() == name
}

// declaredIn reports whether the object comes from one of these packages of the standard library.
func (p *Package) declaredIn(object types.Object, paths ...string) bool {
	return object != nil && object.Pkg() != nil && object.Pkg() != p.Types && slices.Contains(paths, object.Pkg().Path())
}

// TypeNames tells apart types that are spelled alike, as those that two blocks declare may be.
type TypeNames map[string][]types.Type

func (namesakes TypeNames) Of(t types.Type) string {
	name := t.String()
	number := slices.IndexFunc(namesakes[name], func(other types.Type) bool { return types.Identical(t, other) })
	if number < 0 {
		number = len(namesakes[name])
		namesakes[name] = append(namesakes[name], t)
	}
	return name + strings.Repeat("'", number)
}
