package checked

import (
	"go/ast"
	"go/types"
	"slices"
)

// CalleeName finds the name in `f`, `x.f` or `f[T]`.
func CalleeName(callee ast.Expr) (*ast.Ident, *ast.SelectorExpr) {
	switch e := ast.Unparen(callee).(type) {
	case *ast.Ident:
		return e, nil
	case *ast.SelectorExpr:
		return e.Sel, e
	case *ast.IndexExpr:
		return CalleeName(e.X)
	case *ast.IndexListExpr:
		return CalleeName(e.X)
	}
	return nil, nil
}

// importedName is like "log.Print" or "(*log.Logger).Print". It's empty for the package's own
// functions, since the package may itself be named log.
func (p *Package) importedName(object types.Object) string {
	if function, ok := object.(*types.Func); ok && function.Pkg() != p.Types {
		return function.FullName()
	}
	return ""
}

// isAbstract is true of an interface's method, and so of a type parameter's.
func isAbstract(function *types.Func) bool {
	receiver := function.Signature().Recv()
	return receiver != nil && types.IsInterface(receiver.Type())
}

func (p *Package) isImported(of types.Type, path, name string) bool {
	named, ok := types.Unalias(of).(*types.Named)
	return ok && p.declaredIn(named.Obj(), path) && named.Obj().Name() == name
}

// declaredIn reports whether the object comes from one of these packages of the standard library.
func (p *Package) declaredIn(object types.Object, paths ...string) bool {
	return object != nil && object.Pkg() != nil && object.Pkg() != p.Types && slices.Contains(paths, object.Pkg().Path())
}
