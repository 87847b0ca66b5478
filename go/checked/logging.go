package checked

import (
	"go/ast"
	"go/types"
	"slices"
)

// IsLogging is true of the functions that only write to the standard log.
func (p *Package) IsLogging(function *types.Func) bool {
	return slices.Contains([]string{"log.Print", "log.Printf", "log.Println"}, p.importedName(function))
}

// MayRedirectLog reports whether the package may send the standard log anywhere but to files.
func (p *Package) MayRedirectLog() bool {
	setsFile := map[*ast.Ident]bool{}
	namesDefault, changesLogger := false, false
	for _, file := range p.Files {
		for node := range ast.Preorder(file) {
			switch node := node.(type) {
			case *ast.CallExpr:
				if name, _ := CalleeName(node.Fun); name != nil && name.Name == "SetOutput" {
					setsFile[name] = len(node.Args) == 1 && p.isFile(node.Args[0])
				}
			case *ast.StarExpr:
				// `*log.Default() = *other` changes it as well.
				value := p.Info.Types[node]
				changesLogger = changesLogger || value.IsValue() && p.isImported(value.Type, "log", "Logger")
			case *ast.Ident:
				function, ok := p.Info.Uses[node].(*types.Func)
				if !ok || setsFile[node] {
					continue
				}
				switch p.importedName(function) {
				case "log.SetOutput", "log/slog.SetDefault":
					return true
				case "log.Default":
					namesDefault = true
				case "(*log.Logger).SetOutput":
					changesLogger = true
				default:
					changesLogger = changesLogger || node.Name == "SetOutput" && isAbstract(function)
				}
			}
		}
	}
	return namesDefault && changesLogger
}

// isFile is true of an *os.File, of io.Discard, and of an io.MultiWriter of those.
func (p *Package) isFile(writer ast.Expr) bool {
	if pointer, ok := types.Unalias(p.Info.TypeOf(writer)).(*types.Pointer); ok {
		return p.isImported(pointer.Elem(), "os", "File")
	}
	if call, ok := ast.Unparen(writer).(*ast.CallExpr); ok {
		name, _ := CalleeName(call.Fun)
		return p.importedName(p.Info.Uses[name]) == "io.MultiWriter" &&
			!slices.ContainsFunc(call.Args, func(part ast.Expr) bool { return !p.isFile(part) })
	}
	name, _ := CalleeName(writer)
	object := p.Info.Uses[name]
	return p.declaredIn(object, "io", "io/ioutil") && object.Name() == "Discard"
}
