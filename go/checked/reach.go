package checked

import (
	"go/ast"
	"go/types"
)

// reachedFrom lists what a declaration names, or can reach through an interface.
func (o *outliner) reachedFrom(declaration ast.Decl) (links []int) {
	for node := range ast.Preorder(declaration) {
		name, _ := node.(*ast.Ident)
		if function, ok := o.Info.Uses[name].(*types.Func); ok {
			if id, ok := o.functions[function.Origin()]; ok {
				links = append(links, id)
			} else if isAbstract(function) {
				links = append(links, o.implementations(function))
			}
		}
	}
	return links
}

// isAbstract is true of an interface's method, and so of a type parameter's.
func isAbstract(function *types.Func) bool {
	receiver := function.Signature().Recv()
	return receiver != nil && types.IsInterface(receiver.Type())
}

// implementations doesn't ask for the interface's other methods, which embedding may supply.
func (o *outliner) implementations(abstract *types.Func) int {
	return o.junction(abstract, func() (links []int) {
		for _, method := range o.methods[abstract.Name()] {
			if mayBeIdentical(method.Type(), abstract.Type()) {
				links = append(links, o.functions[method])
			}
		}
		return links
	})
}

func mayBeIdentical(a, b types.Type) bool {
	return types.Identical(a, b) || IsGeneric(a) || IsGeneric(b)
}
