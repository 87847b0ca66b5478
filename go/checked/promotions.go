package checked

import (
	"go/types"
	"slices"
)

// Promotions lists the promoted methods that may be called through an interface or by the library.
// Go gets their receivers from embedded fields, by code that's nowhere in the source.
func (p *Package) Promotions() (promoted []*types.Selection) {
	for _, concrete := range p.concreteTypes() {
		if record, ok := concrete.(*types.Struct); ok {
			promoted = slices.AppendSeq(promoted, types.NewMethodSet(types.NewPointer(record)).Methods())
		}
	}
	if len(promoted) == 0 {
		return nil
	}
	calls := p.graph()
	return slices.DeleteFunc(promoted, func(method *types.Selection) bool {
		return !calls.mayDispatch(method.Obj().(*types.Func))
	})
}
