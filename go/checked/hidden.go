package checked

import (
	"go/types"
	"slices"
	"strings"
)

// These hand out a map's entries in no fixed order. hidden.stet has its own list, to check this by.
var hidingFunctions = []string{
	"maps.All", "maps.Keys", "maps.Values", "maps.DeleteFunc", "maps.EqualFunc", "sync.Map.Range",
	"reflect.Value.MapKeys", "reflect.Value.MapRange", "reflect.Value.Seq", "reflect.Value.Seq2",
	"reflect.MapIter.Reset",
}

// HidesLoop takes a name as LibraryName spells it.
func HidesLoop(function string) bool { return slices.Contains(hidingFunctions, function) }

// MapMethodBehind names the library's way through a map that an interface's method may stand for.
func MapMethodBehind(method *types.Func) (name string, ok bool) {
	signature := method.Signature()
	usesReflect := strings.Contains(signature.String(), "reflect.")
	switch method.Name() {
	case "Range":
		return "sync.Map.Range", signature.Params().Len() == 1 && takesAnyPair(signature.Params().At(0).Type())
	case "MapKeys", "MapRange", "Seq", "Seq2":
		return "reflect.Value." + method.Name(), usesReflect
	case "Reset":
		return "reflect.MapIter.Reset", usesReflect
	}
	return "", false
}

// A type parameter counts as an interface here, since it may stand for any.
func takesAnyPair(of types.Type) bool {
	visit, ok := types.Unalias(of).(*types.Signature)
	return ok && visit.Params().Len() == 2 &&
		types.IsInterface(visit.Params().At(0).Type()) && types.IsInterface(visit.Params().At(1).Type())
}
