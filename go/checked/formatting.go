package checked

import "go/types"

// Formats works out what fmt may run when it prints a value, with any verb.
type Formats struct {
	*Package
	known map[formatted]bool
}

// One pointer type is made for each place where it's written, so it goes by what it points to.
type formatted struct {
	of        types.Type
	isPointer bool
}

func (p *Package) Formats() *Formats { return &Formats{p, map[formatted]bool{}} }

// IsPlain reports whether printing a value runs no method, apart from package time's.
func (f *Formats) IsPlain(of types.Type) bool {
	key := formatted{of: types.Unalias(of)}
	if pointer, ok := key.of.(*types.Pointer); ok {
		key = formatted{types.Unalias(pointer.Elem()), true}
	}
	if _, ok := f.known[key]; !ok {
		f.known[key] = f.isPlain(of)
	}
	return f.known[key]
}

func (f *Formats) isPlain(of types.Type) bool {
	for _, part := range printedParts(of) {
		if types.IsInterface(part) {
			return false
		}
		for _, name := range []string{"Error", "Format", "GoString", "String"} {
			found, _, _ := types.LookupFieldOrMethod(part, false, nil, name)
			if method, ok := found.(*types.Func); ok && !f.declaredIn(method, "time") {
				return false
			}
		}
	}
	return true
}

// printedParts lists a value's type, and those of all that it holds. Only the outermost pointer is
// followed, since fmt prints any other as an address.
func printedParts(of types.Type) (parts []types.Type) {
	seen := map[types.Type]bool{}
	var add func(types.Type)
	add = func(part types.Type) {
		if seen[part] {
			return
		}
		seen[part] = true
		parts = append(parts, part)
		switch inside := part.Underlying().(type) {
		case *types.Struct:
			for field := range inside.Fields() {
				add(field.Type())
			}
		case *types.Tuple:
			for result := range inside.Variables() {
				add(result.Type())
			}
		case *types.Map:
			add(inside.Key())
			add(inside.Elem())
		case *types.Slice:
			add(inside.Elem())
		case *types.Array:
			add(inside.Elem())
		}
	}
	add(of)
	if pointer, ok := of.Underlying().(*types.Pointer); ok {
		add(pointer.Elem())
	}
	return parts
}
