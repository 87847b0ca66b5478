// Package checked parses and type-checks one self-contained package, and answers src/syntax.go's
// questions about it.
//
//   - Reading it: checked.go, builds.go (which files) and library.go (its imports).
//   - Its types, names and source: shapes.go, names.go and source.go.
//   - The library's ways through a map: hidden.go.
//   - Logging: logging.go (which calls, and where to), formatting.go (what printing a value runs)
//     and logparameters.go (helpers that pass values on).
//   - What each declaration can run: graph.go, whose links come from reach.go and given.go.
//     promotions.go uses it for every report, and outline.go and digest.go for acceptances.
package checked

import (
	"cmp"
	"errors"
	"go/ast"
	"go/parser"
	"go/token"
	"go/types"
	"go/version"
	"regexp"
	"strings"
)

type Source struct {
	Name     string
	Contents []byte
}

func (s Source) IsModule() bool { return s.Name == "go.mod" }

type Package struct {
	Positions *token.FileSet
	Files     []*ast.File
	Types     *types.Package
	Info      *types.Info
	Version   string // The language's version by go.mod, or "" if the sources have none.
}

// Read fails with the first mistake in the sources. goroot is where Go is installed.
func Read(sources []Source, build Build, goroot string) (*Package, error) {
	p := &Package{Positions: token.NewFileSet(), Info: &types.Info{
		Types:      map[ast.Expr]types.TypeAndValue{},
		Defs:       map[*ast.Ident]types.Object{},
		Uses:       map[*ast.Ident]types.Object{},
		Implicits:  map[ast.Node]types.Object{},
		Selections: map[*ast.SelectorExpr]*types.Selection{},
		Instances:  map[*ast.Ident]types.Instance{},
	}}
	for _, source := range sources {
		if source.IsModule() {
			p.Version = moduleVersion(source.Contents)
			continue
		}
		if !build.Includes(source) {
			continue
		}
		file, err := parser.ParseFile(p.Positions, source.Name, source.Contents, parser.SkipObjectResolution)
		if err != nil {
			return nil, err
		}
		p.Files = append(p.Files, file)
	}
	if len(p.Files) == 0 {
		return nil, errors.New("build constraints leave out all of the Go files")
	}

	config := types.Config{Importer: standardLibrary{goroot: goroot, build: build}, Sizes: build.sizes()}
	var err error
	if p.Types, err = config.Check(p.Files[0].Name.Name, p.Positions, p.Files, p.Info); err != nil {
		message, _, _ := strings.Cut(err.Error(), "\n")
		return nil, errors.New(message)
	}
	return p, nil
}

var goDirective = regexp.MustCompile(`(?m)^\s*go[ \t]+(\d[\w.]*)`)

func moduleVersion(contents []byte) string {
	if found := goDirective.FindSubmatch(contents); found != nil {
		return "go" + string(found[1])
	}
	return "go1.16" // As the go command assumes.
}

// SharesLoopVariables reports whether the file may be written for a Go before 1.22, in which all of a
// loop's iterations have the same variables. If nothing names a version, a go.mod above may do so.
func (p *Package) SharesLoopVariables(file *ast.File) bool {
	return version.Compare(cmp.Or(file.GoVersion, p.Version, "go1.21"), "go1.22") < 0
}
