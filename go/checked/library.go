package checked

import (
	"errors"
	"go/ast"
	"go/parser"
	"go/token"
	"go/types"
	"io/fs"
	"os"
	"path/filepath"
	"slices"
	"strings"
	"sync"
)

// standardLibrary imports packages from Go's own sources. The importers in go/importer would run
// the go command, and the sandbox can't start programs.
type standardLibrary struct {
	goroot   string
	build    Build
	isNested bool // The library itself is importing, so it may use the packages that it vendors.
}

var (
	importing sync.Mutex
	imported  = map[[2]string]*types.Package{} // By build and folder.
)

// Where Go's installer and Linux distributions put it.
var usualRoots = []string{"/usr/local/go", "/usr/lib/go", "/usr/lib/golang"}

func (l standardLibrary) Import(path string) (*types.Package, error) {
	if path == "unsafe" {
		return types.Unsafe, nil
	}
	if !l.isNested {
		importing.Lock()
		defer importing.Unlock()
	}
	folder, err := l.find(path)
	if err != nil {
		return nil, err
	}
	key := [2]string{l.build.key(), folder}
	if imported[key] == nil {
		p, err := l.declarations(path, folder)
		if err != nil {
			return nil, err
		}
		imported[key] = p
	}
	return imported[key], nil
}

func (l standardLibrary) find(path string) (string, error) {
	for _, root := range append([]string{l.goroot}, usualRoots...) {
		if !isFolder(filepath.Join(root, "src", "runtime")) {
			continue
		}
		folder := filepath.Join(root, "src", path)
		if l.isNested && strings.HasPrefix(path, "golang.org/") {
			folder = filepath.Join(root, "src", "vendor", path)
		}
		if !fs.ValidPath(path) || !isFolder(folder) {
			return "", errors.New("a self-contained package imports only the standard library")
		}
		return folder, nil
	}
	return "", errors.New("the standard library wasn't found, so set GOROOT to where Go is installed")
}

// declarations checks a package without its functions' bodies.
func (l standardLibrary) declarations(path, folder string) (*types.Package, error) {
	context := l.build.context
	context.CgoEnabled = false
	context.BuildTags = slices.DeleteFunc(slices.Clone(context.BuildTags), func(tag string) bool { return tag == "cgo" })
	listing, err := context.ImportDir(folder, 0)
	if err != nil {
		return nil, err
	}
	positions := token.NewFileSet()
	var files []*ast.File
	for _, name := range listing.GoFiles {
		file, err := parser.ParseFile(positions, filepath.Join(folder, name), nil, parser.SkipObjectResolution)
		if err != nil {
			return nil, err
		}
		files = append(files, file)
	}
	l.isNested = true
	config := types.Config{Importer: l, Sizes: l.build.sizes(), IgnoreFuncBodies: true}
	return config.Check(path, positions, files, nil)
}

func isFolder(path string) bool {
	info, err := os.Stat(path)
	return err == nil && info.IsDir()
}
