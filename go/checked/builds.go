package checked

import (
	"bytes"
	"fmt"
	"go/build"
	"go/build/constraint"
	"go/scanner"
	"go/token"
	"go/types"
	"io"
	"regexp"
	"slices"
	"strings"
)

// Build is a system and a set of tags, which decide the files that Go compiles.
type Build struct {
	context build.Context
}

var systemForm = regexp.MustCompile(`^([a-z0-9]+)/([a-z0-9]+)$`)

// NewBuild takes OS/ARCH and a value for Go's -tags. Nil stands for this machine, or for no tags.
func NewBuild(system, tags *string) (Build, error) {
	context := build.Default
	if tags != nil {
		context.BuildTags = splitTags(*tags)
	}
	if system == nil || *system == context.GOOS+"/"+context.GOARCH {
		return Build{context}, nil
	}
	parts := systemForm.FindStringSubmatch(*system)
	if parts == nil || !isSystem(parts[1], parts[2]) {
		return Build{}, fmt.Errorf("--system %q isn't an OS/ARCH that Go knows, such as android/arm64", *system)
	}
	context.GOOS, context.GOARCH = parts[1], parts[2]
	context.CgoEnabled = false // As Go has it when it builds for another system.
	context.ToolTags = toolTags(context.GOARCH)
	return Build{context}, nil
}

// Go also takes tags with spaces between them, or in quotes.
func splitTags(list string) (tags []string) {
	if !strings.ContainsAny(list, " '") {
		return strings.Split(list, ",")
	}
	for _, word := range strings.Fields(list) {
		tags = append(tags, strings.Trim(word, `'"`))
	}
	return tags
}

// go/build keeps its lists of names private. But it only takes x_OS_ARCH.go to need OS as well as
// ARCH if it knows both. The _test keeps an ARCH of "test" from being dropped.
func isSystem(os, arch string) bool {
	name := "x_" + os + "_" + arch + "_test.go"
	return !Build{build.Context{GOARCH: arch}}.Includes(Source{Name: name})
}

// The tags that Go sets by default for an architecture's features.
var featureTags = map[string][]string{
	"386":      {"386.sse2"},
	"amd64":    {"amd64.v1"},
	"arm":      {"arm.5", "arm.6", "arm.7"},
	"arm64":    {"arm64.v8.0"},
	"mips":     {"mips.hardfloat"},
	"mipsle":   {"mipsle.hardfloat"},
	"mips64":   {"mips64.hardfloat"},
	"mips64le": {"mips64le.hardfloat"},
	"ppc64":    {"ppc64.power8"},
	"ppc64le":  {"ppc64le.power8"},
	"riscv64":  {"riscv64.rva20u64"},
	"wasm":     {"wasm.satconv", "wasm.signext"},
}

// These pass arguments in registers, and the standard library only compiles if its tags agree.
var registerArchitectures = []string{"amd64", "arm64", "loong64", "ppc64", "ppc64le", "riscv64"}

// toolTags replaces the tags that go/build has set for this machine's architecture.
func toolTags(arch string) []string {
	tags := slices.Clone(featureTags[arch])
	for _, tag := range build.Default.ToolTags {
		if strings.HasPrefix(tag, "goexperiment.") && !strings.HasPrefix(tag, "goexperiment.regabi") {
			tags = append(tags, tag)
		}
	}
	if slices.Contains(registerArchitectures, arch) {
		tags = append(tags, "goexperiment.regabiargs", "goexperiment.regabiwrappers")
	}
	return tags
}

func (b Build) sizes() types.Sizes {
	return types.SizesFor("gc", b.context.GOARCH)
}

// key is the same for two builds only if they compile the same files.
func (b Build) key() string {
	return fmt.Sprintf("%s/%s %q", b.context.GOOS, b.context.GOARCH, b.context.BuildTags)
}

// Includes keeps a file whose constraints can't be read, so that the parser reports the mistake.
func (b Build) Includes(source Source) bool {
	b.context.OpenFile = func(string) (io.ReadCloser, error) {
		return io.NopCloser(bytes.NewReader(source.Contents)), nil
	}
	matches, err := b.context.MatchFile(".", source.Name)
	return matches || err != nil
}

// IsMarkedIgnore reports whether the file's build line is just `//go:build ignore`. As in go/build,
// a build line is a comment that comes before any code, and begins its line.
func (s Source) IsMarkedIgnore() bool {
	contents := bytes.TrimPrefix(s.Contents, []byte("\uFEFF"))
	file := token.NewFileSet().AddFile(s.Name, -1, len(contents))
	var header scanner.Scanner
	header.Init(file, contents, nil, scanner.ScanComments)
	var words []string
	for at, kind, text := header.Scan(); kind == token.COMMENT; at, kind, text = header.Scan() {
		before := contents[:file.Offset(at)]
		beginsLine := len(bytes.TrimSpace(before[bytes.LastIndexByte(before, '\n')+1:])) == 0
		if beginsLine && constraint.IsGoBuild(text) {
			words = append(words, strings.Fields(text)...)
		}
	}
	return slices.Equal(words, []string{"//go:build", "ignore"})
}
