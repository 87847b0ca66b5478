// The Go side of syntax.stet. stet adds its types and a main function to this package.
package main

import (
	"strings"

	"replayorder/go/checked"
)

func Read(sources []Source, goroot string) (Package, error) {
	var files []checked.Source
	for _, source := range sources {
		files = append(files, checked.Source(source))
	}
	p, err := checked.Read(files, goroot)
	if err != nil {
		return Package{}, Rejected{Message: strings.ToValidUTF8(err.Error(), "?")}
	}
	return Package{Skipped: p.Skipped}, nil
}
