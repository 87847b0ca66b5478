#!/bin/sh
# Has Go itself say which files it builds, for every system that it supports and each way to write
# tags. Just those have to be checked, and each other has to be named. Unless the build is named,
# leaving one out has to be refused.
set -eu
export GOCACHE="${GOCACHE:-$PWD/cache}" GOTOOLCHAIN=local
host="$(go env GOOS)/$(go env GOARCH)"

# Writes a file named $1 with the build line $2, the declarations $3 and one harmless loop.
add() {
  printf '%s\n\npackage game\n%s\nfunc _(m map[int]int) { for range m {} }\n' "${2:+//go:build $2}" "${3:-}" > "game/$1.go"
}

mkdir game
printf 'module game\ngo 1.24\n' > game/go.mod
add everywhere '' 'import (_ "os"; _ "reflect")'
add page_js '' 'import _ "syscall/js"'
add calls_windows '' 'import "syscall"; var _ syscall.Handle'
add narrow '386 || arm || mips || mipsle' 'import "unsafe"; var _ [4]int = [unsafe.Sizeof(0)]int{}'
add wide 'amd64 || arm64 || wasm' 'import "math/bits"; var _ [64]int = [bits.UintSize]int{}'
for name in android_arm64 linux_arm $(go tool dist list | tr / '\n' | sort -u); do add "for_$name" ''; done
count=0
for line in unix '!unix' cgo '!cgo' gc gccgo go1.22 '!go1.22' demo 'practice && !ranked' 'demo && arm64' \
  386.sse2 amd64.v1 amd64.v3 arm.5 arm.7 arm64.v8.0 arm64.v9.0 mips.hardfloat mips64le.hardfloat \
  ppc64.power8 ppc64le.power8 riscv64.rva20u64; do
  count=$((count + 1))
  add "line$count" "$line"
done

# Runs the checker with the options after $1 and $2, which are the system and the tags for Go.
compare() {
  (
    test "$1" != "$host" || export CGO_ENABLED=1 # Go turns it off if there's no C compiler.
    cd game
    GOOS=${1%/*} GOARCH=${1#*/} go list -tags "$2" \
      -f '{{range .GoFiles}}built {{println .}}{{end}}{{range .IgnoredGoFiles}}skipped {{println .}}{{end}}'
  ) | sed '/^$/d' > expected.txt
  shift 2
  status=0
  "$PROGRAM" "$@" game > report.txt 2> errors.txt || status=$?
  {
    sed -n 's/:[0-9]*: harmless .*//p' report.txt | sed 's/^/built /'
    grep -o '[a-z0-9_]*\.go' errors.txt | sed 's/^/skipped /'
  } > found.txt
  wanted=0
  if test $# = 0; then
    wanted=2
    sed -i.all '/^built /d' expected.txt
  fi
  if test "$status" != "$wanted" || ! diff expected.txt found.txt; then
    echo "With the options '$*', the exit status is $status and should be $wanted, or the files differ."
    tail -n 3 errors.txt
    exit 1
  fi
}

compare "$host" ''
for system in $(go tool dist list); do compare "$system" '' --system "$system"; done
for tags in '' demo demo,practice ,practice,,ranked 'demo practice' "'demo'" cgo purego; do
  compare "$host" "$tags" --tags "$tags"
  compare android/arm64 "$tags" --tags "$tags" --system android/arm64
done
