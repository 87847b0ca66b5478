// Each use has a loop to accept, and then calls marked methods in some roundabout way. When it's run,
// it prints the use and the mark of each such call.
package main

import (
	"bufio"
	"container/heap"
	"encoding/json"
	"errors"
	"flag"
	"fmt"
	"io"
	"log"
	"log/slog"
	"math/rand"
	"reflect"
	"slices"
	"sort"
	"strings"
	"sync"
	"text/template"
)

var (
	m       = map[int]int{0: 0}
	say     = func() {}
	running string
)

func mark(name string) { println(running, name) }

type Order []int

func (o Order) Len() int           { mark("Len"); return len(o) }
func (o Order) Less(i, j int) bool { mark("Less"); return o[i] < o[j] }
func (o Order) Swap(i, j int)      { mark("Swap"); o[i], o[j] = o[j], o[i] }

type Queue struct{ Order }

func (q *Queue) Push(x any) { mark("Push"); q.Order = append(q.Order, x.(int)) }
func (q *Queue) Pop() any   { mark("Pop"); return nil }

type Player struct{}
type Team[T any] struct{ Players map[string][]*T }
type Styled struct{}

func (Player) String() string               { mark("String"); return "" }
func (Player) GoString() string             { mark("GoString"); return "" }
func (Player) MarshalJSON() ([]byte, error) { mark("MarshalJSON"); return []byte("1"), nil }
func (*Player) UnmarshalJSON([]byte) error  { mark("UnmarshalJSON"); return nil }
func (Player) LogValue() slog.Value         { mark("LogValue"); return slog.IntValue(1) }
func (Player) Average() int                 { mark("Average"); return 0 }
func (Player) Set(string) error             { mark("Set"); return nil }
func (Styled) Format(fmt.State, rune)       { mark("Format") }

type Dice struct{}

func (Dice) Int63() int64   { mark("Int63"); return 1 }
func (Dice) Uint64() uint64 { mark("Uint64"); return 1 }
func (Dice) Seed(int64)     { mark("Seed") }

type Tape struct{}

func (Tape) Write(b []byte) (int, error)            { mark("Write"); return len(b), nil }
func (Tape) WriteAt(b []byte, _ int64) (int, error) { mark("WriteAt"); return len(b), nil }
func (Tape) Read([]byte) (int, error)               { mark("Read"); return 0, io.EOF }
func (Tape) Lock()                                  { mark("Lock") }
func (Tape) Unlock()                                { mark("Unlock"); cond.Signal() }

type Wide struct{}
type NoBall struct{}

func (Wide) Error() string   { mark("Error"); return "" }
func (Wide) Unwrap() error   { mark("Unwrap"); return NoBall{} }
func (NoBall) Error() string { return "" }
func (NoBall) Is(error) bool { mark("Is"); return false }

var (
	sortable sort.Interface = sort.Reverse(Order{1, 2})
	boxed    any            = Player{}
	team                    = Team[Player]{map[string][]*Player{"": {{}}}}
	rng                     = rand.New(Dice{})
	buffer                  = bufio.NewWriterSize(Tape{}, 1)
	offset   io.Writer      = io.NewOffsetWriter(Tape{}, 0)
	wrapped                 = errors.Join(Wide{})
	value                   = reflect.ValueOf(Player{})
	page                    = template.Must(template.New("").Parse("{{.Average}}"))
	flags                   = flag.NewFlagSet("", flag.PanicOnError)
	show                    = fmt.Sprint
	cond     *sync.Cond

	roller interface{ Intn(int) int }       = rng
	logger interface{ Print(values ...any) } = log.Default()
)

func pair() (int, Player)          { return 0, Player{} }
func text[T any](x T) string       { return fmt.Sprint(x) }
func byLess(order sort.Interface)  { sort.Stable(order) }
func compare(a, b int) int         { mark("compare"); return a - b }

func useSort()      { for range m { say() }; sort.Sort(Order{2, 1}) }
func useHelper()    { for range m { say() }; byLess(Order{2, 1}) }
func useReversed()  { for range m { say() }; sortable.Less(0, 1) }
func useSortFunc()  { for range m { say() }; slices.SortFunc([]int{2, 1}, compare) }
func useHeap()      { for range m { say() }; q := &Queue{Order{2}}; heap.Push(q, 1); heap.Pop(q) }
func usePrint()     { for range m { say() }; _ = fmt.Sprintf("%v %#v %v", team, Player{}, Styled{}) }
func useBoxed()     { for range m { say() }; _ = fmt.Sprint(boxed) }
func useEmbedded()  { for range m { say() }; _ = fmt.Sprint(struct{ Player }{}) }
func usePair()      { for range m { say() }; _ = fmt.Sprint(pair()) }
func useGeneric()   { for range m { say() }; text(Player{}) }
func useShow()      { for range m { say() }; show(pair()); show([]any{Styled{}}...) }
func useValue()     { for range m { say() }; _ = fmt.Sprint(value) }
func useMethod()    { for range m { say() }; value.MethodByName("Average").Call(nil) }
func useJSON()      { for range m { say() }; json.Marshal(team); json.Unmarshal([]byte("1"), new(Player)) }
func useTemplate()  { for range m { say() }; page.Execute(io.Discard, boxed) }
func useRandom()    { for range m { say() }; rng.Seed(1); rng.Intn(6); rng.Uint64() }
func useRoller()    { for range m { say() }; roller.Intn(6) }
func useBuffer()    { for range m { say() }; buffer.WriteString("six") }
func useOffset()    { for range m { say() }; fmt.Fprint(offset, 6) }
func useReplacer()  { for range m { say() }; strings.NewReplacer().WriteString(Tape{}, "six") }
func useRead()      { for range m { say() }; io.ReadAll(Tape{}) }
func useScan()      { for range m { say() }; fmt.Fscan(Tape{}, new(int)) }
func useLog()       { for range m { say() }; log.Print(6) }
func useLogger()    { for range m { say() }; logger.Print(Player{}) }
func useSlog()      { for range m { say() }; slog.Info("", "who", Player{}) }
func useFlags()     { for range m { say() }; flags.Parse([]string{"-who=1"}) }
func useErrors()    { for range m { say() }; errors.Is(Wide{}, io.EOF) }
func useWrapped()   { for range m { say() }; _ = wrapped.Error() }
func useCondition() { for range m { say() }; cond.Wait() }

func main() {
	cond = sync.NewCond(Tape{})
	log.SetOutput(Tape{})
	flags.Var(Player{}, "who", "")
	// USES
}
