match.go:21: depends on order, carried out by catcher (over m.Fielders, in Match.Catcher)
  line 22, choosing a winner: catcher is left to the order when entries tie, so compare their keys too
  line 22, choosing a winner: nearest is left to the order when 0 ties with -0
match.go:41: depends on order, carried out by fumbles (over m.Fielders, in Match.Fumbles)
  line 42, drawing random numbers: fumbles depends on which of the numbers from m.rng each entry gets
  line 42, drawing random numbers: m.rng deals out its numbers in the order of the entries
match.go:55: depends on order, carried out by sum (over m.Economy, in Match.TotalEconomy)
  line 56, counting: sum is a floating-point total, which rounds differently in each order

match.go:70: unknown (over m.Runs, in Match.Announce)
  line 71, unknown effect: it calls say, which could be any function

match.go:31: harmless (over m.Fielders, in Match.MendedCatcher)
  line 32, choosing a winner: nearest is settled by the comparison, even where entries tie
  line 32, choosing a winner: catcher is settled by the comparison, even where entries tie
match.go:48: harmless (over m.Runs, in Match.Total)
  line 49, counting: total is a whole-number total or a flag
match.go:62: harmless (over m.Runs, in Match.Batters)
  line 63, collecting: names is fully sorted before any other use

7 loops over maps: 3 order-dependent, 1 unknown, 3 harmless
