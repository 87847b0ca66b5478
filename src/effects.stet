// What one iteration of a loop may do that outlasts it, or that another iteration could affect.
import ./memory { Spot }
import ./syntax { Action, Expr, StatementId, VariableId }

// math.Min and math.Max differ from the built-in ones where NaN meets an infinity.
pub table Operator | is_extreme: Bool {
  add              | false
  multiply         | false
  bit_or           | false
  bit_and          | false
  bit_xor          | false
  min              | true
  max              | true
  math_min         | true
  math_max         | true
}

pub type Doubt = tie | signed_zero | not_a_number

// What happens to a collected list after the loop.
pub type Sorting =
  | full
  | missing  // It may be used before it's sorted.
  | ties     // It's sorted, but different items can tie.
  | floats   // It's sorted, but 0 ties with -0, and a NaN may be anywhere.
  | unclear  // It's sorted by a comparison that isn't understood.

pub type Act =
  | look
  | visit              // The loop itself goes through the map's entries.
  | combine(Operator)  // `x += e` on whole numbers, `x = max(x, e)` and the like.
  | float_total
  | join_text
  | append(list: Expr?, sorting: Sorting)  // It has no list if that differs from entry to entry.
  | fill(list: Expr, counter: Expr, sorting: Sorting)  // The first half of `xs[i] = e; i++`.
  | advance(list: Expr)  // The second half.
  | fold  // Any other value that's worked out from the old one.
  | set(Expr)  // A value that's the same in every iteration.
  | store  // Any other value.
  | win(StatementId, position: Int)  // What a contest keeps, where its ranking settles that.
  | unsettled(Doubt)  // What a contest keeps otherwise.
  | remove  // It deletes a map's entry.

// How an access is tied to the iteration's own entry.
pub type Pin =
  | key         // It's a map's entry at the loop's key.
  | slot(Expr)  // It's this slice's or array's item at the loop's key.
  // It's inside what the loop's value points to, and the loop does no more with the key than log
  // it. Two entries may hold one pointer, but then nothing else tells their iterations apart.
  | pointer
  | shared_pointer  // The same, in a loop that uses the key.

pub data Access { act: Act, spot: Spot, pin: Pin? = none }

pub type Deed =
  | access(Access)
  | exit(List<Action>?)  // How it ends the loop, or none if that differs from entry to entry.
  | draw                 // It draws from a random generator that other iterations use too.
  | log                  // It writes to the log.
  | unknown(Text)

pub data Effect {
  deed: Deed,
  statement: StatementId,
  line: Int,
  name: Text = "",
  inside: Text = "",         // The function that does it, if the loop only calls for it.
  root: VariableId? = none,  // The variable that the name begins with.
}

pub fn Act.is_write(self) -> Bool { self is not (:look | :visit) }

pub fn Access.is_own(self) -> Bool { @pin is some(pin) and pin != :shared_pointer }

pub fn Effect.is_write(self) -> Bool { @deed is :access(access) and access.act.is_write() }

pub fn Effect.only_looks(self) -> Bool { @deed is :access(access) and not access.act.is_write() }

// Says whether two iterations can do these to one place in either order.
pub fn commute(a: Act, b: Act) -> Bool {
  match a {
    :look | :visit => not b.is_write()
    :combine(_) | :set(_) | :win(_, _) | :fill(_, _, _) | :advance(_) | :remove => a == b
    :append(_, _) => b is :append(_, _)  // Sorting makes up for the order.
    :float_total | :join_text | :fold | :store | :unsettled(_) => false
  }
}
