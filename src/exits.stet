// Deals with a break or a return that ends the loop before every entry has had its turn.
part of walker

fn Walker.is_exit(self, statement: Statement) -> Bool {
  @frame.is_loop and match statement.action {
    :jump(:out_of(id)) => id <= @frame.first_statement
    :jump(:next_of(id)) => id < @frame.first_statement
    :give_back(_) => true
    else => false
  }
}

// In `found = true; break`, the assignment is part of how the loop ends, and not a change that
// other iterations could see. This returns where a block's ending begins.
fn Walker.ending_start(edit self, block: [Statement]) -> Int {
  if not (block.last() is some(last) and @is_exit(last)) { return block.size }
  var start = block.size - 1
  while start > 0 and @is_fixed_assignment(block[start - 1]) { start -= 1 }
  start
}

fn Walker.is_fixed_assignment(edit self, statement: Statement) -> Bool {
  :assign([target], [value]) = statement.action else return false
  @is_fixed(target)
    and @is_fixed(value)
    and not value.mentions(target)
    and @is_pure(target)
    and @is_pure(value)
}

// Walks an exit, and any fixed assignments that lead up to it.
fn Walker.walk_ending(edit self, ending: [Statement]) {
  exit = ending.last() else return
  @enter(exit)
  values = exit.exprs()
  @walk_all(values)
  is_fixed = values.all(value => @is_fixed(value))
  name = if is_fixed and ending[0].action is :assign([target], _) {
    @memory.package.spell(target)
  } else if values.is_empty() {
    "the way out"
  } else {
    "the result"
  }

  deed: Deed = :exit(if is_fixed { ending.map(statement => statement.action) } else { none })
  @frame.effects.push(Effect { deed, statement: exit.id, line: exit.line, name })
}
