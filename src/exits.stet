// Deals with a break or a return that ends the loop before every entry has had its turn.
part of walker

fn Walker.is_exit(self, statement: Statement) -> Bool {
  @frame.is_loop and match statement.action {
    :jump(:out_of(id)) => id <= @frame.first_statement
    :jump(:next_of(id)) => id < @frame.first_statement
    :give_back(_) => true
    else => false
  }
}

// In `found = true; break`, the assignment is part of how the loop ends, and not a change that
// other iterations could see. This returns where a block's ending begins.
fn Walker.ending_start(edit self, block: [Statement]) -> Int {
  if not (block.last() is some(last) and @is_exit(last)) { return block.size }
  var start = block.size - 1
  while start > 0 and (@is_fixed_assignment(block[start - 1]) or @only_logs(block[start - 1])) {
    start -= 1
  }

  start
}

fn Walker.is_fixed_assignment(edit self, statement: Statement) -> Bool {
  :assign([target], [value]) = statement.action else return false
  @is_fixed(target)
    and @is_fixed(value)
    and not value.mentions(target)
    and @is_pure(target)
    and @is_pure(value)
}

// Walks an exit, and any fixed assignments and logging that lead up to it. It's listed once for
// each name.
fn Walker.walk_ending(edit self, statements: [Statement]) {
  exit = statements.last() else return
  var ending = List<Action>()
  for statement in statements {
    if @only_logs(statement) { @walk_statement(statement) } else { ending.push(statement.action) }
  }

  @enter(exit)
  var names = List<Text>()
  for action in ending {
    :assign([target], [value]) = action else continue
    @locate(target)
    @walk(value)
    names.push(@memory.package.spell(target))
  }

  values = exit.exprs()
  @walk_all(values)
  if not values.is_empty() {
    names.push("the result")
  } else if names.is_empty() or exit.action != :jump(:out_of(@frame.first_statement)) {
    names.push("the way out")
  }

  is_fixed = values.all(value => @is_fixed(value))
  deed: Deed = :exit(if is_fixed { ending } else { none })
  for name in names { @add_effect(deed, name) }
}
