// Deals with log.Print, log.Printf and log.Println. What they write, and in what order, is no part
// of a loop's outcome.
part of walker

fn Walker.walk_log(edit self, operands: [Expr]) {
  @walk_all(operands)
  if @memory.package.may_redirect_log {
    @unknown("uses a log that the package may send somewhere other than a file")
  }

  @frame.effects.push(Effect { deed: :log, statement: @frame.statement, line: @frame.line })
}

pub fn Walker.overlooks(self, effect: Effect) -> Bool { @examines_logging and effect.deed == :log }

// Says whether the statement can be left out of a pattern that it interrupts, as `trace(k)` or
// `if debug { log.Print(k) }` can. It still has to be walked, for what it reads.
fn Walker.only_logs(edit self, statement: Statement) -> Bool {
  @examines_logging and match statement.action {
    :evaluate(call) => @is_pure(call) and @expr_effects(call).any(effect => effect.deed == :log)
    :branch(arms) => arms.any(arm => not arm.body.is_empty())
      and arms.all(arm => arm.body.all(inner => @only_logs(inner)) and @is_pure(arm.condition))
    else => false
  }
}
