// Deals with log.Print, log.Printf and log.Println. What they write, and in what order, is no part
// of a loop's outcome.
part of walker

fn Walker.walk_log(edit self, operands: [Expr]) {
  @walk_all(operands)
  if @memory.package.may_redirect_log {
    @unknown("uses a log that the package may send somewhere other than a file")
  }

  @frame.effects.push(Effect { deed: :log, statement: @frame.statement, line: @frame.line })
}
