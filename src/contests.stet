// Recognizes `if gap < nearest { nearest = gap; catcher = name }`, in which each entry challenges
// the best so far. What's kept is the same in every order only if the ranking settles it.
part of walker

// A branch whose conditions rank each entry against what's held.
type Contest {
  arms: [Arm],
  prizes: [(Expr, Expr)],  // Each target that the arms assign, with its new value.
  held: [Expr],            // Those targets.
  comparison: Comparison,
  conditions: List<Test>,  // One for each arm.
  replaces: Test,          // Whether the entry takes the place of what's held.
  ranks: List<Rank>,
}

// Returns false, having recorded nothing, if the branch isn't a contest.
fn Walker.walk_contest(edit self, written: [Arm]) -> Bool {
  (arms, logs) = @without_logging(written) else return false
  prizes = prizes_of(arms) else return false
  held = prizes.map(prize => prize.0)
  if not @are_shared_together(held) { return false }
  contest = recognize_contest(@memory.package, arms, prizes, held) else return false
  if not @is_fair_contest(contest) { return false }
  acts = @prize_acts(contest) else return false

  // The contest's own reads of what it holds are accounted for by its writes.
  for arm in arms { @walk(arm.condition.without(held)) }
  for index, (target, value) in prizes {
    @walk(value)
    @write(acts[index], target)
  }

  for statement in logs { @walk_statement(statement) }
  true
}

// Parts the arms' assignments from their logging, if that's all that they do.
fn Walker.without_logging(edit self, written: [Arm]) -> (List<Arm>, List<Statement>)? {
  var arms = List<Arm>(), logs = List<Statement>()
  for at, arm in written {
    var body = List<Statement>()
    for statement in arm.body {
      if statement.action is :assign(_, _) {
        body.push(statement)
      } else if @only_logs(statement) {
        logs.push(statement)
      } else {
        return none
      }
    }

    is_else = at == written.size - 1 and arm.condition.form == :constant("true")
    if is_else and body.is_empty() and not arm.body.is_empty() { continue }
    arms.push(Arm { condition: arm.condition, body })
  }

  (arms, logs)
}

// Lists each target that the arms assign with its new value, if that's all that they do.
fn prizes_of(arms: [Arm]) -> List<(Expr, Expr)>? {
  var prizes = List<(Expr, Expr)>()
  for arm in arms {
    for statement in arm.body {
      :assign(targets, values) = statement.action else return none
      if targets.size != values.size { return none }
      for index, target in targets { prizes.push_unique((target, values[index])) }
    }
  }

  for (target, _) in prizes {
    if prizes.count(prize => prize.0 == target) > 1 { return none }
    if prizes.any(prize => prize.1.mentions(target)) { return none }
  }

  prizes
}

// Says whether there are targets, which outlast the iteration and are all picked in the same way.
fn Walker.are_shared_together(self, held: [Expr]) -> Bool {
  not held.is_empty()
    and held.all(target => not @is_private(target) and @group_of(target) == @group_of(held[0]))
}

// Returns none unless the arms' conditions rank the entries.
fn recognize_contest(
  package: Package,
  arms: [Arm],
  prizes: [(Expr, Expr)],
  held: [Expr],
) -> Contest? {
  var comparison = Comparison.new(package, prizes), conditions = List<Test>()
  for arm in arms {
    condition = if arms.size == 1 { without_filters(arm.condition, held) } else { arm.condition }
    conditions.push(try comparison.test(condition))
  }

  replaces = comparison.with_flags(takes_arm(conditions, index => not arms[index].body.is_empty()))
  ranks = ranking.ranks(replaces, comparison.columns.size)
  if ranks.is_empty() or ranking.answer_on_tie(replaces, ranks) is none { return none }
  Contest { arms, prizes, held, comparison, conditions, replaces, ranks }
}

fn Walker.is_fair_contest(edit self, contest: Contest) -> Bool {
  Contest { arms, prizes, held, comparison, .. } = contest

  // Every entry has to be measured by the same rule, and measuring mustn't change anything.
  if not comparison.columns.all(column => @is_fixed(column.second.without(held))) { return false }
  if not arms.all(arm => @is_pure(arm.condition)) { return false }
  if not prizes.all(prize => @is_pure(prize.0) and @is_pure(prize.1)) { return false }

  // Nor may an entry go on changing what it was measured by, once it has won.
  for (target, value) in prizes {
    if not @memory.package.may_hold_reference(target.type_id) { continue }
    is_measured = arms.any(arm => @reads_by_reference(arm.condition.without(held)))
    if is_measured and @may_lead_to_private(value) { return false }
  }

  true
}

// Says what the contest does to each prize, or returns none if an arm wrongly leaves one out.
fn Walker.prize_acts(self, contest: Contest) -> List<Act>? {
  if contest.may_turn_on_nan() { return contest.held.map(_ => :unsettled(:not_a_number)) }
  var acts = List<Act>()
  for index in 0..contest.prizes.size { acts.push(try @prize_act(contest, index)) }
  acts
}

fn Contest.may_turn_on_nan(self) -> Bool {
  for number, column in @comparison.columns {
    if column.may_be_nan and ranking.answer(@replaces, [], number, :unordered) != false {
      return true
    }
  }

  false
}

fn Walker.prize_act(self, contest: Contest, index: Int) -> Act? {
  Contest { arms, prizes, comparison, conditions, ranks, .. } = contest
  (target, value) = prizes[index]
  columns = comparison.columns
  own = ranks.first_where(rank => columns[rank.column].second == target)

  // An arm may leave a target out only where the new value would equal the old.
  skips =
    takes_arm(conditions, at => not arms[at].body.is_empty() and not assigns(arms[at], target))
  is_skipped = ranking.answer_on_tie(skips, []) != false
  if is_skipped and not (own is some(rank) and needs_tie(comparison.with_flags(skips), rank)) {
    return none
  }

  is_exact = @memory.package.is_exact(target.type_id)
  if own is some(rank) and is_exact and prizes.size == 1 and ranks.size == 1 {
    // A flag's new value always ranks higher, whether that's true or false.
    if @memory.package.kind(target.type_id) == :boolean { return :set(value) }
    return :combine(if rank.lower_wins { :min } else { :max })
  }

  has_key = ranks.any(rank => @is_exact_key(columns[rank.column].first))
  if (own is not none and is_exact) or (not is_skipped and (has_key or @is_fixed(value))) {
    return :win(@frame.statement, index)
  }

  :unsettled(if own is none { :tie } else { :signed_zero })
}

fn Walker.reads_by_reference(edit self, expr: Expr) -> Bool {
  @expr_effects(expr, @frame.log_view).any(effect => {
    effect.deed is :access(access) and access.spot.base is not :variable(_)
  })
}

// Writes to an iteration's own memory aren't listed, since whatever hands it to another iteration
// is. But a contest's reads of what it holds aren't listed either.
fn Walker.may_lead_to_private(self, value: Expr) -> Bool {
  if @role(value) is some(:value(_)) { return false }
  if not @frame.is_loop { return true }
  Memory { package, ownership } = @memory
  for id in @frame.locals.first..@frame.locals.end {
    variable = package.variable(id)
    is_reference = package.kind(variable.type_id) is :pointer | :slice | :map
    if @is_local(id)
        and (ownership.is_addressed(id) or (is_reference and @is_allocated_here(variable))) {
      return true
    }
  }

  false
}

fn Walker.is_exact_key(self, expr: Expr) -> Bool {
  @role(expr) == :key and @memory.package.is_exact(expr.type_id)
}

// Returns what picks the place that a target names, such as team in best[team]. The targets of one
// contest must all go by the same.
fn Walker.group_of(self, target: Expr) -> Expr? {
  if @is_fixed(target) { return none }
  match (target.form, target.operands[..]) {
    (:field(_), [whole]) => @group_of(whole)
    (:item | :element | :entry, [container, index]) if @is_fixed(container) => index
    else => target
  }
}

// Drops the parts of `a && b` that only decide whether an entry takes part.
fn without_filters(condition: Expr, held: [Expr]) -> Expr {
  if condition.form != :operator("&&") { return condition }
  operands = condition.operands.filter(operand => held.any(target => operand.mentions(target)))
  Expr { ..condition, operands }
}

// Returns the test of whether the arm that runs is one of those wanted.
fn takes_arm(conditions: [Test], is_wanted: fn(Int) -> Bool) -> Test {
  var test: Test = :always(false)
  for index, condition in reverse conditions {
    test = :choose(condition, :always(is_wanted(index)), test)
  }

  test
}

fn assigns(arm: Arm, target: Expr) -> Bool {
  arm.body.any(statement => statement.action is :assign(targets, _) and targets.has(target))
}

fn needs_tie(test: Test, rank: Rank) -> Bool {
  ranking.answer(test, [], rank.column, :less) == false
    and ranking.answer(test, [], rank.column, :greater) == false
}
