// Decides whether a comparison of two things ranks them as a league table does: by one column, then
// where that ties by the next, and so on. Such a ranking is the same in whatever order they meet.

// How the first thing compares with the second, in one column. NaN is unordered.
pub type Relation = less | equal | greater | unordered

pub type Test =
  | always(Bool)
  | compare(column: Size, holds_if: List<Relation>)
  | choose(condition: Test, yes: Test, no: Test)

pub data Rank { column: Size, lower_wins: Bool }

pub fn negation(take test: Test) -> Test { :choose(test, :always(false), :always(true)) }
pub fn both(take a: Test, take b: Test) -> Test { :choose(a, b, :always(false)) }
pub fn either(take a: Test, take b: Test) -> Test { :choose(a, :always(true), b) }

// The test's answer, for two things whose columns have these relations.
pub spec fn passes(test: Test, relations: [Relation]) -> Bool {
  match test {
    :always(answer) => answer
    :compare(column, holds_if) => holds_if.has(relation_in(relations, column))
    :choose(condition, yes, no) => if passes(condition, relations) {
      passes(yes, relations)
    } else {
      passes(no, relations)
    }
  }
}

pub spec fn relation_in(relations: [Relation], column: Size) -> Relation {
  if column < relations.size { relations[column] } else { :equal }
}

pub spec fn all_tie(ranks: [Rank], relations: [Relation]) -> Bool {
  every rank in ranks { relation_in(relations, rank.column) == :equal }
}

// Where the ranks before it tie, this one decides the test, whatever the other columns hold.
pub spec fn decides(test: Test, before: [Rank], rank: Rank, relations: [Relation]) -> Bool {
  relation = relation_in(relations, rank.column)
  if all_tie(before, relations) and relation is :less | :greater {
    passes(test, relations) == ((relation == :less) == rank.lower_wins)
  } else {
    true
  }
}

// Returns the columns that the test ranks by, with the most important first. It stops at the first
// that doesn't decide by itself.
pub fn ranks(test: Test, column_count: Size) -> List<Rank> {
  claim every relations: List<Relation> {
    every at in 0..result.size { decides(test, result[..at], result[at], relations) }
  }

  var found = List<Rank>()
  while next_rank(test, column_count, found) is some(rank) { found.push(rank) }

  found
}

fn next_rank(test: Test, column_count: Size, before: [Rank]) -> Rank? {
  claim if result is some(rank) {
    every relations: List<Relation> { decides(test, before, rank, relations) }
  }

  for column in 0..column_count {
    if before.any(rank => rank.column == column) { continue }
    if_less = answer(test, before, column, :less) else continue
    if answer(test, before, column, :greater) == (not if_less) {
      return Rank { column, lower_wins: if_less }
    }
  }

  none
}

// Returns the test's answer where all of the ranks tie, if that's enough to tell.
pub fn answer_on_tie(test: Test, ties: [Rank]) -> Bool? { answer(test, ties, none, :equal) }

// Returns the test's answer where the ranks tie and one more column has this relation, if it's the
// same whatever the other columns hold.
pub fn answer(test: Test, ties: [Rank], column: Size?, relation: Relation) -> Bool? {
  claim if result is some(found) {
    every relations: List<Relation> {
      is_given = if column is some(given) {
        relation_in(relations, given) == relation
      } else {
        true
      }

      if is_given and all_tie(ties, relations) { passes(test, relations) == found }
    }
  }

  match test {
    :always(found) => found
    :compare(compared, holds_if) => if column == compared {
      holds_if.has(relation)
    } else if ties.any(rank => rank.column == compared) {
      holds_if.has(:equal)
    } else {
      none
    }
    :choose(condition, yes, no) => match answer(condition, ties, column, relation) {
      some(true) => answer(yes, ties, column, relation)
      some(false) => answer(no, ties, column, relation)
      none => {
        if_yes = answer(yes, ties, column, relation)
        if if_yes == answer(no, ties, column, relation) { if_yes } else { none }
      }
    }
  }
}
