fn lower(column: Size) -> Test { :compare(column, [:less]) }
fn higher(column: Size) -> Test { :compare(column, [:greater]) }
fn same(column: Size) -> Test { :compare(column, [:equal]) }

test "a comparison with a tie-break has two ranks" {
  test = either(both(lower(0), same(1)), higher(1))
  found = ranks(test, 2)
  expect found == [Rank { column: 1, lower_wins: false }, Rank { column: 0, lower_wins: true }]
  expect answer_on_tie(test, found) == false
  expect answer(test, [], 1, :unordered) == false
}

test "a comparison that no column decides has no ranks" {
  expect ranks(each(either(lower(0), lower(1)), both(lower(0), lower(1)), same(0)), 2) == []
}

test "a tie-break that doesn't rank is left open" {
  test = either(lower(0), both(same(0), negation(same(1))))
  expect ranks(test, 2).size == 1 and answer_on_tie(test, ranks(test, 2)) is none
}
