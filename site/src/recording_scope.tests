// Where a click on each of six syllables leads.
fn places(scope: Scope, recorded_count: Size) -> List<Size> {
  List.filled_by(6, place => scope.nearest_place(place, recorded_count))
}

test "a whole tune can be played as far as it's recorded, and ends with the words" {
  scope = Target.whole_tune.scope([2, 3, 1])
  expect places(scope, 3) == [0, 1, 2, 3, 3, 3] and scope.has(0) and scope.has(5)
  expect scope.is_complete(6) and not scope.is_complete(5)
}

test "a line can't be left, and ends with its last syllable" {
  scope = Target.line(1).scope([2, 3, 1])
  expect places(scope, 1) == [2, 2, 2, 3, 3, 3] and places(scope, 3) == [2, 2, 2, 3, 4, 4]
  expect [1, 2, 4, 5].map(it => scope.has(it)) == [false, true, true, false]
  expect scope.is_complete(3) and not scope.is_complete(2)
}

test "a line that has gone records nothing, and never ends by itself" {
  scope = Target.line(1).scope([2])
  count = each(0..3)
  expect places(scope, count) == [2; 6] and not scope.has(count) and not scope.is_complete(count)
}
