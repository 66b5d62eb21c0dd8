expect Bays.whole_shelf().iter().list() == List.filled_by(24, bay => bay)
expect "{Bays.of([23, 0, 5, 5])}" == "[0, 5, 23]"

test "a set of bays agrees with a list" (left: List<Bay>, right: List<Bay>, bay: Bay) {
  (a, b) = (Bays.of(left), Bays.of(right))
  expect a.count() == Set.of(left).size
  expect a.is_empty() == left.is_empty()
  expect a.union(b).has(bay) == (left.has(bay) or right.has(bay))
  expect a.intersection(b).has(bay) == (left.has(bay) and right.has(bay))
  expect a.difference(b).has(bay) == (left.has(bay) and not right.has(bay))

  var rest = copy a
  rest.remove(bay)
  expect rest == Bays.of(left.filter(other => other != bay))
}
