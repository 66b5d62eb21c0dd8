const all_off = Bays.whole_shelf()

fn queue_of(max_overtakes: Size, groups: [List<Bay>]) -> Queue {
  var queue = Queue.new(max_overtakes)
  for bays in groups { queue.add(Bays.of(bays)) }
  queue
}

fn Queue.counts(self) -> List<Size> { @groups.map(group => group.overtakes) }

test "a start counts against the groups that came before the first one that needs it" {
  var queue = queue_of(2, [[0, 1], [2], [1, 3]])
  expect queue.admit(1, all_off) and queue.counts() == [0, 0, 0]
  expect queue.admit(3, all_off) and queue.counts() == [1, 1, 0]
  expect queue.admit(9, all_off) and queue.counts() == [2, 2, 1]
  expect not queue.admit(2, all_off) and queue.counts() == [2, 2, 1]
  expect queue.admit(0, all_off)
}

test "a group whose drives have all started holds nobody back" {
  var queue = queue_of(0, [[0], [1]])
  expect not queue.admit(1, all_off)
  expect queue.admit(1, Bays.of([1]))
}

test "asking again neither resets a group's count nor moves it" {
  var queue = queue_of(1, [[0], [1]])
  expect queue.admit(1, all_off)
  queue.add(Bays.of([0]))
  expect queue.groups[0] == Group { bays: Bays.of([0]), requests: 2, overtakes: 1 }
}

test "a group stays until its last request is canceled" {
  var queue = queue_of(1, [[0], [1], [0]])
  expect queue.cancel(Bays.of([0])) and queue.needed() == Bays.of([0, 1])
  expect queue.cancel(Bays.of([0])) and queue.needed() == Bays.of([1])
  expect not queue.cancel(Bays.of([0]))
}

test "asking again and withdrawing that request gives no overtakes back" {
  var queue = queue_of(1, [[0], [1]])
  expect queue.admit(1, all_off)
  queue.add(Bays.of([0]))
  expect queue.cancel(Bays.of([0])) and not queue.admit(1, all_off)
}
