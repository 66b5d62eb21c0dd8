test "a rest counts down from the latest cut, and leaves nothing behind" {
  var rests = Rests.new()
  for _ in 0..2 {
    rests.begin(7, 2)
    rests.pass_tick()
    expect rests.left(7) == 1 and rests.left(8) == 0
  }

  rests.pass_tick()
  expect rests.left(7) == 0 and rests.ends.is_empty()
}
