fn Buffer.receive_all(edit self, positions: [Size]) -> List<Arrival> {
  var arrivals = List<Arrival>()
  for position in positions { arrivals.push(@receive(position)) }
  arrivals
}

test "packets are played in order, and a missing one still takes its turn" {
  var buffer = Buffer(5, 4)
  expect buffer.receive_all([3, 0, 1]) == [:kept, :kept, :kept]
  expect buffer.play() == 0
  expect buffer.play() == 1
  expect buffer.play() is none
  expect buffer.play() == 3
  expect buffer.depth == 0
}

test "a second copy is a duplicate, whether the first is waiting, was played or was late" {
  var buffer = Buffer(5, 3)
  expect buffer.receive_all([1, 2, 2]) == [:kept, :kept, :duplicate]
  buffer.skip_missing()
  expect buffer.play() == 1
  expect buffer.receive_all([1, 0, 0]) == [:duplicate, :late, :duplicate]
}

test "a full buffer discards its earliest packet, and gives up on those before it" {
  var buffer = Buffer(2, 5)
  expect buffer.receive_all([1, 2, 3, 0]) == [:kept, :kept, :overflow, :late]
  expect buffer.depth == 2
  expect buffer.play() == 2
}

test "the packet that's discarded may be the one that has just arrived" {
  var buffer = Buffer(2, 3)
  expect buffer.receive_all([1, 2, 0]) == [:kept, :kept, :overflow]
  expect buffer.play() == 1
}

test "a spurt's last packet is held until it's played or discarded, and not if it's late" {
  var buffer = Buffer(1, 5)
  expect buffer.receive(1, ends_spurt: true) == :kept and buffer.holds_spurt_end()
  expect buffer.receive(2) == :overflow and not buffer.holds_spurt_end()
  expect buffer.receive(0, ends_spurt: true) == :late and not buffer.holds_spurt_end()
  expect buffer.receive(3, ends_spurt: true) == :overflow and buffer.holds_spurt_end()
  expect buffer.play() == 3
  expect not buffer.holds_spurt_end()
}
