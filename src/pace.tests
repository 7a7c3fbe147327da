const usual = Settings { target_depth: 4, capacity: 100, max_rate: 1.5, rate_step: 0.01 }

test "the rate rises by a step at a time, up to the largest" {
  expect next_rate(usual, 1, 100, 0) == 1.01
  expect next_rate(usual, 1.495, 100, 0) == 1.5
  expect next_rate(usual, 1.5, 100, 0) == 1.5
}

test "the rate falls by a step at a time, down to normal" {
  depth = each(0, 4)
  expect next_rate(usual, 1.5, depth, 0) == 1.49
  expect next_rate(usual, 1.005, depth, 0) == 1
  expect next_rate(usual, 1, depth, 0) == 1
}

test "the rate eases back before the buffer is down to its target" {
  expect next_rate(usual, 1.3, 4 + 16, 0) == 1.31
  expect next_rate(usual, 1.3, 4 + 9, 0) == 1.3
  expect next_rate(usual, 1.3, 4 + 4, 0) == 1.29
}

expect next_rate(Settings { ..usual, max_rate: 1 }, 1, 100, 0) == 1

const in_pauses = Settings { ..usual, pauses_only: true }

test "with pauses_only, a frame that isn't silence is at normal speed however deep the buffer is" {
  expect next_rate(in_pauses, each<Rate>(1, 1.005, 1.01), 100, 0) == 1
}

test "with pauses_only, a silence is only held back if it couldn't otherwise ease back in time" {
  expect next_rate(in_pauses, 1.3, 100, 31) == 1.31
  expect next_rate(in_pauses, 1.3, 100, 30) == 1.3
  expect next_rate(in_pauses, 1.3, 100, 29) == 1.29
  expect next_rate(usual, 1.3, 100, 29) == 1.31
}
