import ../pace { Settings }
import ../playout
import ../samples { file_of, voice }
import ../summary { summarize }
import ../trace { parse }
import ./options { Options }
import ./results { arrivals, refusal }

test "16-bit numbers are followed across a wrap, even out of order" {
  file = file_of("65534,0 0,1 65535,2 1,3")
  expect arrivals(file, Options { wraps: true }) == "0@0.000 2@1.000 1@2.000 3@3.000"
  expect parse(file, Options { wraps: false }).span == 65_536
  expect parse(file_of("0,0 65535,1"), Options { wraps: true }).first_sequence == -1
  expect refusal(file_of("65536,0"), Options { wraps: true })
    == "line 2: sequence must be a whole number from 0 to 65535"
}

test "a copy that's more than 32,768 numbers late is read as a later packet" {
  expect parse(file_of("0,0 20000,1 32768,2 0,3"), Options { wraps: true }).span == 32_769
  expect parse(file_of("0,0 20000,1 32769,2 0,3"), Options { wraps: true }).span == 65_537

  // Its timestamp then seems to fall.
  with_timestamps = file_of("0,0,0 20000,3200000,1 32769,5243040,2 0,0,3")
  expect refusal(with_timestamps, Options { ..voice, wraps: true }).contains("timestamp falls")
}

// Where a packet is from the highest number so far, within README.md's limits.
type Leap = Int where -32_768 <= it <= 32_767

test "with wraps, each packet within the limits is read as it was sent, whatever came before it" (
  first: u16,
  leaps: [Leap; 12],
) {
  var sent: List<Int> = [first], highest = Int(first)
  for leap in leaps {
    sent.push(highest + leap)
    highest += max(leap, 0)
  }

  rows = List.filled_by(sent.size, at => "{sent[at].floor_mod(65_536)},{at}")
  trace = parse(file_of(rows.join(" ")), Options { wraps: true })
  expect trace.packets.map(packet => trace.first_sequence + packet.position) == sent
}

// A perfect call of 60,000 packets, with a copy of one just after number 40,000.
fn call_with_copy(copied: Int, clock_rate: trace.ClockRate?) -> trace.Trace {
  rows = List.filled_by(60_000, n => "{n},{160 * n},{20 * n}")
  file = file_of("{rows.join(" ")} {copied},{160 * copied},800001")
  parse(file, Options { wraps: true, clock_rate })
}

test "with wraps, a copy that's just within the limit on lateness is only a duplicate" {
  call = call_with_copy(each(7233, 7232), each<trace.ClockRate?>(none, 8000))
  settings = Settings { target_depth: 3, capacity: 50, max_rate: 1.25 }
  totals = summarize(playout.replay(call, settings))
  expect (call.count_lost(), totals.played, totals.duplicates) == (0, 60_000, 1)
  expect (totals.late, totals.frames) == (0, 60_002)
}

test "with wraps, a copy that's just over the limit lengthens the call" {
  expect call_with_copy(7231, none).count_lost() == 12_767
}
