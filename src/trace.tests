import error
import ./reading/results { arrivals, refusal }
import ./samples { file_of }

test "positions and times count from the lowest and the earliest" {
  file = file_of("101,1800000000000.5 100,1800000000001 104,1800000000080.125")
  expect arrivals(file) == "1@0.000 0@0.500 4@79.625"
  trace = parse(file, Options {})
  expect trace.first_sequence == 100 and trace.span == 5
}

test "rows are sorted by arrival, and a tie keeps the file's order" {
  expect arrivals(file_of("0,50 2,10 1,10")) == "2@0.000 1@0.000 0@40.000"
}

test "a trace may span 500,000 frames, and no more" {
  expect refusal(file_of("1,0 500000,10000000")) == "accepted"
  expect refusal(file_of("0,0 500000,0")) == "the sequence numbers span more than 500000 frames"
  expect refusal(file_of("0,0 1,10000000.001")) == "the arrival times span more than 500000 frames"
}

test "any numbers are refused, or else give a packet for each row" (
  rows: List<(Int, Milliseconds)>,
  options: Options,
) {
  file = file_of(rows.map(((sequence, arrival)) => "{sequence},{arrival}").join(" "))
  trace = parse(file, options) catch error.Error { status: 400, .. } { return }
  expect trace.packets.size == rows.size
  expect trace.packets.map(packet => packet.arrival_ms).is_sorted()
  expect trace.packets.all(packet => packet.position < trace.span)
}
