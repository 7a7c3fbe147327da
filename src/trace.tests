const header = "sequence,arrival_ms\n"

fn arrivals(file: Str, format: Format = Format {}) -> Text {
  parse(file, format).packets.map(packet => "{packet.position}@{packet.arrival_ms}").join(" ")
}

fn refusal(file: [u8], format: Format = Format {}) -> Text {
  _ = parse(file, format) catch e {
    expect e.status == 400
    return e.public_message()
  }

  "accepted"
}

test "positions and times count from the lowest and the earliest" {
  file = header + "101,1800000000000.5\n100,1800000000001\n104,1800000000080.125\n"
  expect arrivals(file) == "1@0.000 0@0.500 4@79.625"
  trace = parse(file, Format {})
  expect trace.first_sequence == 100 and trace.span == 5
}

test "rows are sorted by arrival, and a tie keeps the file's order" {
  expect arrivals(header + "0,50\n2,10\n1,10\n") == "2@0.000 1@0.000 0@40.000"
}

test "a spreadsheet's export is read, whatever other columns it has" {
  file = "\u{feff}Arrival_ms,note, Sequence\r\n5,\"a, b\", 7\r\n\r\n25,,8"
  expect arrivals(file) == "0@0.000 1@20.000"
}

test "16-bit numbers are followed across a wrap, even out of order" {
  file = header + "65534,0\n0,1\n65535,2\n1,3\n"
  expect arrivals(file, Format { wraps: true }) == "0@0.000 2@1.000 1@2.000 3@3.000"
  expect parse(file, Format {}).span == 65_536
  expect parse(header + "0,0\n65535,1\n", Format { wraps: true }).first_sequence == -1
  expect refusal(header + "65536,0\n", Format { wraps: true })
    == "line 2: sequence must be a whole number from 0 to 65535"
}

test "a bad cell is refused with its line" {
  expect refusal(header + "0,0\n{each("", "x", "-1", "1.5", "1000000000000000")},20\n")
    == "line 3: sequence must be a whole number from 0 to 999999999999999"
  expect refusal(header + "0,0\n1,{each("", "nan", "-1", "0.0001", "1e30")}\n")
    == "line 3: arrival_ms must be 0 or more, with at most 3 decimal places"
}

expect refusal([0xff]) == "the file isn't UTF-8 text"
expect refusal("") == "no column is named sequence"
expect refusal("sequence,time\n0,0\n") == "no column is named arrival_ms"
expect refusal(header) == "the file has no packets"
expect refusal(header + "0,0\n1\n") == "line 3 isn't valid CSV: wrong_cell_count"

test "a trace may span 500,000 frames, and no more" {
  expect refusal(header + "1,0\n500000,10000000\n") == "accepted"
  expect refusal(header + "0,0\n500000,0\n") == "the sequence numbers span more than 500000 frames"
  expect refusal(header + "0,0\n1,10000000.001\n")
    == "the arrival times span more than 500000 frames"
}

test "any numbers are refused, or else give a packet for each row" (
  rows: List<(Int, Milliseconds)>,
  format: Format,
) {
  file = header + rows.map(((sequence, arrival)) => "{sequence},{arrival}\n").join("")
  trace = parse(file, format) catch error.Error { status: 400, .. } { return }
  expect trace.packets.size == rows.size
  expect trace.packets.map(packet => packet.arrival_ms).is_sorted()
  expect trace.packets.all(packet => packet.position < trace.span)
}
