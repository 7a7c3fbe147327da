// Reads the rows of a trace's CSV file.
import csv
import error
import ../trace { max_size, Milliseconds }
import ./options { Options }
import ./wraps { wrap_period }

// Without a clock rate, `timestamp` is 0.
pub data Row { line: Int, sequence: Int, arrival_ms: Milliseconds, timestamp: u32 }

const max_columns = 100
const max_sequence = 999_999_999_999_999  // JavaScript can still read this exactly.

// Returns the rows in the file's order.
pub fn read_rows(file: [u8], options: Options) -> List<Row> {
  text = file.utf8() else fail invalid("the file isn't UTF-8 text")
  read_csv(text, options) catch csv.ParseError(e) {
    fail invalid("line {e.line} isn't valid CSV: {e.kind}")
  }
}

fn read_csv(text: Str, options: Options) -> List<Row> {
  var reader = csv.named_reader(text, ',', max_columns), rows = List<Row>()
  reader.rename_columns(name => name.trim().lower_ascii())
  sequence_column = reader.names.find("sequence") else fail invalid("no column is named sequence")
  arrival_column =
    reader.names.find("arrival_ms") else fail invalid("no column is named arrival_ms")
  timestamp_column: Int? = if options.clock_rate is none {
    none
  } else {
    reader.names.find("timestamp") else fail invalid("no column is named timestamp")
  }

  highest = if options.wraps == true { wrap_period - 1 } else { max_sequence }

  while reader.next() {
    if rows.size == max_size { fail invalid("the file has more than {max_size} packets") }
    line = reader.line
    sequence = read_sequence(reader.row[sequence_column], highest)
      else fail invalid("line {line}: sequence must be a whole number from 0 to {highest}")
    arrival_ms = read_arrival(reader.row[arrival_column])
      else fail invalid("line {line}: arrival_ms must be 0 or more, with at most 3 decimal places")
    timestamp = (if timestamp_column is some(at) { read_timestamp(reader.row[at]) } else { 0 })
      else fail invalid("line {line}: timestamp must be a whole number from 0 to 4294967295")
    rows.push(Row { line, sequence, arrival_ms, timestamp })
  }

  rows
}

fn read_sequence(cell: Str, highest: Int) -> Int? {
  sequence = try cell.trim().to_int()
  if 0 <= sequence <= highest { sequence } else { none }
}

fn read_arrival(cell: Str) -> Milliseconds? {
  arrival_ms = try Milliseconds.read(cell.trim())
  if arrival_ms >= 0 { arrival_ms } else { none }
}

fn read_timestamp(cell: Str) -> u32? { u32.of(try cell.trim().to_int()) }

pub fn by_sequence(rows: [Row]) -> List<Row> {
  var sorted = copy rows
  sorted.sort_by_int(row => row.sequence)
  sorted
}

pub fn invalid(take reason: error.Sentence) -> error.Error {
  error.bad_request(reason, code: "invalid_trace")
}
