import ../samples { file_of }
import ./results { arrivals, refusal }

test "a spreadsheet's export is read, whatever other columns it has" {
  file = "\u{feff}Arrival_ms,note, Sequence\r\n5,\"a, b\", 7\r\n\r\n25,,8"
  expect arrivals(file) == "0@0.000 1@20.000"
}

test "a bad cell is refused with its line" {
  expect refusal(file_of("0,0 {each("", "x", "-1", "1.5", "1000000000000000")},20"))
    == "line 3: sequence must be a whole number from 0 to 999999999999999"
  expect refusal(file_of("0,0 1,{each("", "nan", "-1", "0.0001", "1e30")}"))
    == "line 3: arrival_ms must be 0 or more, with at most 3 decimal places"
}

expect refusal([0xff]) == "the file isn't UTF-8 text"
expect refusal("") == "no column is named sequence"
expect refusal("sequence,time\n0,0\n") == "no column is named arrival_ms"
expect refusal("sequence,arrival_ms\n") == "the file has no packets"
expect refusal(file_of("0,0 1")) == "line 3 isn't valid CSV: wrong_cell_count"
