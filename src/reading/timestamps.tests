import ../samples { file_of, voice }
import ./options { Options }
import ./results { pauses_in, refusal }

test "bad timestamps are refused with the reason, even in a stray packet" {
  expect refusal(file_of("0,0"), voice) == "no column is named timestamp"
  expect refusal(file_of("0,{each("", "x", "-1", "1.5", "4294967296")},0"), voice)
    == "line 2: timestamp must be a whole number from 0 to 4294967295"
  expect refusal(file_of("0,160,0 1,0,20"), voice)
    == "line 3: timestamp falls, or rises by 2^31 or more, from line 2"
  expect refusal(file_of("1,0,0 0,160,900"), voice)
    == "line 2: timestamp falls, or rises by 2^31 or more, from line 3"
  expect refusal(file_of("0,0,0 0,160,20"), voice)
    == "line 3: timestamp differs from its copy's on line 2"
  expect refusal(file_of("0,160,0 1,320,20 0,0,900"), voice)
    == "line 4: timestamp differs from its copy's on line 2"
}

test "timestamps may rise by under 2^31 at once, and by 500,000 frames in all" {
  too_long = "the timestamps span more than 500000 frames"
  expect pauses_in("0,0,0 1,80000000,20") == [(0, 499_999)]
  expect refusal(file_of("0,0,0 1,80000001,20"), voice) == too_long
  expect refusal(file_of("0,0,0 2,80000001,20 1,40000000,40"), voice) == too_long

  fast = Options { clock_rate: 1_000_000 }
  expect refusal(file_of("0,0,0 1,2147483647,0 2,4294967294,0 3,2147483645,0"), fast) == "accepted"
  expect refusal(file_of("0,0,0 1,2147483648,0"), fast).contains("2^31")
}
