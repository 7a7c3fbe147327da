// Follows sequence numbers that have 16 bits, and so wrap around to 0.
import ./rows { invalid, Row }

pub const wrap_period = 65_536

// `rows` are in the order that they arrived, and `wraps` is none if the upload left it out.
pub fn follow_wraps(edit rows: [Row], wraps: Bool?) {
  require not rows.is_empty()

  match wraps {
    some(true) => unwrap(edit rows)
    some(false) => {}
    none => refuse_wrap(rows)
  }
}

// Takes each 16-bit number to mean the nearest one to the highest before it, and the lower on a
// tie.
fn unwrap(edit rows: [Row]) {
  require not rows.is_empty()
  claim every at, row in rows { (row.sequence - (old rows)[at].sequence) % 65_536 == 0 }

  // No packet is read as over 32,768 behind the highest before it, or as that many ahead.
  claim every at in 1..rows.size {
    (every earlier in 0..at { rows[at].sequence >= rows[earlier].sequence - 32_768 })
      and any earlier in 0..at { rows[at].sequence < rows[earlier].sequence + 32_768 }
  }

  half = wrap_period / 2
  var highest = rows[0].sequence
  for at in 1..rows.size {
    invariant every earlier in 0..at { rows[earlier].sequence <= highest }
    invariant any earlier in 0..at { rows[earlier].sequence == highest }

    rows[at].sequence = highest + (rows[at].sequence - highest + half).floor_mod(wrap_period) - half
    highest = max(highest, rows[at].sequence)
  }
}

// Only the user knows whether such a fall is a wrap.
fn refuse_wrap(rows: [Row]) {
  if rows.any(row => row.sequence >= wrap_period) { return }
  var highest = 0
  for row in rows {
    if highest - row.sequence > wrap_period / 2 {
      fail invalid(
        "line {row.line}: sequence falls from {highest} to {row.sequence}, so set wraps to true or false"
      )
    }

    highest = max(highest, row.sequence)
  }
}
