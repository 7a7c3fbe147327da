// A run's report, which is its timeline as CSV. It's stored as it will be downloaded.
import csv
import ./playout { Frame }

const header = "frame time_ms rate depth output sequence late duplicates overflow wait_ms"

// No cell holds a user's text, so none can run as a formula in a spreadsheet.
pub fn timeline_csv(frames: [Frame]) -> Text {
  var sheet = csv.Writer.for_programs(',')
  for name in header.words() { sheet.write_cell(name) }
  for number, frame in frames {
    sheet.write_row([
      "{number}",
      "{frame.time_ms}",
      "{frame.rate}",
      "{frame.depth}",
      "{frame.output}",
      if frame.sequence is some(sequence) { "{sequence}" } else { "" },
      "{frame.drops.late}",
      "{frame.drops.duplicates}",
      "{frame.drops.overflow}",
      if frame.wait_ms is some(wait) { "{wait}" } else { "" },
    ])
  }

  sheet.take_text()
}
