// A lot's tally as a file for a spreadsheet.
import csv
import ../../share/tally { Row }

pub fn as_csv(rows: [Row]) -> Text {
  var sheet = csv.Writer.for_programs(',')
  sheet.write_row([
    "Width (cm)", "Height (m)", "Trees", "Each (m3)", "Volume (m3)", "Basis", "Suspicious",
  ])
  for row in rows {
    sheet.write_row([
      "{row.size.width}",
      "{row.size.height}",
      "{row.trees}",
      row.each.volume()?.text() else "",
      row.volume()?.text() else "",
      row.each.basis(),
      if row.is_suspicious { "yes" } else { "no" },
    ])
  }

  sheet.take_text()
}
