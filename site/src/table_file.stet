// The table as a file for a spreadsheet.
import csv
import ../../share/cells { VolumeTable }

// Each figure has a line of its own, so that its label can't be parted from it by a sort.
pub fn as_csv(current: VolumeTable) -> Text {
  var sheet = csv.Writer.for_programs(',')
  sheet.write_row(["Width (cm)", "Height (m)", "Volume (m3)", "Basis", "Trees", "Suspicious"])
  for cell in current.cells {
    volume = cell.figure.volume() else continue
    sheet.write_row([
      "{cell.size.width}",
      "{cell.size.height}",
      "{volume}",
      if cell.figure is :measured(_) { "measured" } else { "estimate" },
      "{cell.tree_count}",
      if cell.is_suspicious { "yes" } else { "no" },
    ])
  }

  sheet.take_text()
}
