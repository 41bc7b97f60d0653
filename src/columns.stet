// Lays out the tables that are printed.
import unicode

// No column is wider than this, or one very long cell would lengthen every other line.
const widest_column = 60

// Like `unicode.format_table`, but a cell that's too wide for a column just runs on in its own row.
pub fn lined_up(rows: [List<Text>], alignments: [unicode.Align]) -> Text {
  var widths = alignments.map(_ => 0), text = ""
  for row in rows {
    for column, cell in row {
      width = unicode.display_width(cell)
      if width <= widest_column { widths[column] = max(widths[column], width) }
    }
  }

  for row in rows {
    cells = List.filled_by(row.size, column => match alignments[column] {
      :left if column == row.size - 1 => row[column]
      :left => unicode.pad_end(row[column], widths[column])
      :right => unicode.pad_start(row[column], widths[column])
    })

    text.add(cells.join("  ") + "\n")
  }

  text
}

pub fn grouped(number: i128) -> Text { number.text().with_commas() }
