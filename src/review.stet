// Lays out an image's tables for a person to read.
import unicode
import ./controller { Table, fan_duty }
import ./names

pub fn list_segments(tables: [Table]) -> Text {
  var rows: List<List<Text>> = [["sensor", "from", "to", "base", "Q8.8", "slope", "reaches"]]
  for table in tables {
    for index, segment in table.segments {
      end = table.end_of(index)
      rows.push([
        names.shown(table.name),
        "{segment.start}",
        "{end}",
        "{segment.base}",
        "0x{segment.slope.hex(4)}",
        (F64(segment.slope) / 256.0).to_fixed(3),
        "{segment.duty_at(end)}",
      ])
    }
  }

  unicode.format_table(rows, [:left, :right, :right, :right, :right, :right, :right])
}

// The last column is the fan's duty when every sensor reads that row's temperature.
pub fn list_duties(tables: [Table]) -> Text {
  require tables.size > 0

  var heading: List<Text> = ["temperature"]
  for table in tables { heading.push(heading_for(table.name)) }
  heading.push("fan")

  var rows: List<List<Text>> = [heading]
  for degrees in 0..256 {
    temperature = u8(degrees)
    var row: List<Text> = ["{temperature}"]
    for table in tables { row.push("{table.duty_at(temperature)}") }
    row.push("{fan_duty(tables, List.filled(tables.size, temperature))}")
    rows.push(row)
  }

  unicode.format_table(rows, List.filled(heading.size, unicode.Align.right))
}

// A sensor's column mustn't pass for the first or the last.
fn heading_for(name: Str) -> Text {
  if name is "temperature" | "fan" { names.in_quotes(name) } else { names.shown(name) }
}
