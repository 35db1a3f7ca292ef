import ./helpers { table_of }

test "the fan's column follows whichever sensor is higher" {
  tables = [table_of([(0, 0, 256)]), Table { ..table_of([(0, 50, 128)]), name: "drive" }]
  lines = list_duties(tables).lines()
  expect lines.size == 257
  expect lines[0] == "temperature  cpu  drive  fan"
  expect lines[1] == "          0    0     50   50"
  expect lines[256] == "        255  255    178  255"
}

test "a name from someone else's image can't add rows or control the terminal" {
  tables = [Table { ..table_of([(0, 0, 0)]), name: "a\n\u{1b}[2J" }]
  expect list_segments(tables).lines().size == 2 and list_duties(tables).lines().size == 257
  expect not (list_segments(tables) + list_duties(tables)).contains("\u{1b}")
}
