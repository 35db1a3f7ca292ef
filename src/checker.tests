import ./helpers { curve_of, level_table, percent_curve_of, table_of }

// It rises a step each degree up to 100.
const ramp = curve_of([(0, 0), (100, 100)])

// It rises a step each degree from 10 to 110. With a minimum of 50, that's held from 11 to 59.
const late_ramp = curve_of([(10, 0), (30, 20), (110, 100)])

// What `approve` makes of one sensor's table.
fn verdict(curve: Curve, minimum: u8, segments: [(u8, u8, u16)]) -> Rejection? {
  tables = [table_of(segments)]
  _ = approve([curve], minimum, tables, image.encode(tables)) catch e { return e }
  none
}

fn safety_verdict(tables: [Table], minimum: u8) -> Rejection? {
  check_safety(tables, minimum) catch e { return e }
  none
}

fn tables_named(names: [Str]) -> List<Table> { names.map(name => level_table(name, 7)) }

fn at(temperature: u8) -> Place { Place { sensor: "cpu", temperature } }

test "a table may be one step off, either way, except at a point" {
  expect verdict(ramp, 0, [(0, 0, 256), (50, each(49, 50, 51), 0), (51, 51, 256), (100, 100, 0)])
    is none
  expect verdict(ramp, 0, [(0, 0, 256), (100, 100, 0), (101, 101, 0)]) is none
  expect verdict(ramp, 0, [(0, 0, 256), (100, each(99, 101), 0)]) == :misses(at(100), 100)
}

test "a table that's further off is rejected" {
  expect verdict(ramp, 0, [(0, 0, 256), (100, 102, 0)]) == :strays(at(100))
  expect verdict(ramp, 0, [(0, 0, 256), (98, 98, 0)]) == :strays(at(100))
  expect verdict(ramp, 0, [(0, 2, 256), (98, 100, 0)]) == :strays(at(0))
  expect verdict(ramp, 0, [(0, 0, 256), (100, 100, 0), (255, 102, 0)]) == :strays(at(255))
}

test "a fall is rejected, even within a step of the curve" {
  expect verdict(ramp, 0, [(0, 0, 256), (100, 100, 0), (255, 99, 0)]) == :falls(at(255))
}

test "a duty of 256 is rejected, though it's within a step of 255" {
  expect verdict(curve_of([(0, 255)]), 0, [(0, 255, 1)]) == :too_high(at(128))
}

test "a sensor is checked even where a higher one hides it" {
  tables = [table_of([(0, 200, 0)]), table_of([(0, 10, 0), (50, 9, 0)])]
  expect approve(
    [curve_of([(0, 200)]), curve_of([(0, 10)])],
    0,
    tables,
    image.encode(tables),
  ) fails :falls(at(50))
}

test "bytes that don't give back the compiled segments are rejected" {
  curves = [curve_of([(0, 7)])]
  tables = [table_of([(0, 7, 0)])]
  same_duties = image.encode([table_of([(0, 7, 0), (9, 7, 0)])])
  expect approve(curves, 0, tables, same_duties) fails :decodes_differently
  expect approve(curves, 0, tables, image.encode(tables)[1..]) fails :decodes_differently
}

test "a missing sensor is rejected" {
  tables = [table_of([(0, 7, 0)])]
  expect approve(
    [curve_of([(0, 7)]), curve_of([(0, 9)])],
    0,
    tables,
    image.encode(tables),
  ) fails :wrong_sensors
}

test "a table with another sensor's name is rejected, even if their curves are the same" {
  curves = [curve_of([(0, 7)]), Curve { ..curve_of([(0, 7)]), name: "drive" }]
  cpu = table_of([(0, 7, 0)])
  drive = Table { ..cpu, name: "drive" }
  expect approve(curves, 0, [cpu, drive], image.encode([cpu, drive])) succeeds
  expect approve(curves, 0, [drive, cpu], image.encode([drive, cpu])) fails :wrong_name(
    "cpu",
    "drive",
  )
  expect approve(curves, 0, [cpu, cpu], image.encode([cpu, cpu])) fails :wrong_name("drive", "cpu")
}

test "a held sensor has to ask for exactly the minimum, even at a point" {
  expect verdict(late_ramp, 50, [(0, 0, 0), (11, 50, 0), (60, 50, 256), (110, 100, 0)]) is none
  expect verdict(late_ramp, 50, [(0, 0, 0), (12, 50, 0), (60, 50, 256), (110, 100, 0)])
    == :misses(at(11), 50)
  expect verdict(late_ramp, 50, [(0, 0, 0), (11, 50, 0), (59, 51, 0), (61, 51, 256), (110, 100, 0)])
    == :misses(at(59), 50)
  expect verdict(late_ramp, 50, [(0, 0, 0), (10, 0, 256), (110, 100, 0)]) == :stalls(at(11), 1, 50)
}

test "a sensor that isn't held has to follow its curve as written" {
  expect verdict(late_ramp, 50, [(0, 0, 0), (10, 50, 0), (60, 50, 256), (110, 100, 0)])
    == :strays(at(10))
  expect verdict(late_ramp, 50, [(0, 0, 0), (11, 50, 0), (70, 60, 256), (110, 100, 0)])
    == :strays(at(62))
  expect verdict(late_ramp, 50, [(0, 0, 0), (11, 50, 0), (60, 50, 256), (110, 101, 0)])
    == :misses(at(110), 100)
}

test "a duty that's within a step is still rejected if it stalls, or if the curve is at 0" {
  expect verdict(curve_of([(9, 50)]), 50, [(0, 49, 0), (9, 50, 0)]) == :stalls(at(0), 49, 50)
  expect verdict(curve_of([(0, 0)]), 0, [(0, 0, 0), (9, 1, 0)]) == :misses(at(9), 0)
}

test "a point between two steps has to get the nearer one, halves up, unless it's held" {
  // These are level at 38.25 and 127.5.
  (low, half) = (percent_curve_of([(9, 15)]), percent_curve_of([(9, 50)]))
  expect verdict(low, 0, [(0, 38, 0)]) is none
  expect verdict(low, 0, [(0, 39, 0)]) == :misses(at(9), 38)
  expect verdict(half, 0, [(0, 128, 0)]) is none
  expect verdict(half, 0, [(0, 127, 0)]) == :misses(at(9), 128)
  expect verdict(low, 39, [(0, 39, 0)]) is none
  expect verdict(low, 38, [(0, 39, 0)]) == :misses(at(9), 38)

  // This is within a step of 128, but not of 127.5.
  expect verdict(half, 0, [(0, 129, 0)]) == :strays(at(0))
}

test "the name that's reported is that of the first table to repeat an earlier one" {
  expect safety_verdict(tables_named(["a", "a"]), 0) == :repeated_name("a")
  expect safety_verdict(tables_named(["a", "b", "b", "a"]), 0) == :repeated_name("b")
  expect safety_verdict(tables_named(["b", "a", "c", "b", "a", "a"]), 0) == :repeated_name("b")
}

test "tables' names are compared byte for byte" {
  expect safety_verdict(tables_named(["cpu", "CPU", "cpu ", "cpu0", "caf\u{e9}", "cafe\u{301}"]), 0)
    is none
}

test "a duty stalls from 1 up to just below the minimum" {
  expect safety_verdict([table_of([(0, 0, 0), (9, 51, 0)])], 51) is none
  expect safety_verdict([table_of([(0, 1, 0), (9, 51, 0)])], 51) == :stalls(at(0), 1, 51)
  expect safety_verdict([table_of([(0, 0, 0), (255, 50, 0)])], 51) == :stalls(at(255), 50, 51)
  expect safety_verdict([table_of([(0, 0, 1)])], 2) == :stalls(at(128), 1, 2)
}

test "the first table that stalls is reported, even if a later one stalls sooner" {
  drive = level_table("drive", 5)
  expect safety_verdict([table_of([(0, 0, 0), (90, 7, 256)]), drive], 51) == :stalls(at(90), 7, 51)
}

test "any other fault is reported instead of a stall, even in a later table" {
  drive = level_table("drive", 5)
  expect safety_verdict([drive, table_of([(0, 9, 0), (60, 8, 0)])], 51) == :falls(at(60))
  expect safety_verdict([drive, table_of([(0, 200, 256)])], 51) == :too_high(at(56))
  expect safety_verdict([drive, drive], 51) == :repeated_name("drive")
}
