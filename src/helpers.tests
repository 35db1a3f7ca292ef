// Short ways to build curves and tables in tests.
import ./controller { Name, Segment, Table }
import ./curves { Curve, Point }

pub fn table_of(segments: [(u8, u8, u16)]) -> Table {
  Table {
    name: "cpu",
    segments: segments.map(((start, base, slope)) => Segment { start, base, slope }),
  }
}

pub fn level_table(name: Name, duty: u8) -> Table { Table { ..table_of([(0, duty, 0)]), name } }

pub fn curve_of(points: [(u8, u8)]) -> Curve {
  Curve { name: "cpu", points: points.map(((temperature, steps)) => point_of(temperature, steps)) }
}

pub fn point_of(temperature: u8, steps: u8) -> Point {
  Point { temperature, twentieths: 20 * Int(steps) }
}

pub fn percent_curve_of(points: [(u8, u8)]) -> Curve {
  Curve {
    name: "cpu",
    points: points.map(((temperature, percent)) => Point {
      temperature,
      twentieths: 51 * Int(percent),
    }),
  }
}

pub fn curve_from_any(first: (u8, u8), more: [(u8, u8)]) -> Curve {
  curve_of(in_order([first] + more))
}

pub fn percent_curve_from_any(first: (u8, u8), more: [(u8, u8)]) -> Curve {
  percent_curve_of(in_order(([first] + more).map(pair => (pair.0, pair.1 % 101))))
}

// Any pairs make a valid curve, once the temperatures and the duties are each sorted.
fn in_order(pairs: [(u8, u8)]) -> List<(u8, u8)> {
  var temperatures = pairs.map(pair => pair.0).sorted()
  temperatures.dedup()
  duties = pairs.map(pair => pair.1).sorted()
  List.filled_by(temperatures.size, index => (temperatures[index], duties[index]))
}

// Any segments make a valid table, once they're sorted and one starts at 0. It needn't be safe.
pub fn table_from_any(name: Name, drawn: [Segment]) -> Table {
  var segments = (drawn + [Segment { start: 0, base: 0, slope: 0 }]).sorted_by(each => each.start)
  segments.dedup_by(each => each.start)
  Table { name, segments }
}
