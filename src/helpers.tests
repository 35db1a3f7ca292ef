// Short ways to build curves and tables in tests.
import ./controller { Segment, Table }
import ./curves { Curve, Point }

pub fn table_of(segments: [(u8, u8, u16)]) -> Table {
  Table {
    name: "cpu",
    segments: segments.map(((start, base, slope)) => Segment { start, base, slope }),
  }
}

pub fn curve_of(points: [(u8, u8)]) -> Curve {
  Curve { name: "cpu", points: points.map(((temperature, duty)) => Point { temperature, duty }) }
}
