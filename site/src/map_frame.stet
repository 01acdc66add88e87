// Scales the plot to fit the map. A Point is in meters, and all else is in the map's own units,
// from its top left corner.
import ../../share/plot { Coordinate, LogDetails }

pub data Point { east: F64, north: F64 }

// The part of the plot that's drawn, which is a whole number of grid squares.
pub data Frame { corner: Point, square_meters: Int, columns: Int, rows: Int }

const map_size = 480.0
const margin = 28.0

pub fn position(log: LogDetails) -> Point? {
  Point { east: meters(try log.east), north: meters(try log.north) }
}

fn meters(coordinate: Coordinate) -> F64 { F64(coordinate.units) / 100.0 }

pub fn frame_around(points: [Point]) -> Frame? {
  (easts, norths) = (points.map(point => point.east), points.map(point => point.north))
  (west, east, south, north) =
    (try easts.min(), try easts.max(), try norths.min(), try norths.max())
  square_meters = grid_step(max(east - west, north - south))
  step = F64(square_meters)
  corner = Point { east: (west / step).floor() * step, north: (south / step).floor() * step }
  Frame {
    corner,
    square_meters,
    columns: ((east - corner.east) / step).ceil().to_int_clamped(1, 10),
    rows: ((north - corner.north) / step).ceil().to_int_clamped(1, 10),
  }
}

// The first of 1, 2, 5, 10, 20 and so on that covers `span` in eight steps.
fn grid_step(span: F64) -> Int {
  var power = 1
  loop {
    for step in [power, 2 * power, 5 * power] {
      if span <= F64(step) * 8.0 { return step }
    }

    power *= 10
  }
}

pub fn Frame.square_size(self) -> F64 { map_size / F64(max(@columns, @rows)) }
fn Frame.width(self) -> F64 { @square_size() * F64(@columns) }
fn Frame.height(self) -> F64 { @square_size() * F64(@rows) }

pub fn Frame.place(self, point: Point) -> (F64, F64) {
  scale = @square_size() / F64(@square_meters)
  ((point.east - @corner.east) * scale, @height() - (point.north - @corner.north) * scale)
}

// A rectangle on the map, by its middle.
pub data Area { x: F64, y: F64, width: F64, height: F64 }

pub fn Area.overlaps(self, other: Area) -> Bool {
  2.0 * (@x - other.x).abs() < @width + other.width
    and 2.0 * (@y - other.y).abs() < @height + other.height
}

// All that's shown, which is always as wide as the widest plot.
pub fn Frame.shown(self) -> Area {
  Area {
    x: @width() / 2.0,
    y: @height() / 2.0,
    width: map_size + 2.0 * margin,
    height: @height() + 2.0 * margin,
  }
}

// The same area, as SVG writes it.
pub fn Frame.view_box(self) -> Text {
  shown = @shown()
  "{shown.x - shown.width / 2.0} {-margin} {shown.width} {shown.height}"
}
