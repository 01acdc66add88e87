// A map of the plot, with north at the top and a pin for each log that has a position.
import router
import extra/zoomable { Zoomable }
import ../../share/plot { Coordinate, LogDetails }

// `mark` is written in the pin, and `status` is what its tooltip says after the tag.
pub data Pin {
  key id: Int,
  details: LogDetails,
  link: Href,
  status: Text,
  mark: Text = "",
  class: Literal = "unrated",
  is_ringed: Bool = false,
}

data Point { east: F64, north: F64 }

// The part of the plot that's drawn, which is a whole number of grid squares.
data Frame { corner: Point, square_meters: Int, columns: Int, rows: Int }

const map_size = 480.0
const margin = 28.0

// With more pins than this, they're drawn small and without their tags.
const max_labeled_pins = 90

fn position(log: LogDetails) -> Point? {
  Point { east: meters(try log.east), north: meters(try log.north) }
}

fn meters(coordinate: Coordinate) -> F64 { F64(coordinate.units) / 100.0 }

fn frame_around(points: [Point]) -> Frame? {
  (easts, norths) = (points.map(point => point.east), points.map(point => point.north))
  (west, east, south, north) =
    (try easts.min(), try easts.max(), try norths.min(), try norths.max())
  square_meters = grid_step(max(east - west, north - south))
  step = F64(square_meters)
  corner = Point { east: (west / step).floor() * step, north: (south / step).floor() * step }
  Frame {
    corner,
    square_meters,
    columns: ((east - corner.east) / step).ceil().to_int_clamped(1, 10),
    rows: ((north - corner.north) / step).ceil().to_int_clamped(1, 10),
  }
}

// The first of 1, 2, 5, 10, 20 and so on that covers `span` in eight steps.
fn grid_step(span: F64) -> Int {
  var power = 1
  loop {
    for step in [power, 2 * power, 5 * power] {
      if span <= F64(step) * 8.0 { return step }
    }

    power *= 10
  }
}

fn Frame.square_size(self) -> F64 { map_size / F64(max(@columns, @rows)) }
fn Frame.width(self) -> F64 { @square_size() * F64(@columns) }
fn Frame.height(self) -> F64 { @square_size() * F64(@rows) }

fn Frame.place(self, point: Point) -> (F64, F64) {
  scale = @square_size() / F64(@square_meters)
  ((point.east - @corner.east) * scale, @height() - (point.north - @corner.north) * scale)
}

// `children` is the legend.
pub view PlotMap(pins: List<Pin>, children: view()) {
  live points = pins.filter_map(pin => position(pin.details))
  live unplaced = pins.size - @points.size

  if frame_around(@points) is some(frame) {
    left = (frame.width() - map_size) / 2.0 - margin
    <figure class="plot-map">
      <Zoomable label="Plot map">
        <svg
          viewBox="{left} {-margin} {map_size + 2.0 * margin} {frame.height() + 2.0 * margin}"
          role="group"
          aria-label="Map of the plot"
        >
          <Grid frame={frame}/>
          for pin in pins {
            (x, y) = frame.place(position(pin.details) else continue)
            <MapPin pin={pin} x={x} y={y} is_labeled={@points.size <= max_labeled_pins}/>
          }
        </svg>
      </Zoomable>
      <figcaption>
        children()
        <small class="muted">
          "North is up, and each square is {frame.square_meters.with_commas()} m."
          if @unplaced > 0 {
            " The map leaves out {@unplaced.with_noun("log", "logs")} with no position."
          }
        </small>
      </figcaption>
    </figure>
  } else {
    <p class="empty">"There will be a map here once the logs have positions."</p>
  }
}

view Grid(frame: Frame) {
  size = frame.square_size()

  for column in 0..frame.columns {
    for row in 0..frame.rows {
      <rect x="{F64(column) * size}" y="{F64(row) * size}" width="{size}" height="{size}"/>
    }
  }
}

// A pin is a shortcut for the pointer. The keyboard has the same links in a list.
view MapPin(pin: Pin, x: F64, y: F64, is_labeled: Bool) {
  label = "{pin.details.tag}: {pin.status}"

  <g
    class="pin {pin.class}"
    transform="translate({x.round()} {y.round()})"
    role="link"
    tabindex="-1"
    on.keydown.enter={router.push(pin.link)}
    aria-label={label}
    data-tip={label}
    on.click={router.push(pin.link)}
  >
    if pin.is_ringed { <circle class="ring" r="{if is_labeled { 14 } else { 8 }}"/> }
    <circle r="{if is_labeled { 11 } else { 5 }}"/>
    if is_labeled {
      <text class="mark" y="4.5">{pin.mark}</text>
      <text class="name" y="25">{pin.details.tag}</text>
    }
  </g>
}
