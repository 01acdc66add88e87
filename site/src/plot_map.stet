// A map of the plot, with north at the top and a pin for each log that has a position.
import router
import extra/text_order
import extra/zoomable { Zoomable }
import widgets/floating
import widgets/menus
import ../../share/plot { Coordinate, LogDetails }

// `mark` is written in the pin, and `status` is what its tooltip says after the tag. The pin
// that `is_sought` is drawn over the rest, and always with its tag.
pub data Pin {
  key id: Int,
  details: LogDetails,
  link: Href,
  status: Text,
  mark: Text = "",
  class: Literal = "unrated",
  is_ringed: Bool = false,
  is_sought: Bool = false,
}

data Point { east: F64, north: F64 }

// The part of the plot that's drawn, which is a whole number of grid squares.
data Frame { corner: Point, square_meters: Int, columns: Int, rows: Int }

const map_size = 480.0
const margin = 28.0

// With more pins than this, they're drawn small and without their tags.
const max_labeled_pins = 90

fn position(log: LogDetails) -> Point? {
  Point { east: meters(try log.east), north: meters(try log.north) }
}

fn meters(coordinate: Coordinate) -> F64 { F64(coordinate.units) / 100.0 }

fn frame_around(points: [Point]) -> Frame? {
  (easts, norths) = (points.map(point => point.east), points.map(point => point.north))
  (west, east, south, north) =
    (try easts.min(), try easts.max(), try norths.min(), try norths.max())
  square_meters = grid_step(max(east - west, north - south))
  step = F64(square_meters)
  corner = Point { east: (west / step).floor() * step, north: (south / step).floor() * step }
  Frame {
    corner,
    square_meters,
    columns: ((east - corner.east) / step).ceil().to_int_clamped(1, 10),
    rows: ((north - corner.north) / step).ceil().to_int_clamped(1, 10),
  }
}

// The first of 1, 2, 5, 10, 20 and so on that covers `span` in eight steps.
fn grid_step(span: F64) -> Int {
  var power = 1
  loop {
    for step in [power, 2 * power, 5 * power] {
      if span <= F64(step) * 8.0 { return step }
    }

    power *= 10
  }
}

fn Frame.square_size(self) -> F64 { map_size / F64(max(@columns, @rows)) }
fn Frame.width(self) -> F64 { @square_size() * F64(@columns) }
fn Frame.height(self) -> F64 { @square_size() * F64(@rows) }

fn Frame.place(self, point: Point) -> (F64, F64) {
  scale = @square_size() / F64(@square_meters)
  ((point.east - @corner.east) * scale, @height() - (point.north - @corner.north) * scale)
}

// A rectangle on the map, by its middle.
data Area { x: F64, y: F64, width: F64, height: F64 }

fn Area.overlaps(self, other: Area) -> Bool {
  2.0 * (@x - other.x).abs() < @width + other.width
    and 2.0 * (@y - other.y).abs() < @height + other.height
}

// All that's shown, which is always as wide as the widest plot.
fn Frame.shown(self) -> Area {
  Area {
    x: @width() / 2.0,
    y: @height() / 2.0,
    width: map_size + 2.0 * margin,
    height: @height() + 2.0 * margin,
  }
}

// A pin as it's drawn. `tag` is where its tag is written, if it is.
data Spot { pin: Pin, x: F64, y: F64, is_large: Bool, tag: Area? = none }

fn Spot.radius(self) -> F64 {
  if @is_large { 11.0 } else { 5.0 }
}

fn Spot.ring_radius(self) -> F64 { @radius() + 3.0 }

// How far from its middle a pin takes a click, which includes its outline.
fn Spot.reach(self) -> F64 {
  0.9 + if @pin.is_ringed { @ring_radius() } else { @radius() }
}

fn Spot.area(self) -> Area {
  Area { x: @x, y: @y, width: 2.0 * @reach(), height: 2.0 * @reach() }
}

// Whether a click on this pin may have been meant for the other. Only a sought pin's tag is solid.
fn Spot.may_hide(self, other: Spot) -> Bool {
  (across, down) = (@x - other.x, @y - other.y)
  (across * across + down * down).sqrt() < @reach() + other.reach()
    or (@pin.is_sought and @tag?.overlaps(other.area()) == true)
}

// Gives the pins in the order that they're drawn. The uppermost have first choice of room for a
// tag.
fn lay_out(pins: [Pin], frame: Frame, is_labeled: Bool) -> List<Spot> {
  var spots = List<Spot>(), taken = List<Area>()
  for pin in reverse pins.sorted_by(it => it.is_sought) {
    (x, y) = frame.place(position(pin.details) else continue)
    var spot = Spot { pin, x: x.round(), y: y.round(), is_large: is_labeled or pin.is_sought }
    if spot.is_large { spot.tag = room_for_tag(spot, frame.shown(), taken) }
    if spot.tag is some(tag) { taken.push(tag) }
    spots.push(spot)
  }

  spots.reversed()
}

// A tag goes below its pin or else above, wholly in view and clear of the others.
fn room_for_tag(spot: Spot, shown: Area, taken: [Area]) -> Area? {
  (font_size, height, padding) = if spot.pin.is_sought {
    (16.0, 24.0, 10.0)
  } else {
    (10.5, 13.0, 0.0)
  }

  var width = padding
  for char in spot.pin.details.tag.chars { width += font_size * ems(char) }
  leeway = (shown.width - width) / 2.0
  x = spot.x.clamp(shown.x - leeway, shown.x + leeway)
  offset = 14.5 + height / 2.0
  [spot.y + offset, spot.y - offset].map(y => Area { x, y, width, height }).first_where(area => {
    2.0 * (area.y - shown.y).abs() + height <= shown.height
      and not taken.any(it => it.overlaps(area))
  })
}

// A character's width over the font's size. It's generous, since the font varies by device.
table ems(char: Char) -> F64 {
  '0'..='9' or '-' or ' '  => 0.7
  'M' or 'W' or 'm' or 'w' => 1.2
  'A'..='Z' or 'a'..='z'   => 0.85
  else                     => 1.2
}

// `children` is the legend.
pub view PlotMap(pins: List<Pin>, children: view()) {
  live points = pins.filter_map(pin => position(pin.details))
  live unplaced = pins.size - @points.size
  var choice: (floating.Anchor, List<Pin>)? = none

  fn open(clicked: Spot, spots: [Spot], event: PointerEvent) {
    var here = spots.filter(other => clicked.may_hide(other)).map(other => other.pin)
    if here.size == 1 { return router.push(clicked.pin.link) }
    text_order.sort_by(edit here, pin => pin.details.tag)
    @choice = (:point(event.client_x, event.client_y), here)
  }

  if frame_around(@points) is some(frame) {
    shown = frame.shown()
    spots = lay_out(pins, frame, @points.size <= max_labeled_pins)
    <figure class="plot-map">
      <Zoomable label="Plot map">
        <svg
          viewBox="{shown.x - shown.width / 2.0} {-margin} {shown.width} {shown.height}"
          role="group"
          aria-label="Map of the plot"
        >
          <Grid frame={frame}/>
          for spot in spots key spot.pin.id {
            is_over_pin = spot.tag is some(tag)
              and spots.any(other => tag.overlaps(other.area()) and other.pin.id != spot.pin.id)
            <MapPin spot={spot} is_tag_over_pin={is_over_pin} on.click={open(spot, spots, value)}/>
          }
        </svg>
      </Zoomable>
      if @choice is some((anchor, here)) {
        <menus.ContextMenu anchor={anchor} popup_label="Logs here" on.close={@choice = none}>
          for pin in here {
            <menus.MenuLink href={pin.link}>{pin.details.tag}</menus.MenuLink>
          }
        </menus.ContextMenu>
      }
      <figcaption>
        children()
        <small class="muted">
          "North is up, and each square is {frame.square_meters.with_commas()} m."
          if @unplaced > 0 {
            " The map leaves out {@unplaced.with_noun("log", "logs")} with no position."
          }
        </small>
      </figcaption>
    </figure>
  } else {
    <p class="empty">"There will be a map here once the logs have positions."</p>
  }
}

view Grid(frame: Frame) {
  size = frame.square_size()

  for column in 0..frame.columns {
    for row in 0..frame.rows {
      <rect x="{F64(column) * size}" y="{F64(row) * size}" width="{size}" height="{size}"/>
    }
  }
}

// A pin is a shortcut for the pointer. The keyboard has the same links in a list.
view MapPin(spot: Spot, is_tag_over_pin: Bool, on.click: PointerEvent) {
  pin = spot.pin
  label = "{pin.details.tag}: {pin.status}"

  <g
    class="pin {pin.class}"
    class.sought={pin.is_sought}
    transform="translate({spot.x} {spot.y})"
    role="link"
    tabindex="-1"
    on.keydown.enter={router.push(pin.link)}
    aria-label={label}
    data-tip={label}
    on.click={on.click(event)}
  >
    if pin.is_ringed { <circle class="ring" r="{spot.ring_radius()}"/> }
    <circle r="{spot.radius()}"/>
    if spot.is_large { <text class="mark" y="4.5">{pin.mark}</text> }
    if spot.tag is some(tag) {
      (x, y) = (tag.x - spot.x, tag.y - spot.y)
      if pin.is_sought {
        <rect
          class="plate"
          x="{x - tag.width / 2.0}"
          y="{y - tag.height / 2.0}"
          width="{tag.width}"
          height="{tag.height}"
          rx="4"
        />
      }
      <text class="name" class.over-pin={is_tag_over_pin} x="{x}" y="{y}">{pin.details.tag}</text>
    }
  </g>
}
