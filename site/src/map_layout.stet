// Where each pin and its tag go on the map, and which logs a click may have meant.
import extra/text_order
import ../../share/plot { LogDetails }
import ./map_frame { Area, Frame, position }

// `mark` is written in the pin, and `status` is what its tooltip says after the tag. The pin
// that `is_sought` is drawn over the rest, and always with its tag.
pub data Pin {
  key id: Int,
  details: LogDetails,
  link: Href,
  status: Text,
  mark: Text = "",
  class: Literal = "unrated",
  is_ringed: Bool = false,
  is_sought: Bool = false,
}

// ## Pins

// With more pins than this, they're drawn small and without their tags.
const max_labeled_pins = 90

const small_radius = 5.0
const large_radius = 11.0
const ring_gap = 3.0

// This is half of the stroke-width of `.ring` in plot_map.css.
const outline = 0.9

// A pin as it's drawn. `tag` is where its tag is written, if it is.
pub data Spot {
  pin: Pin,
  x: F64,
  y: F64,
  is_large: Bool,
  tag: Area? = none,
  is_tag_over_pin: Bool = false,
}

pub fn Spot.radius(self) -> F64 {
  if @is_large { large_radius } else { small_radius }
}

pub fn Spot.ring_radius(self) -> F64 { @radius() + ring_gap }

// How far from its middle a pin takes a click, which includes its outline.
fn Spot.reach(self) -> F64 {
  outline + if @pin.is_ringed { @ring_radius() } else { @radius() }
}

fn Spot.area(self) -> Area {
  Area { x: @x, y: @y, width: 2.0 * @reach(), height: 2.0 * @reach() }
}

// Gives the pins that have a position, in the order that they're drawn.
pub fn lay_out(pins: [Pin], frame: Frame) -> List<Spot> {
  is_labeled = pins.count(pin => position(pin.details) is not none) <= max_labeled_pins
  var spots = List<Spot>()
  for pin in pins.sorted_by(it => it.is_sought) {
    (x, y) = frame.place(position(pin.details) else continue)
    spots.push(Spot { pin, x: x.round(), y: y.round(), is_large: is_labeled or pin.is_sought })
  }

  place_tags(edit spots, frame.shown())
  spots
}

// ## Tags

// From the middle of a pin to the near edge of its tag. That's just past where a ring would be, so
// a tag is in the same place whether or not its pin has one.
const tag_distance = large_radius + ring_gap + 0.5

// A tag is drawn at the font size that it's measured with, so plot_map.css doesn't give one.
pub table TagStyle | font_size: F64 | height: F64 | padding: F64 {
  plain            | 10.5           | 13.0        | 0.0
  sought           | 16.0           | 24.0        | 10.0
}

pub fn Spot.tag_style(self) -> TagStyle {
  if @pin.is_sought { :sought } else { :plain }
}

// The uppermost pins have first choice of room.
fn place_tags(edit spots: [Spot], shown: Area) {
  var taken = List<Area>()
  for i in reverse 0..spots.size {
    if not spots[i].is_large { continue }
    tag = room_for_tag(spots[i], shown, taken) else continue
    id = spots[i].pin.id
    is_over_pin = spots.any(other => tag.overlaps(other.area()) and other.pin.id != id)
    (spots[i].tag, spots[i].is_tag_over_pin) = (tag, is_over_pin)
    taken.push(tag)
  }
}

// A tag goes below its pin or else above, wholly in view and clear of the others.
fn room_for_tag(spot: Spot, shown: Area, taken: [Area]) -> Area? {
  style = spot.tag_style()
  height = style.height
  var width = style.padding
  for char in spot.pin.details.tag.chars { width += style.font_size * ems(char) }
  leeway = (shown.width - width) / 2.0
  x = spot.x.clamp(shown.x - leeway, shown.x + leeway)
  offset = tag_distance + height / 2.0
  [spot.y + offset, spot.y - offset].map(y => Area { x, y, width, height }).first_where(area => {
    2.0 * (area.y - shown.y).abs() + height <= shown.height
      and not taken.any(it => it.overlaps(area))
  })
}

// A character's width over the font's size. It's generous, since the font varies by device.
table ems(char: Char) -> F64 {
  '0'..='9' or '-' or ' '  => 0.7
  'M' or 'W' or 'm' or 'w' => 1.2
  'A'..='Z' or 'a'..='z'   => 0.85
  else                     => 1.2
}

// ## Clicks

// The pins that a click on this one may have been meant for, including itself, in tag order.
pub fn pins_under(clicked: Spot, spots: [Spot]) -> List<Pin> {
  var pins = spots.filter(other => clicked.may_hide(other)).map(other => other.pin)
  text_order.sort_by(edit pins, pin => pin.details.tag)
  pins
}

// Only a sought pin's tag is solid.
fn Spot.may_hide(self, other: Spot) -> Bool {
  (across, down) = (@x - other.x, @y - other.y)
  (across * across + down * down).sqrt() < @reach() + other.reach()
    or (@pin.is_sought and @tag?.overlaps(other.area()) == true)
}
