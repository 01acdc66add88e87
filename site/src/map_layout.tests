fn pin_at(id: Int, east: plot.Coordinate, north: plot.Coordinate) -> Pin {
  Pin { id, details: LogDetails { tag: "A{id}", east, north }, link: "/logs/{id}", status: "" }
}

// The plot is 40 m square, at 12 units to a meter.
fn laid_out(pins: [Pin]) -> List<Spot> {
  lay_out(pins, Frame {
    corner: map_frame.Point { east: 0.0, north: 0.0 },
    square_meters: 5,
    columns: 8,
    rows: 8,
  })
}

test "the uppermost tag goes below its pin, the next above, and a third is left off" {
  spots = laid_out([1, 2, 3].map(id => pin_at(id, 20, 20)))
  expect spots.map(spot => spot.tag?.y) == [none, 219.0, 261.0]
}

test "a tag is marked if it lies over another pin, but not for touching its own ring" {
  spots = laid_out([Pin { ..pin_at(1, 20, 20), is_ringed: true }, pin_at(2, 20, 22)])
  expect spots.map(spot => spot.is_tag_over_pin) == [false, true]
}

test "past 90 pins that have positions, only the sought one is large and has a tag" {
  unplaced = Pin { ..pin_at(0, 0, 0), details: LogDetails { tag: "B1" } }
  crowd = List.filled_by(90, i => pin_at(i + 1, 20, 20))
  expect laid_out(crowd + [unplaced]).count(spot => spot.is_large) == 90

  spots = laid_out([Pin { ..pin_at(91, 10, 10), is_sought: true }] + crowd)
  expect spots[..90].all(spot => not spot.is_large and spot.tag is none)
  expect spots[90].is_large and spots[90].tag?.y == 386.5
}
