// Draws a map of the plot, with north at the top and a pin for each log that has a position.
import router
import extra/zoomable { Zoomable }
import widgets/floating
import widgets/menus
import ./map_frame { Frame, frame_around, position }
import ./map_layout { Pin, Spot, lay_out, pins_under }

// `children` is the legend.
pub view PlotMap(pins: List<Pin>, children: view()) {
  live points = pins.filter_map(pin => position(pin.details))
  live unplaced = pins.size - @points.size
  var choice: (floating.Anchor, List<Pin>)? = none

  fn open(clicked: Spot, spots: [Spot], event: PointerEvent) {
    here = pins_under(clicked, spots)
    if here.size == 1 { return router.push(clicked.pin.link) }
    @choice = (:point(event.client_x, event.client_y), here)
  }

  if frame_around(@points) is some(frame) {
    spots = lay_out(pins, frame)
    <figure class="plot-map">
      <Zoomable label="Plot map">
        <svg viewBox={frame.view_box()} role="group" aria-label="Map of the plot">
          <Grid frame={frame}/>
          for spot in spots key spot.pin.id {
            <MapPin spot={spot} on.click={open(spot, spots, value)}/>
          }
        </svg>
      </Zoomable>
      if @choice is some((anchor, here)) {
        <menus.ContextMenu anchor={anchor} popup_label="Logs here" on.close={@choice = none}>
          for pin in here {
            <menus.MenuLink href={pin.link}>{pin.details.tag}</menus.MenuLink>
          }
        </menus.ContextMenu>
      }
      <figcaption>
        children()
        <small class="muted">
          "North is up, and each square is {frame.square_meters.with_commas()} m."
          if @unplaced > 0 {
            " The map leaves out {@unplaced.with_noun("log", "logs")} with no position."
          }
        </small>
      </figcaption>
    </figure>
  } else {
    <p class="empty">"There will be a map here once the logs have positions."</p>
  }
}

view Grid(frame: Frame) {
  size = frame.square_size()

  for column in 0..frame.columns {
    for row in 0..frame.rows {
      <rect x="{F64(column) * size}" y="{F64(row) * size}" width="{size}" height="{size}"/>
    }
  }
}

// A pin is a shortcut for the pointer. The keyboard has the same links in a list.
view MapPin(spot: Spot, on.click: PointerEvent) {
  pin = spot.pin
  label = "{pin.details.tag}: {pin.status}"

  <g
    class="pin {pin.class}"
    class.sought={pin.is_sought}
    transform="translate({spot.x} {spot.y})"
    role="link"
    tabindex="-1"
    on.keydown.enter={router.push(pin.link)}
    aria-label={label}
    data-tip={label}
    on.click={on.click(event)}
  >
    if pin.is_ringed { <circle class="ring" r="{spot.ring_radius()}"/> }
    <circle r="{spot.radius()}"/>
    if spot.is_large { <text class="mark" y="4.5">{pin.mark}</text> }
    if spot.tag is some(tag) {
      (x, y) = (tag.x - spot.x, tag.y - spot.y)
      if pin.is_sought {
        <rect
          class="plate"
          x="{x - tag.width / 2.0}"
          y="{y - tag.height / 2.0}"
          width="{tag.width}"
          height="{tag.height}"
          rx="4"
        />
      }
      <text
        class="name"
        class.over-pin={spot.is_tag_over_pin}
        style.font-size="{spot.tag_style().font_size}px"
        x="{x}"
        y="{y}"
      >
        {pin.details.tag}
      </text>
    }
  </g>
}
