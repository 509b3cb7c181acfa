// The plan on the screen, and the pointer's work on it.
import browser
import icons { Icon }
import extra/gestures
import ../geometry/plane { Point }
import ../planning/plan { Plan }
import ../planning/seating { Stretch }
import ../planning/wording
import ./document
import ./drawing { Drawing, corners_of }
import ./viewport

pub view Stage() {
  var pointers = gestures.Pointers.new()
  var pointed_at: Point? = none

  live stretch = if @pointed_at is some(point) { document.plan.stretch_at(point) } else { none }

  fn move(event: PointerEvent) {
    if @pointers.move(event) is some(motion) { viewport.follow(motion) }
    @pointed_at = viewport.point_under(event)
  }

  <div class="stage" on.mount={viewport.watch_size(element)}>
    <svg
      class="plan"
      viewBox={viewport.view_box}
      role="img"
      aria-label="Plan of the courtyard"
      on.pointerdown={
        @pointers.press(event)
        @pointed_at = viewport.point_under(event)
      }
      on.pointermove={move(event)}
      on.pointerup={@pointers.lift(event)}
      on.pointercancel={@pointers.cancel(event)}
      on.pointerleave={if not event.touch { @pointed_at = none }}
      on.wheel.prevent={viewport.follow(gestures.wheel(event, always_zooms: true))}
    >
      <Grid/>
      <Drawing id="inside" yard={document.yard} plan={document.plan} pixel={viewport.pixel}/>
      if @stretch is some(found) { <WayOut plan={document.plan} stretch={found}/> }
    </svg>
    <p class="hint">
      if @stretch is some(found) {
        exit = wording.item_name(document.yard, document.plan.seating.floor.exits[found.exit].item)
        "{found.group.label}: {wording.places(found.places)} on {wording.metres(found.length())} m of carpet. "
        "The way out is {found.walk_in_metres()} m, to {exit}."
      } else {
        "Point at a carpet to see its way out."
      }
    </p>
    <ZoomButtons/>
  </div>
}

// The squares are a metre each, or ten when those would be too small to see.
view Grid() {
  live square = if viewport.pixel < 120.0 { 1000 } else { 10_000 }

  <pattern id="grid" width={@square} height={@square} patternUnits="userSpaceOnUse">
    <path d="M0 {@square}V0H{@square}" stroke-width={2.0 * viewport.pixel}/>
  </pattern>
  <rect x="-200000" y="-200000" width="400000" height="400000" fill="url(#grid)"/>
}

view WayOut(plan: Plan, stretch: Stretch) {
  frame = plan.seating.floor.frame
  turns = stretch.way_out.map(leg => leg.from) + [plan.seating.floor.exits[stretch.exit].at]

  <g class="way-out">
    <polygon points={corners_of(frame, stretch.rect)}/>
    <polyline points={drawing.point_list(turns.map(turn => frame.to_plan(turn)))}/>
  </g>
}

view ZoomButtons() {
  <div class="zoom" role="group" aria-label="Zoom">
    <button class="ghost icon" aria-label="Zoom in" on.click={viewport.zoom(1.5)}>
      <Icon name={icons.plus}/>
    </button>
    <button class="ghost icon" aria-label="Zoom out" on.click={viewport.zoom(1.0 / 1.5)}>
      <Icon name={icons.minus}/>
    </button>
    <button class="ghost icon" aria-label="Show it all" on.click={viewport.fit()}>
      <Icon name={icons.maximize}/>
    </button>
  </div>
}
