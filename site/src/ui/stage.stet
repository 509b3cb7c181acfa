// The plan on the screen, and the pointer's work on it.
import browser
import icons
import extra/gestures
import ../geometry/plane { Point }
import ../planning/seating { Stretch }
import ../planning/wording
import ./document
import ./drawing { Drawing }
import ./editor
import ./fields { IconButton }
import ./overlays { Grid, Origin, Selection, WayOut }
import ./viewport

pub view Stage() {
  var pointers = gestures.Pointers.new()
  var pointed_at: Point? = none

  live stretch = if @pointed_at is some(point) { document.plan.stretch_at(point) } else { none }

  fn press(event: PointerEvent) {
    if event.button == 2 { return }
    @pointers.press(event)

    // A second finger makes it a pinch, and the middle button only moves the view.
    if @pointers.count() == 1 and event.button == 0 {
      editor.press(viewport.point_under(event), slack(event))
    } else {
      editor.let_go()
    }
  }

  fn move(event: PointerEvent) {
    point = viewport.point_under(event)
    @pointed_at = if @pointers.count() == 0 { point } else { none }
    motion = @pointers.move(event) else return
    if not editor.drag(point, slack(event)) { viewport.follow(motion) }
  }

  fn lift(event: PointerEvent) {
    point = viewport.point_under(event)
    if @pointers.lift(event) and event.button == 0 {
      @pointed_at = point
      editor.tap(point, slack(event))
    } else {
      editor.drop(point, slack(event))
    }
  }

  <div class="stage" on.mount={viewport.watch_size(element)}>
    <svg
      class="plan"
      viewBox={viewport.view_box}
      role="application"
      aria-label="Plan of the courtyard"
      tabindex="0"
      on.pointerdown={press(event)}
      on.pointermove={move(event)}
      on.pointerup={lift(event)}
      on.pointercancel={
        @pointers.cancel(event)
        editor.let_go()
      }
      on.pointerleave={if not event.touch { @pointed_at = none }}
      on.wheel.prevent={viewport.follow(gestures.wheel(event, always_zooms: true))}
      on.keydown.left.prevent={editor.nudge(-1, 0)}
      on.keydown.right.prevent={editor.nudge(1, 0)}
      on.keydown.up.prevent={editor.nudge(0, -1)}
      on.keydown.down.prevent={editor.nudge(0, 1)}
    >
      <Grid pixel={viewport.pixel}/>
      <Drawing id="inside" yard={document.yard} plan={document.plan} pixel={viewport.pixel}/>
      if @stretch is some(found) { <WayOut plan={document.plan} stretch={found}/> }
      if editor.selected is some(part) {
        <Origin pixel={viewport.pixel}/>
        <Selection yard={document.yard} part={part} pixel={viewport.pixel}/>
      }
    </svg>
    <p class="hint">
      if @stretch is some(found) {
        {describe(found)}
      } else {
        "Drag anything to move it. Point at a carpet to see its way out."
      }
    </p>
    <ZoomButtons/>
  </div>
}

// A finger needs a larger target than a mouse does.
fn slack(event: PointerEvent) -> F64 {
  viewport.pixel * if event.touch { 18.0 } else { 9.0 }
}

fn describe(stretch: Stretch) -> Text {
  exit = wording.item_name(document.yard, document.plan.seating.floor.exits[stretch.exit].item)
  "{stretch.group.label}: {wording.places(stretch.places)} on {wording.metres(stretch.length())} m of carpet. "
    + "The way out is {stretch.walk_in_metres()} m, to {exit}."
}

view ZoomButtons() {
  <div class="zoom" role="group" aria-label="Zoom">
    <IconButton label="Zoom in" icon={icons.plus} on.click={viewport.zoom(1.5)}/>
    <IconButton label="Zoom out" icon={icons.minus} on.click={viewport.zoom(1.0 / 1.5)}/>
    <IconButton label="Show it all" icon={icons.maximize} on.click={viewport.fit()}/>
  </div>
}
