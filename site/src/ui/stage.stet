// The plan on the screen, and what's drawn over it.
import browser
import icons
import extra/gestures
import ../planning/seating { Stretch }
import ../planning/wording
import ./document
import ./drawing { Drawing }
import ./editor
import ./fields { IconButton }
import ./overlays { Grid, Origin, Selection, Sketch, WayOut }
import ./pen
import ./pointer
import ./toolbar { Instructions }
import ./viewport

// An arrow key moves the view by this many pixels.
const pan_step = 50.0

fn press_arrow(right: Int, down: Int) {
  if editor.selected is not none { return editor.nudge(right, down) }
  viewport.pan(F64(right) * pan_step, F64(down) * pan_step)
}

pub view Stage() {
  <div
    class="stage"
    on.mount={
      viewport.watch_size(element)
      pointer.forget_all()
    }
  >
    <svg
      id="plan"
      class="plan"
      class.drawing-on={pen.tool is not none}
      viewBox={viewport.view_box}
      role="application"
      aria-label="Plan of the courtyard"
      tabindex="0"
      on.pointerdown={pointer.press(event)}
      on.pointermove={pointer.move(event)}
      on.pointerup={pointer.lift(event)}
      on.pointercancel={pointer.cancel(event)}
      on.pointerleave={pointer.leave(event)}
      on.wheel.prevent={viewport.follow(gestures.wheel(event, always_zooms: true))}
      on.keydown.left.prevent={press_arrow(-1, 0)}
      on.keydown.right.prevent={press_arrow(1, 0)}
      on.keydown.up.prevent={press_arrow(0, -1)}
      on.keydown.down.prevent={press_arrow(0, 1)}
      on.keydown.enter={pen.finish()}
    >
      <Layers pixel={viewport.pixel}/>
    </svg>
    if pen.tool is some(tool) {
      <Instructions tool={tool}/>
    } else if pointer.stretch is some(stretch) {
      <p class="hint">{describe(stretch)}</p>
    } else {
      <p class="hint idle">"Drag anything to move it. Point at a carpet to see its way out."</p>
    }
    <ZoomButtons/>
  </div>
}

view Layers(pixel: F64) {
  <Grid pixel={pixel}/>
  <Drawing id="inside" yard={document.yard} plan={document.plan} pixel={pixel}/>
  if pointer.stretch is some(stretch) { <WayOut plan={document.plan} stretch={stretch}/> }
  if editor.selected is some(part) {
    <Origin pixel={pixel}/>
    <Selection yard={document.yard} part={part} pixel={pixel}/>
  }
  if pen.tool is some(tool) {
    <Sketch yard={document.yard} tool={tool} points={pen.sketch} pixel={pixel}/>
  }
}

fn describe(stretch: Stretch) -> Text {
  exit = wording.item_name(document.yard, document.plan.seating.floor.exits[stretch.exit].item)
  "{stretch.group.label}: {wording.places(stretch.places)} on {wording.metres(stretch.length())} m of carpet. "
    + "The way out is {stretch.walk_in_metres()} m, to {exit}."
}

view ZoomButtons() {
  <div class="zoom" role="group" aria-label="Zoom">
    <IconButton label="Zoom in" icon={icons.plus} on.click={viewport.zoom(1.5)}/>
    <IconButton label="Zoom out" icon={icons.minus} on.click={viewport.zoom(1.0 / 1.5)}/>
    <IconButton label="Show it all" icon={icons.maximize} on.click={viewport.fit()}/>
  </div>
}
