// The drawing tool that's in hand, and the shape that it has half drawn.
import ../editing/parts { Part }
import ../editing/snapping
import ../editing/tools { Tool }
import ../geometry/plane { Point }
import ./document
import ./editor

// With no tool, the pointer selects and moves things.
pub var tool: Tool? = none

// The points that have been clicked so far, and where the next would go.
pub var placed = List<Point>()
pub var tip: Point? = none

// Where a press began that may turn into a drag.
var pressed_at: Point? = none
var is_dragging = false

// The shape as it would be if it ended at the tip.
pub live sketch = match (@tool, @pressed_at, @tip) {
  (some(held), some(from), some(to)) if @is_dragging => held.dragged(from, to)
  (_, _, some(to)) => @placed + [to]
  else => @placed
}

pub live can_finish = @placed.size >= 3

pub fn pick_up(next: Tool?) {
  clear()
  @tool = next
  editor.start_afresh()
}

pub fn clear() {
  let_go()
  @placed = []
}

// Ends a drag without drawing anything.
pub fn let_go() { (@pressed_at, @is_dragging, @tip) = (none, false, none) }

pub fn hover(point: Point, slack: F64) {
  held = @tool else return
  anchor = if held.stroke == :line and @pressed_at is not none {
    @pressed_at
  } else {
    @placed.last()
  }

  @tip = snapping.snap(document.saved, held.purpose, point, anchor, slack)
}

pub fn press(point: Point, slack: F64) {
  hover(point, slack)
  if @placed.is_empty() and @tool?.stroke != :point { @pressed_at = @tip }
}

// Returns false if the drag isn't drawing anything, so that it can move the view instead.
pub fn drag(point: Point, slack: F64) -> Bool {
  @is_dragging = @pressed_at is not none
  hover(point, slack)
  @is_dragging
}

pub fn drop(point: Point, slack: F64) {
  (some(held), some(from)) = (@tool, @pressed_at) else return
  hover(point, slack)
  to = @tip else return

  // A click that slipped a little is still a click.
  if from.distance_to(to) < 2.0 * slack { return tap(from, slack) }
  let_go()
  draw(held.dragged(from, to))
}

pub fn tap(point: Point, slack: F64) {
  held = @tool else return
  let_go()
  hover(point, slack)
  next = @tip else return
  is_repeat = [@placed.first(), @placed.last()].any(end => {
    end is some(it) and (it == next or it.distance_to(point) <= slack)
  })

  if is_repeat { return finish() }
  @placed.push(next)
  if held.stroke == :point or (held.stroke == :line and @placed.size == 2) { draw(@placed) }
}

// Closes an outline, if it has enough corners.
pub fn finish() {
  if @can_finish { draw(@placed) }
}

// Returns false if there was no point to take back.
pub fn take_back() -> Bool { @placed.pop() is not none }

pub fn draw_unaided() {
  if @tool is some(held) { draw(held.starting_points(document.saved)) }
}

fn draw(take points: List<Point>) {
  held = @tool else return
  count = document.saved.items.size
  is_drawn = document.commit(held.drawn(document.saved, points)) == :saved

  // An outline that's refused keeps its corners, so that the wrong one can be taken back.
  if is_drawn or held.stroke != :outline { clear() }
  if is_drawn and (held.stroke == :outline or held == :imam) { @tool = none }
  if document.saved.items.size > count { editor.select(Part.item(count)) }
}
