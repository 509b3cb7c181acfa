// Draws a plan inside an <svg> whose units are millimetres. `pixel` is how many of those a pixel
// covers, so that lettering stays the same size at any zoom.
import ../geometry/frame { Frame }
import ../geometry/plane { Point, Rect, Segment }
import ../geometry/shapes { Convex, quarter_turn }
import ../planning/courtyard { Courtyard, Door, Item }
import ../planning/floor { Lane }
import ../planning/plan { Plan }
import ../planning/seating { Stretch }
import ../planning/wording

const beside_imam = 3000

pub view Drawing(id: Literal, yard: Courtyard, plan: Plan, pixel: F64) {
  <g class="drawing">
    <clipPath id={id}><polygon points={point_list(yard.corners)}/></clipPath>
    <polygon class="paving" points={point_list(yard.corners)}/>
    <g clip-path="url(#{id})">
      <Ground yard={yard} plan={plan}/>
    </g>
    for i, piece in plan.cut_off + plan.turned_away key i {
      <polygon
        class={if piece.fate is :exits_full { "exits-full" } else { "cut-off" }}
        points={corners_of(yard.frame(), piece.rect)}
      />
    }
    for i, stretch in plan.seating.stretches key i {
      <Carpet stretch={stretch} frame={yard.frame()} facing={yard.facing()}/>
    }
    for index, item in yard.items key index {
      if item is :pillar(_) | :barrier(_) { <ItemShape class="obstacle" yard={yard} item={item}/> }
    }
    <Walls yard={yard} pixel={pixel}/>
    <Imam yard={yard} pixel={pixel}/>
  </g>
}

view Ground(yard: Courtyard, plan: Plan) {
  for i, zone in plan.seating.floor.zones.reversed() key i {
    corners = zone.outline.edges.map(edge => yard.frame().to_plan(edge.from))
    <polygon class="zone {zone.group.name}" points={point_list(corners)}/>
  }

  across = plan.seating.floor.outline.bounds

  <Line
    class="imam-line"
    line={yard.frame().row_line(min(across.left, -beside_imam), -beside_imam, 0)}
  />
  <Line
    class="imam-line"
    line={yard.frame().row_line(beside_imam, max(across.right, beside_imam), 0)}
  />
  <Lanes yard={yard} plan={plan}/>
}

// The lanes that have no red go on top, since an exit can be reached from all of their floor.
view Lanes(yard: Courtyard, plan: Plan) {
  live lanes = plan.seating.floor.lanes
  live dead_ends = List.filled_by(@lanes.size, index => {
    if yard.items[@lanes[index].item] is not :aisle(_) { return List<Segment>() }
    plan.ways.dead_ends(plan.seating.floor, index)
  })

  for is_open in [false, true] {
    for index, lane in @lanes key lane.item {
      if @dead_ends[index].is_empty() != is_open { continue }
      <Line class="lane" line={on_plan(yard.frame(), lane.line)} stroke-width={lane.width}/>
      for i, part in @dead_ends[index] key i {
        <DeadEnd frame={yard.frame()} lane={lane} part={part}/>
      }
    }
  }
  for lane in @lanes key lane.item {
    if yard.items[lane.item] is not :aisle(_) { continue }
    <Line class="lane-middle" line={on_plan(yard.frame(), lane.line)}/>
  }
}

// It's cut off square, except where it takes in one of the lane's round ends.
view DeadEnd(frame: Frame, lane: Lane, part: Segment) {
  <Line class="dead-end" line={on_plan(frame, part)} stroke-width={lane.width}/>
  for i, outward in [lane.line, lane.line.reversed()] key i {
    if outward.to != part.from and outward.to != part.to { continue }
    side = Convex.strip(on_plan(frame, outward), lane.width).outline.edges[1]

    // An arc that's too small for its ends is grown to a half circle.
    <path class="dead-tip" d="M{point_list([side.from])}A1 1 0 0 1 {point_list([side.to])}z"/>
  }
}

view Carpet(stretch: Stretch, frame: Frame, facing: F64) {
  rect = stretch.rect
  corner = frame.to_plan(Point(rect.left, rect.top))
  (width, depth) = (stretch.length() / stretch.places, rect.bottom - rect.top)
  figure = if stretch.group == :chairs { chair(width, depth) } else { arch(width, depth) }

  <g class="carpet {stretch.group.name}">
    <polygon points={corners_of(frame, rect)}/>
    <path
      transform="translate({corner.x} {corner.y}) rotate({facing})"
      d="M0 0{figure.repeat(stretch.places)}"
    />
  </g>
}

// Each figure starts at its place's front left corner, and ends at the next one's.
fn arch(width: Int, depth: Int) -> Text {
  (half, side, rise) = (width / 2 - 90, depth - 560, 300)
  "m90 {depth - 130}v{-side}q0 -190 {half} {-rise}q{half} 110 {half} {rise}v{side}z"
    + "m{width - 90} {130 - depth}"
}

fn chair(width: Int, depth: Int) -> Text {
  seat = width - 240
  "m120 {depth - 600}h{seat}v340h{-seat}zm0 400h{seat}v70h{-seat}zm{width - 120} {200 - depth}"
}

// The imam may stand outside the walls, so the part of his line that's beside him always shows.
view Imam(yard: Courtyard, pixel: F64) {
  line = yard.frame().row_line(-beside_imam, beside_imam, 0)

  <Line class="imam-line" line={line}/>
  <g class="imam" transform="translate({yard.imam.x} {yard.imam.y}) rotate({yard.facing()})">
    <path class="mat" d="M-380 0v-800q0 -280 380 -450q380 170 380 450v800z"/>
    <path class="pointer" transform="translate(380 0) scale({pixel})" d="M11 -5v-17m-4 5l4 -5l4 5"/>
  </g>
  for (words, side) in [("Imam", -380.0 - 21.0 * pixel), ("Mecca", 380.0 + 38.0 * pixel)]
      key words {
    spot = yard.imam.toward(line.angle(), side).toward(line.angle() - quarter_turn, 11.0 * pixel)
    <Label class="imam-name" at={spot} pixel={pixel} angle={line.angle()}>{words}</Label>
  }
}

view Walls(yard: Courtyard, pixel: F64) {
  <polygon class="wall" points={point_list(yard.corners)}/>
  for index, item in yard.items key index {
    if item is :door(door) {
      <Doorway yard={yard} door={door} name={wording.door_label(yard, index)} pixel={pixel}/>
    }
  }

  walls = yard.walls()

  for index, wall in walls key index {
    before = walls[(index + walls.size - 1) % walls.size]
    (a, b) = (floor.inward(yard, wall), floor.inward(yard, before))
    spot = wall.from.toward((a.sin() + b.sin()).atan2(a.cos() + b.cos()), -17.0 * pixel)
    <Label class="corner-name" at={spot} pixel={pixel}>{wording.letters(index)}</Label>
    if wall.length() > 70.0 * pixel {
      <Label
        class="wall-length"
        at={wall.at(0.5).toward(a, -34.0 * pixel)}
        pixel={pixel}
        angle={wall.angle()}
      >
        {wording.distance(wall.length())}
      </Label>
    }
  }
}

view Doorway(yard: Courtyard, door: Door, name: Str, pixel: F64) {
  line = yard.doorway(door).line
  spot = line.at(0.5).toward(floor.landing(yard, door).angle(), -15.0 * pixel)

  <Line class="doorway" class.exit={door.is_exit} line={line}/>
  <Label class="door-name" class.exit={door.is_exit} at={spot} pixel={pixel} angle={line.angle()}>
    {name}
  </Label>
}

pub view ItemShape(yard: Courtyard, item: Item, ...path) {<path d={path_round(yard, item)} .../>}

fn path_round(yard: Courtyard, item: Item) -> Text {
  match item {
    :door(door) => rounded_path(yard.doorway(door).line, 400)
    :pillar(pillar) if pillar.is_round => rounded_path(Segment(pillar.at, pillar.at), pillar.width)
    :pillar(pillar) => strip_path(pillar.line(), pillar.width)
    :barrier(barrier) => strip_path(barrier.line, barrier.width)
    :aisle(aisle) => rounded_path(aisle.line, aisle.width)
    :area(area) => "M{point_list(area.corners)}z"
  }
}

fn strip_path(line: Segment, width: Int) -> Text {
  "M{point_list(Convex.strip(line, width).outline.edges.map(edge => edge.from))}z"
}

fn rounded_path(line: Segment, width: Int) -> Text {
  [a, b, c, d] = Convex.strip(line, width).outline.edges.map(edge => point_list([edge.from])) else {
    panic("a strip has four corners")
  }

  arc = "A{width / 2} {width / 2} 0 0 1"
  "M{a}L{b}{arc} {c}L{d}{arc} {a}z"
}

pub view Line(line: Segment, ...line) {
  <line x1={line.from.x} y1={line.from.y} x2={line.to.x} y2={line.to.y} .../>
}

// The words run along `angle`, which is in radians, but are never upside down.
pub view Label(at: Point, pixel: F64, children: view(), angle: F64 = 0.0, ...text) {
  upright = (angle.to_degrees() + 90.0).floor_mod(180.0) - 90.0
  <text transform="translate({at.x} {at.y}) rotate({upright}) scale({pixel})" ...>children()</text>
}

pub fn point_list(points: [Point]) -> Text { points.map(point => "{point.x},{point.y}").join(" ") }

pub fn on_plan(frame: Frame, line: Segment) -> Segment {
  Segment(frame.to_plan(line.from), frame.to_plan(line.to))
}

pub fn corners_of(frame: Frame, rect: Rect) -> Text {
  front = frame.row_line(rect.left, rect.right, rect.top)
  back = frame.row_line(rect.left, rect.right, rect.bottom)
  point_list([front.from, front.to, back.to, back.from])
}
