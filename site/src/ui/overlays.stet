// What the screen draws under and over a plan, and paper doesn't.
import ../editing/grips
import ../editing/parts { Part }
import ../editing/tools { Tool }
import ../geometry/plane { Point, Segment }
import ../planning/courtyard { Courtyard, extent }
import ../planning/plan { Plan }
import ../planning/seating { Stretch }
import ../planning/wording
import ./drawing { ItemShape, Label, Line, corners_of, point_list }

// The squares are a metre each, or ten when those would be too small to see.
pub view Grid(pixel: F64) {
  live square = if pixel < 120.0 { 1000 } else { 10_000 }

  <pattern id="grid" width={@square} height={@square} patternUnits="userSpaceOnUse">
    <path d="M0 {@square}V0H{@square}" stroke-width={2.0 * pixel}/>
  </pattern>
  <rect x={-extent} y={-extent} width={2 * extent} height={2 * extent} fill="url(#grid)"/>
}

// Positions are measured from here.
pub view Origin(pixel: F64) {
  <g class="origin" transform="scale({pixel})">
    <path d="M-9 0h18M0 -9v18"/><text x="20" y="14">"0, 0"</text>
  </g>
}

pub view WayOut(plan: Plan, stretch: Stretch) {
  frame = plan.seating.floor.frame
  turns = stretch.way_out.map(leg => leg.from) + [plan.seating.floor.exits[stretch.exit].at]

  <g class="way-out">
    <polygon points={corners_of(frame, stretch.rect)}/>
    <polyline points={point_list(turns.map(turn => frame.to_plan(turn)))}/>
  </g>
}

pub view Selection(yard: Courtyard, part: Part, pixel: F64) {
  <g class="selection">
    match part {
      :item(index) => <ItemShape yard={yard} item={yard.items[index]}/>
      :wall(index) => <Line line={yard.walls()[index]}/>
      :imam => <circle cx={yard.imam.x} cy={yard.imam.y} r={5.0 * pixel}/>
      :corner(_) => {}
    }
    for i, handle in grips.handles(yard, part) key i {
      is_new = handle.hold is :new_corner(_)
      <circle
        class="handle"
        class.new={is_new}
        cx={handle.at.x}
        cy={handle.at.y}
        r={pixel * if is_new { 4.5 } else { 6.5 }}
      />
    }
  </g>
}

// The shape that's being drawn, with the length of each of its lines.
pub view Sketch(yard: Courtyard, tool: Tool, points: [Point], pixel: F64) {
  is_whole = tool.stroke != :line or points.size == 2

  <g class="sketch">
    if tool.stroke == :outline {
      <polygon points={point_list(points)}/>
    } else if is_whole and not points.is_empty() and tool.item(yard, points) is some(item) {
      <ItemShape yard={yard} item={item}/>
    }
    for i, point in points key i {
      <circle cx={point.x} cy={point.y} r={4.5 * pixel}/>
    }
  </g>
  for i in 1..max(points.size, 1) {
    line = Segment(points[i - 1], points[i])
    if line.length() > 50.0 * pixel {
      <Label class="sketch-length" at={line.at(0.5)} pixel={pixel} angle={line.angle()}>
        {wording.distance(line.length())}
      </Label>
    }
  }
}
