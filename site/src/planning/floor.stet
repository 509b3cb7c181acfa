// The courtyard as the imam sees it, with each thing reduced to the floor that it takes.
import ../geometry/borders { Border }
import ../geometry/frame { Frame }
import ../geometry/plane { Point, Segment }
import ../geometry/shapes { Convex, Outline, quarter_turn }
import ../geometry/spans { Span }
import ./courtyard { Courtyard, Door, Group, Item, Sizes, Ticks }

part floor_rules

// Each door has a short aisle of its own, which is this long before its round end.
const landing_length = 700.0

// Floor that's kept clear for walking: an aisle, or the landing inside a door.
pub data Lane { item: Size, line: Segment, width: Int, shape: Convex }

// An exit is the start of its landing. `item` is the door's place in the courtyard's items.
pub data Exit { item: Size, lane: Size, at: Point, ticks: Ticks, capacity: Size? }

pub data Zone { item: Size, group: Group, outline: Outline }

pub data Floor {
  frame: Frame,
  sizes: Sizes,
  outline: Outline,
  // The parts of the outline that nobody can walk through.
  walls: List<Convex>,
  // The pillars and barriers, as the carpets, the tapes and the claims see them.
  obstacles: List<Convex>,
  // The same, with more sides to a large round pillar, whose corners could close a passage.
  obstacles_to_squeeze_past: List<Convex>,
  lanes: List<Lane>,
  exits: List<Exit>,
  // Where two groups' zones overlap, the earlier one has the floor.
  zones: List<Zone>,
  // Where each group's zones stop, taken together. These are in the order of `Group.all`.
  borders: List<List<Border>>,
}

pub fn Floor.of(yard: Courtyard) -> Floor {
  claim result.frame == yard.frame() and result.sizes == yard.sizes
  claim result.outline == turned(result.frame, yard.corners)

  // Each thing that's drawn is on the floor, at its own place and size.
  claim every item in yard.items { result.has(item, yard) }
  claim every wall in solid_walls(yard) { result.has_wall(result.frame.turn(wall)) }

  // Every lane, obstacle, exit and zone is one that's drawn.
  claim result.has_only_what_is_drawn(yard)

  // The exits are in the order of their doors' numbers, and no door is there twice.
  claim are_in_order(result.exits)

  // A zone never comes before one whose group has the first call on the floor.
  claim every later in 0..result.zones.size {
    every earlier in 0..later {
      Int(result.zones[earlier].group) <= Int(result.zones[later].group)
    }
  }

  frame = yard.frame()
  var floor = Floor {
    frame,
    sizes: yard.sizes,
    outline: turned(frame, yard.corners),
    walls: solid_walls(yard).map(wall => Convex.line(frame.turn(wall))),
    obstacles: [],
    obstacles_to_squeeze_past: [],
    lanes: [],
    exits: [],
    zones: [],
    borders: [],
  }

  spec bare = floor
  for index in 0..yard.items.size {
    invariant floor.adds_to(bare) and floor.has_only_what_is_drawn(yard)
    invariant every done in yard.items[..index] { floor.has(done, yard) }
    invariant are_in_order(floor.exits) and every exit in floor.exits { exit.item < index }

    floor.add_item(yard, index)
  }

  floor.zones.sort_by(zone => Int(zone.group))
  floor.borders = Group.all.map(group => borders.of_areas(floor.areas_for(group)))
  floor
}

pub fn Floor.areas_for(self, group: Group) -> List<Outline> {
  claim every area in result {
    any zone in @zones { zone.group == group and zone.outline == area }
  }

  claim every zone in @zones { zone.group != group or result.has(zone.outline) }

  @zones.filter(zone => zone.group == group).map(zone => zone.outline)
}

// Whether a stretch may have to go further than its nearest exit.
pub fn Floor.shares_exits(self) -> Bool {
  @exits.any(exit => exit.capacity is not none or not exit.ticks.is_for_all())
}

pub fn Floor.has_several_areas_for(self, group: Group) -> Bool {
  @zones.any(one => {
    one.group == group and @zones.any(other => other.group == group and other.item != one.item)
  })
}

fn Floor.add_item(edit self, yard: Courtyard, index: Size) {
  proved require index < yard.items.size and @frame == yard.frame()
  claim @has(yard.items[index], yard) and @adds_to(old self)
  claim if (old self).has_only_what_is_drawn(yard) { @has_only_what_is_drawn(yard) }
  claim @exits == old @exits
    or (@exits.size == old @exits.size + 1 and @exits[@exits.size - 1].item == index)

  match yard.items[index] {
    :door(door) => @add_door(index, door, yard)
    :pillar(pillar) => @add_obstacle(pillar.shape(@frame), snug: pillar.snug_circle(@frame))
    :barrier(barrier) => @add_obstacle(Convex.strip(@frame.turn(barrier.line), barrier.width))
    :aisle(aisle) => @add_lane(index, aisle.line, aisle.width)
    :area(area) =>
      @zones.push(Zone { item: index, group: area.group, outline: turned(@frame, area.corners) })
  }
}

pub fn turned(frame: Frame, corners: [Point]) -> Outline {
  claim result.edges.size == corners.size
  claim every i, corner in corners { result.edges[i].from == frame.from_plan(corner) }

  Outline(corners.map(corner => frame.from_plan(corner)))
}

// A shape with straight sides is snug already.
fn Floor.add_obstacle(edit self, shape: Convex, snug: Convex? = none) {
  @obstacles.push(shape)
  @obstacles_to_squeeze_past.push(snug else shape)
}

fn Floor.add_lane(edit self, item: Size, on_plan: Segment, width: Int) {
  line = @frame.turn(on_plan)
  @lanes.push(Lane { item, line, width, shape: Convex.rounded(line, width) })
}

fn Floor.add_door(edit self, item: Size, door: Door, yard: Courtyard) {
  line = landing(yard, door)
  if door.is_exit {
    (at, capacity) = (@frame.from_plan(line.from), yard.capacity(door))
    @exits.push(Exit { item, lane: @lanes.size, at, ticks: door.ticks, capacity })
  }

  @add_lane(item, line, yard.doorway(door).width)
}

// The line on the plan from the middle of a door into the courtyard.
pub fn landing(yard: Courtyard, door: Door) -> Segment {
  doorway = yard.doorway(door)
  middle = doorway.line.at(0.5)
  Segment(middle, middle.toward(inward(yard, yard.walls()[doorway.wall]), landing_length))
}

// The angle that points from one of the walls into the courtyard.
pub fn inward(yard: Courtyard, wall: Segment) -> F64 {
  is_clockwise = Outline(yard.corners).signed_area() > 0
  wall.angle() + if is_clockwise { quarter_turn } else { -quarter_turn }
}

// The walls on the plan, with a gap at each exit.
pub fn solid_walls(yard: Courtyard) -> List<Segment> {
  // Each millimetre of each wall is solid, unless it's in the doorway of an exit.
  claim every index, wall in yard.walls() { is_closed(index, wall, result, yard) }

  doorways = yard.items.filter_map(item => {
    if item is :door(door) and door.is_exit { some(yard.doorway(door)) } else { none }
  })

  var solid = List<Segment>()
  walls = yard.walls()
  for index, wall in walls {
    invariant every done in 0..index { is_closed(done, walls[done], solid, yard) }

    gaps = doorways
      .filter(doorway => doorway.wall == index)
      .map(doorway => Span { from: doorway.start, to: doorway.start + doorway.width })
    for piece in spans.between(Span { from: 0, to: courtyard.millimetres(wall.length()) }, gaps) {
      solid.push(courtyard.part_of(wall, piece.from, piece.to))
    }
  }

  solid
}
