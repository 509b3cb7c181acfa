// What the claims mean when they say that a Floor is true to its drawing.
part of floor

// The floor that something that's drawn keeps from the rows, as the imam sees it.
pub spec fn shape_of(item: Item, yard: Courtyard) -> Convex? {
  frame = yard.frame()
  match item {
    :door(door) => Convex.rounded(frame.turn(landing(yard, door)), yard.doorway(door).width)
    :aisle(aisle) => Convex.rounded(frame.turn(aisle.line), aisle.width)
    :pillar(pillar) => pillar.shape(frame)
    :barrier(barrier) => Convex.strip(frame.turn(barrier.line), barrier.width)
    :area(_) => none
  }
}

pub spec fn door_middle(door: Door, yard: Courtyard) -> Point {
  yard.frame().from_plan(yard.doorway(door).line.at(0.5))
}

pub spec fn Floor.has(self, item: Item, yard: Courtyard) -> Bool {
  match item {
    :area(area) => any zone in @zones {
      zone.group == area.group and zone.outline == turned(yard.frame(), area.corners)
    }
    :door(door) => (any lane in @lanes { shape_of(item, yard) == lane.shape })
      and (not door.is_exit or any exit in @exits { exit.at == door_middle(door, yard) })
    :aisle(_) => any lane in @lanes { shape_of(item, yard) == lane.shape }
    :pillar(_) | :barrier(_) => any obstacle in @obstacles { shape_of(item, yard) == obstacle }
  }
}

pub spec fn Floor.has_wall(self, line: Segment) -> Bool {
  any wall in @walls { wall.outline.edges.has(line) }
}

pub spec fn Floor.has_only_what_is_drawn(self, yard: Courtyard) -> Bool {
  (every lane in @lanes { is_drawn(lane.shape, yard) })
    and (every obstacle in @obstacles { is_drawn(obstacle, yard) })
    and (every exit in @exits { is_drawn_exit(exit, yard) })
    and every zone in @zones { is_drawn_zone(zone, yard) }
}

spec fn is_drawn(shape: Convex, yard: Courtyard) -> Bool {
  any item in yard.items { shape_of(item, yard) == shape }
}

spec fn is_drawn_exit(exit: Exit, yard: Courtyard) -> Bool {
  yard.items.get(exit.item) is some(:door(door))
    and door.is_exit
    and exit.at == door_middle(door, yard)
    and exit.ticks == door.ticks
    and yard.is_capacity_of(door, exit.capacity)
}

pub spec fn are_in_order(exits: [Exit]) -> Bool {
  every later in 0..exits.size {
    every earlier in 0..later { exits[earlier].item < exits[later].item }
  }
}

spec fn is_drawn_zone(zone: Zone, yard: Courtyard) -> Bool {
  yard.items.get(zone.item) is some(:area(area))
    and zone.group == area.group
    and zone.outline == turned(yard.frame(), area.corners)
}

spec fn Floor.adds_to(self, before: Floor) -> Bool {
  @frame == before.frame
    and @sizes == before.sizes
    and @outline == before.outline
    and @walls == before.walls
    and before.obstacles.is_prefix_of(@obstacles)
    and before.lanes.is_prefix_of(@lanes)
    and before.exits.is_prefix_of(@exits)
    and before.zones.is_prefix_of(@zones)
}

// Whether each millimetre of the wall is in an exit or in one of the solid pieces.
spec fn is_closed(index: Size, wall: Segment, solid: [Segment], yard: Courtyard) -> Bool {
  every along in 0..courtyard.millimetres(wall.length()) {
    is_in_an_exit(index, along, yard) or any piece: Span {
      piece.has(along) and solid.has(courtyard.part_of(wall, piece.from, piece.to))
    }
  }
}

spec fn is_in_an_exit(wall: Size, along: Int, yard: Courtyard) -> Bool {
  any item in yard.items {
    item is :door(door)
      and door.is_exit
      and yard.doorway(door).wall == wall
      and 0 <= along - yard.doorway(door).start < yard.doorway(door).width
  }
}
