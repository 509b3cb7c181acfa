// The rules that every plan keeps. Other files propose stretches, but the page only draws, counts
// and prints those that a Seating has admitted, so a slip elsewhere can lose places but can't break
// a rule.
import ../geometry/fine { FinePoint, enters, touch }
import ../geometry/patches { leave_nothing_bare }
import ../geometry/plane { Point, Rect, Segment }
import ../geometry/shapes { Convex, are_joined, line_avoids }
import ./courtyard { Group }
import ./floor { Floor }

// An unbroken run of places, which takes one piece of carpet. Being a Rect in the imam's view, it's
// square to the prayer direction. `exit` is a position in the Floor's list.
pub data Stretch { group: Group, rect: Rect, places: Size, way_out: List<Segment>, exit: Size }

pub fn Stretch.length(self) -> Int { @rect.right - @rect.left }

// The length of the way out, rounded up.
pub fn Stretch.walk_in_metres(self) -> Int {
  (@way_out.sum(leg => leg.length()) / 1000.0).ceil().to_int_clamped()
}

pub type Seating { pub readonly floor: Floor, pub readonly stretches: List<Stretch> }
  // Nobody is ahead of the imam's line.
  claim every stretch in @stretches { stretch.rect.top >= 0 }

  // Each stretch is a whole number of full-sized places.
  claim every stretch in @stretches { is_full_sized(stretch, @floor) }

  // No point of a place is in an aisle, a door's landing, an obstacle or a wall.
  claim every stretch in @stretches {
    every lane in @floor.lanes { stays_off(lane.shape, stretch.rect) }
  }
  claim every stretch in @stretches {
    every obstacle in @floor.obstacles { stays_off(obstacle, stretch.rect) }
  }
  claim every stretch in @stretches {
    every wall in @floor.outline.edges { not enters(wall, stretch.rect) }
  }

  // Each stretch is in the courtyard, and on floor that belongs to its own group.
  claim every stretch in @stretches {
    @floor.outline.is_all_round(stretch.rect) and owns_its_floor(stretch, @floor)
  }

  // No floor is given to two people.
  claim every later in 0..@stretches.size {
    every earlier in 0..later { are_apart(@stretches[earlier].rect, @stretches[later].rect) }
  }

  // Each stretch has a way to an exit, and nobody prays on it.
  claim every stretch in @stretches { reaches_exit(stretch, @floor) }
  claim every stretch in @stretches {
    every other in @stretches { keeps_off(stretch, other) }
  }

  // No way out crosses or touches a wall, or the edge of an obstacle.
  claim every stretch in @stretches { is_unblocked(stretch, @floor) }

  // No exit is given anyone that it isn't ticked for, or more people than it takes.
  claim every stretch in @stretches { may_use_its_exit(stretch, @floor) }
  claim every index, exit in @floor.exits {
    if exit.capacity is some(most) { leaving_by(index, @stretches) <= most }
  }

spec fn may_use_its_exit(stretch: Stretch, floor: Floor) -> Bool {
  floor.exits.get(stretch.exit) is some(exit) and exit.ticks.has(stretch.group)
}

pub spec fn leaving_by(exit: Int, stretches: [Stretch]) -> Int {
  stretches.sum(stretch => if stretch.exit == exit { stretch.places } else { 0 })
}

spec fn is_unblocked(stretch: Stretch, floor: Floor) -> Bool {
  every leg in stretch.way_out {
    touches_none(leg, floor.walls) and touches_none(leg, floor.obstacles)
  }
}

spec fn touches_none(leg: Segment, solids: [Convex]) -> Bool {
  every solid in solids {
    every edge in solid.outline.edges { not touch(edge, leg) }
  }
}

pub spec fn stays_off(shape: Convex, rect: Rect) -> Bool {
  every point: FinePoint { not (point.is_in(rect) and shape.has(point)) }
}

// One of its group's areas is all round it, or else the group has several that cover it between
// them. No zone of a group that comes first has any of it.
spec fn owns_its_floor(stretch: Stretch, floor: Floor) -> Bool {
  areas = floor.areas_for(stretch.group)
  is_covered = (any area in areas { area.is_all_round(stretch.rect) })
    or (floor.has_several_areas_for(stretch.group) and leave_nothing_bare(areas, stretch.rect))
  is_covered and every zone in floor.zones {
    if Int(zone.group) < Int(stretch.group) { zone.outline.is_apart_from(stretch.rect) }
  }
}

// The legs join up, from the left or right end of the stretch to the exit that it's counted at.
spec fn reaches_exit(stretch: Stretch, floor: Floor) -> Bool {
  (legs, rect) = (stretch.way_out, stretch.rect)
  legs.size > 0
    and rect.top < legs[0].from.y < rect.bottom
    and (legs[0].from.x == rect.left or legs[0].from.x == rect.right)
    and are_joined(legs)
    and stretch.exit < floor.exits.size
    and floor.exits[stretch.exit].at == legs[legs.size - 1].to
}

spec fn is_full_sized(stretch: Stretch, floor: Floor) -> Bool {
  width = if stretch.group == :chairs { floor.sizes.chair_width } else { floor.sizes.place_width }
  stretch.rect.right - stretch.rect.left == stretch.places * width
    and stretch.rect.bottom - stretch.rect.top == floor.sizes.row_depth
    and stretch.places >= floor.sizes.fewest_places
}

spec fn keeps_off(walker: Stretch, other: Stretch) -> Bool {
  every leg in walker.way_out { not enters(leg, other.rect) }
}

spec fn are_apart(one: Rect, other: Rect) -> Bool {
  one.right <= other.left
    or other.right <= one.left
    or one.bottom <= other.top
    or other.bottom <= one.top
}

// Whether a stretch would keep all of the rules above, beside the ones that are there.
pub spec fn Seating.has_room_for(self, stretch: Stretch) -> Bool {
  stretch.rect.top >= 0
    and is_full_sized(stretch, @floor)
    and (every lane in @floor.lanes { lane.shape.is_beside(stretch.rect) })
    and (every obstacle in @floor.obstacles { obstacle.is_beside(stretch.rect) })
    and @floor.outline.is_all_round(stretch.rect)
    and owns_its_floor(stretch, @floor)
    and reaches_exit(stretch, @floor)
    and is_unblocked(stretch, @floor)
    and may_use_its_exit(stretch, @floor)
    and (if @floor.exits[stretch.exit].capacity is some(most) {
      leaving_by(stretch.exit, @stretches) + stretch.places <= most
    })
    and keeps_off(stretch, stretch)
    and every other in @stretches {
      are_apart(other.rect, stretch.rect)
        and keeps_off(other, stretch)
        and keeps_off(stretch, other)
    }
}

pub fn Seating.new(take floor: Floor) -> Seating { Seating { floor, stretches: [] } }

// Adds the stretch if it keeps every rule, and says whether it did.
pub fn Seating.admit(edit self, take stretch: Stretch) -> Bool {
  claim result == (old self).has_room_for(stretch)
  claim @stretches == if result { old @stretches + [stretch] } else { old @stretches }
  claim identical(@floor, old @floor)

  is_allowed = has_whole_places(stretch, @floor)
    and stretch.rect.top >= 0
    and is_on_free_floor(stretch.rect, @floor)
    and is_on_its_own_floor(stretch, @floor)
    and leads_out(stretch, @floor)
    and @exit_takes(stretch)
    and way_avoids(stretch, stretch)
    and @stretches.all(other => can_share_floor(other, stretch))
  if is_allowed { @stretches.push(stretch) }
  is_allowed
}

pub spec fn places_in(stretches: [Stretch]) -> Int { stretches.sum(stretch => stretch.places) }

pub fn Seating.places(self) -> Int {
  claim result == places_in(@stretches)

  @stretches.sum(stretch => stretch.places)
}

pub spec fn places_of(group: Group, stretches: [Stretch]) -> Int {
  stretches.sum(stretch => if stretch.group == group { stretch.places } else { 0 })
}

pub fn Seating.places_for(self, group: Group) -> Int {
  claim result == places_of(group, @stretches)

  @stretches.sum(stretch => if stretch.group == group { stretch.places } else { 0 })
}

pub proof fn groups_add_up_to_the_total(seating: Seating) {
  claim seating.places_for(:men) + seating.places_for(:women) + seating.places_for(:chairs)
    == seating.places()
}

pub fn Seating.places_leaving_by(self, exit: Size) -> Int {
  claim result == leaving_by(exit, @stretches)

  @stretches.sum(stretch => if stretch.exit == exit { stretch.places } else { 0 })
}

fn Seating.exit_takes(self, stretch: Stretch) -> Bool {
  exit = @floor.exits[stretch.exit]
  if not exit.ticks.has(stretch.group) { return false }
  most = exit.capacity else return true
  @places_leaving_by(stretch.exit) + stretch.places <= most
}

fn has_whole_places(stretch: Stretch, floor: Floor) -> Bool {
  claim result == is_full_sized(stretch, floor)

  width = floor.sizes.width_for(stretch.group)
  stretch.length() % width == 0
    and stretch.length() / width == stretch.places
    and stretch.places >= floor.sizes.fewest_places
    and stretch.rect.bottom - stretch.rect.top == floor.sizes.row_depth
}

fn is_on_free_floor(rect: Rect, floor: Floor) -> Bool {
  proved require rect.has_middle()

  floor.outline.placement(rect) == :inside
    and floor.lanes.all(lane => lane.shape.avoids(rect))
    and floor.obstacles.all(obstacle => obstacle.avoids(rect))
}

fn is_on_its_own_floor(stretch: Stretch, floor: Floor) -> Bool {
  proved require stretch.rect.has_middle()
  claim result == owns_its_floor(stretch, floor)

  areas = floor.areas_for(stretch.group)
  is_covered = areas.any(area => area.placement(stretch.rect) == :inside)
    or (floor.has_several_areas_for(stretch.group) and patches.cover(areas, stretch.rect))
  is_covered and floor.zones.all(zone => {
    Int(zone.group) >= Int(stretch.group) or zone.outline.placement(stretch.rect) == :outside
  })
}

// The way out is one unbroken line from an end of the stretch to an exit, and meets nothing solid.
fn leads_out(stretch: Stretch, floor: Floor) -> Bool {
  claim result == (reaches_exit(stretch, floor) and is_unblocked(stretch, floor))

  legs = stretch.way_out
  start = (legs.first() else return false).from
  exit = floor.exits.get(stretch.exit) else return false
  for i in 1..legs.size {
    if legs[i - 1].to != legs[i].from { return false }
  }

  (start.x == stretch.rect.left or start.x == stretch.rect.right)
    and stretch.rect.top < start.y < stretch.rect.bottom
    and legs[legs.size - 1].to == exit.at
    and legs.all(leg => meets_none(leg, floor.walls) and meets_none(leg, floor.obstacles))
}

fn meets_none(leg: Segment, solids: [Convex]) -> Bool {
  claim result == touches_none(leg, solids)

  not solids.any(solid => solid.outline.meets(leg))
}

fn way_avoids(walker: Stretch, other: Stretch) -> Bool {
  walker.way_out.all(leg => line_avoids(leg, other.rect))
}

fn can_share_floor(first: Stretch, second: Stretch) -> Bool {
  not first.rect.overlaps(second.rect) and way_avoids(first, second) and way_avoids(second, first)
}
