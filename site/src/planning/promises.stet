// The rules as the organizer would put them: about what was drawn, and the plan that's shown for
// it. Each follows from what a Seating keeps, and from its Floor being true to the drawing.
import ../geometry/fine { touch }
import ../geometry/patches { is_patch }
import ../geometry/plane { Rect, Segment }
import ./courtyard { Area, Courtyard, Group }
import ./floor { Floor, are_in_order, door_middle, shape_of, solid_walls, turned }
import ./seating { Seating, Stretch, leaving_by, stays_off }

pub proof fn rows_face_the_qibla(seating: Seating, yard: Courtyard) {
  require is_for(seating, yard)
  claim seating.floor.frame.origin == yard.imam
  claim (yard.plan_top + seating.floor.frame.facing) % 3600 == yard.qibla
}

pub proof fn places_are_on_open_floor(seating: Seating, yard: Courtyard) {
  require is_for(seating, yard)
  claim every stretch in seating.stretches { is_on_open_floor(stretch, yard) }
}

pub proof fn groups_keep_to_their_areas(seating: Seating, yard: Courtyard) {
  require is_for(seating, yard)
  claim every stretch in seating.stretches { is_on_its_groups_floor(stretch, yard) }

  prove every item in yard.items { seating.floor.has(item, yard) }
  prove every stretch in seating.stretches {
    is_in_one_area(stretch, yard) or is_across_a_join(stretch, yard)
  } by {
    areas_are_drawn(seating.floor, stretch, yard)
  }
}

pub proof fn everyone_leaves_by_a_door_for_their_group(seating: Seating, yard: Courtyard) {
  require is_for(seating, yard)
  claim every stretch in seating.stretches { leaves_by_its_own_door(stretch, seating.floor, yard) }
}

// Each door is just one of the exits, so nobody who leaves by it is left out of its sum.
pub proof fn no_door_is_given_too_many(seating: Seating, yard: Courtyard) {
  require is_for(seating, yard)
  claim are_in_order(seating.floor.exits)
  claim every index, exit in seating.floor.exits {
    is_within_the_limit(leaving_by(index, seating.stretches), exit.item, yard)
  }
}

pub proof fn ways_out_miss_the_walls(seating: Seating, yard: Courtyard) {
  require is_for(seating, yard)
  claim every wall in solid_walls(yard) { is_missed(yard.frame().turn(wall), seating) }
}

pub proof fn ways_out_miss_the_obstacles(seating: Seating, yard: Courtyard) {
  require is_for(seating, yard)
  claim every item in yard.items {
    if item is :pillar(_) | :barrier(_) and shape_of(item, yard) is some(shape) {
      every edge in shape.outline.edges { is_missed(edge, seating) }
    }
  }
}

// Plan.at claims this of the seating that it makes.
spec fn is_for(seating: Seating, yard: Courtyard) -> Bool {
  Floor.of(yard) returns _ and seating.floor == Floor.of(yard)
}

// It's inside the walls, and clear of each aisle, door's landing, pillar and barrier.
spec fn is_on_open_floor(stretch: Stretch, yard: Courtyard) -> Bool {
  turned(yard.frame(), yard.corners).is_all_round(stretch.rect) and every item in yard.items {
    if shape_of(item, yard) is some(shape) { stays_off(shape, stretch.rect) }
  }
}

// It's all in one area of its own group, or else that group has several, and each 4 mm square that
// overlaps it has some of one of them. No man's place is in an area for women or chairs, and no
// woman's is in one for chairs.
spec fn is_on_its_groups_floor(stretch: Stretch, yard: Courtyard) -> Bool {
  (is_in_one_area(stretch, yard) or is_across_a_join(stretch, yard)) and every item in yard.items {
    if item is :area(area) and comes_first(area, stretch) {
      if turned(yard.frame(), area.corners) returns outline { outline.is_apart_from(stretch.rect) }
    }
  }
}

spec fn is_in_one_area(stretch: Stretch, yard: Courtyard) -> Bool {
  any item in yard.items {
    item is :area(area)
      and area.group == stretch.group
      and turned(yard.frame(), area.corners).is_all_round(stretch.rect)
  }
}

spec fn is_across_a_join(stretch: Stretch, yard: Courtyard) -> Bool {
  has_several_areas(stretch.group, yard) and every patch: Rect {
    if is_patch(patch) and patch.overlaps(stretch.rect) { has_floor_in(patch, stretch.group, yard) }
  }
}

spec fn has_several_areas(group: Group, yard: Courtyard) -> Bool {
  any one: Size {
    any other: Size {
      one != other and is_area_for(group, one, yard) and is_area_for(group, other, yard)
    }
  }
}

spec fn is_area_for(group: Group, index: Size, yard: Courtyard) -> Bool {
  yard.items.get(index) is some(:area(area)) and area.group == group
}

spec fn has_floor_in(patch: Rect, group: Group, yard: Courtyard) -> Bool {
  any item in yard.items {
    item is :area(area)
      and area.group == group
      and not turned(yard.frame(), area.corners).is_apart_from(patch)
  }
}

proof fn areas_are_drawn(floor: Floor, stretch: Stretch, yard: Courtyard) {
  require floor.has_only_what_is_drawn(yard)

  spec areas = floor.areas_for(stretch.group)
  claim if floor.has_several_areas_for(stretch.group) { has_several_areas(stretch.group, yard) }
  claim every area in areas {
    if area.is_all_round(stretch.rect) { is_in_one_area(stretch, yard) }
  }

  claim every patch: Rect {
    every area in areas {
      area.is_apart_from(patch) or has_floor_in(patch, stretch.group, yard)
    }
  }

  prove every zone in floor.zones { is_area_for(zone.group, zone.item, yard) }
}

spec fn comes_first(area: Area, stretch: Stretch) -> Bool {
  (area.group, stretch.group) is (:chairs, :women) | (:chairs, :men) | (:women, :men)
}

// Its way out ends in the middle of the door that it's counted at, which is an exit for its group.
spec fn leaves_by_its_own_door(stretch: Stretch, floor: Floor, yard: Courtyard) -> Bool {
  floor.exits.get(stretch.exit) is some(exit)
    and yard.items.get(exit.item) is some(:door(door))
    and door.is_exit
    and stretch.way_out.last()?.to == door_middle(door, yard)
    and match stretch.group {
      :men => door.ticks.men
      :women => door.ticks.women
      :chairs => door.ticks.chairs
    }
}

spec fn is_within_the_limit(people: Int, item: Size, yard: Courtyard) -> Bool {
  yard.items.get(item) is some(:door(door))
    and if yard.people_per_metre is some(figure) {
      people * 1000 <= figure * yard.doorway(door).width
    }
}

spec fn is_missed(line: Segment, seating: Seating) -> Bool {
  every stretch in seating.stretches {
    every leg in stretch.way_out { not touch(line, leg) }
  }
}
