// Whether the walls and obstacles leave room to walk.
import ../geometry/plane { Point, Rect, Segment }
import ../geometry/shapes { Convex, any_comes_near }
import ./floor { Floor }

pub const clear_width = 750

// A walk keeps this far from every wall and obstacle, and from the floor beside the aisles.
pub const side_room = clear_width / 2

// A large round pillar has two polygons. A walk that goes `straight_on`, down a lane or into it
// from a row, keeps clear of the one that the carpets do. That one's corners could close a passage
// that's really there, so a walk that has to be `squeezing_past` keeps clear of a snug one.
pub type Going = straight_on | squeezing_past

fn obstacles_for(floor: Floor, going: Going) -> [Convex] {
  match going {
    :straight_on => floor.obstacles
    :squeezing_past => floor.obstacles_to_squeeze_past
  }
}

// The walls and obstacles that may be within `margin` of the rectangle, for trying many legs in it.
pub fn solids_near(
  floor: Floor,
  rect: Rect,
  margin: plane.Coordinate,
  going: Going,
) -> List<Convex> {
  floor.walls.filter(it => rect.is_within(margin, it.outline.bounds))
    + obstacles_for(floor, going).filter(it => rect.is_within(margin, it.outline.bounds))
}

// This looks only at edges, so it's for a leg that has an end where there's room.
pub fn is_in_the_way(solids: [Convex], leg: Segment) -> Bool {
  any_comes_near(solids, leg, side_room)
}

pub fn has_room_to_walk(floor: Floor, leg: Segment, going: Going) -> Bool {
  not is_in_the_way(floor.walls, leg) and not is_in_the_way(obstacles_for(floor, going), leg)
}

pub fn has_room_to_stand(floor: Floor, point: Point, going: Going) -> Bool {
  not obstacles_for(floor, going).any(obstacle => obstacle.covers(point))
    and has_room_to_walk(floor, Segment(point, point), going)
}
