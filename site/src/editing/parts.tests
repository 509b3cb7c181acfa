import ../planning/courtyard { Doorway }
import ../planning/crooked_courts { Sketch }
import ../planning/sketches { area, hall, pillar }
import ./tools { Tool }

fn cm(x: Int, y: Int) -> Point { sketches.at(x, y) }

fn name_at(x: Int, y: Int) -> Text {
  yard = hall([pillar(540, 300), area(:women, 0, 400, 300, 600), pillar(100, 100)])
  at(yard, cm(x, y), 150.0)?.name_in(yard) else "nothing"
}

test "a press finds the smallest thing that's there" {
  expect name_at(995, 5) == "Corner B"
  expect name_at(500, -50) == "Imam"
  expect name_at(540, 595) == "Door 1"
  expect name_at(5, 300) == "Wall D–A"
  expect name_at(540, 300) == "Pillar 1" and name_at(100, 100) == "Pillar 2"
  expect name_at(480, 300) == "Aisle 1"
  expect name_at(100, 500) == "Women's area 1" and name_at(800, 500) == "Men's area 1"
  expect name_at(1100, 300) == "nothing"
}

test "a door goes with its wall" {
  expect shifted(hall(), :wall(2), 0, 9000).items[0].points() == [cm(500, 1500)]
}

test "a door stays where it is when either end of its wall is stretched" {
  expect shifted(hall(), :wall(1), 3000, 0).items[0].points() == [cm(500, 600)]
  expect shifted(hall(), :wall(3), -3000, 0).items[0].points() == [cm(500, 600)]
}

test "a door is pushed along by a wall that gets too short for where it was" {
  expect with_wall_length(hall(), 2, 3000).items[0].points() == [cm(760, 600)]
}

test "a door stays in its wall when a new one runs within a millimetre of it" {
  yard = Courtyard {
    corners: [cm(0, 0), cm(800, 840), cm(1602, 1), cm(1600, 1600), cm(0, 1600)],
    imam: cm(0, 0),
    items: [:door(Door { at: Point(15_600, 500), width: 800 })],
  }

  next = with_new_corner(yard, :wall(2), 0, cm(820, 820))
  expect next.problem() is none and doorways(next)[0].1.wall == 1
}

test "a corner can be added to the last wall, and removed while more than three are left" {
  five = with_new_corner(hall(), :wall(3), 0, cm(-100, 300))
  expect five.corners[4] == cm(-100, 300)
  expect without(five, :corner(4)) == hall()
  three = without(hall(), :corner(0)) else panic("a corner can go")
  expect without(three, :corner(0)) is none and without(three, :imam) is none
}

test "the imam's place is at the middle of a wall that faces Mecca, or else in a corner" {
  expect with_imam_in_front(Courtyard { ..hall(), qibla: 900 }).imam == cm(850, 300)
  in_corner = with_imam_in_front(Courtyard { ..hall(), qibla: 2250 }).imam
  expect in_corner.distance_to(Point(1061, 4939)) < 2.0
}

// These count decimetres.
type Shift = Int where -120 <= it <= 120

type Change =
  | nudge_door(u8, Shift, Shift)
  | move_wall(u8, Shift, Shift)
  | move_corner(u8, Shift, Shift)
  | add_corner(u8, Shift, Shift)
  | remove_corner(u8)
  | redraw(Shift, Shift)

fn doorways(yard: Courtyard) -> List<(Size, Doorway)> {
  var found = List<(Size, Doorway)>()
  for index, item in yard.items {
    if item is :door(door) { found.push((index, yard.doorway(door))) }
  }

  found
}

fn door_for(yard: Courtyard, choice: u8) -> Size {
  doors = doorways(yard)
  doors[Int(choice) % doors.size].0
}

fn corner_for(yard: Courtyard, choice: u8) -> Size { Int(choice) % yard.corners.size }

fn Change.made_to(self, yard: Courtyard) -> Courtyard {
  match self {
    :nudge_door(i, x, y) => shifted(yard, :item(door_for(yard, i)), 100 * x, 100 * y)
    :move_wall(i, x, y) => shifted(yard, :wall(corner_for(yard, i)), 100 * x, 100 * y)
    :move_corner(i, x, y) => shifted(yard, :corner(corner_for(yard, i)), 100 * x, 100 * y)
    :add_corner(i, x, y) =>
      with_new_corner(yard, :wall(corner_for(yard, i)), 0, cm(800 + 20 * x, 800 + 20 * y))
    :remove_corner(i) => without(yard, :corner(corner_for(yard, i))) else yard
    :redraw(x, y) => Tool.walls.drawn(yard, Tool.walls.dragged(cm(10 * x, 10 * y), cm(2000, 2000)))
  }
}

// Whether wall `now` is what the change made of wall `was`, or is a part of that.
fn Change.turns(self, yard: Courtyard, was: Size, now: Size) -> Bool {
  match self {
    :add_corner(i, _, _) =>
      (now == was and was <= corner_for(yard, i)) or (now == was + 1 and was >= corner_for(yard, i))
    :remove_corner(i) if yard.corners.size > 3 => now
      == (if was < corner_for(yard, i) { was } else { was - 1 }).floor_mod(yard.corners.size - 1)
    :redraw(_, _) => true
    else => now == was
  }
}

test "no change sends a door to another wall, or moves one whose wall is as it was" (
  sketch: Sketch,
  changes: [Change; 5],
) {
  var yard = sketch.drawn()
  if yard.problem() is not none { return }
  for change in changes {
    next = change.made_to(yard)
    if next.problem() is not none { continue }
    carried = doorways(next)
    for i, (item, was) in doorways(yard) {
      now = carried[i].1
      expect change.turns(yard, was.wall, now.wall)
      is_nudged = change is :nudge_door(choice, _, _) and door_for(yard, choice) == item
      if next.walls().has(yard.walls()[was.wall]) and not is_nudged {
        expect now.line.from.distance_to(was.line.from) < 3.0 and now.width == was.width
      }
    }

    yard = next
  }
}
