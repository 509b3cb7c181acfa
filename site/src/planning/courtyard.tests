import ./sample
import ./sketches { off_mark_hall, on_marks }

const sample_before_limits: [u8] = embed "golden/sample_before_limits.json"
const hall_before_marks: [u8] = embed "golden/hall_before_marks.json"

test "the prayer direction is measured from north, whichever way the plan faces" {
  expect Courtyard { ..rectangle(6000, 4000), qibla: 1190, plan_top: 900 }.facing() == 29.0
  expect Courtyard { ..rectangle(6000, 4000), qibla: 105, plan_top: 900 }.facing() == 280.5
}

test "a door goes in the nearest wall, and stays within it" {
  yard = rectangle(6000, 4000)
  expect yard.doorway(Door { at: Point(2000, 3800) }).line
    == Segment(Point(2800, 4000), Point(1200, 4000))
  expect yard.doorway(Door { at: Point(6100, 300) }).line
    == Segment(Point(6000, 0), Point(6000, 1600))
  expect yard.doorway(Door { at: Point(0, 2000), width: 9000 }).width == 4000
}

test "a drawing that makes no sense has a problem" {
  yard = rectangle(6000, 4000)
  bow_tie: List<Point> = [Point(0, 0), Point(900, 900), Point(900, 0), Point(0, 900)]
  dot = Aisle { line: Segment(Point(5, 5), Point(5, 5)) }
  expect yard.problem() is none
  expect Courtyard { ..yard, corners: bow_tie }.problem() == :walls_cross
  expect Courtyard { ..yard, corners: [] }.problem() == :walls_cross
  expect Courtyard { ..yard, imam: Point(0, -200_001) }.problem() == :too_large
  expect Courtyard { ..yard, items: [:aisle(dot)] }.problem() == :too_short
  expect Courtyard { ..yard, items: [:area(Area { group: :men, corners: bow_tie })] }.problem()
    == :area_crosses
  expect Courtyard {
    ..yard,
    items: List.filled(401, :pillar(Pillar { at: Point(0, 0) })),
  }.problem() == :too_many
}

test "a saved plan reads back, and a damaged one doesn't" {
  yard = Courtyard { ..rectangle(6000, 4000), items: [:door(Door { at: Point(0, 900) })] }
  text = json.encode(yard)
  expect read(text) == yard
  expect read(text.replace(`"row_depth":1200`, `"row_depth":0`)) is none
  expect read(json.encode(Courtyard { ..yard, corners: [] })) is none
  expect read("a shopping list") is none
}

test "a door takes the figure times its gap, rounded down" {
  yard = Courtyard { ..rectangle(6000, 4000), people_per_metre: 48 }
  door = Door { at: Point(0, 2000), width: 1200 }
  expect yard.capacity(door) == 57 and rectangle(6000, 4000).capacity(door) is none

  // The wall is only 4 m long.
  expect yard.capacity(Door { ..door, width: 9000 }) == 192
}

test "a plan from before there were limits has none, and its doors are for all" {
  yard = read(sample_before_limits.utf8_lossy()) else panic("it still opens")
  expect yard == sample.ministry() and yard.people_per_metre is none
  expect yard.items.all(
    item => item is not :door(_) or (item is :door(it) and it.ticks.is_for_all())
  )
}

test "the figure and the ticks read back, unless the page wouldn't have allowed them" {
  door = Door { at: Point(0, 900), ticks: Ticks { men: false, chairs: false } }
  yard = Courtyard { ..rectangle(6000, 4000), items: [:door(door)], people_per_metre: 45 }
  text = json.encode(yard)
  expect read(text) == yard
  expect read(text.replace(`"women":true`, `"women":false`)) is none
  expect read(text.replace(`metre":45`, each(`metre":9`, `metre":501`, `metre":60.5`))) is none
}

test "carpets don't start on marks in an old plan, a new one or the sample" {
  yard = read(hall_before_marks.utf8_lossy()) else panic("it still opens")
  expect yard == off_mark_hall()
  expect [yard, rectangle(6000, 4000), sample.ministry()].all(it => not it.starts_on_marks)
}

test "the tick for marks reads back, and is no reason to count the slides again" {
  yard = on_marks(off_mark_hall())
  expect read(json.encode(yard)) == yard and yard.ground() == off_mark_hall().ground()
}
