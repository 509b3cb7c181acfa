// Follows the printed sheets of made-up courtyards as a crew would, on the drawing itself. It uses
// arithmetic.tests, so that it doesn't share the sheet's mistakes.
import ../geometry/plane { Point }
import ../planning/arithmetic { Spot, distance, is_within, on_drawing, room_beside, spot }
import ../planning/courtyard { Courtyard, Item, Pillar, Sizes }
import ../planning/crooked_courts { Sketch }
import ../planning/plan { Plan }
import ../planning/sample
import ../planning/seating { Stretch }
import ../planning/sketches { aisle, area, at, barrier, exit, on_marks, pillar, square_pillar }
import ../planning/wording { letters }
import ./lines { CarpetLine, RowLine }
import ./strings

// These count half metres.
type Across = Int where 0 <= it <= 16
type Down = Int where 0 <= it <= 12
type Span = Int where 1 <= it <= 4

type Solid =
  | round(Across, Down, Span)
  | square(Across, Down, Span)
  | square_by_corner(corner: u8, shift: (Span, Span), width: Span)
  | screen_across(Down, from: Across, to: Across)
  | screen_down(Across, from: Down, to: Down)

data Grid {
  notch: (Span, Span)?,
  is_anticlockwise: Bool,
  quarter_turns: Span,
  plan_top: courtyard.Bearing,
  is_slid: Bool,
  // How far an enclosure's opening reaches on each side of the aisle's middle.
  booth: (Span, Span)?,
  solids: [Solid; 4],
}

// A courtyard of 8 m by 6 m, drawn on squared paper so that things touch and line up exactly.
fn Grid.drawn(self) -> Courtyard {
  var corners: List<Point> = [at(0, 0), at(800, 0), at(800, 600), at(0, 600)]
  if @notch is some((width, depth)) {
    (right, back) = (100 + 50 * width, 50 * depth)
    corners = [corners[0], at(100, 0), at(100, back), at(right, back), at(right, 0)] + corners[1..]
  }

  if @is_anticlockwise { corners.reverse() }
  var items: List<Item> = [
    exit(450, 600, 100),
    aisle(450, 600, 450, 0, 100),
    aisle(0, 350, 800, 350, 100),
    area(:men, 0, 0, 800, 600),
  ]

  if @booth is some((left, right)) {
    items.extend([
      barrier(200, 40, 700, 40), barrier(200, 40, 200, 260), barrier(700, 40, 700, 260),
      barrier(200, 260, 450 - 50 * left, 260), barrier(450 + 50 * right, 260, 700, 260),
    ])
  }

  Courtyard {
    corners,
    items: items + @solids.map(solid => item_for(solid, corners)),
    imam: [at(800, 0), at(800, 600), at(0, 600), at(0, 0)][@quarter_turns - 1],
    qibla: (@plan_top + @quarter_turns * 900) % 3600,
    plan_top: @plan_top,
    sizes: Sizes { place_width: 500, row_depth: 1000, fewest_places: 1 },
    slide: if @is_slid { 500 } else { 0 },
  }
}

fn item_for(solid: Solid, corners: [Point]) -> Item {
  match solid {
    :round(x, y, width) => pillar(50 * x, 50 * y, 50 * width)
    :square(x, y, width) => square_pillar(50 * x, 50 * y, 100 * width.ceil_div(2))
    :square_by_corner(corner, (x, y), width) => {
      near = corners[Int(corner) % corners.size]
      square_pillar(
        near.x / 10 + 50 * (x % 3 - 1),
        near.y / 10 + 50 * (y % 3 - 1),
        100 * width.ceil_div(2),
      )
    }
    :screen_across(y, from, to) => barrier(50 * from, 50 * y, 50 * to, 50 * y)
    :screen_down(x, from, to) => barrier(50 * x, 50 * from, 50 * x, 50 * to)
  }
}

// Where a carpet's front corners and its string's marks are, and what the sheet says of it.
data Carpet { left: Spot, right: Spot, marks: (Spot, Spot), printed: CarpetLine }

fn carpets_in(yard: Courtyard) -> List<Carpet> {
  seating = Plan.at(yard, yard.slide else 0).seating
  var carpets = List<Carpet>()
  for string in strings.strings_for(seating) {
    for i, printed in lines.carpet_lines(yard, seating.floor, string) {
      rect = string.carpets[i].stretch.rect
      carpets.push(Carpet {
        left: on_drawing(yard, rect.left, rect.top),
        right: on_drawing(yard, rect.right, rect.top),
        marks: (
          on_drawing(yard, string.left.x, rect.top),
          on_drawing(yard, string.right.x, rect.top),
        ),
        printed,
      })
    }
  }

  carpets
}

fn apart(a: Spot, b: Spot) -> F64 { (a.x - b.x).hypot(a.y - b.y) }

fn toward(from: Spot, to: Spot, length: F64) -> Spot {
  share = length / apart(from, to)
  Spot { x: from.x + share * (to.x - from.x), y: from.y + share * (to.y - from.y) }
}

fn degrees_between(a: Spot, end: Spot, b: Spot) -> F64 {
  (ax, ay, bx, by) = (a.x - end.x, a.y - end.y, b.x - end.x, b.y - end.y)
  (ax * by - ay * bx).atan2(ax * bx + ay * by).abs().to_degrees()
}

// Every corner and every whole metre of wall, by its name on the sheet.
fn wall_points(yard: Courtyard) -> Map<Text, Spot> {
  var points = Map<Text, Spot>()
  for i, corner in yard.corners {
    (from, to) = (spot(corner), spot(yard.corners[(i + 1) % yard.corners.size]))
    points[letters(i)] = from
    var metres = 1
    while F64(metres * 1000) < apart(from, to) {
      points["{letters(i)}+{metres}"] = toward(from, to, F64(metres * 1000))
      metres += 1
    }
  }

  points
}

// How far the spot is from the nearest wall or obstacle, which is negative off the open floor.
fn room(yard: Courtyard, from: Spot) -> F64 {
  var least = F64.infinity()
  for i, corner in yard.corners {
    least = min(least, distance(from, corner, yard.corners[(i + 1) % yard.corners.size]))
  }

  if not is_within(from, yard.corners) { least = -least }
  for item in yard.items {
    if item is not :aisle(_) { least = min(least, room_beside(item, from)) }
  }

  least
}

// Whether a tape would have 2 cm to spare all the way, apart from where it leaves its two ends.
fn is_plainly_clear(yard: Courtyard, from: Spot, to: Spot) -> Bool {
  length = apart(from, to)
  var along = 10.0
  while along < length - 10.0 {
    spare = room(yard, toward(from, to, along))
    if spare < min(20.0, min(along, length - along) / 4.0) { return false }
    along += spare
  }

  length > 100.0
}

// The sheet takes a round pillar for a polygon around it, whose corners stand out by 2%.
fn with_wider_pillars(yard: Courtyard) -> Courtyard {
  items = yard.items.map(item => match item {
    :pillar(it) if it.is_round => Item.pillar(Pillar { ..it, width: it.width * 103 / 100 })
    else => item
  })

  Courtyard { ..yard, items }
}

fn has_plain_pair(yard: Courtyard, end: Spot) -> Bool {
  wider = with_wider_pillars(yard)
  clear = wall_points(yard).values().filter(from => is_plainly_clear(wider, from, end))
  clear.any(a => clear.any(b => 31.0 < degrees_between(a, end, b) < 149.0))
}

// Unlike a tape, a string counts as blocked even if only its end touches an obstacle.
fn is_string_plainly_clear(yard: Courtyard, from: Spot, to: Spot) -> Bool {
  wider = with_wider_pillars(yard)
  is_plainly_clear(wider, from, to)
    and wider.items.all(
      it => it is :aisle(_) or min(room_beside(it, from), room_beside(it, to)) > 2.0
    )
}

// Whether there's open floor within a centimetre of every part of a tape. So it may graze a wall or
// an obstacle, but can't be inside one, or squeezed between two that touch.
fn stays_by_open_floor(yard: Courtyard, from: Spot, to: Spot) -> Bool {
  heading = (to.y - from.y).atan2(to.x - from.x)
  var along = 0.0
  while along < apart(from, to) {
    here = toward(from, to, along)
    spare = room(yard, here)
    if spare < 1.0 and not is_by_open_floor(yard, here, heading) { return false }
    along += max(spare, 20.0)
  }

  true
}

fn is_by_open_floor(yard: Courtyard, here: Spot, heading: F64) -> Bool {
  for degrees in 0..360 by 3 {
    angle = heading + F64(degrees).to_radians()
    near = Spot { x: here.x + 10.0 * angle.cos(), y: here.y + 10.0 * angle.sin() }
    if room(yard, near) > 0.1 { return true }
  }

  false
}

// Reads metres such as "4.20", in millimetres.
fn read_length(figure: Str) -> F64 {
  1000.0 * (figure.to_float() else panic("a length is a number"))
}

// Pulls a tape such as "A+4 1.84", and returns where it's held.
fn pull(yard: Courtyard, tape: Str, end: Spot) -> Spot {
  (name, some(figure)) = tape.cut(' ') else panic("a tape has a point and a length")
  from = wall_points(yard).get(name) else panic("the point is on a wall")

  // Half a centimetre is the printing, and the rest is from turning the plan in whole millimetres.
  expect apart(from, end).is_near(read_length(figure), 8.0)
  expect stays_by_open_floor(yard, from, end)
  from
}

// Finds an end by what's printed for it. It's false if that's no pair of tapes.
fn find_end(yard: Courtyard, printed: Str, end: Spot) -> Bool {
  (first, some(second)) = printed.cut_text(" · ") else {
    expect printed == "Out of sight" and not has_plain_pair(yard, end)
    return false
  }

  (a, b) = (pull(yard, first, end), pull(yard, second, end))

  // Rounding to millimetres can turn a very short tape a long way.
  slack = (3.0 / apart(a, end) + 3.0 / apart(b, end)).to_degrees()
  expect 30.0 - slack <= degrees_between(a, end, b) <= 150.0 + slack
  true
}

// Chalks a mark such as "D→A 4.80".
fn chalk(yard: Courtyard, mark: Str) -> Spot {
  (wall, some(figure)) = mark.cut(' ') else panic("a mark has a wall and a length")
  (first, some(second)) = wall.cut_text("→") else panic("a wall has two corners")
  names = List.filled_by(yard.corners.size, i => letters(i))
  index = names.find_where(name => name == first) else panic("the corner is on the plan")
  next = (index + 1) % names.size
  (from, to) = (spot(yard.corners[index]), spot(yard.corners[next]))
  expect second == names[next] and 0.0 <= read_length(figure) <= apart(from, to) + mark_slip
  toward(from, to, read_length(figure))
}

// A figure is printed to within half a centimetre, and turning the plan can add 2 mm to a mark.
const figure_slip = 5.0
const mark_slip = figure_slip + 2.0

fn has_tapes(carpet: CarpetLine) -> Bool {
  carpet.left.contains(" · ") or carpet.right.contains(" · ")
}

// Lays a row's carpets by the printed words alone, and returns the stretches that they cover.
fn lay_row(
  yard: Courtyard,
  row: RowLine,
  carpets: [CarpetLine],
  planned: [Stretch],
) -> List<Stretch> {
  (left, right) = (chalk(yard, row.left), chalk(yard, row.right))
  expect apart(left, right).is_near(read_length(row.length), 2.0 * mark_slip + figure_slip)
  (names, hint) = row.carpets.cut_text(" (")
  in_row = carpets.filter(it => names.split_text(", ").list().has(it.name))
  match hint {
    none => expect stays_by_open_floor(yard, left, right)
    some("use two tapes)") => expect in_row.any(it => has_tapes(it))
    some("see the note)") => expect in_row.all(it => not has_tapes(it) and not it.can_be_marked)
    else => panic("a row has one of two hints")
  }

  var covered = List<Stretch>()
  for name in names.split_text(", ") {
    [carpet] = carpets.filter(it => it.name == name) else panic("each name is on one line")
    (start, some(end)) = carpet.along.cut_text(" to ") else panic("a carpet has two ends")
    (from, to) = (toward(left, right, read_length(start)), toward(left, right, read_length(end)))
    [stretch] = planned.filter(it => {
      apart(from, on_drawing(yard, it.rect.left, it.rect.top)) <= mark_slip + figure_slip
        and apart(to, on_drawing(yard, it.rect.right, it.rect.top)) <= mark_slip + figure_slip
    }) else panic("carpet {name} lies where the plan has a stretch")

    width = if carpet.group == "Chairs" { yard.sizes.chair_width } else { yard.sizes.place_width }
    expect carpet.group == stretch.group.label and carpet.places == stretch.places
    expect read_length(carpet.length).is_near(F64(carpet.places * width), figure_slip + 0.001)
    expect row.row == "{rows_as_far_as(stretch, planned)}" and name.starts_with(row.row)
    covered.push(stretch)
  }

  covered
}

fn rows_as_far_as(stretch: Stretch, planned: [Stretch]) -> Int {
  Set.of(planned.map(it => it.rect.top).filter(top => top <= stretch.rect.top)).size
}

fn lay_by_the_strings(yard: Courtyard, carpets: [CarpetLine]) {
  plan = Plan.at(yard, yard.slide else 0)
  expect plan.refused == 0
  seating = plan.seating
  var covered = List<Stretch>()
  for string in strings.strings_for(seating) {
    row = lines.row_line(seating.floor, string, carpets)
    covered.append(lay_row(yard, row, carpets, seating.stretches))
  }

  expect carpets.size == covered.size
  expect seating.stretches.all(stretch => covered.count(it => it == stretch) == 1)
}

fn follow_the_sheet(yard: Courtyard) {
  if yard.problem() is not none { return }
  carpets = carpets_in(yard)
  lay_by_the_strings(yard, carpets.map(it => it.printed))
  warning = (lines.warning(carpets.map(it => it.printed)) else "").replace(",", "").replace(".", "")
  for carpet in carpets {
    has_left = find_end(yard, carpet.printed.left, carpet.left)
    has_right = find_end(yard, carpet.printed.right, carpet.right)
    (from, to) = carpet.marks
    if warning.split(' ').list().has(carpet.printed.name) {
      expect not (has_left and has_right)
      expect not is_string_plainly_clear(yard, from, to)
    } else {
      expect (has_left and has_right) or stays_by_open_floor(yard, from, to)
    }
  }
}

test "a crew can follow the sheet of the sample" {
  set_time_limit(120s)
  follow_the_sheet(each(sample.ministry(), on_marks(sample.ministry())))
}

test "a crew can follow the sheet of a crooked courtyard" (sketch: Sketch) {
  set_time_limit(120s)
  follow_the_sheet(sketch.drawn())
}

test "a crew can follow the sheet of a courtyard where things line up" (grid: Grid) {
  set_time_limit(120s)
  follow_the_sheet(grid.drawn())
}

test "a crew can follow the sheet when carpets start on marks" (sketch: Sketch) {
  set_time_limit(120s)
  follow_the_sheet(on_marks(sketch.drawn()))
}

test "a crew can follow the sheet where a corner is just behind the end of a barrier" {
  follow_the_sheet(
    Sketch {
      shifts: [0, 11, 0, 0, 0, 0, 0, 0],
      has_notch: false,
      is_anticlockwise: false,
      imam: (-147, -40),
      qibla: 3053,
      plan_top: 0,
      sizes: (450, 900),
      additions: [
        :barrier(0, 3, 165, 2), :aisle(0, 0, 0, 10, 80), :exit(0, 0, 80),
        :square_pillar(0, 1170, 80),
        :square_pillar(42, 0, 80), :aisle(0, 0, 0, 10, 80),
      ],
    }.drawn()
  )
}
