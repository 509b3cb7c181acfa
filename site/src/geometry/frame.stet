// Rows are worked out as the imam sees them: x runs to his right, and y is the distance behind his
// line. A Frame turns points between that view and the drawn plan.
import ./angles { Angle, Step, fine_unit, is_nearest, true_cosine, true_sine, unit }
import ./plane { Coordinate, Point, Segment }

// `facing` is the prayer direction, clockwise from the top of the plan. It's also kept as a step of
// about `unit`, so that turning needs only whole numbers.
pub type Frame {
  pub readonly origin: Point,
  pub readonly facing: Angle,
  ahead_x: Step,
  ahead_y: Step,
}
  claim is_nearest(@ahead_x, true_sine(@facing)) and is_nearest(-@ahead_y, true_cosine(@facing))

pub fn Frame.new(origin: Point, facing: Angle) -> Frame {
  claim result.origin == origin and result.facing == facing

  Frame { origin, facing, ahead_x: angles.sine(facing), ahead_y: -angles.cosine(facing) }
}

fn rounded(scaled: Int) -> Int { (scaled + unit / 2).floor_div(unit) }

pub fn Frame.from_plan(self, point: Point) -> Point {
  // It's where the point truly is as the imam sees it, to the millimetre.
  claim if is_in_range(self, point) {
    (result.x * fine_unit - truly_right(self, point)).abs() <= fine_unit
      and (result.y * fine_unit + truly_ahead(self, point)).abs() <= fine_unit
  }

  proof step_is_true(self, point)
  (x, y) = (point.x - @origin.x, point.y - @origin.y)
  Point(rounded(y * @ahead_x - x * @ahead_y), rounded(-x * @ahead_x - y * @ahead_y))
}

pub fn Frame.turn(self, line: Segment) -> Segment {
  claim result.from == @from_plan(line.from) and result.to == @from_plan(line.to)

  Segment(@from_plan(line.from), @from_plan(line.to))
}

pub fn Frame.to_plan(self, point: Point) -> Point {
  // How far ahead the result is depends on y alone, apart from a millimetre of rounding.
  claim (lead(self, result) * unit + point.y * step_squared(self)).abs() <= unit * unit

  // How far it is to the right depends on x alone in the same way, so a row is never mirrored.
  claim (offset(self, result) * unit - point.x * step_squared(self)).abs() <= unit * unit

  x = -point.x * @ahead_y - point.y * @ahead_x
  y = point.x * @ahead_x - point.y * @ahead_y

  // Turning is exact, so the only error is the half millimetre that each coordinate is rounded by.
  proof stays_near(rounded(x) * unit - x, rounded(y) * unit - y, @ahead_x, @ahead_y)
  proof stays_near(rounded(x) * unit - x, rounded(y) * unit - y, -@ahead_y, @ahead_x)
  Point(@origin.x + rounded(x), @origin.y + rounded(y))
}

// Where a line along a row lies on the plan. Every carpet is drawn and measured through this.
pub fn Frame.row_line(self, left: Coordinate, right: Coordinate, behind: Coordinate) -> Segment {
  // It's square to the prayer direction: neither end is over 2 mm nearer to Mecca than the other.
  claim (lead(self, result.from) - lead(self, result.to)).abs() <= 2 * unit

  // If it's behind the imam's line in his view, then it is on the plan, to the millimetre.
  claim if behind >= 0 {
    lead(self, result.from) <= unit and lead(self, result.to) <= unit
  }

  // Those two go by the rounded step. By the true direction, each holds with 1 mm more.
  claim if is_in_range(self, result.from) and is_in_range(self, result.to) {
    (from, to) = (truly_ahead(self, result.from), truly_ahead(self, result.to))
    (from - to).abs() <= 3 * fine_unit and (behind < 0 or max(from, to) <= 2 * fine_unit)
  }

  line = Segment(@to_plan(Point(left, behind)), @to_plan(Point(right, behind)))
  proof step_is_true(self, line.from)
  proof step_is_true(self, line.to)
  line
}

spec fn step_squared(frame: Frame) -> Int {
  claim result >= 0

  frame.ahead_x * frame.ahead_x + frame.ahead_y * frame.ahead_y
}

// How far a point of the plan is ahead of the imam's line, where a millimetre is `unit`.
spec fn lead(frame: Frame, point: Point) -> Int {
  (point.x - frame.origin.x) * frame.ahead_x + (point.y - frame.origin.y) * frame.ahead_y
}

// The same for how far it is to his right.
spec fn offset(frame: Frame, point: Point) -> Int {
  (point.y - frame.origin.y) * frame.ahead_x - (point.x - frame.origin.x) * frame.ahead_y
}

// These two go by the true sine and cosine of the prayer direction. A millimetre is `fine_unit`.
spec fn truly_ahead(frame: Frame, point: Point) -> Int {
  (x, y) = (point.x - frame.origin.x, point.y - frame.origin.y)
  x * true_sine(frame.facing) - y * true_cosine(frame.facing)
}

spec fn truly_right(frame: Frame, point: Point) -> Int {
  (x, y) = (point.x - frame.origin.x, point.y - frame.origin.y)
  x * true_cosine(frame.facing) + y * true_sine(frame.facing)
}

// A drawing is at most 400 m each way, so this holds for all of its points.
spec fn is_in_range(frame: Frame, point: Point) -> Bool {
  (point.x - frame.origin.x).abs() <= 400_000 and (point.y - frame.origin.y).abs() <= 400_000
}

// Rounding the direction moves no point of a drawing by as much as half a millimetre.
proof fn step_is_true(frame: Frame, point: Point) {
  claim if is_in_range(frame, point) {
    (lead(frame, point) * unit - truly_ahead(frame, point)).abs() <= fine_unit / 2
      and (offset(frame, point) * unit - truly_right(frame, point)).abs() <= fine_unit / 2
  }

  if not is_in_range(frame, point) { return }
  (x, y) = (point.x - frame.origin.x, point.y - frame.origin.y)
  rounding_is_slight(x, frame.ahead_x, true_sine(frame.facing))
  rounding_is_slight(y, frame.ahead_x, true_sine(frame.facing))
  rounding_is_slight(x, -frame.ahead_y, true_cosine(frame.facing))
  rounding_is_slight(y, -frame.ahead_y, true_cosine(frame.facing))
}

proof fn rounding_is_slight(length: Int, step: Int, exact: Int) {
  require length.abs() <= 400_000 and is_nearest(step, exact)
  claim (length * step * unit - length * exact).abs() <= fine_unit / 4
}

proof fn stays_near(x_error: Int, y_error: Int, step_x: Step, step_y: Step) {
  require x_error.abs() <= unit / 2 and y_error.abs() <= unit / 2
  claim (x_error * step_x + y_error * step_y).abs() <= unit * unit
}
