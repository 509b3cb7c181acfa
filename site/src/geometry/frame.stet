// Rows are worked out as the imam sees them: x runs to his right, and y is the distance behind his
// line. A Frame turns points between that view and the drawn plan.
import ./plane { Coordinate, Point, Segment }

// A direction is kept as a step of about this length, so that turning needs only whole numbers.
const unit = 1_000_000

type Step = Int where -unit <= it <= unit

pub data Frame { origin: Point, ahead_x: Step, ahead_y: Step }

// `degrees` is the prayer direction, clockwise from the top of the plan.
pub fn Frame.new(origin: Point, degrees: F64) -> Frame {
  angle = degrees.to_radians()
  Frame { origin, ahead_x: step(angle.sin()), ahead_y: step(-angle.cos()) }
}

fn step(share: F64) -> Step { (share * F64(unit)).round().to_int_clamped(-unit, unit) }

fn rounded(scaled: Int) -> Int { (scaled + unit / 2).floor_div(unit) }

pub fn Frame.from_plan(self, point: Point) -> Point {
  (x, y) = (point.x - @origin.x, point.y - @origin.y)
  Point(rounded(y * @ahead_x - x * @ahead_y), rounded(-x * @ahead_x - y * @ahead_y))
}

pub fn Frame.turn(self, line: Segment) -> Segment {
  Segment(@from_plan(line.from), @from_plan(line.to))
}

pub fn Frame.to_plan(self, point: Point) -> Point {
  // How far ahead the result is depends on y alone, apart from a millimetre of rounding.
  claim (lead(self, result) * unit + point.y * step_squared(self)).abs() <= unit * unit

  x = -point.x * @ahead_y - point.y * @ahead_x
  y = point.x * @ahead_x - point.y * @ahead_y

  // Turning is exact, so the only error is the half millimetre that each coordinate is rounded by.
  spec x_error = rounded(x) * unit - x
  spec y_error = rounded(y) * unit - y
  prove -unit / 2 <= x_error <= unit / 2 and -unit / 2 <= y_error <= unit / 2
  Point(@origin.x + rounded(x), @origin.y + rounded(y))
}

// Where a line along a row lies on the plan. Every carpet is drawn and measured through this.
pub fn Frame.row_line(self, left: Coordinate, right: Coordinate, behind: Coordinate) -> Segment {
  // It's square to the prayer direction: neither end is over 2 mm nearer to Mecca than the other.
  claim (lead(self, result.from) - lead(self, result.to)).abs() <= 2 * unit

  // If it's behind the imam's line in his view, then it is on the plan, to the millimetre.
  claim if behind >= 0 {
    lead(self, result.from) <= unit and lead(self, result.to) <= unit
  }

  Segment(@to_plan(Point(left, behind)), @to_plan(Point(right, behind)))
}

spec fn step_squared(frame: Frame) -> Int {
  claim result >= 0

  frame.ahead_x * frame.ahead_x + frame.ahead_y * frame.ahead_y
}

// How far a point of the plan is ahead of the imam's line, where a millimetre is `unit`.
spec fn lead(frame: Frame, point: Point) -> Int {
  (point.x - frame.origin.x) * frame.ahead_x + (point.y - frame.origin.y) * frame.ahead_y
}
