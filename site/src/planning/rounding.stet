// Moves a carpet along its row, so that it starts on a 10 cm mark of the tape.
import ../geometry/plane { Rect }
import ./floor { Floor }
import ./sharing { Piece }
import ./wall_marks { marks_beside }

const mark_spacing = 100

// A carpet never leaves the gap that it was laid in, whose ends are at an aisle, a wall, an
// obstacle or the edge of its group's floor. Floor that's left out stays where it is.
pub fn on_a_mark(floor: Floor, piece: Piece) -> Piece {
  if piece.fate is not :seated(_) { return piece }
  (rect, gap) = (piece.rect, piece.gap)
  (left_mark, _) = marks_beside(floor, rect)
  step = step_to_a_mark(rect.left - left_mark.x, gap.from - rect.left, gap.to - rect.right)
  Piece { ..piece, rect: Rect { ..rect, left: rect.left + step, right: rect.right + step } }
}

// The step from `start` to the nearest mark that's from `least` to `most` away, or 0 if none is.
fn step_to_a_mark(start: Int, least: Int, most: Int) -> Int {
  down = -start.floor_mod(mark_spacing)
  up = down + mark_spacing
  nearest_first = if -down < up { [down, up] } else { [up, down] }
  nearest_first.first_where(step => least <= step <= most) else 0
}
