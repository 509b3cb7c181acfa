// Moves a carpet along its row, so that it starts on a 10 cm mark of the tape.
import ../geometry/plane { Rect }
import ./floor { Floor }
import ./sharing { Piece }
import ./wall_marks { marks_beside }

const mark_spacing = 100

// A carpet never leaves the gap that it was laid in, whose ends are at an aisle, a wall, an
// obstacle or the edge of its group's floor. Floor that's left out stays where it is.
pub fn on_a_mark(floor: Floor, piece: Piece) -> Piece {
  claim identical(result, Piece { ..piece, rect: result.rect })
  claim if piece.fate is not :seated(_) { result.rect == piece.rect }

  // It keeps its row and its length, and moves less than 10 cm.
  spec moved_by = result.rect.left - piece.rect.left
  claim result.rect.top == piece.rect.top and result.rect.bottom == piece.rect.bottom
  claim result.rect.right == piece.rect.right + moved_by and -100 < moved_by < 100

  // It only moves to a mark where it fits.
  claim if marks_beside(floor, piece.rect) returns marks {
    moved_by == 0 or fits_on_a_mark(piece, moved_by, marks.0.x)
  }

  // If it fits at any mark, it takes the nearest of those, and of two equally near the higher.
  claim if piece.fate is :seated(_)
      and fits(piece, 0)
      and marks_beside(floor, piece.rect) returns marks {
    every other: Int {
      if fits_on_a_mark(piece, other, marks.0.x) {
        fits_on_a_mark(piece, moved_by, marks.0.x)
          and (moved_by.abs() < other.abs() or moved_by == other or moved_by == other.abs())
      }
    }
  }

  if piece.fate is not :seated(_) { return piece }
  (rect, gap) = (piece.rect, piece.gap)
  (left_mark, _) = marks_beside(floor, rect)
  step = step_to_a_mark(rect.left - left_mark.x, gap.from - rect.left, gap.to - rect.right)
  Piece { ..piece, rect: Rect { ..rect, left: rect.left + step, right: rect.right + step } }
}

spec fn fits(piece: Piece, step: Int) -> Bool {
  piece.gap.from <= piece.rect.left + step and piece.rect.right + step <= piece.gap.to
}

spec fn fits_on_a_mark(piece: Piece, step: Int, left_mark: Int) -> Bool {
  fits(piece, step) and (piece.rect.left + step - left_mark) % 100 == 0
}

// The step from `start` to the nearest mark that's from `least` to `most` away, or 0 if none is.
fn step_to_a_mark(start: Int, least: Int, most: Int) -> Int {
  down = -(start.floor_mod(mark_spacing))
  up = (-start).floor_mod(mark_spacing)
  nearest_first = if -down < up { [down, up] } else { [up, down] }
  nearest_first.first_where(step => least <= step <= most) else 0
}
