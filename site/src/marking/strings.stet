// Setting out with a string. Each row's front edge is carried on to the wall at both ends, a mark
// is measured along each of those walls, and the carpets are measured along a string between them.
import ../geometry/plane { Coordinate, Point, Segment }
import ../planning/floor { Floor }
import ../planning/seating { Seating, Stretch }
import ../planning/wall_marks { WallMark, marks_beside }
import ../planning/wording

// `start` is the distance along the string from its left mark.
pub data Carpet { name: Text, stretch: Stretch, start: Int }

pub fn Carpet.end(self) -> Int { @start + @stretch.length() }

// A row has more than one of these where a bend in the walls comes between its carpets.
pub data RowString {
  row: Int,
  behind: Coordinate,
  left: WallMark,
  right: WallMark,
  carpets: List<Carpet>,
}

// Rows are numbered from the imam back, and carpets are lettered from the left, facing Mecca.
pub fn strings_for(seating: Seating) -> List<RowString> {
  // Each stretch is on the sheet once, and nothing else is.
  claim is_permutation(listed(result), seating.stretches)

  // A carpet's string runs along its front edge, and its start is measured from the left mark.
  claim every string in result { is_measured_from_its_mark(string) }

  var strings = List<RowString>(), row = 0, in_row = 0
  in_order = seating.stretches.sorted_by(it => (it.rect.top, it.rect.left))
  for at, stretch in in_order {
    invariant listed(strings) == in_order[..at]
    invariant every string in strings { is_measured_from_its_mark(string) }

    behind = stretch.rect.top
    if strings.last()?.behind != behind { (row, in_row) = (row + 1, 0) }
    (left, right) = marks_beside(seating.floor, stretch.rect)
    if in_row == 0 or strings.last()?.left != left {
      strings.push(RowString { row, behind, left, right, carpets: [] })
    }

    prove listed(strings) == in_order[..at]
    name = "{row}{wording.letters(in_row).lower_ascii()}"
    add_to_last(edit strings, Carpet { name, stretch, start: stretch.rect.left - left.x })
    in_row += 1
  }

  strings
}

fn add_to_last(edit strings: List<RowString>, take carpet: Carpet) {
  claim listed(strings) == listed(old strings) + [carpet.stretch]

  spec last = strings.size - 1
  spec before = strings
  strings[strings.size - 1].carpets.push(carpet)
  prove before == before[..last] + [before[last]]
  prove strings == before[..last] + [strings[last]]
}

spec fn listed(strings: [RowString]) -> [Stretch] {
  strings.flat_map(string => string.carpets.map(carpet => carpet.stretch))
}

spec fn is_measured_from_its_mark(string: RowString) -> Bool {
  every carpet in string.carpets {
    string.behind == carpet.stretch.rect.top
      and string.left.x + carpet.start == carpet.stretch.rect.left
  }
}

pub fn RowString.length(self) -> Int { @right.x - @left.x }

// Whether something stands in the string's way, so that it couldn't be pulled straight.
pub fn RowString.is_obstructed(self, floor: Floor) -> Bool {
  line = Segment(Point(@left.x, @behind), Point(@right.x, @behind))
  floor.obstacles.any(obstacle => obstacle.outline.edges.any(edge => edge.meets(line)))
}
