// The lines of the marking sheet's tables, as they're printed.
import fields
import ../geometry/plane { Point }
import ../planning/courtyard { Courtyard }
import ../planning/floor { Floor }
import ../planning/wall_marks { WallMark }
import ../planning/wording { item_name, letters, metres }
import ./strings { RowString }
import ./tapes { Tape }

// `id` is the name of the string's first carpet.
pub data RowLine { id: Text, row: Text, left: Text, right: Text, length: Text, carpets: Text }
pub RowLine is fields.Fields

pub data CarpetLine {
  name: Text,
  group: Text,
  places: Int,
  length: Text,
  along: Text,
  left: Text,
  right: Text,
  exit: Text,
  has_any_tapes: Bool,
  can_be_marked: Bool,
}

pub CarpetLine is fields.Fields

// `carpets` has the lines of this string's carpets, and may have others.
pub fn row_line(floor: Floor, string: RowString, carpets: [CarpetLine]) -> RowLine {
  names = string.carpets.map(carpet => carpet.name)
  hint = if not string.is_obstructed(floor) {
    ""
  } else if carpets.any(it => it.has_any_tapes and names.has(it.name)) {
    " (use two tapes)"
  } else {
    " (see the note)"
  }

  RowLine {
    id: string.carpets[0].name,
    row: "{string.row}",
    left: wall_mark(floor, string.left),
    right: wall_mark(floor, string.right),
    length: metres(string.length()),
    carpets: names.join(", ") + hint,
  }
}

fn wall_mark(floor: Floor, mark: WallMark) -> Text {
  next = (mark.wall + 1) % floor.outline.edges.size
  "{letters(mark.wall)}→{letters(next)} {metres(mark.along)}"
}

pub fn carpet_lines(yard: Courtyard, floor: Floor, string: RowString) -> List<CarpetLine> {
  has_clear_string = not string.is_obstructed(floor)
  string.carpets.map(carpet => {
    left = tapes.tapes_to(floor, Point(carpet.stretch.rect.left, string.behind))
    right = tapes.tapes_to(floor, Point(carpet.stretch.rect.right, string.behind))
    CarpetLine {
      name: carpet.name,
      group: carpet.stretch.group.label,
      places: carpet.stretch.places,
      length: metres(carpet.stretch.length()),
      along: "{metres(carpet.start)} to {metres(carpet.end())}",
      left: two_tapes(left),
      right: two_tapes(right),
      exit: item_name(yard, floor.exits[carpet.stretch.exit].item),
      has_any_tapes: left is not none or right is not none,
      can_be_marked: has_clear_string or (left is not none and right is not none),
    }
  })
}

fn two_tapes(pair: (Tape, Tape)?) -> Text {
  (first, second) = pair else return "Out of sight"
  [first, second].map(tape => "{held_at(tape)} {metres(tape.length())}").join(" · ")
}

fn held_at(tape: Tape) -> Text {
  corner = letters(tape.corner)
  if tape.metres_along == 0 { corner } else { "{corner}+{tape.metres_along}" }
}

// Names the carpets that can't be marked out from the sheet, if there are any.
pub fn warning(carpets: [CarpetLine]) -> Text? {
  var names = carpets.filter(it => not it.can_be_marked).map(it => it.name)
  last = try names.pop()
  which = if names.is_empty() { "carpet {last}" } else { "carpets {names.join(", ")} and {last}" }
  "This sheet can't fix the position of {which}. "
    + "Something is in the string's way, and an end is out of sight of two tapes."
}
