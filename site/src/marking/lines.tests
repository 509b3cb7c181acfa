import ../planning/courtyard { Courtyard, Door }
import ../planning/plan { Plan }
import ../planning/sample
import ../planning/sketches { at, colonnade, enclosure, four_pillars, small_court, square_pillar }

const sample_tapes: [u8] = embed "golden/sample_tapes.txt"

// Each carpet's line on the courtyard's sheet.
pub fn printed(yard: Courtyard) -> List<CarpetLine> {
  plan = Plan.of(yard)
  expect plan.refused == 0
  strings.strings_for(plan.seating).flat_map(it => carpet_lines(yard, plan.seating.floor, it))
}

fn ends(carpets: [CarpetLine]) -> List<Text> { carpets.flat_map(it => [it.left, it.right].list()) }

test "an end that pillars hide from the corners is measured from points on the walls" {
  carpets = printed(four_pillars())
  expect carpets.sum(it => it.places) == 76 and ends(carpets).size == 24
  expect warning(carpets) is none
  expect ends(carpets).count(it => it == "Out of sight") == 0
  expect carpets.filter(it => it.name == "2a").map(it => (it.left, it.right))
    == [("B 9.68 · C 11.76", "A+4 1.84 · A+6 1.34")]
}

test "no tape starts at a corner that's inside a pillar" {
  carpets = printed(small_court(40, [square_pillar(0, 0, 120)]))
  expect carpets.sum(it => it.places) == 107
  expect (carpets[0].name[..], carpets[0].left[..]) == ("1a", "A+1 0.57 · A+3 2.43")
  expect not ends(carpets).any(it => it.contains("A ") or it == "Out of sight")
}

test "every end inside a colonnade has two tapes" {
  set_time_limit(120s)
  carpets = printed(colonnade())
  expect carpets.sum(it => it.places) == 670 and carpets.size == 48
  expect ends(carpets).count(it => it == "Out of sight") == 0
}

test "the sample's carpets have the tapes that are recorded for them, and none is out of sight" {
  set_time_limit(120s)
  carpets = printed(sample.ministry())
  expect carpets.sum(it => it.places) == 492
  expect ends(carpets).count(it => it == "Out of sight") == 0
  expect carpets.map(it => "{it.name}: {it.left} | {it.right}\n").join("").bytes == sample_tapes
}

test "the warning names a carpet by itself, and leaves out those that can be marked" {
  carpets = printed(enclosure()).map(it => CarpetLine { ..it, can_be_marked: it.name != "2a" })
  expect (warning(carpets) else "").starts_with("This sheet can't fix the position of carpet 2a. ")
}

test "a carpet's exit has its door's own number, when an earlier door isn't an exit" {
  var yard = small_court(0, [])
  yard.items.insert(0, :door(Door { at: at(0, 400), is_exit: false }))
  expect printed(yard).size > 0 and printed(yard).all(it => it.exit == "Door 2")
}
