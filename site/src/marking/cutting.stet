// The lengths of carpet to cut.
import ../planning/courtyard { Group }
import ../planning/seating { Stretch }

pub data Cut { length: Int, pieces: Int }

// Pieces of the same length are listed together, and the longest come first.
pub fn cuts_for(stretches: [Stretch], group: Group) -> List<Cut> {
  claim total_length(result) == stretches.sum(it => if it.group == group { it.length() } else { 0 })

  var cuts = List<Cut>()
  for stretch in stretches {
    if stretch.group != group { continue }
    if cuts.find_where(cut => cut.length == stretch.length()) is some(index) {
      cuts[index].pieces += 1
    } else {
      cuts.push(Cut { length: stretch.length(), pieces: 1 })
    }
  }

  cuts.sort_by(cut => -cut.length)
  cuts
}

spec fn total_length(cuts: [Cut]) -> Int { cuts.sum(cut => cut.length * cut.pieces) }
