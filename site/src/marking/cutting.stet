// The lengths of carpet to cut.
import ../planning/courtyard { Group }
import ../planning/seating { Stretch }

pub data Cut { length: Int, pieces: Int }

// Pieces of the same length are listed together, and the longest come first.
pub fn cuts_for(stretches: [Stretch], group: Group) -> List<Cut> {
  claim total_length(result) == stretches.sum(it => if it.group == group { it.length() } else { 0 })

  // Each line has a piece for each of the group's stretches of that length, and none is left out.
  claim every cut in result {
    cut.pieces > 0 and cut.pieces == needed(stretches, group, cut.length)
  }

  claim every stretch in stretches {
    if stretch.group == group {
      any cut in result { cut.length == stretch.length() }
    }
  }

  // No length is listed twice.
  claim every i in 1..result.size { result[i - 1].length > result[i].length }

  var cuts = List<Cut>()
  for at, stretch in stretches {
    invariant every cut in cuts {
      cut.pieces > 0 and cut.pieces == needed(stretches[..at], group, cut.length)
    }

    invariant every done in stretches[..at] {
      if done.group == group {
        any cut in cuts { cut.length == done.length() }
      }
    }

    invariant every later in 0..cuts.size {
      every earlier in 0..later { cuts[earlier].length != cuts[later].length }
    }

    if stretch.group != group { continue }
    if cuts.find_where(cut => cut.length == stretch.length()) is some(index) {
      cuts[index].pieces += 1
    } else {
      cuts.push(Cut { length: stretch.length(), pieces: 1 })
    }
  }

  cuts.sort_by(cut => -cut.length)
  cuts
}

spec fn needed(stretches: [Stretch], group: Group, length: Int) -> Int {
  stretches.count(it => it.group == group and it.length() == length)
}

spec fn total_length(cuts: [Cut]) -> Int { cuts.sum(cut => cut.length * cut.pieces) }
