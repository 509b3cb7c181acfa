// Whether several areas cover a rectangle between them. Turning the plan rounds their corners,
// which opens hairline cracks where they meet, so floor only counts as bare if a small square fits
// on it.
import ./fine { FinePoint }
import ./plane { Rect }
import ./shapes { Outline }

// The side of that square. It fits in a strip of 1 cm at any angle, even once that's been rounded.
pub const patch_side = 4

// Whether each square that overlaps the rectangle has some of one of the areas in it.
pub spec fn leave_nothing_bare(areas: [Outline], rect: Rect) -> Bool {
  every patch: Rect {
    if is_patch(patch) and patch.overlaps(rect) { is_reached(patch, areas) }
  }
}

pub spec fn is_patch(rect: Rect) -> Bool {
  rect.right - rect.left == patch_side and rect.bottom - rect.top == patch_side
}

spec fn is_reached(patch: Rect, areas: [Outline]) -> Bool {
  any area in areas { not area.is_apart_from(patch) }
}

spec fn is_part_of(part: Rect, whole: Rect) -> Bool {
  whole.left <= part.left
    and part.right <= whole.right
    and whole.top <= part.top
    and part.bottom <= whole.bottom
}

pub fn cover(areas: [Outline], rect: Rect) -> Bool {
  proved require rect.has_middle()
  claim result == leave_nothing_bare(areas, rect)

  // A patch overlaps the rectangle just if it's wholly in this.
  around = rect.grown(patch_side - 1)
  reach_each_patch(those_in(around, areas), around)
}

fn those_in(block: Rect, areas: [Outline]) -> List<Outline> {
  proved require block.has_middle()
  claim every patch: Rect {
    if is_patch(patch) and is_part_of(patch, block) {
      is_reached(patch, result) == is_reached(patch, areas)
    }
  } by {
    part_follows_whole(areas, patch, block)
  }

  var near = List<Outline>()
  for at, area in areas {
    invariant every kept in near { areas.has(kept) }
    invariant every done in areas[..at] { near.has(done) or done.is_apart_from(block) }

    if area.placement(block) != :outside { near.push(area) }
  }

  near
}

// This halves the block until it's in one area, or is so small that its patches share their middle.
fn reach_each_patch(areas: [Outline], block: Rect) -> Bool {
  proved require min(block.right - block.left, block.bottom - block.top) >= patch_side
  claim result == every patch: Rect {
    if is_patch(patch) and is_part_of(patch, block) { is_reached(patch, areas) }
  }

  (left, top, right, bottom) = (block.left, block.top, block.right, block.bottom)
  shared = Rect {
    left: right - patch_side,
    top: bottom - patch_side,
    right: left + patch_side,
    bottom: top + patch_side,
  }

  if shared.has_middle() {
    if areas.any(area => area.placement(shared) != :outside) {
      prove every patch: Rect {
        if is_patch(patch) and is_part_of(patch, block) { is_reached(patch, areas) }
      } by {
        part_follows_whole(areas, shared, patch)
      }

      return true
    }

    if shared == block { return false }
  } else if areas.any(area => area.placement(block) == :inside) {
    prove every patch: Rect {
      if is_patch(patch) and is_part_of(patch, block) { is_reached(patch, areas) }
    } by {
      part_follows_whole(areas, patch, block)
    }

    return true
  }

  // The halves overlap, so that each patch is wholly in one of them.
  (first, second) = if right - left >= bottom - top {
    cut = left + (right - left - patch_side) / 2
    (Rect { ..block, right: cut + patch_side }, Rect { ..block, left: cut + 1 })
  } else {
    cut = top + (bottom - top - patch_side) / 2
    (Rect { ..block, bottom: cut + patch_side }, Rect { ..block, top: cut + 1 })
  }

  reach_each_patch(areas, first) and reach_each_patch(areas, second)
}

proof fn part_follows_whole(areas: [Outline], part: Rect, whole: Rect) {
  require part.has_middle() and is_part_of(part, whole)
  claim every area in areas {
    if area.is_apart_from(whole) { area.is_apart_from(part) }
  }

  claim every area in areas {
    if area.is_all_round(whole) { not area.is_apart_from(part) }
  }

  prove FinePoint.of(part.middle()).is_in(part)
}
