// Why the sides that their ends are on tell whether two lines touch.
part of plane

proof fn shared_point_means_meeting(first: Segment, second: Segment, point: FinePoint) {
  require point.is_on(first) and point.is_on(second)
  claim first.bounds().is_within(0, second.bounds())
  claim not first.passes_by(second) and not second.passes_by(first)

  keeps_to_its_side(first, second, point)

  // The same goes the other way round.
  keeps_to_its_side(second, first, point)
}

// If both ends of `other` are on one side of a line, then all of it is, since a point's side is a
// mix of theirs, in proportion to how near it is to each.
proof fn keeps_to_its_side(line: Segment, other: Segment, point: FinePoint) {
  require point.is_on(other)
  claim if line.passes_by(other) { point.side_of(line) != 0 }

  (from, to, scale) = (other.from, other.to, point.scale)
  if from.x != to.x {
    (before, after) = (point.x - from.x * scale, to.x * scale - point.x)
    mix_is_not_zero(after, line.side(from), before, line.side(to))
  } else if from.y != to.y {
    (before, after) = (point.y - from.y * scale, to.y * scale - point.y)
    mix_is_not_zero(after, line.side(from), before, line.side(to))
  } else {
    prove point.side_of(line) == line.side(from) * scale
  }
}

proof fn mix_is_not_zero(share: Int, one: Int, other_share: Int, other: Int) {
  require share + other_share != 0 and is_between(0, -share, other_share)
  claim if (one > 0 and other > 0) or (one < 0 and other < 0) {
    share * one + other_share * other != 0
  }
}

proof fn meeting_means_shared_point(first: Segment, second: Segment) {
  require first.bounds().is_within(0, second.bounds())
  require not first.passes_by(second) and not second.passes_by(first)
  claim touch(first, second)

  (a, b) = (first.side(second.from), first.side(second.to))
  if a > b {
    crossing_is_shared(first, second)
  } else if a < b {
    // They cross from the other side.
    crossing_is_shared(second, first)
  } else {
    an_end_is_shared(first, second)
  }
}

proof fn crossing_is_shared(first: Segment, second: Segment) {
  spec (a, b) = (first.side(second.from), first.side(second.to))
  spec (c, d) = (second.side(first.from), second.side(first.to))

  require a > b and a >= 0 >= b and c <= 0 <= d and a - b == d - c

  claim touch(first, second) and touch(second, first)

  prove fine.along(first, -c, a - b) == fine.along(second, a, a - b)
}

// Here the two are in line with each other.
proof fn an_end_is_shared(first: Segment, second: Segment) {
  require first.bounds().is_within(0, second.bounds())
  require first.side(second.from) == 0 and first.side(second.to) == 0
  require second.side(first.from) == 0 and second.side(first.to) == 0
  claim touch(first, second)

  end_is_shared(first, second, second.from)
  end_is_shared(first, second, second.to)
  end_is_shared(second, first, first.from)

  // Three ends are enough for the prover, but any of the four may be the one.
  end_is_shared(second, first, first.to)
}

proof fn end_is_shared(line: Segment, other: Segment, end: Point) {
  require (end == other.from or end == other.to) and line.side(end) == 0
  claim if is_between(end.x, line.from.x, line.to.x)
      and (line.from.x != line.to.x or is_between(end.y, line.from.y, line.to.y)) {
    touch(line, other) and touch(other, line)
  }

  prove FinePoint.of(end).is_on(other)
}
