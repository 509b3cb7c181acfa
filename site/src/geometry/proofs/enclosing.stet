// Why one point tells which side of an outline a whole rectangle is on, if no edge enters it.
part of shapes

// Take a point of the rectangle and its middle, and a line to the right from each. An edge that
// crosses one line and not the other has just one end in the lane between them. Each corner ends
// two edges, so going round the outline, there's an even number of such edges.
proof fn all_is_like_the_middle(outline: Outline, rect: Rect, point: FinePoint) {
  require point.is_in(rect) and rect.has_middle()
  require every edge in outline.edges { line_avoids(edge, rect) }
  claim outline.surrounds(point) == outline.surrounds(FinePoint.of(rect.middle()))

  middle = rect.middle()
  prove every edge in outline.edges { differs_at_lane(edge, middle, point) } by {
    edge_differs_at_lane(edge, rect, middle, point)
  }

  chain_differs_at_lane(outline.edges, middle, point)
}

spec fn is_in_lane(corner: Point, middle: Point, point: FinePoint) -> Bool {
  corner.x > middle.x and (corner.y <= middle.y) != (corner.y * point.scale <= point.y)
}

spec fn differs_at_lane(edge: Segment, middle: Point, point: FinePoint) -> Bool {
  (is_crossed(edge, point) != is_crossed(edge, FinePoint.of(middle)))
    == (is_in_lane(edge.from, middle, point) != is_in_lane(edge.to, middle, point))
}

proof fn chain_differs_at_lane(edges: [Segment], middle: Point, point: FinePoint) {
  require are_joined(edges) and every edge in edges { differs_at_lane(edge, middle, point) }
  claim if edges.size > 0 {
    (crossings(edges, point) % 2 != crossings(edges, FinePoint.of(middle)) % 2)
      == (is_in_lane(edges[0].from, middle, point)
        != is_in_lane(edges[edges.size - 1].to, middle, point))
  }

  if edges.size > 1 {
    chain_differs_at_lane(edges[..edges.size - 1], middle, point)
  }
}

proof fn edge_differs_at_lane(edge: Segment, rect: Rect, middle: Point, point: FinePoint) {
  require point.is_in(rect) and FinePoint.of(middle).is_in(rect) and line_avoids(edge, rect)
  claim differs_at_lane(edge, middle, point)

  corner_is_compared(edge.from, rect, point)
  corner_is_compared(edge.to, rect, point)
  if not rect.overlaps(edge.bounds()) {
    crossed_by_bounds(edge, point)
    crossed_by_bounds(edge, FinePoint.of(middle))
  } else if is_left_of(rect, edge) {
    beside_differs_at_lane(edge, rect, middle, point)
  } else {
    beside_differs_at_lane(edge.reversed(), rect, middle, point)
  }
}

proof fn beside_differs_at_lane(edge: Segment, rect: Rect, middle: Point, point: FinePoint) {
  require point.is_in(rect) and FinePoint.of(middle).is_in(rect) and is_left_of(rect, edge)
  claim differs_at_lane(edge, middle, point)

  end_is_beside(edge, edge.from, rect, middle)
  end_is_beside(edge, edge.to, rect, middle)
}

// If an end is level with the rectangle, then which side it's on tells which way the edge runs.
proof fn end_is_beside(edge: Segment, end: Point, rect: Rect, middle: Point) {
  require FinePoint.of(middle).is_in(rect) and is_left_of(rect, edge)
  require end == edge.from or end == edge.to
  claim if rect.top < end.y < rect.bottom {
    edge.from.y != edge.to.y and (end.x > middle.x) == (edge.to.y < edge.from.y)
  }

  if rect.top < end.y < rect.bottom {
    level = FinePoint { x: middle.x, y: end.y, scale: 1 }
    prove level.is_in(rect) and level.side_of(edge) < 0
  }
}

// A corner that's past a side of the rectangle is past each point in it.
proof fn corner_is_compared(corner: Point, rect: Rect, point: FinePoint) {
  require point.is_in_or_on(rect)
  claim if corner.x <= rect.left { corner.x * point.scale <= rect.left * point.scale }
  claim if corner.x >= rect.right { corner.x * point.scale >= rect.right * point.scale }
  claim if corner.y <= rect.top { corner.y * point.scale <= rect.top * point.scale }
  claim if corner.y >= rect.bottom { corner.y * point.scale >= rect.bottom * point.scale }
}

// An edge that's wholly to the left of a point isn't crossed, and one that's wholly to its right is
// crossed if it passes the point's level.
proof fn crossed_by_bounds(edge: Segment, point: FinePoint) {
  spec (from, to) = (edge.from.x * point.scale, edge.to.x * point.scale)
  claim if from < point.x and to < point.x { not is_crossed(edge, point) }
  claim if from > point.x and to > point.x {
    is_crossed(edge, point)
      == ((edge.from.y * point.scale <= point.y) != (edge.to.y * point.scale <= point.y))
  }

  (before, after) = (point.y - edge.from.y * point.scale, edge.to.y * point.scale - point.y)
  mix_keeps_sign(after, from - point.x, before, to - point.x)
}

proof fn mix_keeps_sign(share: Int, one: Int, other_share: Int, other: Int) {
  spec mix = share * one + other_share * other
  claim if share + other_share > 0 and min(share, other_share) >= 0 {
    (min(one, other) <= 0 or mix > 0) and (max(one, other) >= 0 or mix < 0)
  }

  claim if share + other_share < 0 and max(share, other_share) <= 0 {
    (min(one, other) <= 0 or mix < 0) and (max(one, other) >= 0 or mix > 0)
  }
}

proof fn nothing_is_inside_past_bounds(outline: Outline, point: Point) {
  require not outline.bounds.covers(point)
  claim not outline.surrounds(FinePoint.of(point))

  prove every edge in outline.edges {
    is_crossed(edge, FinePoint.of(point))
      == (point.x < outline.bounds.left and (edge.from.y <= point.y) != (edge.to.y <= point.y))
  } by {
    crossed_by_bounds(edge, FinePoint.of(point))
  }

  if point.x < outline.bounds.left { chain_passes_level(outline.edges, point) }
}

proof fn chain_passes_level(edges: [Segment], point: Point) {
  require are_joined(edges)
  require every edge in edges {
    is_crossed(edge, FinePoint.of(point)) == ((edge.from.y <= point.y) != (edge.to.y <= point.y))
  }

  claim if edges.size > 0 {
    (crossings(edges, FinePoint.of(point)) % 2 == 1)
      == ((edges[0].from.y <= point.y) != (edges[edges.size - 1].to.y <= point.y))
  }

  if edges.size > 1 { chain_passes_level(edges[..edges.size - 1], point) }
}
