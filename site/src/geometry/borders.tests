// Shapes of a few millimetres are mostly cracks and corners.
type Near = Int where 0 <= it <= 40
type Depth = Int where 2 <= it <= 12

test "between the borders' shadows, a row is covered all along or not at all" (
  triangles: [[(Near, Near); 3]; 4],
  front: Near,
  depth: Depth,
) {
  areas = triangles.map(corners => Outline(corners.map(((x, y)) => Point(x, y))))
  band = Band { front, back: front + depth }
  shadows = of_areas(areas).filter_map(border => border.shadow(band))
  for span in spans.between(Span { from: -20, to: 60 }, shadows) {
    rect = Rect { left: span.from, top: band.front, right: span.to, bottom: band.back }
    if not rect.has_middle() { continue }
    expect patches.cover(areas, rect)
      == areas.any(area => area.placement(patch_at(rect.middle())) != :outside)
  }
}

test "two areas side by side have the border of one" {
  halves = [0, 500].map(left => {
    Outline(Rect { left, top: 0, right: left + 500, bottom: 300 }.corners())
  })

  shadows = of_areas(halves).filter_map(border => border.shadow(Band { front: 0, back: 300 }))
  expect spans.between(Span { from: -4, to: 1004 }, shadows) == [Span { from: 0, to: 1000 }]
}
