import ../planning/sketches { at, hall }

test "a point goes to the nearest ten centimetres" {
  expect snap(hall(), :spot, Point(1249, -151), none, 200.0) == Point(1200, -200)
}

test "an aisle's end goes to a door's landing, but a pillar doesn't" {
  expect snap(hall(), :aisle, at(511, 522), none, 200.0) == at(500, 530)
  expect snap(hall(), :spot, at(511, 522), none, 200.0) == at(510, 520)
}

test "an aisle that nearly faces Mecca is made to, and one that doesn't is left alone" {
  yard = Courtyard { ..hall(), qibla: 300 }
  expect snap(yard, :aisle, at(310, 160), at(100, 500), 200.0) == Point(3000, 1536)
  expect snap(yard, :aisle, at(361, 160), at(100, 500), 200.0) == at(360, 160)
}
