import ../planning/plan { Plan }
import ../planning/sketches { area, hall, pillar }

test "each group's pieces are counted by length, longest first" {
  stretches = Plan.at(hall([pillar(775, 60), area(:women, 0, 480, 1000, 600)]), 0).seating.stretches
  expect cuts_for(stretches, :men)
    == [Cut { length: 4200, pieces: 7 }, Cut { length: 1800, pieces: 1 }]
  expect cuts_for(stretches, :women) == [Cut { length: 4200, pieces: 2 }]
  expect cuts_for(stretches, :chairs).is_empty()
}
