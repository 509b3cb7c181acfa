import ./plan { Plan }
import ./sketches { area, bare_hall, exit, hall }
import ./surveyor { Sketch }

test "a hall with only a door is given an aisle that reaches every row" {
  yard = bare_hall([exit(500, 600), area(:men, 0, 0, 1000, 600)])
  plan = Plan.at(with_aisle(yard, best_aisle(yard, 0) else panic("an aisle helps")), 0)
  expect plan.seating.places() >= 70 and plan.cut_off.is_empty()
}

test "there's nothing to suggest if no place is cut off, or if there's no exit" {
  expect best_aisle(hall(), 0) is none
  expect best_aisle(bare_hall([area(:men, 0, 0, 1000, 600)]), 0) is none
}

test "a suggested aisle always gains places" (sketch: Sketch) {
  set_time_limit(120s)
  yard = sketch.drawn()
  if yard.problem() is not none { return }
  aisle = best_aisle(yard, 0) else return
  expect Plan.at(with_aisle(yard, aisle), 0).seating.places() > Plan.at(yard, 0).seating.places()
}
