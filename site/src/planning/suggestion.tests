import ./courtyard { Item }
import ./crooked_courts { Evening, Sketch }
import ./plan { Plan }
import ./sketches { aisle, area, bare_hall, exit, exit_for, hall }

test "a hall with only a door is given an aisle that reaches every row" {
  yard = bare_hall([exit(500, 600), area(:men, 0, 0, 1000, 600)])
  plan = Plan.at(with_aisle(yard, best_aisle(yard, 0) else panic("an aisle helps")), 0)
  expect plan.seating.places() >= 70 and plan.cut_off.is_empty()
}

test "there's nothing to suggest if no place is cut off, or if there's no exit" {
  expect best_aisle(hall(), 0) is none
  expect best_aisle(bare_hall([area(:men, 0, 0, 1000, 600)]), 0) is none
}

test "a suggested aisle always gains places" (sketch: Sketch) {
  set_time_limit(120s)
  yard = sketch.drawn()
  if yard.problem() is not none { return }
  found = best_aisle(yard, 0) else return
  expect Plan.at(with_aisle(yard, found), 0).seating.places() > Plan.at(yard, 0).seating.places()
}

fn with_suggestion(yard: Courtyard) -> Plan {
  Plan.at(with_aisle(yard, best_aisle(yard, 0) else panic("an aisle helps")), 0)
}

test "women who only reach the men's door are given an aisle to their own" {
  // Their door has only its landing, which an even spread of the aisles' points would miss.
  items: List<Item> = [
    exit_for([:men], 1000, 3000), aisle(1000, 3000, 1000, 0), exit_for([:women], 0, 300),
    aisle(1000, 1500, 2000, 1500), aisle(1000, 2900, 2000, 2900), area(:women, 0, 2400, 2000, 2640),
  ]

  yard = Courtyard { ..courtyard.rectangle(20_000, 30_000), items }
  expect Plan.at(yard, 0).seating.places_for(:women) == 0
  expect with_suggestion(yard).places_with_no_exit_for(:women) == 0
}

test "an aisle that only reaches places that the exits have no room for isn't suggested" {
  yard = bare_hall([exit(500, 600), area(:men, 0, 0, 1000, 600)])
  expect best_aisle(Courtyard { ..yard, people_per_metre: 10 }, 0) is none
  expect with_suggestion(Courtyard { ..yard, people_per_metre: 25 }).seating.places() == 30
}

test "a suggested aisle gains places when the exits are shared out" (evening: Evening) {
  set_time_limit(300s)
  yard = evening.drawn()
  if yard.problem() is not none { return }
  found = best_aisle(yard, 0) else return
  expect Plan.at(with_aisle(yard, found), 0).seating.places() > Plan.at(yard, 0).seating.places()
}
