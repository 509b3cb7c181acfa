// Says what stands between a drawing and a good plan.
import ../geometry/plane { Rect }
import ./courtyard { Courtyard, Group }
import ./floor { Zone }
import ./plan { Count, Plan, best_step_for, slide_step }
import ./wording

// A Size here is a position in the courtyard's items.
pub type Advice =
  | no_exit
  | no_area
  | no_room
  | blocked_exit(Size)
  | dead_aisle(Size)
  | empty_area(Size)
  | other_slide(Offer)
  | cut_off(places: Int)
  | no_exit_for(group: Group, places: Int)
  | exits_full(places: Int)
  | refused

// A slide that has places for a group that has none now.
pub data Offer { group: Group, slide: Int, places: Int, total: Int }

// `counts` has the places at each slide.
pub fn for_plan(yard: Courtyard, plan: Plan, counts: [Count]) -> List<Advice> {
  floor = plan.seating.floor
  offers = Group.all.filter_map(group => offer_for(group, plan, counts))
  left_out = plan.cut_off + plan.turned_away
  fit_elsewhere = offers.map(offer => offer.group)
    + Group.all.filter(group => is_turned_away_elsewhere(group, plan, counts))
  has_no_room =
    plan.seating.stretches.is_empty() and left_out.is_empty() and fit_elsewhere.is_empty()
  var advice = List<Advice>()
  if floor.exits.is_empty() { advice.push(:no_exit) }
  if has_no_room {
    advice.push(if floor.zones.is_empty() { :no_area } else { :no_room })
  }

  if plan.refused > 0 { advice.push(:refused) }
  if floor.exits.is_empty() or has_no_room { return advice }

  for exit in floor.exits {
    if not plan.ways.is_open(exit) { advice.push(:blocked_exit(exit.item)) }
  }

  for index, lane in floor.lanes {
    if yard.items[lane.item] is :aisle(_) and not plan.ways.dead_ends(floor, index).is_empty() {
      advice.push(:dead_aisle(lane.item))
    }
  }

  for offer in offers { advice.push(:other_slide(offer)) }
  for zone in floor.zones {
    if fit_elsewhere.has(zone.group) { continue }
    is_used = plan.seating.stretches.any(it => lies_on(zone, it.group, it.rect))
      or left_out.any(it => lies_on(zone, it.group, it.rect))
    if not is_used { advice.push(:empty_area(zone.item)) }
  }

  if not plan.cut_off.is_empty() { advice.push(:cut_off(plan.cut_off_places())) }
  for group in Group.all {
    places = plan.places_with_no_exit_for(group)
    if places > 0 { advice.push(:no_exit_for(group, places)) }
  }

  if plan.places_with_full_exits() > 0 { advice.push(:exits_full(plan.places_with_full_exits())) }
  advice
}

// Whether the group would have been offered another slide, if an exit had taken it there.
fn is_turned_away_elsewhere(group: Group, plan: Plan, counts: [Count]) -> Bool {
  plan.seating.places_for(group) == 0
    and not plan.turned_away.any(piece => piece.group == group)
    and counts.any(count => count.turned_away.has(group))
}

fn offer_for(group: Group, plan: Plan, counts: [Count]) -> Offer? {
  if plan.seating.places_for(group) > 0 { return none }
  step = try best_step_for(group, counts)
  Offer {
    group,
    slide: step * slide_step,
    places: counts[step].of(group),
    total: counts[step].total,
  }
}

fn lies_on(zone: Zone, group: Group, rect: Rect) -> Bool {
  group == zone.group and rect.has_middle() and zone.outline.placement(rect) != :outside
}

pub fn Advice.words(self, yard: Courtyard) -> Text {
  match self {
    :no_exit => "There's no way out yet. Add a door that people can leave by."
    :no_area => "Draw an area for men, women or chairs, and rows will fill it."
    :no_room => "No row fits in an area behind the imam's line. Check the prayer direction, and where the imam stands."
    :blocked_exit(item) => "Something is too close in front of {wording.item_name(yard, item)}."
    :dead_aisle(item) => "{wording.item_name(yard, item)} doesn't lead to an exit where it's red. It has to join a door or another aisle, and be 75 cm wide past anything that stands in it."
    :empty_area(item) => "{wording.item_name(yard, item)} has no room for a stretch."
    :other_slide(offer) => "{offer.group.label} get no places at this slide. A slide of {offer.slide / 10} cm gives them {offer.places.with_commas()}, with {offer.total.with_commas()} in all."
    :cut_off(places) => "{wording.places(places)} left out, with no aisle at either end."
    :no_exit_for(group, places) =>
      "{wording.places(places)} left out, with no way to an exit for {group.name}."
    :exits_full(places) => "{wording.places(places)} left out, because the exits are full."
    :refused => "Some places were left out because they failed the planner's own check. That's a fault in this page."
  }
}

// The item that the advice is about.
pub fn Advice.item(self) -> Size? {
  if self is :blocked_exit(item) | :dead_aisle(item) | :empty_area(item) { item } else { none }
}
