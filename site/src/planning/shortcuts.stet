// Shortens the walks that go a long way round, or to a far exit, for want of a passage that no link
// goes through. There's one wherever two lanes overlap, and neither takes in the other's middle.
part of walkways

// Cutting a square corner saves less than this share of the cut, and a stop on each side of it.
const corner_share = 0.42
const corner_slack = 2.0 * stop_spacing

// A smaller saving is only an error in a float's last digits.
const least_saving = 0.001

// `by_links` has how far each stop is from each exit, for someone who only follows the links.
data Chart { longest_leg: F64, squares: Map<Int, List<Size>>, by_links: List<List<F64>> }

fn Walkways.with_shortcuts(
  self,
  take goals: List<Goal>,
  floor: Floor,
  links: [List<Size>],
  edit survey: Survey,
) -> List<Goal> {
  by_links = floor.exits.map(exit => {
    var walks: List<Walk?> = List.filled(@stops.size, none)
    if @is_open(exit) {
      @walk_in_from([exit], floor, links, [], edit survey, edit walks)
    }

    walks.map(walk => walk?.length else F64.infinity())
  })

  every_stop: List<Size> = List.filled_by(@stops.size, stop => stop)
  longest = longest_leg(floor)
  chart = Chart { longest_leg: longest, squares: @by_square(every_stop, longest), by_links }
  for edit goal in goals {
    @take_shortcuts(floor, links, chart, edit survey, edit goal.walks)
  }

  goals
}

// This carries on Dijkstra's search. Besides its links, a stop leads to any that's in sight, if
// that does more than cut a corner off them. So a walk that needs no shortcut stays as it is.
fn Walkways.take_shortcuts(
  self,
  floor: Floor,
  links: [List<Size>],
  chart: Chart,
  edit survey: Survey,
  edit walks: List<Walk?>,
) {
  var waiting = Heap<Visit>()
  for stop, found in walks {
    if found is some(walk) { waiting.push(Visit { stop, walk }, is_shorter) }
  }

  // A stop that has no walk by now is out of reach, so nothing should beat its length.
  var lengths = walks.map(walk => walk?.length else 0.0)
  while waiting.pop(is_shorter) is some(visit) {
    (from, so_far) = (@stops[visit.stop].at, visit.walk.length)
    if so_far > lengths[visit.stop] { continue }
    walks[visit.stop] = visit.walk
    for other in links[visit.stop] {
      length = so_far + from.distance_to(@stops[other].at)
      if length < lengths[other] and @can_follow_link(visit, other) {
        lengths[other] = length
        waiting.push(@onward(visit, other), is_shorter)
      }
    }

    by_links = chart.by_links[visit.walk.exit]
    for other in chart.squares[square_at(from, chart.longest_leg)] {
      if lengths[other] <= so_far { continue }
      to = @stops[other]
      straight = from.distance_to(to.at)
      round_a_corner = straight * (1.0 + corner_share) + corner_slack + 2.0 * to.step_out
      if so_far + round_a_corner < by_links[other]
          and so_far + straight + least_saving < lengths[other]
          and straight <= chart.longest_leg
          and survey.has_room.ask(other, () => @passages.is_clear_at(floor, to.at))
          and @can_go_straight(floor, visit, other, edit survey) {
        lengths[other] = so_far + straight
        waiting.push(@onward(visit, other), is_shorter)
      }
    }
  }
}
