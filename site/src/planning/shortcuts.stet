// Shortens the walks that go a long way round, or to a far exit, for want of a passage that no link
// goes through. There's one wherever two lanes overlap, and neither takes in the other's middle.
part of walkways

// Cutting a square corner saves less than this share of the cut, and a stop on each side of it.
const corner_share = 0.42
const corner_slack = 2.0 * stop_spacing

// A smaller saving is only an error in a float's last digits.
const least_saving = 0.001

// `by_links` has how far each stop is from each exit, for someone who only follows the links.
data Chart { longest_leg: F64, squares: Squares, by_links: List<List<F64>> }

fn Walkways.chart(self, floor: Floor, links: [List<Size>]) -> Chart {
  by_links = floor.exits.map(exit => {
    open: List<Exit> = if @is_open(exit) { [exit] } else { [] }
    walks = Search.from_exits(self, floor, open, links, @no_walks()).finish()
    walks.map(walk => walk?.length else F64.infinity())
  })

  every_stop: List<Size> = List.filled_by(@stops.size, stop => stop)
  longest = longest_leg(floor)
  Chart { longest_leg: longest, squares: @by_square(every_stop, longest), by_links }
}

// Besides its links, a stop leads to any that's in sight, if that does more than cut a corner off
// them. So a walk that needs no shortcut stays as it is.
fn Walkways.take_shortcuts(
  self,
  take walks: List<Walk?>,
  floor: Floor,
  links: [List<Size>],
  chart: Chart,
  edit survey: Survey,
) -> List<Walk?> {
  var search = Search.to_shorten(self, links, walks)
  while search.next() is some(visit) {
    (from, so_far) = (@stops[visit.stop].at, visit.walk.length)
    by_links = chart.by_links[visit.walk.exit]
    for other in chart.squares.around(from) {
      to_beat = search.length_to_beat(other)
      if to_beat <= so_far { continue }
      to = @stops[other]
      straight = from.distance_to(to.at)
      round_a_corner = straight * (1.0 + corner_share) + corner_slack + 2.0 * to.step_out
      if so_far + round_a_corner < by_links[other]
          and so_far + straight + least_saving < to_beat
          and straight <= chart.longest_leg
          and @can_stand_at(floor, other, edit survey)
          and @can_go_straight(floor, visit, other, edit survey) {
        search.go_on(visit, other)
      }
    }
  }

  search.finish()
}
