// Finds the walk from each stop to each goal. That takes four passes, and a later one only replaces
// a walk with a shorter, so the plainest way is kept wherever it's as good:
//
// 1. `walks_by_middles` keeps to the middles of the lanes. It comes first because it also says
//    which exits are open, and the other passes only lead to those.
// 2. `add_detours` follows every link, and so goes round obstacles by their waypoints.
// 3. `reach_lost_stops` goes straight to any stop in sight that still has no walk, which finds
//    every other passage. It's slow, and would take walks off the middle for no need if it came
//    sooner.
// 4. `take_shortcuts`, in shortcuts.stet, goes straight to stops that do have a walk, where that
//    saves more than a corner. It needs the lengths from the other three, and reaches no new stop.
part of walkways

// The walk from each stop to the nearest of some exits. `walks` lead to open ones. The middles of
// the aisles may also lead past whatever blocks another.
data Goal { walks: List<Walk?> = [], walks_to_blocked: List<Walk?> = [] }

fn Goal.is_reached_from(self, stop: Size) -> Bool {
  @walks[stop] is not none or @walks_to_blocked[stop] is not none
}

fn Goal.shortest_walk(self, stop: Size) -> Walk? {
  to_blocked = @walks_to_blocked[stop] else return @walks[stop]
  if @walks[stop] is some(walk) and walk.length < to_blocked.length { walk } else { to_blocked }
}

fn Goal.next_toward(self, stop: Size, exit: Size) -> Size? {
  if @walks[stop]?.exit == exit { @walks[stop]?.next } else { @walks_to_blocked[stop]?.next }
}

// `middles` has the links along the middles of the lanes, and `links` has them all.
fn Walkways.find_goals(edit self, floor: Floor, middles: [List<Size>], links: [List<Size>]) {
  // An exit is open if someone can come in down the middle of its landing.
  by_middles = @walks_by_middles(floor.exits, floor, middles)
  @open_exits = floor.exits.filter(exit => {
    by_middles[@starts[exit.lane]..@starts[exit.lane + 1]].all(walk => walk is not none)
  })

  // This comes before any thresholds, so that a limit and ticks turn no aisle red.
  var survey = Survey {}
  @any_exit = @goal_for(floor.exits, by_middles, floor, links, edit survey)
  var goals: List<Goal> = [@any_exit]
  if floor.shares_exits() {
    @add_thresholds(floor, links)
    goals = floor.exits.map(exit => {
      @goal_for([exit], @walks_by_middles([exit], floor, middles), floor, links, edit survey)
    })
  }

  chart = @chart(floor, links)
  for edit goal in goals {
    goal.walks = @take_shortcuts(goal.walks, floor, links, chart, edit survey)
  }

  @goals = goals
}

fn Walkways.walks_by_middles(
  self,
  exits: [Exit],
  floor: Floor,
  middles: [List<Size>],
) -> List<Walk?> {
  starts = exits.filter(exit => has_room_to_stand(floor, exit.at, :straight_on))
  Search.from_exits(self, floor, starts, middles, @no_walks()).finish()
}

// Takes the first pass's walks through the second and the third.
fn Walkways.goal_for(
  self,
  exits: [Exit],
  by_middles: [Walk?],
  floor: Floor,
  links: [List<Size>],
  edit survey: Survey,
) -> Goal {
  open = exits.filter(exit => @is_open(exit))
  is_open = floor.exits.map(exit => open.has(exit))
  var walks: List<Walk?> = by_middles, walks_to_blocked = @no_walks()
  for stop, found in by_middles {
    if found is some(walk) and not is_open[walk.exit] {
      walks_to_blocked[stop] = walks[stop].take()
    }
  }

  walks = @add_detours(walks, open, floor, links)
  Goal { walks: @reach_lost_stops(walks, open, floor, links, edit survey), walks_to_blocked }
}

fn Walkways.add_detours(
  self,
  take walks: List<Walk?>,
  exits: [Exit],
  floor: Floor,
  links: [List<Size>],
) -> List<Walk?> {
  Search.from_exits(self, floor, exits, links, walks).finish()
}

fn Walkways.reach_lost_stops(
  self,
  take walks: List<Walk?>,
  exits: [Exit],
  floor: Floor,
  links: [List<Size>],
  edit survey: Survey,
) -> List<Walk?> {
  var lost = List<Size>()
  for stop, walk in walks {
    if walk is none and @can_stand_at(floor, stop, edit survey) { lost.push(stop) }
  }

  if lost.is_empty() { return walks }
  longest = longest_leg(floor)
  squares = @by_square(lost, longest)
  var search = Search.from_exits(self, floor, exits, links, walks)
  while search.next() is some(visit) {
    from = @stops[visit.stop].at
    for other in squares.around(from) {
      if search.is_done[other] or from.distance_to(@stops[other].at) > longest { continue }
      if @can_go_straight(floor, visit, other, edit survey) { search.go_on(visit, other) }
    }
  }

  search.finish()
}
