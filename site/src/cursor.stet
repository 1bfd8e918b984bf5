// The day that she's looking at, which she can point to or have travel through the year.
import ./layout { Spot }
import ./state

const tour_time = 20s

var chosen: Spot? = none
pub var is_touring = false

live day_count: Int = state.shown_world.records.day_count
live town_count: Int = state.shown_world.records.towns.size

// A spot that was chosen in other records may not exist in these.
pub live spot: Spot? = if @chosen is some(at)
    and at.day < @day_count
    and (at.town else 0) < @town_count {
  at
} else {
  none
}

// A pointer that only passes over the ribbons doesn't interrupt the tour.
pub fn hover(at: Spot) {
  if not @is_touring { @chosen = at }
}

pub fn choose(at: Spot) { (@chosen, @is_touring) = (at, false) }

// The joined ribbon is row 0, and the towns are below it.
pub fn nudge(days: Int = 0, rows: Int = 0) {
  from = @spot else Spot { day: 0 }
  row = ((from.town.map(town => Int(town) + 1) else 0) + rows).clamp(0, @town_count)
  choose(Spot {
    day: Size((from.day + days).clamp(0, @day_count - 1)),
    town: if row == 0 { none } else { Size(row - 1) },
  })
}

pub fn start_tour() { (@chosen, @is_touring) = (Spot { day: 0 }, true) }

pub fn stop_tour() { @is_touring = false }

task tour {
  run while @is_touring

  while @is_touring {
    await sleep(min(tour_time / @day_count, 500ms))
    if @spot is some(at) and at.day + 1 < @day_count {
      @chosen = Spot { day: at.day + 1 }
    } else {
      stop_tour()
    }
  }
}

task stop_without_route {
  run while @is_touring and state.journey.route() is none

  stop_tour()
}
