// What she has chosen, which the browser keeps, and the journey that follows from it.
import storage
import ./continent
import ./dial { Span }
import ./journey { Journey }
import ./plans { Plan, Plans, Refusal }
import ./route { Limits }
import ./units { System }
import ./weather { Measure }
import ./wishes { Mood, MoveCount, StayLength, Wishes }
import ./world { Pasted, World }

live saved_wishes = storage.slot("wishes", Wishes())
live saved_seed = storage.slot("seed", u32(1))
live saved_pasted = storage.slot("pasted", Pasted {})
live saved_draft = storage.slot<Pasted?>("draft", none)
live wants_pasted = storage.slot("wants_pasted", false)
live continent_plans = storage.slot("continent_plans", Plans {})
live pasted_plans = storage.slot("pasted_plans", Plans {})

pub live wishes: Wishes = @saved_wishes.value
pub live pasted: Pasted = @saved_pasted.value

// What's in the paste dialog. There's one draft for all tabs, so none can hold a stale copy.
pub live draft: Pasted = @saved_draft.value else @pasted

pub live invented_world = continent.invent(@saved_seed.value)
pub live pasted_world = @pasted.world()
pub live has_pasted = not @pasted.text.is_blank()
pub live shows_pasted = @wants_pasted.value and @pasted_world is not none

pub live shown_world: World = if @shows_pasted and @pasted_world is some(own) {
  own
} else {
  @invented_world
}

pub live plans: Plans = if @shows_pasted { @pasted_plans.value } else { @continent_plans.value }

pub live journey = Journey(@shown_world.records, @wishes.ideal(), @wishes.limits(), plans: @plans)

pub fn set_span(measure: Measure, span: Span) {
  @saved_wishes.change(it => it.spans.of(measure) = span)
}

pub fn set_mood(mood: Mood) { @saved_wishes.change(it => it.spans = mood.spans(it.system)) }

pub fn set_system(system: System) { @saved_wishes.change(it => it.switch_to(system)) }

pub fn set_forgiving(is_on: Bool) { @saved_wishes.change(it => it.forgives_off_day = is_on) }

pub fn set_most_moves(moves: MoveCount) { @saved_wishes.change(it => it.most_moves = moves) }

pub fn set_shortest_stay(days: StayLength) { @saved_wishes.change(it => it.shortest_stay = days) }

pub fn set_limits(limits: Limits) {
  @saved_wishes.change(it => {
    it.most_moves = limits.most_moves
    it.shortest_stay = limits.shortest_stay
  })
}

fn change_plans<R: Owned>(change: pure fn(edit Plans) -> R) -> R {
  if @shows_pasted { @pasted_plans.change(change) } else { @continent_plans.change(change) }
}

pub fn set_home(town: Text?) { change_plans(it => it.home = copy town) }

pub fn add_plan(plan: Plan) -> Refusal? {
  records = @shown_world.records
  change_plans(it => it.add(plan, records))
}

pub fn remove_plan(plan: Plan) { change_plans(it => it.remove(plan)) }

pub fn show_pasted(is_shown: Bool) { @wants_pasted.set(is_shown) }

pub fn invent_continent() {
  @continent_plans.set(Plans {})
  @saved_seed.set(@saved_seed.value +% 1)
  show_pasted(false)
}

pub fn set_draft(weather: Pasted) { @saved_draft.set(weather) }

pub fn discard_draft() { @saved_draft.set(none) }

pub fn use_draft() {
  weather = copy @draft

  // The draft goes first, since the browser may not have room for a large table twice.
  discard_draft()
  @saved_pasted.set(weather)

  // Using a blank draft is how she forgets her towns, and their plans go with them.
  if weather.text.is_blank() { @pasted_plans.set(Plans {}) }
  show_pasted(true)
}
