// What she has chosen, which the browser keeps, and the journey that follows from it.
import storage
import ./continent
import ./dial { Span }
import ./journey { Journey }
import ./units { System }
import ./weather { Measure }
import ./wishes { Mood, MoveCount, StayLength, Wishes }

live saved_wishes = storage.slot("wishes", Wishes())
live saved_seed = storage.slot("seed", u32(1))

pub live wishes: Wishes = @saved_wishes.value
pub live world = continent.invent(@saved_seed.value)
pub live journey = Journey(@world.records, @wishes.ideal(), @wishes.limits())

pub fn set_span(measure: Measure, span: Span) {
  @saved_wishes.change(it => it.spans.of(measure) = span)
}

pub fn set_mood(mood: Mood) { @saved_wishes.change(it => it.spans = mood.spans(it.system)) }

pub fn set_system(system: System) { @saved_wishes.change(it => it.switch_to(system)) }

pub fn set_most_moves(moves: MoveCount) { @saved_wishes.change(it => it.most_moves = moves) }

pub fn set_shortest_stay(days: StayLength) { @saved_wishes.change(it => it.shortest_stay = days) }

pub fn invent_continent() { @saved_seed.set(@saved_seed.value +% 1) }
