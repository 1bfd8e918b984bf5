// All that the daydreamer asks for, as her sliders show it.
import json { Json }
import ./dial { Dial, Span }
import ./ideal { Ideal }
import ./route { Limits }
import ./units { System, unit_for }
import ./weather { Amount, Measure }

pub const move_limit = 30
pub const stay_limit = 120

pub type MoveCount = Int where 0 <= it <= move_limit
pub type StayLength = Int where 1 <= it <= stay_limit

pub data Spans { warmth: Span, wind: Span, rain: Span }
pub Spans is Json

pub fn Spans.of(self, measure: Measure) -> edit Span {
  match measure {
    :warmth => @warmth
    :wind => @wind
    :rain => @rain
  }
}

fn Spans.translated(self, from: System, to: System) -> Spans {
  var spans = copy self
  for measure in Measure.all {
    edit span = spans.of(measure)
    span = Dial(to, measure).translate(@of(measure), Dial(from, measure))
  }

  spans
}

// Ready-made ideal days, in metric units.
pub table Mood | label: Str    | warmth: (i16, i16) | wind: (i16, i16) | rain: (i16, i16) {
  picnic       | "Picnic"      | (18, 26)           | (0, 22)          | (0, 1)
  beach        | "Beach"       | (27, 35)           | (0, 25)          | (0, 0)
  kite         | "Kite flying" | (10, 28)           | (20, 45)         | (0, 1)
  crisp        | "Crisp walk"  | (-2, 12)           | (0, 18)          | (0, 0)
  rainy        | "Rainy read"  | (5, 28)            | (0, 50)          | (2, 20)
}

pub fn Mood.spans(self, system: System) -> Spans {
  Spans { warmth: span_of(@warmth), wind: span_of(@wind), rain: span_of(@rain) }.translated(
    :metric, system,
  )
}

fn span_of(ends: (i16, i16)) -> Span { Span { low: ends.0, high: ends.1 } }

pub data Wishes {
  system: System,
  spans: Spans,
  most_moves: MoveCount,
  shortest_stay: StayLength,
  forgives_off_day: Bool = false,
}

pub Wishes is Json

pub fn Wishes.new() -> Wishes {
  Wishes { system: :metric, spans: Mood.picnic.spans(:metric), most_moves: 6, shortest_stay: 21 }
}

pub fn Wishes.ideal(self) -> Ideal {
  claim result.forgives_off_day == @forgives_off_day

  Ideal {
    warmth: Dial(@system, :warmth).band(@spans.warmth),
    wind: Dial(@system, :wind).band(@spans.wind),
    rain: Dial(@system, :rain).band(@spans.rain),
    forgives_off_day: @forgives_off_day,
  }
}

// A reading in her own units.
pub fn Wishes.show(self, measure: Measure, amount: Amount) -> Text {
  unit_for(@system, measure).show(amount, band: Dial(@system, measure).band(@spans.of(measure)))
}

pub fn Wishes.limits(self) -> Limits {
  claim result.most_moves == @most_moves and result.shortest_stay == @shortest_stay

  Limits { most_moves: @most_moves, shortest_stay: @shortest_stay }
}

pub fn Wishes.switch_to(edit self, system: System) {
  claim self == Wishes { ..old self, system, spans: @spans }

  @spans = @spans.translated(@system, system)
  @system = system
}
