// Tells of the weather on the day that she's looking at.
import browser
import icons { Icon }
import ./calendar { short_date }
import ./colors
import ./cursor
import ./ideal { Fit }
import ./sentences
import ./state
import ./weather { Measure, Weather }

table verdict(measure: Measure, fit: Fit) -> Str {
  _       | :within   => "just right"
  _       | :missing  => "missing"
  :warmth | :too_low  => "too cold"
  :warmth | :too_high => "too hot"
  :wind   | :too_low  => "too still"
  :wind   | :too_high => "too strong"
  :rain   | :too_low  => "too dry"
  :rain   | :too_high => "too wet"
}

pub view Postcard() {
  <div class="postcard">
    <div
      class="message"
      class.planned={not state.journey.bindings.is_empty()}
      aria-live={if cursor.is_touring { "off" } else { "polite" }}
    >
      if cursor.spot is some(spot)
          and (spot.town else state.journey.town_on(spot.day)) is some(town) {
        <Day day={spot.day} town={town}/>
      } else {
        <p class="hint">
          "Point at a ribbon, or use the arrow keys on it, to read a day’s weather."
        </p>
        <p class="hint brief">"Tap a ribbon to read a day’s weather."</p>
      }
    </div>
    <button
      class="small"
      disabled={state.journey.route() is none}
      on.click={if cursor.is_touring { cursor.stop_tour() } else { cursor.start_tour() }}
    >
      if cursor.is_touring {
        <Icon name={icons.square}/>"Stop"
      } else {
        <Icon name={icons.play}/>"Travel the year"
      }
    </button>
  </div>
}

// How much of the bottom of the window is hidden while the card is stuck there.
pub fn covered_height() -> F64 {
  card = document.element("div.postcard")
  offset = window.get_computed_style(card).get_property_value("bottom")
  card.get_bounding_client_rect().height
    + (offset.replace("px", "").to_float() else panic("a sticky offset is in pixels"))
}

view Day(day: Size, town: Size) {
  live weather: Weather = state.journey.records.towns[town].days[day]
  live is_perfect = state.journey.matches.rows[town][day]
  live is_forgiven = state.journey.ideal.forgives(state.journey.records.towns[town].days, day)

  <p class="place">
    <strong style.color="hsl({colors.town_hue(town)} 64% 78%)">
      {state.journey.town_name(town)}
    </strong>
    " "
    <small class.perfect={@is_perfect}>
      {short_date(state.journey.records.date(day))}
      if @is_forgiven { ", forgiven" } else if @is_perfect { ", a perfect day" }
    </small>
  </p>
  for measure in Measure.all {
    fit = state.journey.ideal.fit(@weather, measure)
    <p class.spoiler={fit != :within}>
      <b>{@weather.reading(measure).map(amount => state.wishes.show(measure, amount)) else "—"}</b>
      " "
      <small>"{measure.label}: {verdict(measure, fit)}"</small>
    </p>
  }
  if sentences.plan_note(state.journey, town, day) is some(note) { <p class="note">{note}</p> }
}
