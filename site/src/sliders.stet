// The sliders for her ranges and her limits.
import browser
import widgets/range_slider { Range }
import ./bars { Bars }
import ./dial { Dial, Span }
import ./finger
import ./sentences
import ./state
import ./weather { Measure }
import ./wishes { move_limit, stay_limit }

pub view RangeControl(measure: Measure) {
  live dial = Dial(state.wishes.system, measure)
  live span: Span = state.wishes.spans.of(measure)
  live counts = @dial.histogram(state.shown_world.records, measure)
  live range = Range { low: @span.low, high: @span.high }
  var thumbs = @range

  // A thumb holds the number of its notch, and the slider takes no spoken value to give instead.
  task speak_limits {
    restart on @span

    await next_draw()
    (low, high) = @dial.describe_thumbs(@span)
    document.element("input[aria-label='Least {measure.name}']").aria_value_text = low
    document.element("input[aria-label='Most {measure.name}']").aria_value_text = high
  }

  <div class="control {measure.name}">
    <p><span>{measure.label}</span><output>{@dial.describe(@span)}</output></p>
    <Bars
      heights={@counts}
      first_lit={Int(@span.low) - @dial.min}
      last_lit={Int(@span.high) - @dial.min}
    />
    <Thumbs
      at={edit @thumbs}
      setting={@range}
      on.slide={state.set_span(measure, Span { low: i16(value.low), high: i16(value.high) })}
    >
      <range_slider.Slider
        aria-label={measure.label}
        low_label="Least {measure.name}"
        high_label="Most {measure.name}"
        min={@dial.min}
        max={@dial.max}
        value={edit @thumbs}
      />
    </Thumbs>
  </div>
}

pub view MovesControl() {
  live moves = state.wishes.most_moves

  <div class="control moves">
    <p><label for="moves">"Most moves"</label><output>"{@moves}"</output></p>
    <LimitSlider
      id="moves"
      min="0"
      max={move_limit}
      limit={@moves}
      on.slide={state.set_most_moves(value)}
    />
    <small>{sentences.advice_on_moves(state.journey)}</small>
  </div>
}

pub view StayControl() {
  live days = state.wishes.shortest_stay

  <div class="control stay">
    <p>
      <label for="stay">"Shortest stay"</label>
      <output>{Int(@days).with_noun("day", "days")}</output>
    </p>
    <LimitSlider
      id="stay"
      min="1"
      max={stay_limit}
      limit={@days}
      on.slide={state.set_shortest_stay(value)}
    />
    <small>"The first and last stays count too."</small>
  </div>
}

view LimitSlider(limit: Int, on.slide: Int, ...input) {
  var thumb = limit

  <Thumbs at={edit @thumb} setting={limit} on.slide={on.slide(value)}>
    <input type="range" ... value={edit @thumb}/>
  </Thumbs>
}

// Goes round a slider, which moves `at` as soon as it's touched. If that was meant, it's passed on,
// and if it was a scroll, the thumbs go back to her setting.
view Thumbs<T: Copy + Equal>(edit at: T, setting: T, on.slide: T, children: view()) {
  // A mood, an offer or another tab can change her setting too.
  task follow_setting {
    restart on setting

    @at = setting
  }

  action slide() {
    restart if running

    if await finger.is_deliberate() { await on.slide(@at) } else { follow_setting.restart() }
  }

  <div style.display="contents" on.input={slide()}>children()</div>
}
