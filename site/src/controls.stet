// The panel in which she shapes her ideal day and limits her travel.
import browser
import widgets/range_slider { Range }
import widgets/tabs
import ./dial { Dial, Span }
import ./finger
import ./plans_control { PlansControl }
import ./state
import ./units { System }
import ./weather { Measure }
import ./wishes { Mood, move_limit, stay_limit }

// On a phone, the panel covers this much of the bottom of the window.
pub var panel_height = 0.0

// This matches controls.css.
const narrow_window = "(max-width: 56rem)"

pub view Controls() {
  var is_strip = Window.matches_media(narrow_window)

  fn measure(panel: Element) {
    @panel_height = panel.get_bounding_client_rect().height
    @is_strip = Window.matches_media(narrow_window)
  }

  <aside
    class="controls panel"
    style.--controls-height="{@panel_height}px"
    on.mount={ResizeObserver(_ => measure(element)).observe(element)}
  >
    if @is_strip { <Strip/> } else { <Sidebar/> }
  </aside>
}

view Sidebar() {
  <section>
    <IdealDay/>
    for measure in Measure.all {
      <RangeControl measure={measure} key={state.wishes.system}/>
    }
    <ForgiveSwitch/>
  </section>
  <section>
    <h2>"Your travels"</h2>
    <MovesControl/>
    <StayControl/>
  </section>
  <section>
    <h2>"Your plans"</h2>
    <PlansControl/>
  </section>
}

table Part | label: Str {
  moods    | "Ideal"
  warmth   | "Warmth"
  wind     | "Wind"
  rain     | "Rain"
  limits   | "Limits"
  plans    | "Plans"
}

// A phone has room for one part at a time, and for the names of them all.
view Strip() {
  var part = Part.warmth

  <tabs.Tabs
    id="parts"
    aria-label="Controls"
    items={Part.all}
    selected={@part}
    on.select={@part = value}
  >
    view label(tab) { {tab.label} }
  </tabs.Tabs>
  <tabs.Panel id="parts" class="part">
    match @part {
      :moods => <div class="ideal"><IdealDay/><ForgiveSwitch/></div>
      :warmth => <RangeControl measure={:warmth} key={state.wishes.system}/>
      :wind => <RangeControl measure={:wind} key={state.wishes.system}/>
      :rain => <RangeControl measure={:rain} key={state.wishes.system}/>
      :limits => <div class="limits"><MovesControl/><StayControl/></div>
      :plans => <PlansControl/>
    }
  </tabs.Panel>
}

view IdealDay() {
  <header>
    <h2>"Your ideal day"</h2>
    <div class="segmented" role="group" aria-label="Units">
      <UnitsButton system={:metric} label="°C"/>
      <UnitsButton system={:imperial} label="°F"/>
    </div>
  </header>
  <Moods/>
}

view UnitsButton(system: System, label: Str) {
  <button
    class="small"
    aria-pressed={state.wishes.system == system}
    on.click={state.set_system(system)}
  >
    {label}
  </button>
}

view Moods() {
  <div class="moods" role="group" aria-label="Ready-made days">
    for mood in Mood.all {
      is_chosen = state.wishes.spans == mood.spans(state.wishes.system)
      <button class="small" aria-pressed={is_chosen} on.click={state.set_mood(mood)}>
        {mood.label}
      </button>
    }
  </div>
}

view ForgiveSwitch() {
  <div class="forgive">
    <label>
      <input
        type="checkbox"
        role="switch"
        aria-describedby="forgive-hint"
        checked={state.wishes.forgives_off_day}
        on.change={state.set_forgiving(checked)}
      />
      "Forgive an off day"
    </label>
    <small id="forgive-hint">"A day with one flaw counts if it’s between two perfect days."</small>
  </div>
}

view RangeControl(measure: Measure) {
  live dial = Dial(state.wishes.system, measure)
  live span: Span = state.wishes.spans.of(measure)
  live counts = @dial.histogram(state.shown_world.records, measure)
  live range = Range { low: @span.low, high: @span.high }
  var thumbs = @range

  // A thumb holds the number of its notch, and the slider takes no spoken value to give instead.
  task speak_limits {
    restart on @span

    await next_draw()
    (low, high) = @dial.describe_thumbs(@span)
    document.element("input[aria-label='Least {measure.name}']").aria_value_text = low
    document.element("input[aria-label='Most {measure.name}']").aria_value_text = high
  }

  <div class="control {measure.name}">
    <p><span>{measure.label}</span><output>{@dial.describe(@span)}</output></p>
    <Bars
      heights={@counts}
      first_lit={Int(@span.low) - @dial.min}
      last_lit={Int(@span.high) - @dial.min}
    />
    <Thumbs
      at={edit @thumbs}
      setting={@range}
      on.slide={state.set_span(measure, Span { low: i16(value.low), high: i16(value.high) })}
    >
      <range_slider.Slider
        aria-label={measure.label}
        low_label="Least {measure.name}"
        high_label="Most {measure.name}"
        min={@dial.min}
        max={@dial.max}
        value={edit @thumbs}
      />
    </Thumbs>
  </div>
}

// How common each reading is. Square roots keep the dry days from flattening all the wet ones.
view Bars(heights: [Int], first_lit: Int, last_lit: Int) {
  live tallest = F64(max(heights.max() else 1, 1))

  <div class="bars" aria-hidden="true">
    for i, height in heights key i {
      <span
        class.lit={first_lit <= i <= last_lit}
        style.height="{100.0 * (F64(height) / @tallest).sqrt()}%"
      ></span>
    }
  </div>
}

view MovesControl() {
  live moves = state.wishes.most_moves

  <div class="control moves">
    <p><label for="moves">"Most moves"</label><output>"{@moves}"</output></p>
    <LimitSlider
      id="moves"
      min="0"
      max={move_limit}
      limit={@moves}
      on.slide={state.set_most_moves(value)}
    />
    <small>{state.journey.advice_on_moves()}</small>
  </div>
}

view StayControl() {
  live days = state.wishes.shortest_stay

  <div class="control stay">
    <p>
      <label for="stay">"Shortest stay"</label>
      <output>{Int(@days).with_noun("day", "days")}</output>
    </p>
    <LimitSlider
      id="stay"
      min="1"
      max={stay_limit}
      limit={@days}
      on.slide={state.set_shortest_stay(value)}
    />
    <small>"The first and last stays count too."</small>
  </div>
}

view LimitSlider(limit: Int, on.slide: Int, ...input) {
  var thumb = limit

  <Thumbs at={edit @thumb} setting={limit} on.slide={on.slide(value)}>
    <input type="range" ... value={edit @thumb}/>
  </Thumbs>
}

// Goes round a slider, which moves `at` as soon as it's touched. If that was meant, it's passed on,
// and if it was a scroll, the thumbs go back to her setting.
view Thumbs<T: Copy + Equal>(edit at: T, setting: T, on.slide: T, children: view()) {
  // A mood, an offer or another tab can change her setting too.
  task follow_setting {
    restart on setting

    @at = setting
  }

  action slide() {
    restart if running

    if await finger.is_deliberate() { await on.slide(@at) } else { follow_setting.restart() }
  }

  <div style.display="contents" on.input={slide()}>children()</div>
}
