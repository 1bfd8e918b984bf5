// The panel in which she shapes her ideal day and limits her travel.
import browser
import ./ideal_control { ForgiveSwitch, IdealDay }
import ./plans_control { PlansControl }
import ./sliders { MovesControl, RangeControl, StayControl }
import ./state
import ./strip { Strip }
import ./weather { Measure }

// This matches the style sheets.
const narrow_window = "(max-width: 56rem)"

// It sends its height whenever that changes.
pub view Controls(on.resize: F64) {
  var is_strip = Window.matches_media(narrow_window)

  fn measure(panel: Element) {
    on.resize(panel.get_bounding_client_rect().height)
    @is_strip = Window.matches_media(narrow_window)
  }

  <aside class="controls panel" on.mount={ResizeObserver(_ => measure(element)).observe(element)}>
    if @is_strip { <Strip/> } else { <Sidebar/> }
  </aside>
}

view Sidebar() {
  <section>
    <IdealDay/>
    for measure in Measure.all {
      <RangeControl measure={measure} key={state.wishes.system}/>
    }
    <ForgiveSwitch/>
  </section>
  <section>
    <h2>"Your travels"</h2>
    <MovesControl/>
    <StayControl/>
  </section>
  <section>
    <h2>"Your plans"</h2>
    <PlansControl/>
  </section>
}
