// The controls as a narrow window has them, in a strip along the bottom.
import widgets/tabs
import ./ideal_control { ForgiveSwitch, IdealDay }
import ./plans_control { PlansControl }
import ./sliders { MovesControl, RangeControl, StayControl }
import ./state

table Part | label: Str {
  moods    | "Ideal"
  warmth   | "Warmth"
  wind     | "Wind"
  rain     | "Rain"
  limits   | "Limits"
  plans    | "Plans"
}

// A phone has room for one part at a time, and for the names of them all.
pub view Strip() {
  var part = Part.warmth

  <tabs.Tabs
    id="parts"
    class="tabs"
    aria-label="Controls"
    items={Part.all}
    selected={@part}
    on.select={@part = value}
  >
    view label(tab) { {tab.label} }
  </tabs.Tabs>
  <tabs.Panel id="parts" class="part">
    match @part {
      :moods => <div class="ideal"><IdealDay/><ForgiveSwitch/></div>
      :warmth => <RangeControl measure={:warmth} key={state.wishes.system}/>
      :wind => <RangeControl measure={:wind} key={state.wishes.system}/>
      :rain => <RangeControl measure={:rain} key={state.wishes.system}/>
      :limits => <div class="limits"><MovesControl/><StayControl/></div>
      :plans => <PlansControl/>
    }
  </tabs.Panel>
}
