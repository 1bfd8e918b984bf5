// The controls of her ideal day that aren't sliders: the units, the moods and the switch.
import ./state
import ./units { System }
import ./wishes { Mood }

pub view IdealDay() {
  <header>
    <h2>"Your ideal day"</h2>
    <div class="segmented" role="group" aria-label="Units">
      <UnitsButton system={:metric} label="°C"/>
      <UnitsButton system={:imperial} label="°F"/>
    </div>
  </header>
  <Moods/>
}

view UnitsButton(system: System, label: Str) {
  <button
    class="small"
    aria-pressed={state.wishes.system == system}
    on.click={state.set_system(system)}
  >
    {label}
  </button>
}

view Moods() {
  <div class="moods" role="group" aria-label="Ready-made days">
    for mood in Mood.all {
      is_chosen = state.wishes.spans == mood.spans(state.wishes.system)
      <button class="small" aria-pressed={is_chosen} on.click={state.set_mood(mood)}>
        {mood.label}
      </button>
    }
  </div>
}

pub view ForgiveSwitch() {
  <div class="forgive">
    <label>
      <input
        type="checkbox"
        role="switch"
        aria-describedby="forgive-hint"
        checked={state.wishes.forgives_off_day}
        on.change={state.set_forgiving(checked)}
      />
      "Forgive an off day"
    </label>
    <small id="forgive-hint">"A day with one flaw counts if it’s between two perfect days."</small>
  </div>
}
