// The part of the panel in which she chooses a home.
import ./state

pub view PlansControl() {
  <div class="plans"><Home/></div>
}

view Home() {
  live records = state.shown_world.records
  live town = state.plans.home_town(@records)
  live chosen: Text = if @town is some(at) {
    @records.towns[at].name
  } else {
    state.plans.home else ""
  }

  <label class="home">
    "Home"
    <select value={@chosen} on.change={state.set_home(if value.is_empty() { none } else { value })}>
      <option value="">"None"</option>
      if state.plans.home is some(name) and @town is none {
        <option value={name}>"{name} (not in use)"</option>
      }
      for other in @records.towns key other.name {
        <option value={other.name}>{other.name}</option>
      }
    </select>
  </label>
}
