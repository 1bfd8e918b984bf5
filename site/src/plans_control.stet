// The part of the panel that has her home and lists her dated plans.
import icons { Icon }
import ./calendar { date_span }
import ./plan_dialog { AddPlanButton }
import ./plans { Plan }
import ./state

pub view PlansControl() {
  <div class="plans">
    <Home/>
    <AddPlanButton/>
    if not state.plans.dated.is_empty() {
      <ul aria-label="Dated plans">
        // Stet drops the rest of a double click if another control has come under it. So no button
        // outlasts a removal, even that of a plan's twin.
        for i, plan in state.plans.dated key (i, state.plans.dated.size) { <PlanRow plan={plan}/> }
      </ul>
    }
  </div>
}

view Home() {
  live records = state.shown_world.records
  live town = state.plans.home_town(@records)
  live chosen: Text = if @town is some(at) {
    @records.towns[at].name
  } else {
    state.plans.home else ""
  }

  <label class="home">
    "Home"
    <select value={@chosen} on.change={state.set_home(if value.is_empty() { none } else { value })}>
      <option value="">"None"</option>
      if state.plans.home is some(name) and @town is none {
        <option value={name}>"Not in use: {name}"</option>
      }
      for other in @records.towns key other.name {
        <option value={other.name}>{other.name}</option>
      }
    </select>
  </label>
}

view PlanRow(plan: Plan) {
  live records = state.shown_world.records
  live town = @records.town_named(plan.town)
  live name: Text = if @town is some(at) { @records.towns[at].name } else { plan.town }
  live dates = date_span(plan.first_day, plan.last_day)
  live is_idle = plan.binding(@records) is none

  fn remove() {
    state.remove_plan(plan)
    Window.focus("add-plan")
  }

  <li class.idle={@is_idle}>
    <p>
      <span>"{plan.kind.label} {@name}"</span>
      " "
      <small>{@dates}</small>
      if @is_idle {
        " "
        <small>
          <b>"Not in use:"</b>
          if @town is none { " its town is gone." } else { " its days are gone." }
        </small>
      }
    </p>
    <button
      class="ghost icon"
      aria-label="Remove {plan.kind.label} {@name}, {@dates}"
      on.click={remove()}
    >
      <Icon name={icons.x}/>
    </button>
  </li>
}
