// The dialog in which she adds a dated plan.
import icons { Icon }
import time { Date }
import widgets/dialog
import ./bindings { Kind }
import ./calendar { date_span }
import ./plans { Plan, Refusal, plan_limit }
import ./state
import ./weather { Records }

var is_open = false

pub view AddPlanButton() {
  <button id="add-plan" class="small" on.click={@is_open = true}>
    <Icon name={icons.calendar_plus}/>"Add a plan"
  </button>
}

// It's drawn apart from its button, so that it stays open if turning a phone rearranges the panel.
pub view PlanDialog() {
  if @is_open {
    <dialog.Dialog class="plan" aria-label="A new plan" on.close={@is_open = false}>
      // Another tab may change the records, and then the form starts over.
      <PlanForm
        records={state.shown_world.records}
        key={state.shown_world.records}
        on.close={@is_open = false}
      />
    </dialog.Dialog>
  }
}

fn reason(refusal: Refusal, records: Records) -> Text {
  match refusal {
    :too_many => "There’s room for only {plan_limit} plans. Remove one first."
    :backward => "The last day can’t be before the first."
    :outside_records =>
      "Both days have to be in the records: {date_span(records.first_date, records.last_date())}."
  }
}

view PlanForm(records: Records, on.close) {
  var kind = Kind.be_in
  var town: Text = records.towns[0].name
  var first_day: Date? = records.first_date
  var last_day: Date? = records.last_date()
  var complaint = ""

  fn add() {
    (some(first), some(last)) = (@first_day, @last_day) else {
      @complaint = "Give both a first day and a last."
      return
    }

    refusal = state.add_plan(Plan { kind: @kind, town: @town, first_day: first, last_day: last })
    if refusal is some(why) { @complaint = reason(why, records) } else { on.close() }
  }

  // The limits on the dates guide the browser's picker, but the refusals are in the page's words.
  <form novalidate on.submit={add()} on.input={@complaint = ""}>
    <h2>"A new plan"</h2>
    <div class="fields">
      <label>
        "Plan to"
        <select value={edit @kind}>
          for choice in Kind.all { <option value={choice.name}>{choice.label}</option> }
        </select>
      </label>
      <label>
        "Which town"
        <select value={edit @town}>
          for other in records.towns key other.name {
            <option value={other.name}>{other.name}</option>
          }
        </select>
      </label>
      <DayField label="First day" records={records} day={edit @first_day}/>
      <DayField label="Last day" records={records} day={edit @last_day}/>
    </div>
    if not @complaint.is_empty() { <p class="danger" role="alert">{@complaint}</p> }
    <footer>
      <button type="button" class="ghost" on.click={on.close()}>"Cancel"</button>
      <button class="primary">"Add this plan"</button>
    </footer>
  </form>
}

view DayField(label: Str, records: Records, edit day: Date?) {
  <label>
    {label}
    <input type="date" min="{records.first_date}" max="{records.last_date()}" value={edit @day}/>
  </label>
}
