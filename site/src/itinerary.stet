// The table of stays.
import icons { Icon }
import extra/data_table { Query, column }
import ./calendar { short_date }
import ./colors
import ./legs { Leg }
import ./state
import ./wishes { move_limit }

pub view Itinerary() {
  // One page holds the longest route.
  var query = Query { page_size: move_limit + 1 }
  live rows = legs.of(state.journey)
  live columns = [
    column("town", "Town", cell_class: "wrap"),
    column("first_day", "When"),
    column("perfect_days", "Perfect days"),
  ]
  live table = data_table.table(
    @rows,
    leg => "{leg.first_day}",
    @columns,
    query: @query,
    default_sort: "first_day",
    on.query: @query = value,
  )

  fn download() {
    Files.download(Files.from_bytes("itinerary.csv", "text/csv", legs.to_csv(@rows)))
  }

  <section class="itinerary panel">
    <header>
      <h2>"Your itinerary"</h2>
      <button class="ghost small" disabled={@rows.is_empty()} on.click={download()}>
        <Icon name={icons.download}/>"Download"
      </button>
    </header>
    <data_table.Table table={@table} label="Stays" empty="There’s no route yet." cards={false}>
      view cell(leg, field) { <Cell leg={leg} field={field}/> }
    </data_table.Table>
  </section>
}

view Cell(leg: Leg, field: Str) {
  live hue = colors.town_hue(leg.town_number)

  match field {
    "town" => <span class="town" style.color="hsl({@hue} 64% 78%)">{leg.town}</span>
    "first_day" if leg.days == 1 => "{short_date(leg.first_day)}"
    "first_day" => "{short_date(leg.first_day)} – {short_date(leg.last_day)}"
    else => {
      "{leg.perfect_days} of {leg.days}"
      <span class="share">
        <span
          style.width="{100 * leg.perfect_days / leg.days}%"
          style.background-color="hsl({@hue} 64% 66%)"
        ></span>
      </span>
    }
  }
}
