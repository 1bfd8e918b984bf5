import icons { Icon }
import ./controls { Controls }
import ./finger
import ./itinerary { Itinerary }
import ./lettering { CanvasLettering, Lettering }
import ./paste_dialog { PasteButton }
import ./plan_dialog { PlanDialog }
import ./route_map { RouteMap }
import ./stage { Stage }
import ./state

with Lettering = CanvasLettering {}

view Page() {
  // The styles need this to stick the panel in the window, and the day's card above it on a phone.
  var controls_height = 0.0

  <div class="page dark" on.mount={finger.watch()}>
    <Masthead/>
    <main style.--controls-height="{@controls_height}px">
      <Stage/>
      <Controls on.resize={@controls_height = value}/>
      <div class="trip"><RouteMap/><Itinerary/></div>
    </main>
    <PlanDialog/>
  </div>
}

view Masthead() {
  <header class="masthead">
    <hgroup>
      <h1><Icon name={icons.flower}/>"Chasing Perfect Weather"</h1>
      <p>"Shape a day you’d love, and follow it through the year."</p>
    </hgroup>
    <div class="row">
      if state.pasted_world is not none {
        <div class="segmented" role="group" aria-label="Where to travel">
          <button
            class="small"
            aria-pressed={not state.shows_pasted}
            on.click={state.show_pasted(false)}
          >
            "Continent"
          </button>
          <button
            class="small"
            aria-pressed={state.shows_pasted}
            on.click={state.show_pasted(true)}
          >
            "Your towns"
          </button>
        </div>
      } else if state.has_pasted {
        <p class="danger" role="alert">
          "Your towns can’t be read. “Paste your weather” shows why."
        </p>
      }
      <button class="ghost" on.click={state.invent_continent()}>
        <Icon name={icons.dices}/>"New continent"
      </button>
      <PasteButton/>
    </div>
  </header>
}
