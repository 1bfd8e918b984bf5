// The panel with the map.
import browser
import ./cursor
import ./map_picture { MapPicture }
import ./pen { fresh_pen }
import ./state

pub view RouteMap() {
  var size = 0.0
  live stops = state.journey.stays().map(stay => "{state.journey.town_name(stay.town)}")

  task paint {
    run while @size > 0.0
    restart on @size, state.journey, cursor.spot

    await next_draw()
    pen = fresh_pen(document.element("canvas#map"), @size, @size) else return
    MapPicture {
      atlas: state.shown_world.atlas,
      journey: state.journey,
      size: @size,
      day: cursor.spot?.day,
    }.paint(pen)
  }

  <section class="map panel">
    <h2>{state.shown_world.name}</h2>
    <small>
      if state.shows_pasted {
        "In a ring, since the records don’t say where they are."
      } else {
        "An invented continent. In its south, January is summer."
      }
    </small>
    <canvas
      id="map"
      role="img"
      aria-label="A map of the route: {@stops.join(", then ")}"
      on.mount={ResizeObserver(_ => @size = F64(element.client_width)).observe(element)}
    ></canvas>
  </section>
}
