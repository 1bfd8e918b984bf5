// The headline and the main canvas.
import browser
import ./layout { Layout }
import ./pen { fresh_pen }
import ./scene { Scene }
import ./state

pub view Stage() {
  <section class="stage">
    <header>
      <hgroup role="status">
        <h2>{state.journey.headline()}</h2>
        <p>{state.journey.summary()}</p>
      </hgroup>
    </header>
    <Ribbons/>
  </section>
}

view Ribbons() {
  var width = 0.0
  live layout = Layout {
    width: @width,
    day_count: state.shown_world.records.day_count,
    town_count: state.shown_world.records.towns.size,
  }

  task paint {
    run while @width > 0.0
    restart on @layout, state.journey

    await next_draw()
    canvas = document.element("canvas#ribbons")
    pen = fresh_pen(canvas, @width, @layout.height()) else return
    blooms = state.journey.matches.rows.map(row => row.map(is_perfect => F64(Int(is_perfect))))
    Scene { journey: state.journey, layout: @layout, blooms }.paint(pen)
  }

  <canvas
    id="ribbons"
    role="img"
    aria-label="A ribbon for each town, with its perfect days in bloom. {state.journey.town_scores()}"
    style.height="{@layout.height()}px"
    on.mount={ResizeObserver(_ => @width = F64(element.client_width)).observe(element)}
  ></canvas>
}
