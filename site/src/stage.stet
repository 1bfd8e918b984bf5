// The headline and the main canvas.
import browser
import icons { Icon }
import ./flowers { Flowers }
import ./layout { Layout }
import ./pen { fresh_pen }
import ./playback
import ./scene { Scene }
import ./state

pub view Stage() {
  <section class="stage">
    <header>
      <hgroup role="status">
        <h2>{state.journey.headline()}</h2>
        <p>{state.journey.summary()}</p>
      </hgroup>
      <button class="ghost replay" on.click={playback.replay()}>
        <Icon name={icons.rotate_ccw}/>"Replay"
      </button>
    </header>
    <Ribbons/>
  </section>
}

view Ribbons() {
  var width = 0.0
  var flowers = Flowers()
  live layout = Layout {
    width: @width,
    day_count: playback.current.journey.records.day_count,
    town_count: playback.current.journey.records.towns.size,
  }

  task paint {
    run while @width > 0.0
    restart on @layout, playback.current

    await next_draw()
    canvas = document.element("canvas#ribbons")
    pen = fresh_pen(canvas, @width, @layout.height()) else return
    Scene { show: playback.current, layout: @layout, flowers: @flowers }.paint(pen)
  }

  <canvas
    id="ribbons"
    role="img"
    aria-label="A ribbon for each town, with its perfect days in bloom. {state.journey.town_scores()}"
    style.height="{@layout.height()}px"
    on.mount={ResizeObserver(_ => @width = F64(element.client_width)).observe(element)}
  ></canvas>
}
