// The headline and the main canvas.
import browser
import icons { Icon }
import ./cursor
import ./finger
import ./flowers { Flowers }
import ./layout { Layout, Spot }
import ./pen { fresh_pen }
import ./playback
import ./postcard { Postcard }
import ./route { Limits }
import ./scene { Scene }
import ./sentences
import ./state

pub view Stage() {
  <section class="stage">
    <header>
      <hgroup id="outcome" role="status" tabindex="-1">
        <h2>{sentences.headline(state.journey)}</h2>
        <p>{sentences.summary(state.journey)}</p>
      </hgroup>
      <button class="ghost replay" on.click={playback.replay()}>
        <Icon name={icons.rotate_ccw}/>"Replay"
      </button>
    </header>
    if state.journey.offer() is some(limits) {
      <button class="primary offer" on.click={accept_offer(limits)}>"Use these limits"</button>
    }
    <div class="days"><Ribbons/><Postcard/></div>
    <Legend/>
  </section>
}

// The button goes once it's pressed, so the headline takes the focus.
fn accept_offer(limits: Limits) {
  state.set_limits(limits)
  Window.focus("outcome")
}

view Ribbons() {
  var width = 0.0
  var flowers = Flowers()
  live layout = Layout {
    width: @width,
    day_count: playback.current.journey.records.day_count,
    town_count: playback.current.journey.records.towns.size,
  }

  task paint {
    run while @width > 0.0
    restart on @layout, playback.current, cursor.spot

    await next_draw()
    canvas = document.element("canvas#ribbons")
    pen = fresh_pen(canvas, @width, @layout.height()) else return
    picture = Scene { show: playback.current, layout: @layout, flowers: @flowers }
    picture.paint(pen)
    if cursor.spot is some(spot) { picture.paint_cursor(pen, spot) }
  }

  <canvas
    id="ribbons"
    role="img"
    aria-label="A ribbon for each town, with its perfect days in bloom. {sentences.town_scores(state.journey)}"
    style.height="{@layout.height()}px"
    tabindex="0"
    on.pointerdown={point_at(@layout.nearest_spot(event.x, event.y), is_press: true)}
    on.pointermove={point_at(@layout.nearest_spot(event.x, event.y), is_press: false)}
    on.keydown={follow_key(event, @layout)}
    on.mount={ResizeObserver(_ => @width = F64(element.client_width)).observe(element)}
  ></canvas>
}

// A move doesn't cancel a press that's still waiting.
action point_at(spot: Spot, is_press: Bool) {
  restart if running for is_press

  if not await finger.is_deliberate() { return }
  if is_press { cursor.choose(spot) } else { cursor.hover(spot) }
}

fn follow_key(event: KeyEvent, layout: Layout) {
  if event.alt or event.ctrl or event.meta { return }
  stride = if event.shift { 7 } else { 1 }
  match event.key {
    "ArrowLeft" => cursor.nudge(days: -stride)
    "ArrowRight" => cursor.nudge(days: stride)
    "ArrowUp" => cursor.nudge(rows: -1)
    "ArrowDown" => cursor.nudge(rows: 1)
    else => return
  }

  event.prevent_default()
  reveal_spot(layout)
}

// Scrolls just enough to show the marked day above its card.
action reveal_spot(layout: Layout) {
  restart if running

  // The card's height depends on what it says.
  await next_draw()
  lane = layout.lane_of(cursor.spot else return)
  middle = document.element("canvas#ribbons").get_bounding_client_rect().top + lane.middle
  room = F64(Window.size().1) - postcard.covered_height()

  // This takes in the town's name, if there's room for it.
  reach = min(lane.height / 2.0 + 24.0, room / 2.0)
  window.scroll_by(top: min(middle - reach, max(middle + reach - room, 0.0)), behavior: :instant)
}

view Legend() {
  <ul class="legend" aria-label="How to read a ribbon">
    <li><Icon name={icons.flower} class="petal"/>"a perfect day"</li>
    <li><Icon name={icons.spline} class="thread"/>"your route"</li>
    <li><Icon name={icons.activity} class="warmth"/>"warmth"</li>
    <li><Icon name={icons.tally_3} class="rain"/>"rain"</li>
    <li><span class="hole"></span>"a missing reading"</li>
    <li><span class="held"></span>"where you must be"</li>
    <li><span class="barred"></span>"where you can’t be"</li>
  </ul>
}
