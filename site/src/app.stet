import icons { Icon }
import ./controls { Controls }
import ./stage { Stage }
import ./state

view Page() {
  <div class="page dark">
    <Masthead/>
    <main>
      <Stage/>
      <Controls/>
    </main>
  </div>
}

view Masthead() {
  <header class="masthead">
    <hgroup>
      <h1><Icon name={icons.flower}/>"Chasing Perfect Weather"</h1>
      <p>"Shape a day you’d love, and follow it through the year."</p>
    </hgroup>
    <div class="row">
      <button class="ghost" on.click={state.invent_continent()}>
        <Icon name={icons.dices}/>"New continent"
      </button>
    </div>
  </header>
}
