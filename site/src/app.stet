// A table with many columns, seen as a cloud of static that can be tuned into clusters and rings.
import icons { Icon }
import ./dials { Dials }
import ./scope { Meter, Scope }
import ./tuner

view Page() {
  <div class="radio dark">
    <header class="masthead">
      <hgroup>
        <h1>"Tuning In a Table"</h1>
        <p>"Every dot is a row. Somewhere in the static, there's a shape."</p>
      </hgroup>
    </header>
    <main>
      <section class="stage" aria-label="Picture">
        <Scope/>
        <Meter/>
        <Controls/>
      </section>
      <Dials/>
    </main>
  </div>
}

view Controls() {
  <div class="controls">
    <button on.click={tuner.scramble()}><Icon name={icons.shuffle}/>"Scramble"</button>
    <button aria-pressed={tuner.is_drifting} on.click={tuner.toggle_drift()}>
      <Icon name={icons.orbit}/>"Drift"
    </button>
  </div>
}
