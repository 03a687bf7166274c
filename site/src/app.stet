// A table with many columns, seen as a cloud of static that can be tuned into clusters and rings.
import widgets/toasts
import ./controls { Controls }
import ./dials { Dials }
import ./scope { Meter, Scope }
import ./station_list { StationList }

view Page() {
  <div class="radio dark">
    <header class="masthead">
      <hgroup>
        <h1>"Tuning In a Table"</h1>
        <p>"Every dot is a row. Somewhere in the static, there's a shape."</p>
      </hgroup>
    </header>
    <main>
      <section class="stage" aria-label="Picture">
        <Scope/>
        <Meter/>
        <Controls/>
      </section>
      <Dials/>
      <StationList/>
    </main>
    <toasts.ToastList/>
  </div>
}
