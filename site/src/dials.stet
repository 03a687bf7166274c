// Two dials for each column, which lean it across the picture and up it.
import ./picker { RowCount }
import ./plane { Axis }
import ./tuner

pub view Dials() {
  <section class="panel" aria-label="Dials">
    <RowCount/>
    <header>
      <h2>"Dials"</h2>
      <p>"Slide one, and the others move to keep the object solid."</p>
    </header>
    <div class="axes" aria-hidden="true"><span>"↔ Across"</span><span>"↕ Up"</span></div>
    <ol>
      for index, column in tuner.table.dials {
        <li>
          <div class="title">
            <span class="index">"{index + 1}"</span>
            <span class="name">{column.name}</span>
          </div>
          for axis in Axis.all { <Dial axis={axis} index={index} name={column.name}/> }
        </li>
      }
    </ol>
  </section>
}

view Dial(axis: Axis, index: Int, name: Str) {
  live degrees = tuner.dialed.dial(axis, index).round().to_int_clamped(-90, 90)

  <input
    type="range"
    min="-90"
    max="90"
    aria-label="{name}, {axis.name}"
    aria-valuetext="{@degrees} degrees"
    value={@degrees}
    on.input={tuner.set_dial(axis, index, value)}
  />
}
