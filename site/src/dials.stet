// Two dials for each column, which lean it across the picture and up it, and its switch.
import ./picker { RowCount }
import ./plane { Axis }
import ./tuner

pub view Dials() {
  <section class="panel" aria-label="Dials">
    <RowCount/>
    <div role="status">
      for dial in tuner.switched_off {
        column = tuner.table.dials.get(dial) else continue
        reason = tuner.table.reason_against_ratio(dial) else continue
        <p class="switched-off">"{column.name} is no longer by ratio: {reason}."</p>
      }
    </div>
    <header>
      <h2>"Dials"</h2>
      <p>"Slide one, and the others move to keep the object solid."</p>
    </header>
    <AllSwitches/>
    <div class="axes" aria-hidden="true"><span>"↔ Across"</span><span>"↕ Up"</span></div>
    <ol>
      for index, column in tuner.table.dials {
        <li>
          <div class="title">
            <span class="index">"{index + 1}"</span>
            <span class="name">{column.name}</span>
            <Switch index={index} name={column.name}/>
          </div>
          for axis in Axis.all { <Dial axis={axis} index={index} name={column.name}/> }
          if tuner.table.reason_against_ratio(index) is some(reason) {
            <p class="reason" id="reason-{index}">"Can't be by ratio: {reason}."</p>
          }
        </li>
      }
    </ol>
  </section>
}

view Dial(axis: Axis, index: Int, name: Str) {
  live degrees = tuner.dialed.dial(axis, index).round().to_int_clamped(-90, 90)

  <input
    type="range"
    min="-90"
    max="90"
    aria-label="{name}, {axis.name}"
    aria-valuetext="{@degrees} degrees"
    value={@degrees}
    on.input={tuner.set_dial(axis, index, value)}
  />
}

view Switch(index: Int, name: Str) {
  live is_barred = not tuner.table.can_be_by_ratio(index)

  <label class.muted={@is_barred}>
    "By ratio"
    <input
      type="checkbox"
      role="switch"
      aria-label="{name}, by ratio"
      aria-describedby={if @is_barred { "reason-{index}" } else { none }}
      disabled={@is_barred}
      checked={tuner.by_ratio.has(index)}
      on.change={tuner.set_switch(index, checked)}
    />
  </label>
}

view AllSwitches() {
  live all = tuner.table.all_by_ratio()
  live are_on = not @all.is_empty() and tuner.by_ratio == @all

  <div class="all" role="group" aria-labelledby="all-name">
    <span id="all-name">"Compare by ratio"</span>
    <button
      class="small"
      disabled={@all.is_empty()}
      on.click={tuner.set_switches(if @are_on { [] } else { @all })}
    >
      if @are_on { "Turn all off" } else { "Turn all on" }
    </button>
  </div>
  if tuner.table.suggests_ratios {
    if tuner.by_ratio.is_empty() {
      <p id="suggestion" class="hint">
        "Sizes here differ tenfold or more. Try comparing by ratio."
      </p>
    } else {
      // This takes the suggestion's place, so that the switches don't move from under the hand.
      <p class="hint muted">"By ratio, 10 to 20 is the same step as 100 to 200."</p>
    }
  }
}
