// The round screen, and the meter under it.
import browser
import ./colors
import ./paint
import ./pointing
import ./tuner

pub view Scope() {
  task repaint {
    restart on tuner.angle, tuner.dots, colors.inks, pointing.chosen

    await next_draw()
    pen = document.element("canvas#scope").get_context("2d") else return
    paint.clear(pen)
    paint.bearings(pen, tuner.angle)
    paint.dots(pen, tuner.dots, colors.inks)
    if pointing.chosen is some(index) { paint.halo(pen, tuner.dots[index]) }
  }

  <div class="scope">
    <canvas
      id="scope"
      width={paint.size}
      height={paint.size}
      role="img"
      aria-label="{tuner.dots.size} dots, one for each complete row"
      tabindex="0"
      on.keydown={pointing.press_key(event)}
      on.pointerdown={pointing.press(event)}
      on.pointermove={pointing.move(event)}
      on.pointerup={pointing.lift(event)}
      on.pointercancel={pointing.cancel(event)}
      on.pointerleave={pointing.leave()}
    ></canvas>
    if pointing.chosen is some(index) { <Label index={index}/> }
  </div>
}

// A dot's row, as it was written. It keeps to the other side of the screen from its dot.
view Label(index: Int) {
  row = tuner.table.kept.get(index) else return
  dot = tuner.dots.get(index) else return

  <aside class="label" class.on-left={dot.x > 0.0} aria-label="The chosen dot">
    <h2>"Line {row.line}"</h2>
    <dl>
      for column in tuner.table.columns {
        <dt>{column.name}</dt>
        <dd>{row.cell(column.position)}</dd>
      }
    </dl>
  </aside>
}

pub view Meter() {
  <div class="meter">
    <span id="signal-name">"Signal"</span>
    <div class="scale" role="meter" aria-labelledby="signal-name" aria-valuenow={tuner.strength}>
      <div class="lit" style.width="{tuner.strength}%"></div>
    </div>
    <span id="strength">"{tuner.strength}"</span>
  </div>
}
