// The round screen, and the meter under it.
import browser
import ./colors
import ./paint
import ./tuner

pub view Scope() {
  task repaint {
    restart on tuner.angle, tuner.dots, colors.inks

    await next_draw()
    pen = document.element("canvas#scope").get_context("2d") else return
    paint.clear(pen)
    paint.bearings(pen, tuner.angle)
    paint.dots(pen, tuner.dots, colors.inks)
  }

  <div class="scope">
    <canvas
      id="scope"
      width={paint.size}
      height={paint.size}
      role="img"
      aria-label="{tuner.dots.size} dots, one for each complete row"
    ></canvas>
  </div>
}

pub view Meter() {
  <div class="meter">
    <span id="signal-name">"Signal"</span>
    <div class="scale" role="meter" aria-labelledby="signal-name" aria-valuenow={tuner.strength}>
      <div class="lit" style.width="{tuner.strength}%"></div>
    </div>
    <span id="strength">"{tuner.strength}"</span>
  </div>
}
