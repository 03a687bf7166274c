// A table with many columns, seen as a cloud of static that can be tuned into clusters and rings.
import widgets/dialog
import widgets/toasts
import ./colors { ColorKey }
import ./controls { Controls }
import ./dials { Dials }
import ./editor { Editor }
import ./help
import ./picker { Picker }
import ./scope { Meter, Scope }
import ./speaker { Loudspeaker, WebAudio }
import ./station_list { StationList }

with Loudspeaker = WebAudio {}

// A table can be pasted straight onto the page.
fn take_paste(event: TextEvent) {
  if event.in_text_field or editor.is_open or event.text.is_blank() { return }
  event.prevent_default()
  editor.begin_with(event.text)
}

view Page() {
  <div class="radio dark" on.keydown={help.press_key(event)} on.paste={take_paste(event)}>
    <header class="masthead">
      <hgroup>
        <h1>"Tuning In a Table"</h1>
        <p>"Every dot is a row. Somewhere in the static, there's a shape."</p>
      </hgroup>
      <Picker/>
    </header>
    <main>
      <div class="stage">
        <div class="screen">
          <Scope/>
          <Meter/>
        </div>
        <Controls/>
      </div>
      <Dials/>
      <div class="finds">
        <StationList/>
        <ColorKey/>
      </div>
    </main>
    <Editor/>
    <dialog.ConfirmDialog/>
    <toasts.ToastList/>
  </div>
}
