// The keyboard's shortcuts, and the dialog that explains the page.
import icons { Icon }
import widgets/dialog
import widgets/shortcuts { Command }
import ./seeker
import ./speaker
import ./tuner

type Action = seek | scramble | drift | sound | explain

const commands: List<Command<Action>> = [
  Command { id: Action.seek, label: "Seek, or stop", keys: "s" },
  Command { id: Action.scramble, label: "Scramble", keys: "x" },
  Command { id: Action.drift, label: "Drift", keys: "d" },
  Command { id: Action.sound, label: "Sound", keys: "m" },
  Command { id: Action.explain, label: "How it works", keys: "?" },
]

var listener = shortcuts.Listener()
var is_open = false

pub fn press_key(event: KeyEvent) {
  if event.repeat { return }
  action = @listener.press(event, commands) else return
  match action {
    :seek => seeker.toggle()
    :scramble => tuner.scramble()
    :drift => tuner.toggle_drift()
    :sound => speaker.toggle()
    :explain => @is_open = true
  }
}

pub view Help() {
  <button class="ghost icon" aria-label="How it works" on.click={@is_open = true}>
    <Icon name={icons.circle_question_mark}/>
  </button>
  if @is_open {
    <dialog.Dialog class="help" aria-label="How it works" on.close={@is_open = false}>
      <h2>"How it works"</h2>
      <p>
        "A table with eight columns is an object with eight dimensions, and the screen shows its "
        "shadow. From most angles that's a blur. From a few, it may fall into clumps or rings."
      </p>
      <p>
        <b>"The dials"</b> " lean a column into the picture. Its number on the rim shows which way "
        "it grows. Every column is scaled to the same spread, so its unit makes no difference."
      </p>
      <p>
        <b>"By ratio"</b>
        " is for a collection that runs from small to large, such as young shells "
        "and old ones, where size can hide the differences in shape. With it on, 10 to 20 is the "
        "same step as 100 to 200, so proportions stand out. Use it for lengths, weights and prices, "
        "whose zero means none, and not for temperatures or years."
      </p>
      <p>
        <b>"The signal"</b> " is near 0 for a featureless haze, and climbs toward 100 as the dots "
        "clump or leave gaps."
      </p>
      <p>
        <b>"Seek"</b>
        " saves an angle only if it beats the one that you pressed it on, and doesn't "
        "look like a station that you have. To touch up a station, tune to it, change the picture, "
        "and press “Keep this view” on its card."
      </p>
      <p>
        <b>"The dots"</b> " are your rows. Point at one to read it, or click to follow it. One "
        "that's very far from the rest waits at the edge, and is often a mistyped number. "
        "With the keyboard, Tab to the screen and use the arrows, with Shift to go faster."
      </p>
      <shortcuts.Sheet commands={commands}/>
      <footer><button class="primary" on.click={@is_open = false}>"Close"</button></footer>
    </dialog.Dialog>
  }
}
