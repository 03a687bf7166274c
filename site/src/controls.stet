// The buttons under the screen, and the line that says how Seek or a touch-up went.
import icons { Icon }
import ./seeker { Report }
import ./speaker
import ./tuner

pub view Controls() {
  <div class="controls">
    <button class="primary seek" on.click={seeker.toggle()}>
      if seeker.is_seeking {
        <Icon name={icons.square}/>"Stop"
      } else {
        <Icon name={icons.radio}/>"Seek"
      }
    </button>
    <button on.click={tuner.scramble()}><Icon name={icons.shuffle}/>"Scramble"</button>
    <button aria-pressed={tuner.is_drifting} on.click={tuner.toggle_drift()}>
      <Icon name={icons.orbit}/>"Drift"
    </button>
    <button
      class="icon"
      aria-label="Sound"
      aria-pressed={speaker.is_on}
      on.click={speaker.toggle()}
    >
      <Icon name={if speaker.is_on { icons.volume_2 } else { icons.volume_x }}/>
    </button>
  </div>
  <p id="report" role="status">{words_for(seeker.report, seeker.is_seeking)}</p>
}

fn words_for(report: Report, is_seeking: Bool) -> Text {
  match report {
    :idle => "Slide the dials, drag the cloud, or let Seek hunt for clumps and gaps."
    :hunting(to_beat) => "Hunting for a signal above {to_beat}…"
    :saved(count) if is_seeking =>
      "Saved {count.with_noun("station", "stations")}. Hunting for another…"
    :saved(count) => "Saved {count.with_noun("station", "stations")}."
    :none_better(0) => "Seek found no new clumps or gaps."
    :none_better(to_beat) =>
      "Seek found nothing new above this view's {to_beat}. Scramble to set it a lower bar."
    :none_new => "Seek found only stations that you already have."
    :note(words) => words
  }
}
