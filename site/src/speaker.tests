import test_tabs
import ./page_helpers { open_still, seek, settle, strength }

type Ear {}

Ear is Loudspeaker {
  fn start(self) -> Bool { true }
  fn play(self, _hiss: F64, _chord: F64) {}
}

// The loudness of the hiss and of the chord, each time that they've been set.
fn heard() -> List<(F64, F64)> {
  Loudspeaker.play.calls.map(call => (call.args.hiss, call.args.chord))
}

test "switching the sound off silences the hiss and the chord, however the dials move"
    with test_tabs, Loudspeaker = Ear {} {
  set_time_limit(120s)
  tab = open_still()
  tab.click("Sound")
  expect heard().last() is some((hiss, chord)) and hiss > 0.05 and chord < 0.005
  seek(tab)
  expect heard().last() is some((hiss, chord)) and hiss == 0.0 and chord > 0.03
  before = heard().size
  tab.click("Sound")
  expect heard()[before..] == [(0.0, 0.0)]
  tab.set_frame_rate(60)
  tab.type("Width (mm), up", "80")
  settle()
  expect strength(tab) < 40 and heard().size > before + 3
  expect heard()[before..].all(levels => levels == (0.0, 0.0))
}

test "at every strength, there's sound just if it's switched on" {
  for signal in 0..=100 {
    expect loudness(false, signal) == (0.0, 0.0) and loudness(true, signal) != (0.0, 0.0)
  }
}
