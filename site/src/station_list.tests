import math { tau }
import random
import test_tabs { BrowserTab, css }
import ./helpers { with_weights }
import ./page_helpers { edit_to, open_shells_of_all_ages, open_still, seek, text_of, thumbnail }

with test_tabs

fn expect_terms(tab: BrowserTab, line: Int, expected: [(F64, Str)]) {
  terms = tab.texts(css(".tuned dd:nth-of-type({line}) span"))
  expect terms.size == expected.size
  for index, (weight, name) in expected {
    (number, rest) = terms[index].cut(' ')
    expect rest == name and ((number.replace("−", "-").to_float() else 9.0) - weight).abs() < 0.05
  }
}

// The shells' ring was blended in by turns of 42° and then 22° across, and of 50° up.
test "a station's formulas give back the blend that hid it" {
  set_time_limit(120s)
  tab = open_still()
  seek(tab)
  expect text_of(tab, ".tuned .sorts") == "Sorts the dots by Season"
  expect_terms(tab, 1, [(-0.28, "Weight (g)"), (0.69, "Lip (mm)"), (0.67, "Gloss (%)")])
  expect_terms(tab, 2, [(0.77, "Rib gap (mm)"), (-0.64, "Hue (°)")])
}

// How many of twelve places round a circle have a dot nearby. The thumbnail is 80 pixels wide.
fn lit_on_circle(tab: BrowserTab, card: Int, radius: F64) -> Int {
  canvas = css("article:nth-of-type({card}) canvas")
  List.filled_by(12, step => tau * F64(step) / 12.0).count(turn => {
    [-3.0, -1.5, 0.0, 1.5, 3.0].any(further => {
      out = radius + further
      tab.color_at(canvas, 40.0 + out * turn.cos(), 40.0 + out * turn.sin()).a > 0
    })
  })
}

test "each station's thumbnail is its own picture, even after a reload" {
  set_time_limit(120s)
  tab = open_still()
  seek(tab)
  tab.reload()
  expect lit_on_circle(tab, 1, 28.0) >= 9 and lit_on_circle(tab, 1, 15.0) == 0

  // Each of the five clumps covers one or two places.
  expect 5 <= lit_on_circle(tab, 2, 22.0) <= 10 and lit_on_circle(tab, 2, 3.0) == 0
}

test "a thumbnail has the last rows of a long table too" {
  set_time_limit(120s)
  var rng = random.new(1)
  rows = List.filled_by(1800, i => {
    (x, y) = [(0.0, 20.0), (17.0, -10.0), (-17.0, -10.0)][i / 600]
    [x, y, 0.0].map(middle => (middle + rng.normal()).to_fixed(1)).join(",")
  })

  tab = open_still()
  tab.paste(css("main"), rows.join("\n"))
  tab.click("Tune in")
  seek(tab)
  canvas = css("article:last-of-type canvas")
  lit = List.filled_by(60, step => {
    turn = tau * F64(step) / 60.0
    tab.color_at(canvas, 40.0 + 28.0 * turn.cos(), 40.0 + 28.0 * turn.sin()).a > 100
  })

  clumps = List.filled_by(60, step => lit[step] and not lit[(step + 1) % 60]).count(ends => ends)
  expect clumps == 3
}

test "a thumbnail goes by its own switches, and follows an offset in a column that's by ratio" {
  set_time_limit(120s)
  tab = open_shells_of_all_ages()
  (species, curve) = (thumbnail(tab, 1), thumbnail(tab, 2))
  tab.click("Turn all off")
  tab.reload()
  expect thumbnail(tab, 1) == species and thumbnail(tab, 2) == curve
  tab.click("Turn all on")
  tab.reload()
  expect thumbnail(tab, 1) == species and thumbnail(tab, 2) == curve
  edit_to(tab, with_weights((_, weight) => (weight + 0.05).to_fixed(2)))
  expect tab.is_visible("Sorts the dots by Species")
  expect thumbnail(tab, 1) != species and thumbnail(tab, 2) == curve
}
