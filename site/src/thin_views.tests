// Views between columns that nearly copy each other.
import random { Rng }
import test_tabs { BrowserTab, css }
import ./page_helpers {
  edit_to, open_still, paste_table, picture_on, scores, seek, settle, station_count, strength,
  text_of,
}

fn bell(mean: F64, spread: F64, edit rng: Rng) -> F64 { mean + spread * rng.normal() }

fn fat_and_age(edit rng: Rng) -> Text {
  "{bell(30.0, 3.0, edit rng).to_fixed(2)},{bell(30.0, 3.0, edit rng).to_fixed(2)}"
}

// Gross is Net and one of two wrappers. `unit` goes after it, and may be a power of ten.
fn wrapped(seed: Int, unit: Str = "") -> List<Text> {
  var rng = random.new(seed)
  [Text("Wrap,Net,Gross,Fat,Age")] + List.filled_by(200, row => {
    (wrap, weight) = if row % 2 == 0 { ("Paper", 10.0) } else { ("Wax", 25.0) }
    net = bell(1000.0, 300.0, edit rng)
    gross = net + bell(weight, 0.5, edit rng)
    "{wrap},{net.to_fixed(2)},{gross.to_fixed(2)}{unit},{fat_and_age(edit rng)}"
  })
}

fn in_two_units(seed: Int) -> List<Text> {
  var rng = random.new(seed)
  [Text("Millimeters,Inches,Fat,Age")] + List.filled_by(200, _ => {
    length = bell(42.0, 7.0, edit rng)
    "{length.to_fixed(1)},{(length / 25.4).to_fixed(2)},{fat_and_age(edit rng)}"
  })
}

fn show_difference(tab: BrowserTab, of: Str, less: Str) {
  tab.type("{of}, across", "90")
  tab.type("Fat, up", "90")
  tab.type("{less}, across", "-45")
  settle()
}

test "two wrappers are one station, and the dials' view of them is kept, in any unit"
    with test_tabs {
  set_time_limit(120s)
  (tab, seed) = (open_still(), each(1, 2))
  paste_table(tab, wrapped(seed).join("\n"))
  seek(tab)
  expect station_count(tab) == 1 and scores(tab)[0].0 > 60
  expect text_of(tab, ".sorts") == "Sorts the dots by Wrap"
  show_difference(tab, "Net", "Gross")
  expect strength(tab) > 60
  tab.click("Keep this view as Station 1")
  expect text_of(tab, ".tuned .sorts") == "Sorts the dots by Wrap"
  before = (picture_on(tab, 8), strength(tab), text_of(tab, "article"))
  edit_to(tab, wrapped(seed, unit: "e-3"))
  expect (picture_on(tab, 8), strength(tab), text_of(tab, "article")) == before
}

test "one length in two units is no discovery" with test_tabs {
  set_time_limit(120s)
  tab = open_still()
  paste_table(tab, in_two_units(each(1, 2)).join("\n"))
  seek(tab)
  expect scores(tab).all(((score, _)) => score <= 30)
  show_difference(tab, "Millimeters", "Inches")
  expect strength(tab) == 0
}
