import test_tabs { BrowserTab, css, wait }
import ./helpers {
  bell_rows, csv_of, five_shells, lines_of, mended_seashells, seashells, striped_rows,
}
import ./page_helpers {
  card_parts, cards, dial_settings, edit_to, mend, name_station, nudge, open_still, paste_table,
  picture_on, plot, scores, scramble, seek, settle, station_count, strength, switched_on, text_of,
  thumbnail, tune_to, undo,
}

with test_tabs

const keep = css(".keep")

fn striped_lines() -> List<Text> {
  lines_of(csv_of("Length,Width,Height,Weight,Lip,Banded", striped_rows(1)))
}

fn open_stripes() -> BrowserTab {
  tab = open_still()
  paste_table(tab, striped_lines().join("\n"))
  seek(tab)
  expect station_count(tab) == 1 and tab.count(keep) == 0
  tab
}

fn recipe(tab: BrowserTab) -> Text { tab.texts(css(".recipe li")).sorted().join(", ") }

// The shells, tuned to Kinds, which sorts them by species and is below Station 2 in the list.
fn open_kinds() -> BrowserTab {
  tab = open_still()
  seek(tab)
  name_station(tab, "Station 1", "Kinds")
  tune_to(tab, "Kinds")
  expect text_of(tab, ".tuned .sorts") == "Sorts the dots by Species"
  tab
}

fn drag(tab: BrowserTab) {
  tab.point_at(css("#scope"), 200.0, 200.0)
  tab.pointer_down()
  tab.point_at(css("#scope"), 212.0, 200.0)
  tab.pointer_up()
}

test "two stripes can be given a plain recipe" {
  set_time_limit(120s)
  tab = open_stripes()
  (found, start) = scores(tab)[0]
  plot(tab, "Banded", "Length")
  tab.click("Keep this view as Station 1")
  expect recipe(tab) == "Banded 50%, Length 50%" and scores(tab) == [(strength(tab), start)]
  expect 74 <= strength(tab) <= found <= 79
  expect tab.count(css(".tuned")) == 1 and tab.count(keep) == 0
  expect text_of(tab, ".tuned dd") == "+1.00 Banded | +1.00 Length"
  expect text_of(tab, "#report") == "Kept this view as Station 1, with a signal of {strength(tab)}."
  plot(tab, "Banded", "Width")
  tab.click(keep)
  expect recipe(tab) == "Banded 50%, Width 50%"
}

test "tuning gives the picture that was kept, after a reload, a sample and a change of unit" {
  set_time_limit(120s)
  tab = open_stripes()
  plot(tab, "Banded", "Length")
  tab.click(keep)
  kept = picture_on(tab, 10)
  in_millimeters = striped_lines().map(line => {
    (first, rest) = line.cut(',')
    if first.to_float() is some(inches) {
      "{(25.4 * inches).to_fixed(3)},{rest else ""}"
    } else {
      line
    }
  })

  for step in 0..4 {
    if step == 1 { tab.reload() }
    if step == 2 {
      for title in ["Cheeses", "Your table"] { tab.click(title) }
    }

    if step == 3 { edit_to(tab, in_millimeters) }
    scramble(tab)
    expect picture_on(tab, 10) != kept
    tune_to(tab, "Station 1")
    expect (step, picture_on(tab, 10)) == (step, kept)
  }

  edit_to(tab, in_millimeters + ["762.0,31,29,30,32,0"])
  expect recipe(tab) == "Banded 50%, Length 50%"
}

test "a kept station has a new score and thumbnail, and its old name and place" {
  set_time_limit(120s)
  tab = open_kinds()
  (before, pictures) = (scores(tab), [thumbnail(tab, 1), thumbnail(tab, 2)])
  nudge(tab)
  expect tab.count(keep) == 1 and strength(tab) < before[1].0 and scores(tab) == before
  tab.click("Keep this view as Kinds")
  expect scores(tab) == [before[0], (strength(tab), before[1].1)]
  expect thumbnail(tab, 1) == pictures[0] and thumbnail(tab, 2) != pictures[1]
  expect text_of(tab, ".tuned .sorts") == "Sorts the dots by Species"
  expect tab.value(css("article:nth-of-type(2) input")) == "Kinds"
}

test "a kept station has the switches that were showing" {
  set_time_limit(120s)
  tab = open_kinds()
  tab.click("Length (mm), by ratio")
  tab.click(keep)
  at_the_press = picture_on(tab, 10)
  expect text_of(tab, ".tuned .column:has(small)") == "Length (mm) by ratio"
  expect text_of(tab, ".tuned dd").contains("log Length")
  tune_to(tab, "Station 2")
  expect switched_on(tab) == "" and tab.count(keep) == 0
  tune_to(tab, "Kinds")
  expect switched_on(tab) == "Length (mm)" and picture_on(tab, 10) == at_the_press
}

type Leaving = scramble | seek | tune_away | tune_back | forget | open | reopen | edit_rows | reload

test "the button goes when the station is left, and the station is as it was" {
  set_time_limit(120s)
  tab = open_kinds()

  // Undo puts a forgotten station at the top of the list.
  before = card_parts(tab)
  for leaving in Leaving.all {
    tune_to(tab, "Kinds")
    drag(tab)
    expect tab.is_visible("Keep this view as Kinds")
    match leaving {
      :scramble => tab.click("Scramble")
      :seek => for label in ["Seek", "Stop"] { tab.click(label) }
      :tune_away => tab.click("Tune to Station 2")
      :tune_back => tab.click("Tune to Kinds")
      :forget => for label in ["Forget Kinds", "Undo"] { tab.click(label) }
      :open => for label in ["Cheeses", "Seashells"] { tab.click(label) }
      :reopen => tab.click("Seashells")
      :edit_rows => edit_to(tab, lines_of(seashells().replace("Shell 1,", "One,")))
      :reload => tab.reload()
    }

    expect (leaving, tab.count(keep)) == (leaving, 0)
    nudge(tab)
    expect (leaving, tab.count(keep)) == (leaving, 0)
    expect card_parts(tab) == before
  }
}

test "forgetting another station leaves the button" {
  set_time_limit(120s)
  tab = open_kinds()
  nudge(tab)
  tab.press_in("Forget Station 2", "enter")
  expect tab.is_visible("Keep this view as Kinds") and tab.is_focused(css(".finds > :first-child"))
}

test "a picture that hasn't come to a station gives no button" {
  set_time_limit(120s)
  tab = open_kinds()
  tab.click(each("Tune to Station 2", "Scramble"))
  wait(each(0ms, 400ms))
  tab.click("Length (mm), by ratio")
  settle()
  nudge(tab)
  expect tab.count(keep) == 0
}

test "Seek brings the picture to a station while it hunts for another, and when it comes back" {
  set_time_limit(120s)
  tab = open_still()
  tab.click("Seek")
  while station_count(tab) == 0 { wait(100ms) }
  nudge(tab)
  expect tab.is_visible("Keep this view as Station 1") and station_count(tab) == 1
  tune_to(tab, "Station 1")
  seek(tab)
  expect tab.count(keep) == 0 and station_count(tab) == 1
  nudge(tab)
  expect tab.is_visible("Keep this view as Station 1")
}

test "a press stops a drift or a dial's turn where it is, and a followed dot stays" {
  set_time_limit(120s)
  tab = open_kinds()
  tab.press_in(css("#scope"), "right")
  row = text_of(tab, ".label h2")
  if each(true, false) { tab.click("Drift") } else { tab.type("Hue (°), up", "12") }
  while tab.count(keep) == 0 { wait(20ms) }
  showing = strength(tab)
  tab.click(keep)
  dials = dial_settings(tab)
  settle()
  expect tab.attribute("Drift", "aria-pressed") == "false" and dial_settings(tab) == dials
  expect tab.count(css(".tuned")) == 1 and scores(tab)[1].0 == showing
  expect row.starts_with("Line ") and text_of(tab, ".label h2") == row
}

test "the button works from the keyboard, and leaves the focus in its card" {
  set_time_limit(120s)
  tab = open_kinds()
  nudge(tab)
  tab.focus("Forget Kinds")
  tab.press("tab")
  key = each("enter", "space", "x")
  tab.press(key)
  expect tab.count(keep) == 0 and tab.is_focused(css("article:nth-of-type(2)"))
  expect text_of(tab, "#report").starts_with("Kept this view") == (key != "x")
}

test "a view that doesn't beat the station's start is refused" {
  set_time_limit(120s)
  tab = open_still()
  paste_table(tab, striped_lines().join("\n"))
  tab.type("Banded, across", "70")
  settle()
  start = strength(tab)
  seek(tab)
  expect station_count(tab) == 1 and start > 0
  before = cards(tab)
  plot(tab, "Length", "Width")
  tab.click(keep)
  expect text_of(tab, "#report")
    == "Station 1 is unchanged. This view's {strength(tab)} doesn't beat its starting view's {start}."
  expect cards(tab) == before and tab.count(keep) == 1 and text_of(tab, "#hidden") == ""
}

// Turns the dials until the picture is close to the one that had these settings.
fn dial_in(tab: BrowserTab, settings: [Text]) {
  for _ in 0..4 {
    for at, degrees in settings {
      tab.type(css("ol li:nth-child({at / 2 + 1}) > input:nth-of-type({at % 2 + 1})"), degrees)
    }
  }

  settle()
}

test "a view that's too like another station is refused, whichever is the earlier" {
  set_time_limit(120s)
  tab = open_kinds()
  before = cards(tab)
  (moved, other) = each(("Kinds", "Station 2"), ("Station 2", "Kinds"))
  tune_to(tab, other)
  settings = dial_settings(tab)
  tune_to(tab, moved)
  dial_in(tab, settings)
  tab.click("Keep this view as {moved}")
  expect text_of(tab, "#report") == "{moved} is unchanged. This view is too like {other}."
  tab.reload()
  expect cards(tab) == before and text_of(tab, "#hidden") == ""
}

const new_row: Text = "30,31,29,30,32,0"

test "a touch-up comes along when an edit goes back to earlier rows, and so does the next" {
  set_time_limit(120s)
  tab = open_stripes()
  edit_to(tab, striped_lines() + [new_row])
  for (up, lines) in [("Length", striped_lines()), ("Width", striped_lines() + [new_row])] {
    plot(tab, "Banded", up)
    tab.click("{up}, by ratio")
    tab.click(keep)
    kept = recipe(tab)
    expect kept == "Banded 50%, {up} by ratio 50%"
    tab.reload()
    edit_to(tab, lines)
    expect recipe(tab) == kept
    tune_to(tab, "Station 1")
  }
}

test "a sample's touch-up follows an edit of it, though your own table has that station too" {
  set_time_limit(120s)
  tab = open_kinds()
  mend(tab)
  tab.click("Seashells")
  tab.click("Length (mm), by ratio")
  tab.click(keep)
  edit_to(tab, lines_of(mended_seashells())[..each(521, 520)])
  expect text_of(tab, ".tuned .column:has(small)") == "Length (mm) by ratio"
}

test "a station that could be chance is still marked so once it's touched up" {
  set_time_limit(120s)
  tab = open_still()
  paste_table(tab, csv_of("a,b,c,d,e", bell_rows(25, 5, 1, _ => false)))
  seek(tab)
  expect tab.count(css(".doubt")) == 1
  tab.click("Drift")
  while tab.count(keep) == 0 { wait(20ms) }
  tab.click(keep)
  expect tab.count(css(".tuned .doubt")) == 1
}

test "Undo gives back the former angle and switches, and no dot moves" {
  set_time_limit(120s)
  tab = open_kinds()
  (before, small) = (cards(tab), thumbnail(tab, 2))
  nudge(tab)
  if each(true, false) { tab.click("Length (mm), by ratio") }
  tab.click(keep)
  showing = (picture_on(tab, 8), dial_settings(tab), switched_on(tab))
  expect cards(tab) != before and tab.is_visible("Touched up Kinds.")
  tab.click("Undo")
  settle()
  expect cards(tab) == before and thumbnail(tab, 2) == small
  expect (picture_on(tab, 8), dial_settings(tab), switched_on(tab)) == showing
  expect text_of(tab, "#report") == "Kinds has its former view again." and tab.count(keep) == 1
}

test "Undo gives back switches that nothing else has on, and leaves a new name" {
  set_time_limit(120s)
  tab = open_kinds()
  for _ in 0..2 {
    wait(11s)
    tab.click("Length (mm), by ratio")
    tab.click(keep)
  }

  name_station(tab, "Kinds", "Sorts")
  tab.click("Undo")
  expect switched_on(tab) == "" and text_of(tab, ".column:has(small)") == "Length (mm) by ratio"
  expect tab.is_visible("Tune to Sorts")
}

test "two touch-ups are both undone, in either order, even if storage is full" {
  set_time_limit(120s)
  tab = open_kinds()
  before = cards(tab)
  tab.set_storage_full(each(false, true))
  tab.click("Length (mm), by ratio")
  tab.click(keep)
  once = cards(tab)
  tab.click("Width (mm), by ratio")
  tab.click(keep)
  (message, between) = each((1, once), (2, before))
  undo(tab, message)
  expect cards(tab) == between
  wait(1s)
  tab.click("Undo")
  expect cards(tab) == before
}

// Without its last row, Lip never varies, and so has no dial.
fn lines_with_one_lip() -> List<Text> {
  var rows = striped_rows(1)
  for at, edit row in rows {
    row[4] = if at == 199 { 31.0 } else { 30.0 }
  }

  lines_of(csv_of("Length,Width,Height,Weight,Lip,Banded", rows))
}

test "Undo reaches each state of the table, though it has been edited and left meanwhile" {
  set_time_limit(120s)
  (tab, all_rows) = (open_still(), lines_with_one_lip())
  paste_table(tab, all_rows.join("\n"))
  seek(tab)
  states = [all_rows[..], all_rows[..200], all_rows[..190]]
  var before = List<Text>()
  for lines in states {
    edit_to(tab, lines)
    before.push(cards(tab))
  }

  edit_to(tab, states[each(0, 1)])
  tune_to(tab, "Station 1")
  plot(tab, "Banded", "Length")
  tab.click(keep)
  for lines in states { edit_to(tab, lines) }
  edit_to(tab, all_rows[..180])
  expect recipe(tab).contains("Length 50%")
  tab.click("Cheeses")
  tab.click("Undo")
  tab.click("Your table")
  expect not recipe(tab).contains("Length 50%") and station_count(tab) == 1
  for at, lines in states {
    edit_to(tab, lines)
    expect (at, cards(tab)) == (at, before[at])
  }
}

test "Undo is refused if the former view has become another station's" {
  set_time_limit(120s)
  tab = open_kinds()
  tune_to(tab, "Station 2")
  seasons = dial_settings(tab)
  tab.click("Forget Station 2")
  wait(11s)
  tune_to(tab, "Kinds")
  dial_in(tab, seasons)
  tab.click(keep)
  expect text_of(tab, ".sorts") == "Sorts the dots by Season"
  tab.hover("Undo")
  tab.press("x")
  settle()
  tab.press("s")
  wait(20s)
  before = cards(tab)
  expect station_count(tab) == 2
  tab.click("Undo")
  expect text_of(tab, "#report") == "Kinds is unchanged. Its former view is too like Station 1."
  expect cards(tab) == before and text_of(tab, "#hidden") == ""
}

// Two states of the table are searched apart, and so each has a station of its own.
test "a touch-up shows a station that it hid, and Undo hides that again" {
  set_time_limit(120s)
  tab = open_still()
  for lines in [striped_lines(), striped_lines() + [new_row]] {
    wait(11s)
    paste_table(tab, five_shells)
    paste_table(tab, lines.join("\n"))
    seek(tab)
    plot(tab, "Banded", "Length")
    tab.click(keep)
  }

  wait(11s)
  edit_to(tab, striped_lines())
  before = (cards(tab), text_of(tab, "#hidden"))
  expect before.1.starts_with("1 station isn't shown.")
  plot(tab, "Banded", "Width")
  tab.click(keep)
  expect station_count(tab) == 2 and text_of(tab, "#hidden") == ""
  tab.click("Undo")
  expect (cards(tab), text_of(tab, "#hidden")) == before
}

test "Undo doesn't bring back a station that has been forgotten" {
  set_time_limit(120s)
  tab = open_kinds()
  nudge(tab)
  tab.click(keep)
  tab.click("Forget Kinds")
  undo(tab, 2)
  expect station_count(tab) == 1 and text_of(tab, "#report") == "Kinds has been forgotten."
}

test "a touch-up can be undone on a station that was forgotten and brought back" {
  set_time_limit(120s)
  tab = open_still()
  seek(tab)
  mend(tab)
  for label in ["Forget Station 1", "Undo"] { tab.click(label) }
  tune_to(tab, "Station 1")
  before = cards(tab)
  nudge(tab)
  tab.click(keep)
  expect cards(tab) != before
  undo(tab, 1)
  expect text_of(tab, "#report") == "Station 1 has its former view again." and cards(tab) == before
}

test "a forgotten station doesn't come back over one that has been moved to its view" {
  set_time_limit(120s)
  tab = open_kinds()
  species = dial_settings(tab)
  tune_to(tab, "Station 2")
  dial_in(tab, species)
  tab.click("Forget Kinds")
  tab.click(keep)
  undo(tab, 2)
  expect tab.is_visible("Kinds can't come back, since it's too like Station 2.")
  expect station_count(tab) == 1 and tab.count(css(".tuned")) == 1
}

test "two tabs touch up a station each, and one's Undo leaves the other's" {
  set_time_limit(120s)
  (first, second) = (open_kinds(), open_still())
  tune_to(second, "Station 2")
  first.click("Length (mm), by ratio")
  second.click("Gloss (%), by ratio")
  first.click(keep)
  second.click(keep)
  expect text_of(first, ".column:has(small)") == "Gloss (%) by ratio | Length (mm) by ratio"
  first.click("Undo")
  expect text_of(second, ".column:has(small)") == "Gloss (%) by ratio"
    and cards(first) == cards(second)
}

test "the button and its messages fit a phone, even with a long name, and the help mentions it" {
  set_time_limit(120s)
  tab = open_kinds()
  tab.resize(320, 700)
  name_station(tab, "Kinds", "W".repeat(40))
  nudge(tab)
  (button, card) = (tab.bounding_box(keep), tab.bounding_box(css("article:has(.keep)")))
  expect card.x < button.x and button.x + button.width < card.x + card.width <= 320.0
  expect not tab.overflows_horizontally(keep) and not tab.overflows_horizontally(css("html"))
  tab.click(keep)
  message = tab.bounding_box(css("[data-kind]"))
  expect message.x >= 0.0 and message.x + message.width <= 320.0
  for part in ["html", "#report", "[data-kind]"] {
    expect not tab.overflows_horizontally(css(part))
  }

  tab.click("How it works")
  expect tab.has_text(css("dialog"), "press “Keep this view” on its card.")
}

test "stations from before there were touch-ups open, and can be touched up" {
  set_time_limit(120s)
  tab = open_kinds()
  before = cards(tab)
  old_form = (tab.stored(:local, "stations") else "")
    .replace(`,"touch_up":0`, "")
    .replace(`,"touch_ups":0`, "")
  expect old_form.contains("Kinds") and not old_form.contains("touch_up")
  tab.store(:local, "stations", old_form)
  tab.reload()
  expect cards(tab) == before
  tune_to(tab, "Kinds")
  nudge(tab)
  tab.click(keep)
  expect tab.count(css(".tuned")) == 1 and cards(tab) != before
}
