import random
import test_tabs { BrowserTab, css, wait }
import ./helpers {
  five_shells, lines_of, mended_seashells, seashells, shells_of_all_ages, with_weights,
}
import ./page_helpers {
  card_parts, cards, edit_to, mend, name_station, nudge, open_shells_of_all_ages, open_still,
  paste_table, scramble, seek, shown_names, station_count, switched_on, text_of, tune_to, undo,
}

with test_tabs

test "a forgotten station can be brought back" {
  set_time_limit(120s)
  tab = open_still()
  seek(tab)
  tab.click("Forget Station 1")
  expect station_count(tab) == 1 and not tab.is_visible("Tune to Station 1")
  tab.click("Undo")
  expect station_count(tab) == 2 and tab.is_visible("Tune to Station 1")
}

test "Undo doesn't double a station that Seek has found again" {
  set_time_limit(120s)
  tab = open_still()
  seek(tab)
  scramble(tab)
  tab.click("Forget Station 1")
  tab.hover("Undo")
  tab.click("Seek")
  wait(6s)
  tab.click("Undo")
  expect station_count(tab) == 2
  expect tab.is_visible("Seek has already found that station again.")
}

test "Undo gives a station back to its own table, though another has been opened" {
  set_time_limit(120s)
  tab = open_still()
  seek(tab)
  tab.click("Forget Station 1")
  tab.click("Cheeses")
  tab.click("Undo")
  expect station_count(tab) == 0
  tab.click("Seashells")
  expect station_count(tab) == 2 and tab.is_visible("Tune to Station 1")
}

test "Undo brings a station back with its own switches, whatever they are now" {
  set_time_limit(120s)
  tab = open_shells_of_all_ages()
  before = cards(tab)
  tab.click("Forget Station 2")
  tab.click("Turn all off")
  tab.click("Undo")
  expect cards(tab) == before and switched_on(tab) == ""
}

test "Undo doesn't double a station that Seek has found again with other switches" {
  set_time_limit(120s)
  tab = open_still()
  seek(tab)
  tab.click("Turn all on")
  scramble(tab)
  tab.click("Forget Station 1")
  tab.hover("Undo")
  tab.click("Seek")
  wait(6s)
  tab.click("Undo")
  expect station_count(tab) == 2 and tab.is_visible("Seek has already found that station again.")
}

// An offset leaves the name that a table's stations are stored under.
test "Undo keeps a station that an offset has barred meanwhile" {
  set_time_limit(120s)
  tab = open_shells_of_all_ages()
  before = cards(tab)
  offset = each(-5.0, 100.0)
  tab.click("Forget Station 2")
  edit_to(tab, with_weights((_, weight) => (weight + offset).to_fixed(2)))
  tab.click("Undo")
  expect station_count(tab) == 1 and text_of(tab, "#hidden, #barred").starts_with("1 station isn't")
  edit_to(tab, lines_of(shells_of_all_ages(1)))
  expect cards(tab) == before
}

test "Undo gives a station back to a sample, and to an edit of it that was made meanwhile" {
  set_time_limit(120s)
  tab = open_still()
  seek(tab)
  tab.click("Forget Station 1")
  mend(tab)
  expect shown_names(tab) == ["Station 2"]
  tab.click("Undo")
  expect shown_names(tab) == ["Station 1", "Station 2"]
  tab.click("Seashells")
  expect shown_names(tab) == ["Station 1", "Station 2"]
}

fn touch_up_as_kinds(tab: BrowserTab) {
  name_station(tab, "Station 1", "Kinds")
  tune_to(tab, "Kinds")
  nudge(tab)
  tab.click("Keep this view as Kinds")
}

test "a station that was forgotten on a sample is still on your edit of it, when that comes back" {
  set_time_limit(120s)
  tab = open_still()
  seek(tab)
  mend(tab)
  for label in ["Seashells", "Forget Station 1", "Your table"] { tab.click(label) }
  touch_up_as_kinds(tab)
  kept = cards(tab)
  paste_table(tab, five_shells)
  tab.click("Seashells")
  paste_table(tab, mended_seashells())
  expect shown_names(tab).sorted() == ["Kinds", "Station 2"]
  expect card_parts(tab).all(part => kept.contains(part))
  tab.click("Seashells")
  expect shown_names(tab) == ["Station 2"]
}

test "a sample and an edit of only its words each have their own stations" {
  set_time_limit(120s)
  tab = open_still()
  seek(tab)
  edit_to(tab, lines_of(seashells().replace("Whelk", "Buccinum")))
  touch_up_as_kinds(tab)
  kept = cards(tab)
  tab.click("Seashells")
  expect shown_names(tab) == ["Station 2", "Station 1"]
  for label in ["Forget Station 1", "Your table"] { tab.click(label) }
  expect shown_names(tab) == ["Station 2", "Kinds"] and cards(tab) == kept
}

type Difference = nothing | a_word | a_column_of_words | a_unit | a_number | a_row

fn shells_but_for(difference: Difference) -> Text {
  lines = lines_of(seashells())
  match difference {
    :nothing => seashells()
    :a_word => seashells().replace("Shell 1,", "One,")
    :a_column_of_words => seashells().replace("Gloss (%)", "Gloss (%),Notes")
    :a_unit => (lines[..1] + lines[1..].map(line => "{line}e-2")).join("\n")
    :a_number => mended_seashells()
    :a_row => lines[..lines.size - 1].join("\n")
  }
}

type Step = forget_on_sample | open_own | reload | replace_own | edit_own | edit_sample

// Each run takes every kind of step twice, in its own order.
test "whatever is forgotten on a sample, your table has all of its stations whenever it's open" {
  set_time_limit(120s)
  (tab, difference) = (open_still(), each(Difference.all))
  seek(tab)
  own = shells_but_for(difference)
  paste_table(tab, own)
  touch_up_as_kinds(tab)
  kept = card_parts(tab)
  var rng = random.new(Int(difference)), steps: List<Step> = Step.all[..] + Step.all
  rng.shuffle(edit steps)
  for step in [Step.forget_on_sample] + steps {
    match step {
      :forget_on_sample => {
        tab.click("Seashells")
        if shown_names(tab).last() is some(name) { tab.click("Forget {name}") }
      }
      :open_own => tab.click("Your table")
      :reload => tab.reload()
      :replace_own => {
        paste_table(tab, five_shells)
        tab.click("Seashells")
      }
      :edit_own => paste_table(tab, shells_but_for(Difference.all[rng.below(Difference.all.size)]))
      :edit_sample => {
        tab.click("Seashells")
        edit_to(tab, lines_of(seashells().replace("smudged", "41.0")))
      }
    }

    paste_table(tab, own)
    expect (step, shown_names(tab).sorted()) == (step, ["Kinds", "Station 2"])
    expect card_parts(tab) == kept
  }
}

test "your table keeps its stations through an edit, though it has a sample's text and title" {
  set_time_limit(120s)
  tab = open_still()
  seek(tab)
  tab.click("Edit")
  tab.type("Title", "Seashells")
  tab.click("Tune in")
  tab.click(css(".segmented > :first-child"))
  tab.click("Forget Station 1")
  mend(tab)
  expect shown_names(tab) == ["Station 2", "Station 1"]
}

test "a touch-up on your table can be undone, though the sample's copy is forgotten" {
  set_time_limit(120s)
  tab = open_still()
  seek(tab)
  mend(tab)
  for label in ["Seashells", "Forget Station 1", "Your table"] { tab.click(label) }
  touch_up_as_kinds(tab)
  undo(tab, 1)
  expect text_of(tab, "#report") == "Kinds has its former view again."
}

test "stations that a sample and your table shared in storage open on both, and are then apart" {
  set_time_limit(120s)
  tab = open_still()
  seek(tab)
  old_form = (tab.stored(:local, "stations") else "").replace(`,"are_parted":true`, "")
  expect old_form.contains("Station 1") and not old_form.contains("are_parted")
  paste_table(tab, shells_but_for(:a_word))
  tab.store(:local, "stations", old_form)
  tab.reload()
  expect shown_names(tab) == ["Station 2", "Station 1"]
  for label in ["Seashells", "Forget Station 1", "Your table"] { tab.click(label) }
  tab.reload()
  expect shown_names(tab) == ["Station 2", "Station 1"]
}

test "a station that came back to your table stays there when it's forgotten on the sample" {
  set_time_limit(120s)
  tab = open_still()
  seek(tab)
  paste_table(tab, mended_seashells())
  for label in ["Forget Station 1", "Seashells"] { tab.click(label) }
  paste_table(tab, mended_seashells())
  name_station(tab, "Station 1", "Kinds")
  paste_table(tab, five_shells)
  for label in ["Seashells", "Forget Station 1"] { tab.click(label) }
  paste_table(tab, mended_seashells())
  expect shown_names(tab).sorted() == ["Kinds", "Station 2"]
}

test "a station that's forgotten on a sample and found again there doesn't hide your own" {
  set_time_limit(120s)
  tab = open_still()
  seek(tab)
  paste_table(tab, mended_seashells())
  name_station(tab, "Station 1", "Kinds")
  paste_table(tab, five_shells)
  for label in ["Seashells", "Forget Station 1"] { tab.click(label) }
  scramble(tab)
  seek(tab)
  paste_table(tab, mended_seashells())
  expect shown_names(tab).sorted() == ["Kinds", "Station 2"]
  expect text_of(tab, "#hidden").starts_with("1 station isn't shown.")
}

// README.md gives this as a limit.
test "your stations hide the sample's like ones, until your table is pasted after another" {
  set_time_limit(120s)
  tab = open_still()
  mend(tab)
  scramble(tab)
  seek(tab)
  for number in 1..=2 { name_station(tab, "Station {number}", "Mine {number}") }
  tab.click("Seashells")
  scramble(tab)
  seek(tab)
  paste_table(tab, mended_seashells())
  expect shown_names(tab) == ["Mine 2", "Mine 1"]
  paste_table(tab, five_shells)
  tab.click("Seashells")
  paste_table(tab, mended_seashells())
  expect shown_names(tab) == ["Station 2", "Station 1"]
  expect text_of(tab, "#hidden").starts_with("2 stations aren't shown.")
  for number in 1..=2 { tab.click("Forget Station {number}") }
  expect shown_names(tab) == ["Mine 2", "Mine 1"] and text_of(tab, "#hidden") == ""
}
