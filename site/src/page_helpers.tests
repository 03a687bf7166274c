// Steps and questions that the page tests share.
import test_tabs { BrowserTab, becomes_true, css, open_tab, wait }
import ./helpers { lines_of, mended_seashells, shells_of_all_ages }

// Opens the page and stops its drift, so that a test knows what it starts from.
pub fn open_still(browser: Str = "laptop") -> BrowserTab {
  tab = open_tab("/", browser: browser)
  tab.set_frame_rate(10)
  tab.click("Drift")
  tab
}

// Waits for any turn to end.
pub fn settle() { wait(4s) }

pub fn scramble(tab: BrowserTab) {
  tab.click("Scramble")
  settle()
}

// Sets the dials so that just one column is across, and one is up.
pub fn plot(tab: BrowserTab, across: Str, up: Str) {
  tab.type("{across}, across", "90")
  tab.type("{up}, up", "90")
  settle()
}

pub fn text_of(tab: BrowserTab, selector: Str) -> Text { tab.texts(css(selector)).join(" | ") }

pub fn strength(tab: BrowserTab) -> Int {
  text_of(tab, "#strength").to_int() else panic("the meter shows a number")
}

pub fn seek(tab: BrowserTab) {
  tab.click("Seek")
  expect becomes_true(60s, () => tab.is_visible("Seek"))
  settle()
}

pub fn station_count(tab: BrowserTab) -> Int { tab.count(css("article")) }

// What the stations' cards say, in the order of the list.
pub fn cards(tab: BrowserTab) -> Text { text_of(tab, ".about, .recipe") }

// The same, for where the order doesn't matter.
pub fn card_parts(tab: BrowserTab) -> List<Text> { tab.texts(css(".about, .recipe")).sorted() }

// Each station's score and its starting view's, newest first.
pub fn scores(tab: BrowserTab) -> List<(Int, Int)> {
  tab.texts(css(".score")).map(line => {
    numbers = line.replace(",", "").words().list().filter_map(word => word.to_int())
    (numbers[0], numbers[1])
  })
}

pub fn paste_table(tab: BrowserTab, text: Str) {
  tab.click("Paste a table")
  tab.paste("Rows and columns", text)
  tab.click("Tune in")
}

pub fn dial_settings(tab: BrowserTab) -> List<Text> {
  List.filled_by(tab.count(css("input[type=range]")), i => {
    tab.value(css("ol li:nth-child({i / 2 + 1}) > input:nth-of-type({i % 2 + 1})"))
  })
}

// Pastes over all of the editor's text.
pub fn replace_text(tab: BrowserTab, text: Str) {
  tab.press_in("Rows and columns", "ctrl+a")
  tab.paste("Rows and columns", text)
}

// The names of the columns whose switches are on.
pub fn switched_on(tab: BrowserTab) -> Text {
  tab.texts(css("ol .name")).filter(name => tab.is_checked("{name}, by ratio")).join(" ")
}

pub fn tune_to(tab: BrowserTab, name: Str) {
  tab.click("Tune to {name}")
  settle()
}

// The shells of `shells_of_all_ages`, with Station 1 from before the switches were turned on, and
// Station 2 from after.
pub fn open_shells_of_all_ages() -> BrowserTab {
  tab = open_still()
  paste_table(tab, shells_of_all_ages(1))
  seek(tab)
  tab.click("Turn all on")
  scramble(tab)
  seek(tab)
  expect station_count(tab) == 2
  tab
}

pub fn edit_to(tab: BrowserTab, lines: [Text]) {
  tab.click("Edit")
  replace_text(tab, lines.join("\n"))
  tab.click("Tune in")
}

// Edits the table that's showing into the mended Seashells.
pub fn mend(tab: BrowserTab) { edit_to(tab, lines_of(mended_seashells())) }

// Presses Undo in one of several messages. The newest is 1.
pub fn undo(tab: BrowserTab, message: Int) {
  tab.click(css("[data-kind]:nth-child({message}) button", text: "Undo"))
}

// How opaque the screen is, on a grid of places.
pub fn picture_on(tab: BrowserTab, side: Int) -> List<Int> {
  screen = css("#scope")
  width = tab.bounding_box(screen).width
  List.filled_by(side * side, at => {
    (x, y) = (0.3 + 0.4 * F64(at % side) / F64(side), 0.3 + 0.4 * F64(at / side) / F64(side))
    Int(tab.color_at(screen, width * x, width * y).a)
  })
}

// How opaque a thumbnail is, on a grid of places.
pub fn thumbnail(tab: BrowserTab, card: Int) -> List<Int> {
  canvas = css("article:nth-of-type({card}) canvas")
  List.filled_by(121, at => {
    Int(tab.color_at(canvas, 15.0 + 5.0 * F64(at % 11), 15.0 + 5.0 * F64(at / 11)).a)
  })
}

pub fn name_station(tab: BrowserTab, old_name: Str, name: Str) {
  tab.type("Name of {old_name}", name)
  tab.press("enter")
}

pub fn shown_names(tab: BrowserTab) -> List<Text> {
  List.filled_by(station_count(tab), at => tab.value(css("article:nth-of-type({at + 1}) input")))
}

pub fn nudge(tab: BrowserTab) {
  dial = "Length (mm), across"
  tab.type(dial, "{(tab.value(dial).to_int() else panic("a dial has a number")) + 5}")
  settle()
}
