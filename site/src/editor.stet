// The dialog in which a table is pasted or mended. It shows how the text will be read as it
// changes.
import browser
import icons { Icon }
import router
import uploads
import widgets/dialog
import ./choices
import ./dataset { Dataset }
import ./library
import ./outline { ShortHeader }
import ./skipped { SkippedRows }
import ./source { Source }
import ./tables

const example = "Kind, Length, Width, Weight\nWhelk, 41.5, 26.0, 11.2\nCockle, 30.2, 28.4, 8.7\n…"

// In bytes. This is about a thousand rows.
const long_text = 50_000

// It's none while the dialog is closed.
var opened_with: Source? = none

pub live is_open = @opened_with is not none

pub fn begin_with(text: Str) { @opened_with = Source { text } }

pub fn mend(given: Source) { @opened_with = given }

pub fn edit_open_table() {
  @opened_with = if tables.sample is none {
    tables.source
  } else {
    Source { ..tables.source, title: "" }
  }
}

pub view Editor() {
  var has_changes = false

  // Escape is easily pressed by mistake, unlike Cancel.
  action escape() {
    skip if running

    if @has_changes
        and not await dialog.confirm(
          "Discard your changes?",
          accept: "Discard",
          decline: "Keep editing",
          is_destructive: true,
        ) {
      return
    }

    @opened_with = none
  }

  if @opened_with is some(first) {
    <dialog.AlertDialog class="editor" aria-label="Your table" on.close={escape()}>
      <Form first={first} has_changes={edit @has_changes}/>
    </dialog.AlertDialog>
  }
}

view Form(first: Source, edit has_changes: Bool) {
  var title = first.title
  var text = first.text

  // The choices, with the text that they were made for. Each later text is compared with that one,
  // so that no choice is lost halfway through the typing.
  var chosen = Source { ..first, title: "" }

  // Reading a long table takes a moment, so its preview waits for a pause in the typing.
  var previewed = @chosen
  live preview = dataset.read(@previewed)

  task follow_draft {
    restart on @text, @chosen

    if @text.size > long_text { await sleep(400ms) }
    @previewed = choices.carried(@chosen, @text)
  }

  task guard_changes {
    restart on @text, @chosen, @title

    @has_changes = Source { ..@chosen, text: @text, title: @title } != first
    if @has_changes {
      await router.ask_before_leaving("Leave without tuning in your table?")
    }
  }

  fn finish() {
    @previewed = choices.carried(@chosen, @text)
    if not @preview.can_be_tuned() { return }
    name = if @title.is_blank() { "Your table" } else { @title.trim() }
    library.tune_in(Source { ..@previewed, title: name }, @preview)
    @opened_with = none
  }

  <form on.submit={finish()}>
    <header>
      <h2>"Your table"</h2>
      <p class="muted">
        "Paste cells from a spreadsheet, with a row for each thing and a column for each "
        "measurement. It stays in this browser."
      </p>
    </header>
    <Entry text={edit @text} title={edit @title} on.open={@chosen = Source { text: @text }}/>
    if not @previewed.text.is_blank() {
      <Choices
        given={if @chosen.text == @previewed.text { @chosen } else { @previewed }}
        table={@preview}
        on.choose={@chosen = value}
      />
      if @preview.short_header is some(short) {
        <p id="short-header" class="alert" role="status">{words_for_short_header(short)}</p>
      }
      if words_for_joined(@preview.joined_lines()) is some(words) {
        <p id="joined" class="alert" role="status" tabindex="0">{words}</p>
      }
      if not @preview.skipped.is_empty() { <SkippedRows table={@preview}/> }
    }
    <footer>
      <p id="preview" role="status">
        if not @previewed.text.is_blank() { {verdict_on(@preview)} }
      </p>
      <button type="button" on.click={@opened_with = none}>"Cancel"</button>
      <button class="primary" disabled={not @preview.can_be_tuned()}>"Tune in"</button>
    </footer>
  </form>
}

// The text can be typed or pasted, or come from a file that's chosen or dropped.
view Entry(edit text: Text, edit title: Text, on.open) {
  var file_problem = ""

  // The text and title that can be had again, from the open table or from the last file.
  var kept = (tables.source.text, @title)

  action open_files(files: List<File>) {
    restart if running

    file = files.first() else return
    opened = await text_in(file) else {
      @file_problem =
        "{Files.name(file)} isn't a text file. Copy its cells and paste them, or save it as CSV."
      return
    }

    @file_problem = ""
    name = Text(Files.name(file).cut_last('.').0)
    if (is_lost(@text, @kept.0, opened) or is_lost(@title, @kept.1, name))
        and not await dialog.confirm(
          "Replace what you've typed with {Files.name(file)}?",
          accept: "Replace",
          decline: "Keep editing",
          is_destructive: true,
        ) {
      return
    }

    @kept = (opened, name)
    (@text, @title) = @kept
    await on.open()
  }

  <uploads.DropZone on.files={open_files(value)}>
    <textarea
      aria-label="Rows and columns"
      autofocus
      wrap="off"
      spellcheck="false"
      placeholder={example}
      value={edit @text}
      on.input={@file_problem = ""}
    ></textarea>
  </uploads.DropZone>
  <div class="row">
    <input aria-label="Title" placeholder="Title" maxlength="40" value={edit @title}/>
    <uploads.FileButton
      accept=".csv,.tsv,.txt,text/*"
      multiple={false}
      on.files={open_files(value)}
    >
      <Icon name={icons.file_up}/>"Open a file"
    </uploads.FileButton>
  </div>
  if not @file_problem.is_empty() { <p class="alert danger" role="alert">{@file_problem}</p> }
}

fn is_lost(typed: Str, kept: Str, replacement: Str) -> Bool {
  not typed.is_blank() and typed != kept and typed != replacement
}

view Choices(given: Source, table: Dataset, on.choose: Source) {
  fn measure(position: Int, is_measured: Bool) {
    var next = given
    next.measured[position] = is_measured
    on.choose(next)
  }

  <label>
    <input
      type="checkbox"
      checked={given.has_header else (table.header is not none)}
      on.change={on.choose(Source { ..given, has_header: checked })}
    />
    "The first row names the columns"
  </label>
  <fieldset>
    <legend>"Columns to measure"</legend>
    for column in table.columns {
      is_measured = column.role is :measured(_)
      <label>
        <input
          type="checkbox"
          checked={
            column.role is not :words and (given.measured.get(column.position) else is_measured)
          }
          disabled={column.role is :words}
          on.change={measure(column.position, checked)}
        />
        <span>
          {column.name}
          if column.role is :words { <small>" (words)"</small> }
          if is_measured and table.kept.size > 1 and not table.dials.has(column) {
            <small>" (never varies)"</small>
          }
        </span>
      </label>
    }
  </fieldset>
}

fn words_for_short_header(short: ShortHeader) -> Text {
  "Line {short.row.line} has {short.names} names for {short.columns} columns. Give each column a name, and they'll be used."
}

fn words_for_joined(spans: [(Int, Int)]) -> Text? {
  ranges = spans.map(((first, last)) => "{first} to {last}")
  last = try ranges.last()
  if ranges.size == 1 { return "Lines {last} were read as one row." }
  "Lines {ranges[..ranges.size - 1].join(", ")} and {last} were each read as one row."
}

fn verdict_on(table: Dataset) -> Text {
  measured = table.columns.count(column => column.role is :measured(_))
  needed = dataset.fewest_dials
  if measured < needed {
    return "It takes {needed} columns of numbers to turn a table, and this has {measured}."
  }

  if table.kept.size < 2 {
    return "It takes 2 complete rows, and this has {table.kept.size}."
  }

  if not table.can_be_tuned() {
    return "It takes {needed} columns that vary, and this has {table.dials.size}."
  }

  replaced = tables.own?.title
  "{skipped.summary(table)}." + (replaced.map(title => " This replaces “{title}”.") else "")
}

// Spreadsheets save "Unicode text" as UTF-16 with a byte-order mark, and on Windows they often save
// CSV in their own encoding. Text never has a zero character.
fn text_in(file: File) -> Text? {
  bytes = try await Files.read_bytes(file)
  text = match bytes {
    [0xff, 0xfe, ..] => TextDecoder("utf-16le").decode(bytes)
    [0xfe, 0xff, ..] => TextDecoder("utf-16be").decode(bytes)
    else => bytes.utf8() else TextDecoder("windows-1252").decode(bytes)
  }

  if text.has(0) { none } else { text }
}
