// The dialog in which a table is pasted or mended. It shows how the text will be read as it
// changes.
import browser
import icons { Icon }
import uploads
import widgets/dialog
import ./dataset { Column, Dataset }
import ./library
import ./sheet
import ./skipped { SkippedRows }
import ./source { Source }

const example = "Kind, Length, Width, Weight\nWhelk, 41.5, 26.0, 11.2\nCockle, 30.2, 28.4, 8.7\n…"

// It's none while the dialog is closed.
var opened_with: Source? = none

pub live is_open = @opened_with is not none

pub fn begin_with(text: Str) { @opened_with = Source { text } }

pub fn edit_open_table() {
  @opened_with = if library.sample is none {
    library.source
  } else {
    Source { ..library.source, title: "" }
  }
}

pub view Editor() {
  if @opened_with is some(first) {
    <dialog.AlertDialog class="editor" aria-label="Your table" on.close={@opened_with = none}>
      <Form first={first}/>
    </dialog.AlertDialog>
  }
}

view Form(first: Source) {
  var title = first.title
  var draft = Source { ..first, title: "" }
  var file_problem = ""
  live preview = dataset.read(@draft)
  live has_header = @draft.has_header
    else (@draft.text.is_blank() or @draft.header_among(sheet.rows_of(@draft.text)) is not none)

  action open_files(files: List<File>) {
    restart if running

    file = files.first() else return
    text = await text_in(file) else {
      @file_problem =
        "{Files.name(file)} isn't a text file. Copy its cells and paste them, or save it as CSV."
      return
    }

    @file_problem = ""
    @title = Files.name(file).cut_last('.').0
    @draft = Source { text }
  }

  fn finish() {
    library.open_own(Source {
      ..@draft,
      title: if @title.is_blank() { "Your table" } else { @title.trim() },
    })

    @opened_with = none
  }

  <form on.submit={finish()}>
    <header>
      <h2>"Your table"</h2>
      <p class="muted">
        "Paste cells from a spreadsheet, with a row for each thing and a column for each measurement. It stays in this browser."
      </p>
    </header>
    <uploads.DropZone on.files={open_files(value)}>
      <textarea
        aria-label="Rows and columns"
        autofocus
        wrap="off"
        spellcheck="false"
        placeholder={example}
        value={@draft.text}
        on.input={
          @draft.text = value
          @file_problem = ""
        }
      ></textarea>
    </uploads.DropZone>
    <div class="row">
      <input aria-label="Title" placeholder="Title" maxlength="40" value={edit @title}/>
      <uploads.FileButton
        accept=".csv,.tsv,.txt,text/*"
        multiple={false}
        on.files={open_files(value)}
      >
        <Icon name={icons.file_up}/>"Open a file"
      </uploads.FileButton>
      <label>
        <input type="checkbox" checked={@has_header} on.change={@draft.has_header = checked}/>
        "The first row names the columns"
      </label>
    </div>
    if not @file_problem.is_empty() { <p class="alert danger" role="alert">{@file_problem}</p> }
    if not @draft.text.is_blank() {
      <fieldset>
        <legend>"Columns to measure"</legend>
        for column in @preview.columns {
          <ColumnChoice
            column={column}
            table={@preview}
            on.choose={@draft.measured[column.position] = value}
          />
        }
      </fieldset>
      if not @preview.skipped.is_empty() { <SkippedRows table={@preview}/> }
    }
    <footer>
      <p id="preview" role="status">
        if not @draft.text.is_blank() { {verdict_on(@preview)} }
      </p>
      <button type="button" on.click={@opened_with = none}>"Cancel"</button>
      <button class="primary" disabled={not @preview.can_be_tuned()}>"Tune in"</button>
    </footer>
  </form>
}

view ColumnChoice(column: Column, table: Dataset, on.choose: Bool) {
  live is_measured = column.role is :measured(_)
  live is_flat = @is_measured and table.kept.size > 1 and not table.dials.has(column)

  <label>
    <input
      type="checkbox"
      checked={@is_measured}
      disabled={column.role is :words}
      on.change={on.choose(checked)}
    />
    <span>
      {column.name}
      if column.role is :words { <small>" (words)"</small> }
      if @is_flat { <small>" (never varies)"</small> }
    </span>
  </label>
}

fn verdict_on(table: Dataset) -> Text {
  measured = table.columns.count(column => column.role is :measured(_))
  needed = dataset.fewest_dials
  if measured < needed {
    return "It takes {needed} columns of numbers to turn a table, and this has {measured}."
  }

  if table.kept.size < 2 {
    return "It takes 2 complete rows, and this has {table.kept.size}."
  }

  if not table.can_be_tuned() {
    return "It takes {needed} columns that vary, and this has {table.dials.size}."
  }

  replaced = library.own?.title
  "{skipped.summary(table)}." + (replaced.map(title => " This replaces “{title}”.") else "")
}

// Spreadsheets on Windows often save CSV in their own encoding. Text never has a zero byte.
fn text_in(file: File) -> Text? {
  bytes = try await Files.read_bytes(file)
  if bytes.has(0) { return none }
  if bytes.utf8() is some(text) { text } else { TextDecoder("windows-1252").decode(bytes) }
}
