// The buttons that choose a table, and the line that says what became of its rows.
import icons { Icon }
import widgets/dialog
import ./editor
import ./help { Help }
import ./library
import ./samples { Sample }
import ./skipped { SkippedRows }
import ./tables
import ./tuner

pub view Picker() {
  <div class="row">
    <div class="segmented" role="group" aria-label="Tables">
      for sample in Sample.all {
        <button aria-pressed={tables.sample == sample} on.click={library.open_sample(sample)}>
          {sample.title}
        </button>
      }
      if tables.own is some(own) {
        <button
          class="own"
          aria-pressed={tables.source == own}
          on.click={if not library.open_own(own) { editor.mend(own) }}
        >
          {own.title}
        </button>
      }
    </div>
    <button on.click={editor.begin_with("")}>
      <Icon name={icons.clipboard_paste}/>"Paste a table"
    </button>
    <Help/>
  </div>
}

pub view RowCount() {
  var is_listing = false

  <div class="count">
    <h2>
      {tables.source.title} if tables.sample is not none { <small>" made-up sample"</small> }
    </h2>
    <button class="link" aria-haspopup="dialog" on.click={@is_listing = true}>
      {skipped.summary(tuner.table)}
    </button>
    <button class="ghost small" on.click={editor.edit_open_table()}>
      <Icon name={icons.pencil}/>"Edit"
    </button>
  </div>
  if @is_listing {
    <dialog.Dialog class="editor" aria-label="Skipped rows" on.close={@is_listing = false}>
      <h2>"Skipped rows"</h2>
      <p class="muted">"A row is a dot only if it has a number in every column that's measured."</p>
      <SkippedRows table={tuner.table}/>
      <footer>
        <button
          on.click={
            @is_listing = false
            editor.edit_open_table()
          }
        >
          "Edit the table"
        </button>
        <button class="primary" autofocus on.click={@is_listing = false}>"Close"</button>
      </footer>
    </dialog.Dialog>
  }
}
