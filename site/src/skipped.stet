// The list of rows that aren't dots.
import fields
import extra/data_table
import ./dataset { Dataset }

data Entry { line: Int, reason: Text, cells: Text }
Entry is fields.Fields

pub fn summary(table: Dataset) -> Text {
  "{table.kept.size.with_noun("dot", "dots")}, {table.skipped.size.with_noun("row", "rows")} skipped"
}

pub view SkippedRows(table: Dataset) {
  live entries = table.skipped.map(row => Entry {
    line: row.line,
    reason: table.reason_for_skipping(row),
    cells: row.cells.join(", "),
  })

  live columns = [
    data_table.column("line", "Line", width: 80),
    data_table.column("reason", "Why it was skipped"),
    data_table.column("cells", "What it says"),
  ]
  live rows = data_table.table(@entries, entry => "{entry.line}", @columns)

  <div class="skipped">
    <data_table.Table
      table={@rows}
      label="Skipped rows"
      empty="Every row is complete, so none was skipped."
    />
    if @rows.page_count > 1 or @rows.shown_query.page_size != data_table.Query {}.page_size {
      <data_table.Footer table={@rows}/>
    }
  </div>
}
