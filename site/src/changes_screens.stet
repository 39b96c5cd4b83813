// The notable catalog changes, and the history of the specimen that one of them is about.
import locale
import extra/data_table { Query }
import ../../src/notable { ChangeLine }
import ./layout { Shell }
import ./parts { SpeciesName }
import ./specimen_screen { History }

// The newest always comes first, so nothing can be sorted.
fn columns() -> List<data_table.Column> {
  [
    data_table.column("number", "Specimen", sortable: false),
    data_table.column(
      "species.scientific",
      "Species and part",
      sortable: false,
      cell_class: "wrap",
    ),
    data_table.column("text", "Change", sortable: false, cell_class: "wrap"),
    data_table.column("author", "Who", sortable: false),
    data_table.column("at", "When", sortable: false),
  ]
}

view ChangesScreen(edit page: Int = 1, edit page_size: Int = 25) at "/changes" in Shell {
  live found = await Server.notable.list(Query { page: @page, page_size: @page_size })
  live query = Query { page: @page, page_size: @page_size }
  live table = data_table.table(
    @found.rows,
    line => line.id,
    columns(),
    @query,
    server_total: @found.total,
    is_loading: @found.query != @query,
    on.query: (@page, @page_size) = (value.page, value.page_size),
  )

  <title>"Notable catalog changes"</title>
  <header>
    <hgroup>
      <h1>"Notable catalog changes"</h1>
      <p>
        "Each edit or removal that left no spare intact example, lowered a reserve or raised a weight."
      </p>
    </hgroup>
  </header>
  <data_table.Table
    table={@table}
    label="Notable catalog changes"
    empty="There have been no notable changes."
  >
    view cell(line, field) { <Cell line={line} field={field}/> }
  </data_table.Table>
  <data_table.Footer table={@table}/>
}

view Cell(line: ChangeLine, field: Str) {
  match field {
    "number" => <a class="row-link" href="/changes/{line.id}">{line.number}</a>
    "text" => <WhatChanged line={line}/>
    "author" => "{line.author}"
    "at" => "{locale.date_time(line.at)}"
    else => <span>"{line.part.label} · " <SpeciesName names={line.species}/></span>
  }
}

view WhatChanged(line: ChangeLine) {
  <span>
    {line.text}
    if line.leaves_no_spare { " " <span class="badge danger">"Left no spare"</span> }
  </span>
}

view ChangeScreen(id: Text) at "/changes/{id}" in Shell {
  live change = await Server.notable.one(id)
  live line = @change.line

  <title>"A change to {@line.number}"</title>
  <header>
    <hgroup>
      <h1>"A change to {@line.number}"</h1>
      <p>"{@line.part.label} · " <SpeciesName names={@line.species}/></p>
    </hgroup>
    <div class="row">
      <a class="button ghost" href="/changes">"All notable changes"</a>
      if @change.specimen_id is some(specimen_id) {
        <a class="button" href="/specimens/{specimen_id}">"See the specimen"</a>
      }
    </div>
  </header>
  <div class="card stack change">
    <p><WhatChanged line={@line}/></p>
    <small class="muted">"{@line.author} · {locale.date_time(@line.at)}"</small>
  </div>
  <History log={@change.log}/>
}
