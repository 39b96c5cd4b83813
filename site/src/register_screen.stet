// Every request that this person may see, in a table.
import locale
import extra/data_table { DataTable, FilterOption, Query }
import ../../share/grams
import ../../share/terms { Stage, max_register_sorts }
import ../../src/register
import ../../src/requests { Summary }
import ./layout { Shell }
import ./parts { StageBadge, short_name }

fn columns(researchers: [Text]) -> List<data_table.Column> {
  stages = Stage.all.map(stage => FilterOption { value: stage.name, label: stage.label })
  names = researchers.map(name => FilterOption { value: name, label: name })
  [
    data_table.column("title", "Request", cell_class: "wrap"),
    data_table.column("researcher", "Researcher", options: names),
    data_table.column("species.scientific", "Material"),
    data_table.column("amount", "Asked for"),
    data_table.column("asked_at", "Date"),
    data_table.column("stage", "Stage", options: stages, cell_class: "card-top"),
  ]
}

view RegisterScreen(
  edit search: Text = "",
  edit filter: Text = "",
  edit sort: Text = "",
  edit page: Int = 1,
  edit page_size: Int = 25,
) at "/requests" in Shell {
  live found = await Server.register.list(Query {
    search: @search,
    filter: @filter,
    sort: @sort,
    page: @page,
    page_size: @page_size,
  })

  live query = Query {
    search: @search,
    filter: @filter,
    sort: @sort,
    page: @page,
    page_size: @page_size,
  }

  live table = data_table.table(
    @found.page.rows,
    request => request.id,
    columns(@found.researchers),
    @query,
    default_sort: "-asked_at",
    server_total: @found.page.total,
    is_loading: @found.page.query != @query,
    server_sorts: max_register_sorts,
    on.query: (@search, @filter, @sort, @page, @page_size) = value.parts(),
  )

  <title>"Requests"</title>
  <header><h1>"Requests"</h1></header>
  <DataTable table={@table} label="Requests" empty="Nobody has asked for a sample yet.">
    view cell(request, field) { <Cell request={request} field={field}/> }
  </DataTable>
}

view Cell(request: Summary, field: Str) {
  match field {
    "title" => <span>
      <a class="row-link" href="/requests/{request.id}">{request.title}</a>
      " "
      <small class="muted">
        <span class="reference">{request.reference}</span>
        if request.study is some(study) { " of {study.reference}" }
      </small>
    </span>
    "researcher" => "{request.researcher}"
    "amount" => "{grams.text(request.amount)}"
    "asked_at" => "{locale.local_date(request.asked_at).map(day => locale.date(day)) else ""}"
    "stage" => <StageBadge stage={request.stage}/>
    else => "{short_name(request.species)} {request.part.name}"
  }
}
