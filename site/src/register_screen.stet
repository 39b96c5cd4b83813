// Every request that this person may see, in a table.
import locale
import extra/data_table { DataTable, FilterOption }
import ../../share/grams
import ../../share/terms { Stage }
import ../../src/desk
import ../../src/requests { Summary }
import ./layout { Shell }
import ./parts { StageBadge, short_name }

fn columns() -> List<data_table.Column> {
  stages = Stage.all.map(stage => FilterOption { value: stage.name, label: stage.label })
  [
    data_table.column("title", "Request", cell_class: "wrap", also_shows: ["reference"]),
    data_table.column("researcher", "Researcher", filter: true),
    data_table.column("species.scientific", "Material", also_shows: ["species.common", "part"]),
    data_table.column("amount", "Asked for"),
    data_table.column("asked_at", "Date"),
    data_table.column("stage", "Stage", options: stages, cell_class: "card-top"),
  ]
}

view RegisterScreen() at "/requests" in Shell {
  live requests = await Server.desk.all()
  live table =
    data_table.table(@requests, request => request.id, columns(), default_sort: "-asked_at")

  <title>"Requests"</title>
  <header><h1>"Requests"</h1></header>
  <DataTable table={@table} label="Requests" empty="Nobody has asked for a sample yet.">
    view cell(request, field) { <Cell request={request} field={field}/> }
  </DataTable>
}

view Cell(request: Summary, field: Str) {
  match field {
    "title" => <span>
      <a class="row-link" href="/requests/{request.id}">{request.title}</a>
      " " <small class="muted reference">{request.reference}</small>
    </span>
    "researcher" => "{request.researcher}"
    "amount" => "{grams.text(request.amount)}"
    "asked_at" => "{locale.local_date(request.asked_at).map(day => locale.date(day)) else ""}"
    "stage" => <StageBadge stage={request.stage}/>
    else => "{short_name(request.species)} {request.part.name}"
  }
}
