// Every specimen, in a table whose search, filters and order are kept in the address.
import icons { Icon }
import extra/data_table { DataTable, FilterOption, Query }
import ../../share/grams
import ../../share/terms { Part, Preciousness }
import ../../src/account
import ../../src/cards { Card }
import ../../src/collection
import ../../src/sample_collection
import ./import_dialog { ImportDialog }
import ./layout { Shell }
import ./parts { Gauge, PreciousnessBadge, SpeciesName }
import ./specimen_form { NewSpecimenDialog }

fn columns() -> List<data_table.Column> {
  part_options = Part.all.map(part => FilterOption { value: part.name, label: part.label })
  conditions = Preciousness.all.map(it => FilterOption { value: it.name, label: it.label })
  [
    data_table.column("number", "Number"),
    data_table.column("species", "Species"),
    data_table.column("part", "Part", options: part_options),
    data_table.column("standing", "Condition", options: conditions, cell_class: "card-top"),
    data_table.column("weight", "Weight"),
    data_table.column("reserve", "Reserve"),
    data_table.column("spare", "To spare"),
  ]
}

view CollectionScreen(
  edit search: Text = "",
  edit filter: Text = "",
  edit sort: Text = "",
  edit page: Int = 1,
  edit page_size: Int = 25,
) at "/specimens" in Shell {
  live me = await Server.account.me()
  live found = await Server.collection.list(Query {
    search: @search,
    filter: @filter,
    sort: @sort,
    page: @page,
    page_size: @page_size,
  })

  live query = Query {
    search: @search,
    filter: @filter,
    sort: @sort,
    page: @page,
    page_size: @page_size,
  }

  live table = data_table.table(
    @found.rows,
    card => card.id,
    columns(),
    @query,
    default_sort: "species",
    server_total: @found.total,
    is_loading: @found.query != @query,
    on.query: (@search, @filter, @sort, @page, @page_size) = value.parts(),
  )
  live may_edit = @me.duties.has(:curate)

  <title>"Collection"</title>
  <header>
    <hgroup>
      <h1>"Collection"</h1>
      <p>"What's to spare is the weight, less the reserve and the samples that are approved."</p>
    </hgroup>
    if @may_edit { <AddButtons/> }
  </header>
  if @found.total == 0 and not @found.query.is_filtered() {
    <div class="empty">
      <Icon name={icons.bone}/>
      <p>"No specimens are listed yet."</p>
      if @may_edit {
        <button on.click={await Server.sample_collection.load()}>"Load a sample collection"</button>
      }
    </div>
  } else {
    <DataTable table={@table} label="Specimens">
      view cell(card, field) { <Cell card={card} field={field}/> }
    </DataTable>
    <p class="legend">
      <span><span class="key reserve"></span>"Reserve"</span>
      <span><span class="key available"></span>"Left above the reserve"</span>
      <span><span class="key promised"></span>"Already approved"</span>
    </p>
  }
}

view AddButtons() {
  var is_adding = false
  var is_importing = false

  <div class="row">
    <button on.click={@is_importing = true}>"Import"</button>
    <button class="primary" on.click={@is_adding = true}>"Add a specimen"</button>
  </div>
  if @is_adding { <NewSpecimenDialog on.close={@is_adding = false}/> }
  if @is_importing { <ImportDialog on.close={@is_importing = false}/> }
}

view Cell(card: Card, field: Str) {
  match field {
    "number" => <a class="row-link" href="/specimens/{card.id}">{card.number}</a>
    "part" => "{card.part.label}"
    "standing" => <PreciousnessBadge preciousness={card.preciousness}/>
    "weight" => "{grams.text(card.weight)}"
    "reserve" => "{grams.text(card.reserve)}"
    "spare" => <span class="with-gauge">
      {grams.text(card.available)} <Gauge card={card} with_reserve={true}/>
    </span>
    else => <SpeciesName names={card.species}/>
  }
}
