// The species that the museum holds.

import icons { Icon }
import extra/data_table { DataTable }
import ../../src/account
import ../../src/species { ListedSpecies }
import ./layout { Shell }
import ./parts { SpeciesName }
import ./species_form { NewSpeciesDialog, RenameDialog }

view SpeciesScreen() at "/species" in Shell {
  live me = await Server.account.me()
  live all_species = await Server.species.list()
  live may_edit = @me.duties.has(:curate)
  live columns = [
    data_table.column("shown_name", "Species"),
    data_table.column("parts", "Parts held", cell_class: "wrap", has_data: false),
    data_table.actions_column("Actions"),
  ]
  live table =
    data_table.table(@all_species, listed => listed.id, @columns, default_sort: "shown_name")
  var is_adding = false
  var renaming_id = ""

  <title>"Species"</title>
  <header>
    <hgroup>
      <h1>"Species"</h1>
      <p>"A part is in red if just one intact example is left, once approved samples are cut."</p>
    </hgroup>
    if @may_edit {
      <button class="primary" on.click={@is_adding = true}>"Add a species"</button>
    }
  </header>
  <DataTable table={@table} label="Species" empty="No species are listed yet.">
    view cell(listed, field) {
      match field {
        "actions" => if @may_edit {
          <button
            class="ghost icon small"
            aria-label="Rename {listed.names.scientific}"
            on.click={@renaming_id = listed.id}
          >
            <Icon name={icons.pencil}/>
          </button>
        }
        "parts" => <PartCounts listed={listed}/>
        else => <SpeciesName names={listed.names}/>
      }
    }
  </DataTable>
  if @is_adding { <NewSpeciesDialog on.close={@is_adding = false}/> }
  if @all_species.first_where(listed => listed.id == @renaming_id) is some(listed) {
    <RenameDialog listed={listed} on.close={@renaming_id = ""}/>
  }
}

view PartCounts(listed: ListedSpecies) {
  <span class="part-counts">
    for counted in listed.part_counts {
      <a
        class="badge"
        class.danger={counted.staying_intact == 1}
        href="/ask?species_id={listed.id}&part={counted.part.name}"
      >
        "{counted.part.label} · {counted.staying_intact} of {counted.count} intact"
      </a>
    }
  </span>
}
