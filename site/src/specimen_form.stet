// The dialogs in which a curator lists a specimen or corrects one.
import editing { Draft }
import router
import widgets/combobox
import widgets/dialog
import ../../share/terms { Condition, Part }
import ../../src/species
import ../../src/specimens { Details }
import ./layout { Field }
import ./parts { species_option, species_options }

pub view NewSpecimenDialog(on.close) {
  var draft = Draft<Details>.blank()

  <dialog.AlertDialog class="roomy" aria-label="New specimen" on.close={on.close()}>
    <h2>"New specimen"</h2>
    <form
      edits={edit @draft}
      key={1}
      on.submit={
        id = await Server.specimens.add(form)
        router.push("/specimens/{id}")
      }
    >
      <SpecimenFields details={edit @draft} on.cancel={on.close()}/>
    </form>
  </dialog.AlertDialog>
}

pub view EditSpecimenDialog(id: Text, details: Details, on.close) {
  var draft = Draft.of(details)

  <dialog.AlertDialog class="roomy" aria-label="Edit this specimen" on.close={on.close()}>
    <h2>"Edit {details.number}"</h2>
    <form
      edits={edit @draft}
      key={id}
      on.submit={
        await Server.specimens.update(id, form)
        await on.close()
      }
    >
      <SpecimenFields details={edit @draft} on.cancel={on.close()}/>
    </form>
  </dialog.AlertDialog>
}

view SpecimenFields(edit details: Draft<Details>, on.cancel) {
  <div class="pair">
    <Field label="Catalog number" value={edit @details.number} required autofocus/>
    <Field label="Shelf (staff only)" value={edit @details.shelf}/>
  </div>
  <SpeciesField species_id={edit @details.species_id}/>
  <div class="pair">
    <label>
      "Part"
      <select value={edit @details.part}>
        for part in Part.all { <option value={part.name}>{part.label}</option> }
      </select>
    </label>
    <label>
      "Condition"
      <select value={edit @details.condition}>
        for condition in Condition.all {
          <option value={condition.name}>{condition.label}</option>
        }
      </select>
    </label>
    <Field label="Weight in grams" inputmode="decimal" value={edit @details.weight} required/>
    <Field label="Reserve in grams" inputmode="decimal" value={edit @details.reserve} required/>
  </div>
  <small class="muted">
    "The reserve must always remain. To forbid sampling, set it to the whole weight."
  </small>
  <label>"Note (researchers see this)" <textarea value={edit @details.note}></textarea></label>
  <footer>
    <button type="button" on.click={on.cancel()}>"Cancel"</button>
    <button class="primary">"Save specimen"</button>
  </footer>
}

view SpeciesField(edit species_id: Draft<Text?>) {
  live all_species = Server.species.list()
  live saved = (@all_species else []).first_where(it => @species_id.value() == it.id)
  var search = ""

  <div>
    <label>
      "Species"
      <combobox.SelectField
        value={edit @species_id}
        options={@all_species.map(all => species_options(all, @search))}
        saved={@saved.map(listed => species_option(listed))}
        mode={:auto_highlight}
        no_options="None match. Add it under Species first."
        on.search={@search = value}
        required
      />
    </label>
  </div>
}
