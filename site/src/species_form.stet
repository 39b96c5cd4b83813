// The dialog that adds a species or renames one.
import editing { Draft }
import widgets/dialog
import ../../src/species { ListedSpecies, Names }
import ./layout { Field }

pub view NewSpeciesDialog(on.close) {
  var draft = Draft<Names>.blank()

  <dialog.Dialog aria-label="New species" on.close={on.close()}>
    <h2>"New species"</h2>
    <form
      edits={edit @draft}
      key={1}
      on.submit={
        _ = await Server.species.add(form)
        await on.close()
      }
    >
      <SpeciesFields names={edit @draft} on.cancel={on.close()}/>
    </form>
  </dialog.Dialog>
}

pub view RenameDialog(listed: ListedSpecies, on.close) {
  var draft = Draft.of(listed.names)

  <dialog.Dialog aria-label="Rename a species" on.close={on.close()}>
    <h2>"Rename a species"</h2>
    <form
      edits={edit @draft}
      key={listed.id}
      on.submit={
        await Server.species.rename(listed.id, form)
        await on.close()
      }
    >
      <SpeciesFields names={edit @draft} on.cancel={on.close()}/>
    </form>
  </dialog.Dialog>
}

view SpeciesFields(edit names: Draft<Names>, on.cancel) {
  <Field label="Scientific name" value={edit @names.scientific} required autofocus/>
  <Field label="Common name" value={edit @names.common}/>
  <footer>
    <button type="button" on.click={on.cancel()}>"Cancel"</button>
    <button class="primary">"Save species"</button>
  </footer>
}
