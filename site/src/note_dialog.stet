// A dialog that confirms a decision, and takes a note to go with it in the request's history.
import widgets/dialog
import ../../src/catalog { Note }
import ./deciding { OutdatedWarning }

pub data Confirmation { note: Note }

pub view NoteDialog(
  title: Str,
  accept: Str,
  needs_reason: Bool = false,
  is_outdated: Bool,
  on.accept: Confirmation,
  on.close,
  children: view(),
) {
  <dialog.AlertDialog aria-label={title} on.close={on.close()}>
    <h2>{title}</h2>
    <form
      on.submit={
        await on.accept(form)
        await on.close()
      }
    >
      children()
      <OutdatedWarning is_outdated={is_outdated}/>
      <label>
        if needs_reason { "Reason" } else { "Note (optional)" }
        <textarea name="note" required={needs_reason} autofocus></textarea>
      </label>
      <footer>
        <button type="button" on.click={on.close()}>"Cancel"</button>
        <button class="primary">{accept}</button>
      </footer>
    </form>
  </dialog.AlertDialog>
}
