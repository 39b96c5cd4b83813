// The dialogs that confirm a decision, and take some words to go with it in the request's history.
// Each closes its `decision`, whether it's accepted or canceled.
import calls
import widgets/dialog
import ../../src/catalog { Note }
import ../../src/sampling { Message }
import ./deciding { as_opened, OutdatedWarning }

// The note may be left blank.
pub view NoteDialog<R: Owned + Copy + Equal, S: Owned + Copy + Equal>(
  decision: as_opened<R, S>,
  title: Str,
  accept: Str,
  on.accept: Note,
  children: view(),
) {
  <Frame
    title={title}
    accept={accept}
    is_outdated={decision.is_outdated}
    on.accept={await on.accept(value.note)}
    on.close={decision.close()}
  >
    children()
    view field() {
      <label>"Note (optional)" <textarea name="note" autofocus></textarea></label>
    }
  </Frame>
}

// The reason may not. `is_outer_outdated` is for a dialog that opens from within another.
pub view ReasonDialog<R: Owned + Copy + Equal, S: Owned + Copy + Equal>(
  decision: as_opened<R, S>,
  title: Str,
  accept: Str,
  is_outer_outdated: Bool = false,
  on.accept: Message,
  children: view(),
) {
  <Frame
    title={title}
    accept={accept}
    is_outdated={is_outer_outdated or decision.is_outdated}
    on.accept={await on.accept(reason(value.note))}
    on.close={decision.close()}
  >
    children()
    view field() {
      <label>"Reason" <textarea name="note" required autofocus></textarea></label>
    }
  </Frame>
}

fn reason(note: Note) -> Message {
  Message.of(note) else fail calls.invalid("Give a reason.", field: "note")
}

data Confirmation { note: Note }

view Frame(
  title: Str,
  accept: Str,
  is_outdated: Bool,
  on.accept: Confirmation,
  on.close,
  children: view(),
  field: view(),
) {
  <dialog.AlertDialog aria-label={title} on.close={on.close()}>
    <h2>{title}</h2>
    <form
      on.submit={
        await on.accept(form)
        await on.close()
      }
    >
      children()
      <OutdatedWarning is_outdated={is_outdated}/>
      field()
      <footer>
        <button type="button" on.click={on.close()}>"Cancel"</button>
        <button class="primary">{accept}</button>
      </footer>
    </form>
  </dialog.AlertDialog>
}
