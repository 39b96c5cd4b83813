// The dialog in which a curator pastes specimens from a spreadsheet.
import widgets/dialog
import widgets/toasts
import ../../src/importing

const example = """
  Number, Species, Part, Condition, Weight, Reserve
  AV-1866.4, Raphus cucullatus, bone, intact, 41.2, 38
  """

pub view ImportDialog(on.close) {
  <dialog.AlertDialog class="roomy" aria-label="Paste from a spreadsheet" on.close={on.close()}>
    <h2>"Paste from a spreadsheet"</h2>
    <form
      on.submit={
        count = await Server.importing.add_all(form)
        toasts.show("Listed {count.with_noun("specimen", "specimens")}", kind: :success)
        await on.close()
      }
    >
      <p class="muted">
        "Copy the rows with their headings: Number, Species, Part, Condition, Weight and Reserve, and if you like, Common name, Shelf and Note. Weights are in grams, and new species are added for you."
      </p>
      <div>
        <label>
          "Rows"
          <textarea class="sheet" name="sheet" placeholder={example} required autofocus></textarea>
        </label>
      </div>
      <footer>
        <button type="button" on.click={on.close()}>"Cancel"</button>
        <button class="primary">"List these specimens"</button>
      </footer>
    </form>
  </dialog.AlertDialog>
}
