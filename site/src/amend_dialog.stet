// The dialog in which a researcher changes a request that's still with the curator.
import editing { Draft }
import widgets/dialog
import ../../src/asking
import ../../src/proposing { Particulars }
import ./layout { Field }

pub view AmendDialog(id: Text, particulars: Particulars, is_in_study: Bool, on.close) {
  var draft = Draft.of(particulars)

  <dialog.AlertDialog class="roomy" aria-label="Amend your request" on.close={on.close()}>
    <h2>"Amend your request"</h2>
    <form
      edits={edit @draft}
      key={id}
      on.submit={
        await Server.asking.amend(id, form)
        await on.close()
      }
    >
      <Field
        label="Amount in grams"
        inputmode="decimal"
        value={edit @draft.amount}
        required
        autofocus
      />
      <Field label="Project title" value={edit @draft.title} required/>
      <label>"Purpose and method" <textarea value={edit @draft.purpose} required></textarea></label>
      if is_in_study {
        <small class="muted">
          "The title and purpose are the whole study's, so they can only be reworded while every sample is with the curator."
        </small>
      }
      <footer>
        <button type="button" on.click={on.close()}>"Cancel"</button>
        <button class="primary">"Save changes"</button>
      </footer>
    </form>
  </dialog.AlertDialog>
}
