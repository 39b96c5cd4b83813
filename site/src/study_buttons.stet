// The buttons at the top of a study's screen, for the steps that the server says are allowed.
import editing { Draft }
import widgets/dialog
import ../../src/proposing { Wording }
import ../../src/studies { Batch, StudyDossier }
import ../../src/study_asking
import ../../src/study_closing
import ./deciding
import ./layout { Field }
import ./note_dialog { NoteDialog, ReasonDialog }

// Declining and withdrawing act on different samples, so each is a decision of its own. Rewording
// isn't a decision, and its form notices a change by itself.
pub view StudyButtons(study: StudyDossier) {
  live declining = deciding.as_opened(study.to_decline, count(study.to_decline))
  live withdrawing = deciding.as_opened(study.to_withdraw, count(study.to_withdraw))
  var is_rewording = false

  <div class="row">
    if study.steps.has(:reword) { <button on.click={@is_rewording = true}>"Reword"</button> }
    if study.steps.has(:withdraw) { <button on.click={@withdrawing.open()}>"Withdraw"</button> }
    if study.steps.has(:decide) { <button on.click={@declining.open()}>"Decline"</button> }
  </div>
  if @is_rewording {
    <RewordDialog id={study.id} wording={study.wording} on.close={@is_rewording = false}/>
  }
  if @withdrawing.is_open {
    <NoteDialog
      decision={@withdrawing}
      title="Withdraw your study?"
      accept="Withdraw it"
      on.accept={await Server.study_closing.withdraw(@withdrawing.seen, value)}
    >
      <p>
        "This withdraws {@withdrawing.shown} still open. Any approval is given up, and this can't be undone."
      </p>
    </NoteDialog>
  }
  if @declining.is_open {
    <ReasonDialog
      decision={@declining}
      title="Decline this study?"
      accept="Decline it"
      on.accept={await Server.study_closing.decline(@declining.seen, value)}
    >
      <p>
        "This declines {@declining.shown} with the curator, and is final. {study.researcher} will see your reason."
      </p>
    </ReasonDialog>
  }
}

fn count(batch: Batch) -> Text {
  "the {batch.samples.size.with_noun("sample that's", "samples that are")}"
}

view RewordDialog(id: Text, wording: Wording, on.close) {
  var draft = Draft.of(wording)

  <dialog.AlertDialog class="roomy" aria-label="Reword your study" on.close={on.close()}>
    <h2>"Reword your study"</h2>
    <form
      edits={edit @draft}
      key={id}
      on.submit={
        await Server.study_asking.reword(id, form)
        await on.close()
      }
    >
      <Field label="Project title" value={edit @draft.title} required autofocus/>
      <label>"Purpose and method" <textarea value={edit @draft.purpose} required></textarea></label>
      <footer>
        <button type="button" on.click={on.close()}>"Cancel"</button>
        <button class="primary">"Save changes"</button>
      </footer>
    </form>
  </dialog.AlertDialog>
}
