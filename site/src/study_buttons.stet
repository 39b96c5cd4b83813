// The buttons at the top of a study's screen, for the steps that the server says are allowed.
import editing { Draft }
import widgets/dialog
import ../../src/access { StudyStep }
import ../../src/studies { StudyDossier, Wording }
import ../../src/study_asking
import ./layout { Field }

pub view StudyButtons(study: StudyDossier) {
  var open: StudyStep? = none

  <div class="row">
    if study.steps.has(:reword) { <button on.click={@open = :reword}>"Reword"</button> }
  </div>
  match @open {
    some(:reword) => <RewordDialog id={study.id} wording={study.wording} on.close={@open = none}/>
    else => ""
  }
}

view RewordDialog(id: Text, wording: Wording, on.close) {
  var draft = Draft.of(wording)

  <dialog.AlertDialog class="roomy" aria-label="Reword your study" on.close={on.close()}>
    <h2>"Reword your study"</h2>
    <form
      edits={edit @draft}
      key={id}
      on.submit={
        await Server.study_asking.reword(id, form)
        await on.close()
      }
    >
      <Field label="Project title" value={edit @draft.title} required autofocus/>
      <label>"Purpose and method" <textarea value={edit @draft.purpose} required></textarea></label>
      <footer>
        <button type="button" on.click={on.close()}>"Cancel"</button>
        <button class="primary">"Save changes"</button>
      </footer>
    </form>
  </dialog.AlertDialog>
}
