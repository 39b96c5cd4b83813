// The buttons at the top of a request's screen, for the steps that the server says are allowed.
import calls
import widgets/dialog
import ../../share/grams { Amount, Grams }
import ../../src/access { Step }
import ../../src/cards { Card }
import ../../src/catalog { Note }
import ../../src/closing
import ../../src/requests { Dossier }
import ./amend_dialog { AmendDialog }
import ./deciding { OutdatedWarning }
import ./layout { Field }
import ./move_dialog { MoveDialog }
import ./note_dialog { NoteDialog, ReasonDialog }

// The steps share one decision, so a change that one dialog warned of doesn't stop the next.
pub view RequestButtons(dossier: Dossier) {
  live decision = deciding.as_opened(dossier.version, dossier)

  <div class="row">
    for step in dossier.steps if label_of(step) is not none {
      <button class.primary={step is :record_cut} on.click={@decision.open(step: step)}>
        {label_of(step) else ""}
      </button>
    }
  </div>
  match @decision.step {
    some(:amend) => <AmendDialog
      id={dossier.version.id}
      particulars={dossier.particulars}
      is_in_study={dossier.summary.study is not none}
      on.close={@decision.close()}
    />
    some(:withdraw) => <NoteDialog
      decision={@decision}
      title="Withdraw your request?"
      accept="Withdraw it"
      on.accept={await Server.closing.withdraw(@decision.seen, value)}
    >
      <p>"Any approval is given up, and this can't be undone."</p>
    </NoteDialog>
    some(:decline) => <ReasonDialog
      decision={@decision}
      title="Decline this request?"
      accept="Decline it"
      on.accept={await Server.closing.decline(@decision.seen, value)}
    >
      <p>"This is final. {dossier.summary.researcher} will see your reason."</p>
    </ReasonDialog>
    some(:reopen) => <ReasonDialog
      decision={@decision}
      title="Send this back for another choice?"
      accept="Send it back"
      on.accept={await Server.closing.reopen(@decision.seen, value)}
    >
      <p>"The approval and any signature are taken back, and a curator chooses again."</p>
    </ReasonDialog>
    some(:move) => <MoveDialog
      dossier={@decision.shown}
      is_outdated={@decision.is_outdated}
      on.close={@decision.close()}
    />
    some(:record_cut) => <CutDialog
      number={@decision.shown.chosen?.number else "the specimen"}
      approved={@decision.shown.summary.amount}
      now_on={if @decision.is_outdated { dossier.chosen } else { none }}
      on.accept={await Server.closing.record_cut(@decision.seen, value.taken, value.note)}
      on.close={@decision.close()}
    />
    else => ""
  }
}

// The buttons for approving and signing are beside the specimen instead.
table label_of(step: Step) -> Str? {
  :amend      => "Amend"
  :withdraw   => "Withdraw"
  :decline    => "Decline"
  :reopen     => "Send back"
  :move       => "Move"
  :record_cut => "Record the cut"
  else        => none
}

data Cut { taken: Amount, note: Note }

// `number` is the specimen that this opened for. If the request has changed since, `now_on` is its
// specimen now. The page, the server's check of the revision or rule 12 may be what refuses the
// cut, so the refusal is worded here.
view CutDialog(number: Text, approved: Grams, now_on: Card?, on.accept: Cut, on.close) {
  var refusal: Text? = none

  <dialog.AlertDialog aria-label="Record a cut" on.close={on.close()}>
    <h2>"Record a cut"</h2>
    <form
      on.submit={
        @refusal = none

        // allow(unchecked-edit): the approved amount is only a suggestion, and isn't replaced.
        await on.accept(form) catch e {
          if e.kind is not :invalid | :forbidden or e.field is not none { fail e }
          @refusal = e.message
          return
        }

        await on.close()
      }
    >
      <p>"What was taken comes off the weight of {number}, and it no longer counts as intact."</p>
      <OutdatedWarning is_outdated={now_on is not none and @refusal is none}/>
      <Field
        label="Grams taken"
        name="taken"
        inputmode="decimal"
        value="{approved}"
        required
        autofocus
      />
      <label>"Note (optional)" <textarea name="note"></textarea></label>
      if @refusal is some(message) {
        <p class="form-error" role="alert">
          if now_on is some(card) {
            "That wasn't saved, because something has changed since you opened this. The request is now on {card.number}. Close this and look again."
          } else {
            {message}
          }
        </p>
      }
      <footer>
        <button type="button" on.click={on.close()}>"Cancel"</button>
        <button class="primary">"Save the cut"</button>
      </footer>
    </form>
  </dialog.AlertDialog>
}
