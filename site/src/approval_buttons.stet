// The curator's button on each able specimen, and the chair's on the chosen one.
import calls
import ../../share/grams
import ../../src/approving { Choice }
import ../../src/cards { Card }
import ../../src/requests { Dossier }
import ./note_dialog { NoteDialog }
import ./ranking_list { PreferenceAdvice, outcome }

pub fn choice_of(dossier: Dossier, card: Card) -> Choice {
  Choice { request: dossier.version, specimen_id: card.id, standing: card.standing }
}

pub view ApproveButton(dossier: Dossier, card: Card) {
  live decision = calls.deciding_on(choice_of(dossier, card))
  live amount = dossier.summary.amount
  live was_refused = dossier.refused_ids.has(card.id)
  live needs_chair = @was_refused or card.standing is :last_intact
  var is_asking = false

  <button
    class="small"
    class.primary={dossier.ranking.able.first()?.id == card.id}
    aria-label="Choose {card.number}"
    on.click={@is_asking = true}
  >
    "Choose"
  </button>
  if @is_asking {
    <NoteDialog
      title="Take {grams.text(@amount)} from {card.number}?"
      accept={if @needs_chair { "Approve and send to the chair" } else { "Approve" }}
      on.accept={await Server.approving.approve(@decision.seen, value.note)}
      on.close={@is_asking = false}
    >
      <p>{outcome(card, @amount)}</p>
      <PreferenceAdvice ranking={dossier.ranking} preferred={card}/>
      if @was_refused {
        <p class="alert warning">
          "The committee chair sent this request back from {card.number}, so they must also sign."
        </p>
      }
      if card.standing is :last_intact {
        <p class="alert warning">
          "This is the last intact example, so the committee chair must also sign."
        </p>
      }
    </NoteDialog>
  }
}

pub view SignButton(dossier: Dossier, card: Card) {
  live decision = calls.deciding_on(choice_of(dossier, card))
  live amount = dossier.summary.amount
  var is_asking = false

  <button class="primary small" disabled={card.spare < @amount} on.click={@is_asking = true}>
    "Sign"
  </button>
  if @is_asking {
    <NoteDialog
      title="Sign for {grams.text(@amount)} from {card.number}?"
      accept="Sign for the committee"
      on.accept={await Server.approving.sign(@decision.seen, value.note)}
      on.close={@is_asking = false}
    >
      <p>{outcome(card, @amount)}</p>
      if card.standing is :last_intact {
        <p class="alert warning">
          "Once it's cut, the museum will have no intact example of this species and part."
        </p>
      }
    </NoteDialog>
  }
}
