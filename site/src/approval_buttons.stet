// The curator's button on each able specimen, and the chair's on the chosen one.
import ../../share/chair
import ../../share/grams
import ../../src/approving { Choice }
import ../../src/cards { Card }
import ../../src/requests { Dossier }
import ./deciding
import ./note_dialog { NoteDialog }
import ./ranking_list { PreferenceAdvice, outcome }

pub fn choice_of(dossier: Dossier, card: Card) -> Choice {
  Choice { request: dossier.version, specimen_id: card.id, preciousness: card.preciousness }
}

pub view ApproveButton(dossier: Dossier, card: Card) {
  live decision = deciding.as_opened(choice_of(dossier, card), (dossier.summary.amount, card))
  live (amount, shown) = @decision.shown
  live ground = chair.why_signs(@shown.preciousness, card.id, dossier.refused_ids)

  <button
    class="small"
    class.primary={dossier.ranking.able.first()?.id == card.id}
    aria-label="Choose {card.number}"
    on.click={@decision.open()}
  >
    "Choose"
  </button>
  if @decision.is_open {
    <NoteDialog
      decision={@decision}
      title="Take {grams.text(@amount)} from {@shown.number}?"
      accept={if @ground is none { "Approve" } else { "Approve and send to the chair" }}
      on.accept={await Server.approving.approve(@decision.seen, value)}
    >
      <p>{outcome(@shown, @amount)}</p>
      <PreferenceAdvice ranking={dossier.ranking} preferred={@shown}/>
      if @ground?.was_refused == true {
        <p class="alert warning">
          "The committee chair sent this request back from {@shown.number}, so they must also sign."
        </p>
      }
      if @ground?.is_last_intact == true {
        <p class="alert warning">
          "This is the last intact example, so the committee chair must also sign."
        </p>
      }
    </NoteDialog>
  }
}

pub view SignButton(dossier: Dossier, card: Card) {
  live decision = deciding.as_opened(choice_of(dossier, card), (dossier.summary.amount, card))
  live (amount, shown) = @decision.shown

  <button
    class="primary small"
    disabled={card.available < dossier.summary.amount}
    on.click={@decision.open()}
  >
    "Sign"
  </button>
  if @decision.is_open {
    <NoteDialog
      decision={@decision}
      title="Sign for {grams.text(@amount)} from {@shown.number}?"
      accept="Sign for the committee"
      on.accept={await Server.approving.sign(@decision.seen, value)}
    >
      <p>{outcome(@shown, @amount)}</p>
      if @shown.preciousness is :last_intact {
        <p class="alert warning">
          "Once it's cut, the museum will have no intact example of this species and part."
        </p>
      }
    </NoteDialog>
  }
}
