// The dialog in which a curator picks another specimen for an approved request.
import calls
import widgets/dialog
import ../../share/chair
import ../../share/grams
import ../../src/cards { Card }
import ../../src/moving
import ../../src/ranking { Extent, Ranking }
import ../../src/requests { Dossier }
import ./approval_buttons { choice_of }
import ./deciding { OutdatedWarning }
import ./note_dialog { ReasonDialog }
import ./ranking_list { PreferenceAdvice, RankingList, outcome }

// `dossier` is the request as it was when this opened, so no choice here outlasts a change to it.
pub view MoveDialog(dossier: Dossier, is_outdated: Bool, on.close) {
  var extent = Extent.best
  live loaded = Server.moving.alternatives(dossier.version.id, @extent)
  live shown = calls.keep_previous(@loaded)
  live title = "Move {dossier.summary.reference} to another specimen"

  <dialog.AlertDialog class="roomy" aria-label={@title} on.close={on.close()}>
    <div class="stack">
      <h2>{@title}</h2>
      <div><button on.click={on.close()}>"Cancel"</button></div>
      <OutdatedWarning is_outdated={is_outdated}/>
      if @shown.value is some(ranking) {
        if ranking.able.any(card => needs_chair(dossier, card)) {
          <p class="muted">
            "To use a specimen that needs the chair's signature, send the request back and choose it."
          </p>
        }
        <RankingList
          ranking={ranking}
          amount={dossier.summary.amount}
          extent={edit @extent}
          refused_ids={dossier.refused_ids}
        >
          view choice(card) {
            if dossier.preferred?.id == card.id { <small>"Preferred"</small> }
            <MoveButton
              dossier={dossier}
              ranking={ranking}
              card={card}
              is_outdated={is_outdated}
              on.moved={await on.close()}
            />
          }
        </RankingList>
      }
    </div>
  </dialog.AlertDialog>
}

fn needs_chair(dossier: Dossier, card: Card) -> Bool {
  chair.why_signs(card.preciousness, card.id, dossier.refused_ids) is not none
}

view MoveButton(dossier: Dossier, ranking: Ranking, card: Card, is_outdated: Bool, on.moved) {
  live decision = deciding.as_opened(choice_of(dossier, card), card)
  live amount = dossier.summary.amount

  <button
    class="small"
    aria-label="Choose {card.number}"
    disabled={needs_chair(dossier, card)}
    on.click={@decision.open()}
  >
    "Choose"
  </button>
  if @decision.is_open {
    <ReasonDialog
      decision={@decision}
      title="Take {grams.text(@amount)} from {card.number} instead?"
      accept="Move it"
      is_outer_outdated={is_outdated}
      on.accept={
        await Server.moving.move(@decision.seen, value)
        await on.moved()
      }
    >
      <p>{outcome(@decision.shown, @amount)}</p>
      <PreferenceAdvice ranking={ranking} preferred={@decision.shown}/>
      <p>
        "The request stays approved, but any signature is given up. {dossier.summary.researcher} will see your reason."
      </p>
    </ReasonDialog>
  }
}
