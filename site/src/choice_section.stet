// The part of a request's screen that's about specimens: the ranking while a curator decides, and
// then the one that they chose.
import ../../share/grams
import ../../src/cards { Card }
import ../../src/ranking { Extent }
import ../../src/requests { Dossier, Held }
import ./approval_buttons { ApproveButton, SignButton }
import ./parts { PreciousnessBadge }
import ./ranking_list { Candidate, Legend, MoreMatches, PreferenceAdvice, RankingList, Substitutes }

pub view ChoiceSection(dossier: Dossier, edit extent: Extent) {
  if dossier.summary.stage is :submitted {
    <Matches dossier={dossier} extent={edit @extent}/>
  } else if dossier.chosen is some(card) {
    if dossier.summary.stage is :with_chair {
      <ForTheChair dossier={dossier} card={card} extent={edit @extent}/>
    } else {
      <Granted dossier={dossier} card={card}/>
    }
  }
}

view Matches(dossier: Dossier, edit extent: Extent) {
  <section class="stack">
    <h2>"Matching specimens"</h2>
    <PreferenceAdvice ranking={dossier.ranking} preferred={dossier.preferred}/>
    <RankingList
      ranking={dossier.ranking}
      amount={dossier.summary.amount}
      extent={edit @extent}
      refused_ids={dossier.refused_ids}
    >
      view choice(card) {
        if dossier.preferred?.id == card.id { <small>"Preferred"</small> }
        if dossier.steps.has(:approve) { <ApproveButton dossier={dossier} card={card}/> }
      }
    </RankingList>
    <Substitutes cards={dossier.ranking.substitutes}/>
  </section>
}

view ForTheChair(dossier: Dossier, card: Card, edit extent: Extent) {
  live others = (dossier.ranking.able + dossier.ranking.too_small).filter(it => it.id != card.id)

  <section class="stack">
    <h2>"Waiting for the chair's signature"</h2>
    <PreferenceAdvice ranking={dossier.ranking} preferred={card}/>
    <ul class="candidates">
      <Candidate card={card} amount={dossier.summary.amount} refused_ids={dossier.refused_ids}>
        if dossier.steps.has(:sign) { <SignButton dossier={dossier} card={card}/> }
      </Candidate>
    </ul>
    if not dossier.held.is_empty() { <HeldByStudy held={dossier.held}/> }
    if not @others.is_empty() {
      <h3>"The others of this species and part"</h3>
      <ul class="candidates others">
        for other in @others {
          <Candidate card={other} amount={dossier.summary.amount} refused_ids={dossier.refused_ids}>
            ""
          </Candidate>
        }
      </ul>
    }
    <MoreMatches more={dossier.ranking.more} extent={edit @extent}/>
    <Legend/>
    <Substitutes cards={dossier.ranking.substitutes}/>
  </section>
}

// These can't give this sample, so they aren't drawn as candidates.
view HeldByStudy(held: List<Held>) {
  <h3>"Held by this study's other samples"</h3>
  <ul class="list held">
    for other in held key other.sample.id {
      <li>
        <p>
          <a href="/specimens/{other.card.id}">{other.card.number}</a>
          " " <PreciousnessBadge preciousness={other.card.preciousness}/> " for "
          <a class="reference" href="/requests/{other.sample.id}">{other.sample.reference}</a>
        </p>
        <small class="muted">{other.stage.label}</small>
      </li>
    }
  </ul>
}

view Granted(dossier: Dossier, card: Card) {
  <section class="card stack granted">
    <h2>
      if dossier.summary.stage is :cut {
        "{grams.text(dossier.summary.taken)} was cut"
      } else {
        "{grams.text(dossier.summary.amount)} is set aside"
      }
    </h2>
    <p class="row">
      <a href="/specimens/{card.id}">{card.number}</a>
      <PreciousnessBadge preciousness={card.preciousness}/>
      <span class="muted">{card.note}</span>
    </p>
    <p class="muted">
      "It weighs {grams.text(card.weight)} now, and its reserve is {grams.text(card.reserve)}."
      if not dossier.shelf.is_blank() { " Shelf: {dossier.shelf}" }
    </p>
    if dossier.must_wait { <Wait dossier={dossier}/> }
  </section>
}

view Wait(dossier: Dossier) {
  <p class="alert warning wait">
    <span>
      "This sample has to wait before it can be cut."
      if not dossier.ahead.is_empty() {
        " No intact example would be left, so the first cut has to be one that the chair agreed to: "
        for i, request in dossier.ahead {
          if i > 0 { " or " }
          <a class="reference" href="/requests/{request.id}">{request.reference}</a>
        }
        "."
      } else if dossier.steps.has(:reopen) {
        // Only an earlier release can have left it so.
        " No request on this specimen has the chair's agreement, so send it back and choose again."
      }
    </span>
  </p>
}
