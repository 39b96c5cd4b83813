// The ranked specimens for an amount. The researcher sees them as they ask, and the curator as they
// decide.
import ../../share/chair
import ../../share/grams { Amount, Grams }
import ../../src/cards { Card }
import ../../src/ranking { Extent, Ranking }
import ./parts { Gauge, PreciousnessBadge, short_name }

// `refused_ids` are the specimens that the chair has sent this request back from, and `choice`
// draws the control by which one is chosen. Until there's an `amount`, nothing is shown as taken.
pub view RankingList(
  ranking: Ranking,
  amount: Amount?,
  edit extent: Extent,
  refused_ids: List<Text> = [],
  choice: view(Card),
) {
  live taken: Grams = amount else 0
  live no = if ranking.is_partial { "No other" } else { "No" }

  if ranking.held > 0 {
    <p class="muted">
      "This leaves out {ranking.held.with_noun("specimen", "specimens")} that the study already holds."
    </p>
  }
  if ranking.able.is_empty() {
    <p class="alert warning">
      if ranking.too_small.first() is some(nearest) and nearest.available > 0 {
        "{@no} specimen can spare {grams.text(@taken)}. The most that one can give is {grams.text(nearest.available)}."
      } else {
        "{@no} specimen of this species and part has anything to spare."
      }
    </p>
  } else {
    <ol class="candidates able">
      for i, card in ranking.able {
        <Candidate card={card} amount={@taken} is_best={i == 0} refused_ids={refused_ids}>
          choice(card)
        </Candidate>
      }
    </ol>
  }
  if not ranking.too_small.is_empty() {
    <h3>"Too little to spare"</h3>
    <ul class="candidates too-small">
      for card in ranking.too_small { <Candidate card={card} amount={@taken}>""</Candidate> }
    </ul>
  }
  <MoreMatches more={ranking.more} extent={edit @extent}/>
  <Legend/>
}

pub view MoreMatches(more: Int, edit extent: Extent) {
  if more > 0 {
    <div>
      <button type="button" on.click={@extent = :all}>"Show {more.with_commas()} more"</button>
    </div>
  }
}

pub view Legend() {
  <p class="legend">
    <span><span class="key available"></span>"Left above the reserve"</span>
    <span><span class="key asked"></span>"This sample"</span>
    <span><span class="key asked too-much"></span>"Too little for this sample"</span>
    <span><span class="key promised"></span>"Already approved"</span>
  </p>
}

// Points out a substitute, if the preferred specimen is more precious than the best choice.
pub view PreferenceAdvice(ranking: Ranking, preferred: Card?) {
  if preferred is some(wish)
      and ranking.able.first() is some(best)
      and Int(best.preciousness) < Int(wish.preciousness) {
    <p class="alert advice">
      "{best.number} can give this amount, and is less precious than {wish.number}."
    </p>
  }
}

pub view Candidate(
  card: Card,
  amount: Grams,
  is_best: Bool = false,
  refused_ids: List<Text> = [],
  children: view(),
) {
  <li class.best={is_best}>
    <div class="what">
      <p class="row">
        <a href="/specimens/{card.id}">{card.number}</a>
        <PreciousnessBadge preciousness={card.preciousness}/>
        match chair.why_signs(card.preciousness, card.id, refused_ids) {
          some(:refused | :both) => <small>
            "Needs the chair's signature, since they sent this request back from it"
          </small>
          some(:last_intact) => <small>"Needs the chair's signature"</small>
          none => if is_best { <span class="mark">"Best choice"</span> }
        }
      </p>
      if not card.note.is_blank() { <small>{card.note}</small> }
    </div>
    <div class="choice">children()</div>
    <Gauge card={card} asked={amount}/>
    <small class="outcome">{outcome(card, amount)}</small>
  </li>
}

pub fn outcome(card: Card, amount: Grams) -> Text {
  if amount > card.available {
    return "It has {grams.text(card.available)} to spare, which is {grams.text(amount - card.available)} short."
  }

  remaining = card.weight - card.promised - amount
  "{grams.text(remaining)} would remain, against a reserve of {grams.text(card.reserve)}."
}

// Broken specimens of other parts or related species. `choice` draws a control beside each.
pub view Substitutes(cards: List<Card>, choice: view(Card)) {
  if not cards.is_empty() {
    <aside class="substitutes">
      <h3>"Would something less precious do?"</h3>
      <ul class="list">
        for card in cards {
          <li>
            <div>
              "{short_name(card.species)} {card.part.name}"
              <small>
                "{card.number} · {card.preciousness.label} · {grams.text(card.available)} to spare"
              </small>
            </div>
            choice(card)
          </li>
        }
      </ul>
    </aside>
  }
}
