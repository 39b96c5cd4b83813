// Which specimens could give a sample, from the one that the museum can best spare to the one that
// it can least.
import server/backend { User }
import ../share/grams { Grams, Weight }
import ../share/terms { Part, Standing }
import ./cards { Card }
import ./catalog { Kind }
import ./state { State }

// - `able` has the matching specimens that can spare the amount, with the best choice first.
// - `too_small` has the other matching ones, with the nearest miss first.
// - `substitutes` don't match, and are only offered when no broken specimen that does is able.
pub data Ranking { able: List<Card> = [], too_small: List<Card> = [], substitutes: List<Card> = [] }

const max_substitutes = 4

export query rank(_: User, db: State, species_id: Text, part: Part, amount: Weight) -> Ranking {
  for_kind(db, Kind { species_id, part }, amount)
}

pub fn for_kind(db: State, kind: Kind, amount: Grams) -> Ranking {
  claim is_in_order(result.able)
  claim every card in result.able {
    card.is_true(db) and card.kind() == kind and card.spare >= amount
  }

  claim every id: Text {
    if db.specimens.row(id) is some(specimen)
        and specimen.kind == kind
        and specimen.spare() >= amount {
      any card in result.able { card.id == id }
    }
  }

  matching = cards_of(db, kind)
  able = best_first(matching, amount)
  too_small = matching.filter(card => card.spare < amount).sorted_by(card => -card.spare)
  if able.any(card => is_damaged(card)) { return Ranking { able, too_small } }

  similar = similar_kinds(db, kind).flat_map(other => cards_of(db, other))
  var substitutes = best_first(similar.filter(card => is_damaged(card)), amount)
  substitutes.truncate(max_substitutes)
  Ranking { able, too_small, substitutes }
}

// Among specimens that are equally precious, the one with the most to spare comes first.
pub fn best_first(matching: [Card], amount: Grams) -> List<Card> {
  claim is_permutation(result, matching.filter(card => card.spare >= amount))
  claim is_in_order(result)

  // A specimen that's whole is never ranked above a broken one, and nothing is ranked below the
  // last intact one.
  claim every later in 0..result.size {
    every earlier in 0..later {
      (result[earlier].standing is :fragments | :broken
          or result[later].standing is not :fragments | :broken)
        and (result[earlier].standing != :last_intact or result[later].standing == :last_intact)
    }
  }

  matching
    .filter(card => card.spare >= amount)
    .sorted_by(card => (Int(card.standing), -card.spare.units))
}

fn is_damaged(card: Card) -> Bool { card.standing is :fragments | :broken }

fn cards_of(db: State, kind: Kind) -> List<Card> {
  claim every card in result { card.is_true(db) and card.kind() == kind }
  claim every id: Text {
    if db.specimens.row(id)?.kind == kind {
      any card in result { card.id == id }
    }
  }

  db.specimens
    .all_with_key(it => it.kind, kind.key())
    .to_list()
    .map(((id, specimen)) => Card(db, id, specimen))
}

// These are the species' other parts, and the same part of the other species in its genus.
fn similar_kinds(db: State, kind: Kind) -> List<Kind> {
  wanted = db.species.get(kind.species_id) else return []
  genus = Text(catalog.name_key(wanted.scientific_name).cut(' ').0)
  relatives = db.species.all_by(it => it.name).with_prefix("{genus} ").keys()
  other_parts = Part.all.map(part => Kind { ..kind, part })
  same_part = relatives.map(species_id => Kind { ..kind, species_id })
  (other_parts + same_part).filter(other => other != kind)
}

// ## What the claims mean

// The code sorts by the order of Standing's cases. This is NOTES.md's order, so that moving a case
// can't change the ranking unnoticed.
table preciousness(standing: Standing) -> Int {
  :fragments   => 1
  :broken      => 2
  :to_be_cut   => 3
  :intact      => 4
  :last_intact => 5
}

spec fn may_come_before(first: Card, second: Card) -> Bool {
  preciousness(first.standing) < preciousness(second.standing)
    or (first.standing == second.standing and first.spare >= second.spare)
}

spec fn is_in_order(cards: [Card]) -> Bool {
  every later in 0..cards.size {
    every earlier in 0..later { may_come_before(cards[earlier], cards[later]) }
  }
}
