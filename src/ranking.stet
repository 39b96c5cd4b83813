// Which specimens could give a sample, from the one that the museum can best spare to the one that
// it can least.
import server/backend { User }
import ../share/grams { Amount, Grams }
import ../share/terms { Part, Preciousness }
import ./cards { Card }
import ./catalog { genus_key, Kind }
import ./state { State }

// - `able` has the matching specimens that can spare the amount, with the best choice first.
// - `too_small` has the other matching ones, with the nearest miss first.
// - `substitutes` don't match, and are only offered when no broken specimen that does is able.
// - `more` counts the matching ones that haven't been sent, and `held` those that are left out
//   because another sample of the study holds them.
// - `is_partial` says that some matching specimen is left out, for that reason or another.
// - `need` is what `rank` was asked, since a form keeps one ranking until the next has come.
pub data Ranking {
  able: List<Card> = [],
  too_small: List<Card> = [],
  substitutes: List<Card> = [],
  more: Int = 0,
  held: Int = 0,
  is_partial: Bool = false,
  need: Need? = none,
}

pub data Need { species_id: Text, part: Part, amount: Amount? }

// How many of the matching specimens a page is sent.
pub type Extent = best | all

const best_count = 10
const max_substitutes = 4

export query rank(
  _: User,
  db: State,
  species_id: Text,
  part: Part,
  amount: Amount?,
  extent: Extent = :best,
  preferred_id: Text? = none,
) -> Ranking {
  ranked = for_kind(db, Kind { species_id, part }, grams.or_least(amount))
  Ranking { ..ranked, need: Need { species_id, part, amount } }.cut_to(extent, preferred_id)
}

// `kept_id` is a specimen that someone has picked, which stays however low it's ranked.
pub fn Ranking.cut_to(take self, extent: Extent, kept_id: Text?) -> Ranking {
  if extent is :all { return self }
  able = first_of(@able, best_count, kept_id)
  too_small = first_of(@too_small, best_count - @able.size, kept_id)
  more = @able.size - able.size + @too_small.size - too_small.size
  Ranking { ..self, able, too_small, more }
}

// Keeps just the matches that could take this specimen's place, which no substitute can.
pub fn Ranking.leave_out(edit self, id: Str) {
  claim if is_in_order(old @able) { is_in_order(@able) }
  claim every card: Card { @able.has(card) == ((old @able).has(card) and card.id != id) }

  @able.retain(card => card.id != id)
  @too_small.retain(card => card.id != id)
  @substitutes.clear()
  @is_partial = true
}

fn first_of(cards: [Card], count: Int, kept_id: Text?) -> List<Card> {
  var kept = List<Card>()
  for i, card in cards {
    if i < count or card.id == kept_id { kept.push(card) }
  }

  kept
}

// `held_ids` are left out, both as matches and as substitutes.
pub fn for_kind(db: State, kind: Kind, amount: Amount, held_ids: List<Text> = []) -> Ranking {
  claim is_in_order(result.able)
  claim every card in result.able {
    card.is_true(db)
      and card.kind() == kind
      and card.available >= amount
      and not held_ids.has(card.id)
  }

  claim every id: Text {
    if db.specimens.row(id) is some(specimen)
        and specimen.kind == kind
        and specimen.available() >= amount
        and not held_ids.has(id) {
      any card in result.able { card.id == id }
    }
  }

  // Whatever the amount, nobody is pointed to a specimen that may not be cut at all.
  claim every card in result.able { card.available > 0 }
  claim every card in result.substitutes { card.available > 0 }

  // There are substitutes exactly when they're needed, and they're the best that there are.
  claim if any card in result.able { card.preciousness is :fragments | :broken } {
    result.substitutes.is_empty()
  } else {
    are_best_substitutes(db, kind, amount, held_ids, result.substitutes)
  }

  every_match = cards_of(db, kind)
  matching = every_match.filter(card => not held_ids.has(card.id))
  held = every_match.size - matching.size
  able = best_first(matching, amount)
  too_small = matching.filter(card => card.available < amount).sorted_by(card => -card.available)
  ranked = Ranking { able, too_small, held, is_partial: held > 0 }
  if ranked.able.any(card => is_damaged(card)) { return ranked }
  Ranking { ..ranked, substitutes: best_substitutes(db, kind, amount, held_ids) }
}

// Just the ranking's `able`. A study ranks up to 50 kinds at once, and looking for substitutes
// would take far longer than that.
pub fn able_of(db: State, kind: Kind, amount: Amount) -> List<Card> {
  best_first(cards_of(db, kind), amount)
}

fn best_substitutes(db: State, kind: Kind, amount: Grams, held_ids: [Text]) -> List<Card> {
  claim are_best_substitutes(db, kind, amount, held_ids, result)

  damaged = similar_cards(db, kind).filter(card => is_damaged(card) and not held_ids.has(card.id))
  var substitutes = best_first(damaged, amount)
  prove every card in substitutes {
    card.is_true(db) and can_substitute(db, kind, amount, held_ids, card.id)
  }

  prove every id: Text {
    if can_substitute(db, kind, amount, held_ids, id) {
      any card in substitutes { card.id == id }
    }
  }

  substitutes.truncate(max_substitutes)
  substitutes
}

// Among specimens that are equally precious, the one with the most to spare comes first.
pub fn best_first(matching: [Card], amount: Grams) -> List<Card> {
  claim is_permutation(result, matching.filter(card => card.available >= amount))
  claim is_in_order(result)

  // A specimen that's whole is never ranked above a broken one, and nothing is ranked below the
  // last intact one.
  claim every later in 0..result.size {
    every earlier in 0..later {
      (result[earlier].preciousness is :fragments | :broken
          or result[later].preciousness is not :fragments | :broken)
        and (result[earlier].preciousness != :last_intact
          or result[later].preciousness == :last_intact)
    }
  }

  matching
    .filter(card => card.available >= amount)
    .sorted_by(card => (Int(card.preciousness), -card.available.units))
}

fn is_damaged(card: Card) -> Bool { card.preciousness is :fragments | :broken }

fn cards_of(db: State, kind: Kind) -> List<Card> {
  claim every card in result { card.is_true(db) and card.kind() == kind }
  claim every id: Text {
    if db.specimens.row(id)?.kind == kind {
      any card in result { card.id == id }
    }
  }

  db.specimens
    .all_with_key(it => it.kind, kind.key())
    .to_list()
    .map(((id, specimen)) => Card(db, id, specimen))
}

fn similar_cards(db: State, kind: Kind) -> List<Card> {
  claim every card in result { card.is_true(db) and is_similar(db, kind, card.kind()) }
  claim every id: Text {
    if db.specimens.row(id) is some(specimen) and is_similar(db, kind, specimen.kind) {
      any card in result { card.id == id }
    }
  }

  similar_kinds(db, kind).flat_map(other => cards_of(db, other))
}

fn similar_kinds(db: State, kind: Kind) -> List<Kind> {
  claim every other in result { is_similar(db, kind, other) }
  claim every other: Kind {
    if is_similar(db, kind, other) { result.has(other) }
  }

  wanted = db.species.get(kind.species_id) else return []
  relatives = db.species.all_with_key(it => it.genus, genus_key(wanted.scientific_name)).keys()
  other_parts = Part.all.map(part => Kind { ..kind, part })
  same_part = relatives.map(species_id => Kind { ..kind, species_id })
  prove every part: Part { other_parts.has(Kind { ..kind, part }) } by { cases part }
  prove every other: Kind {
    if is_similar(db, kind, other) and other.species_id != kind.species_id {
      relatives.has(other.species_id)
    }
  }

  prove every species_id in relatives { same_part.has(Kind { ..kind, species_id }) }
  prove every other: Kind {
    if is_similar(db, kind, other) { other_parts.has(other) or same_part.has(other) }
  }

  (other_parts + same_part).filter(other => other != kind)
}

// ## What the claims mean

// The code sorts by the order of Preciousness's cases. This is NOTES.md's order, so that moving a
// case can't change the ranking unnoticed.
table place_in_ranking(preciousness: Preciousness) -> Int {
  :fragments   => 1
  :broken      => 2
  :to_be_cut   => 3
  :intact      => 4
  :last_intact => 5
}

spec fn may_come_before(first: Card, second: Card) -> Bool {
  place_in_ranking(first.preciousness) < place_in_ranking(second.preciousness)
    or (first.preciousness == second.preciousness and first.available >= second.available)
}

spec fn is_in_order(cards: [Card]) -> Bool {
  every later in 0..cards.size {
    every earlier in 0..later { may_come_before(cards[earlier], cards[later]) }
  }
}

// Any that's left out had four ahead of it.
spec fn are_best_substitutes(
  db: State,
  kind: Kind,
  amount: Grams,
  held_ids: [Text],
  cards: [Card],
) -> Bool {
  cards.size <= 4
    and is_in_order(cards)
    and (every card in cards {
      card.is_true(db) and can_substitute(db, kind, amount, held_ids, card.id)
    })
    and every other: Card {
      if other.is_true(db) and can_substitute(db, kind, amount, held_ids, other.id) {
        (any card in cards { card.id == other.id })
          or (cards.size == 4 and every card in cards { may_come_before(card, other) })
      }
    }
}

spec fn can_substitute(db: State, kind: Kind, amount: Grams, held_ids: [Text], id: Text) -> Bool {
  db.specimens.row(id) is some(specimen)
    and not held_ids.has(id)
    and specimen.condition != :intact
    and specimen.weight - specimen.promised - amount >= specimen.reserve
    and is_similar(db, kind, specimen.kind)
}

// That means another part of the same species, or the same part of another species in its genus.
spec fn is_similar(db: State, kind: Kind, other: Kind) -> Bool {
  wanted = db.species.row(kind.species_id) else return false
  if other.species_id == kind.species_id { return other.part != kind.part }
  genus = db.species.rows_with(it => it.genus, genus_key(wanted.scientific_name))
  other.part == kind.part and genus.has(other.species_id)
}
