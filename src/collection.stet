// The whole collection, a page at a time.
import text_search
import extra/data_table { Query, ServerPage }
import extra/text_order
import server/backend { User }
import ./cards { Card }
import ./state { State }

export query list(_: User, db: State, query: Query) -> ServerPage<Card> {
  words = query.search_words()
  (parts, conditions) = (query.filter_values("part"), query.filter_values("standing"))
  var found = db.specimens.all().map(row => Card(db, row.key(), row.value()))
  found.retain(card => parts.is_empty() or parts.has(card.part.name))
  found.retain(card => conditions.is_empty() or conditions.has(card.preciousness.name))
  if not words.is_empty() { found.retain(card => has_all(card, words)) }

  order = query.order("species")
  sort(edit found, order.field)
  if order.is_descending { found.reverse() }
  query.page_of(found)
}

// The words are already folded, and may be too long to fold again for each specimen.
fn has_all(card: Card, words: [Text]) -> Bool {
  Card { number, species, part, note, .. } = card
  text = text_search.fold("{number} {species.scientific} {species.common} {part.name} {note}")
  words.all(word => word.size <= text.size and text.contains(word))
}

// Sorts are stable, so ties stay in the order of their numbers.
fn sort(edit found: List<Card>, field: Str) {
  text_order.sort_by(edit found, card => card.number)
  match field {
    "number" => {}
    "part" => found.sort_by(card => Int(card.part))
    "standing" => found.sort_by(card => Int(card.preciousness))
    "weight" => found.sort_by(card => card.weight)
    "reserve" => found.sort_by(card => card.reserve)
    "spare" => found.sort_by(card => card.available)
    else => text_order.sort_by(edit found, card => "{card.species.as_shown()} {card.part.name}")
  }
}
