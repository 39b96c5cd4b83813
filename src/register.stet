// Every request that someone may see, a page at a time.
import text_search
import time
import extra/data_table { Query, ServerPage }
import extra/text_order
import server/backend { User }
import ../share/grams
import ../share/terms { max_register_sorts }
import ./access { Viewer }
import ./account
import ./requests { Summary }
import ./sampling { Request }
import ./species
import ./state { State }

// `researchers` has the names that the list can be filtered by.
pub data Register { page: ServerPage<Summary>, researchers: List<Text> }

export query list(user: User, db: State, query: Query) -> Register {
  viewer = access.viewer(user)
  var found = access.requests(db, viewer)
  researchers = names_in(db, found)
  (names, stages) =
    (Set.of(query.filter_values("researcher")), Set.of(query.filter_values("stage")))
  found.retain(((_, it)) => stages.is_empty() or stages.has(it.stage.name))
  found.retain(((_, it)) => names.is_empty() or names.has(account.name_of(db, it.researcher_id)))
  words = query.search_words()
  if not words.is_empty() {
    found = found.filter(((id, it)) => has_all(Summary(db, viewer, id, it), words))
  }

  // Sorts are stable, so ties stay with the newest first.
  found.reverse()
  var orders = query.orders("-asked_at")
  orders.truncate(max_register_sorts)
  for order in orders.reversed() {
    if order.is_descending { found.reverse() }
    sort(db, viewer, edit found, order.field)
    if order.is_descending { found.reverse() }
  }

  page = query.page_of(found)
  rows = requests.summaries(db, viewer, page.rows)
  Register { page: ServerPage { rows, total: page.total, query: page.query }, researchers }
}

fn names_in(db: State, found: [(Text, Request)]) -> List<Text> {
  var ids = Set<Text>(), names = Set<Text>()
  for (_, request) in found { ids.add(request.researcher_id) }
  for id in ids { names.add(account.name_of(db, id)) }
  var listed = names.into_list()
  text_order.sort_by(edit listed, name => name)
  listed
}

// The words are already folded, and may be too long to fold again for each request.
fn has_all(request: Summary, words: [Text]) -> Bool {
  Summary { title, reference, researcher, species: names, part, amount, stage, .. } = request
  day = time.date(request.asked_at)
  text = text_search.fold(
    "{title} {reference} {request.study?.reference else ""} {researcher} {names.scientific} {names.common} {part.name} {amount} {grams.text(amount)} {stage.label} {time.month_names[day.month - 1]} {day.day}, {day.year}"
  )

  words.all(word => word.size <= text.size and text.contains(word))
}

fn sort(db: State, viewer: Viewer, edit found: List<(Text, Request)>, field: Str) {
  match field {
    "title" => text_order.sort_by(edit found, ((id, _)) => {
      access.proposal(db, viewer, id).title catch _ {
        panic("whoever sees a request sees its title")
      }
    })
    "researcher" =>
      text_order.sort_by(edit found, ((_, it)) => account.name_of(db, it.researcher_id))
    "species.scientific" => text_order.sort_by(
      edit found,
      ((_, it)) => species.names_of(db, it.kind.species_id).scientific,
    )
    "amount" => found.sort_by(((_, it)) => it.amount)
    "stage" => found.sort_by(((_, it)) => Int(it.stage))
    else => found.sort_by(((_, it)) => it.number)
  }
}
