// The list of catalog changes that could get round the chair. Curators are trusted to make them,
// and staff can see that they did.
import fields
import extra/data_table { Query, ServerPage }
import server/backend { Tx, User }
import ../share/terms { Part }
import ./access
import ./account
import ./catalog { NotableChange, Specimen }
import ./notices
import ./preciousness
import ./species { Names }
import ./specimens { LogLine }
import ./state { State }

// Call this for each edit or removal, before the safeguard wins a spare back by sending approvals
// to the chair. `now` is none for a removal.
pub fn list_if_notable(
  edit db: State,
  edit tx: Tx,
  specimen_id: Str,
  was: Specimen,
  now: Specimen?,
  text: Str,
) {
  is_taken_out = was.condition is :intact and (now?.condition != :intact or now?.kind != was.kind)
  leaves_no_spare = is_taken_out and not preciousness.has_other_spare(db, was.kind, specimen_id)
  frees_material =
    now is some(edited) and (edited.reserve < was.reserve or edited.weight > was.weight)
  if not (leaves_no_spare or frees_material) { return }

  id = tx.new_id()
  db.notable_changes.insert(id, NotableChange {
    at: tx.now,
    author_id: tx.user_id,
    specimen_id,
    number: was.number,
    species: db.species.get(was.kind.species_id) else panic("a species is never removed"),
    part: was.kind.part,
    text,
    leaves_no_spare,
  })

  if leaves_no_spare { notices.tell_chairs_of_change(edit tx, id, was.number) }
}

pub data ChangeLine {
  key id: Text,
  at: Moment,
  author: Text,
  number: Text,
  species: Names,
  part: Part,
  text: Text,
  leaves_no_spare: Bool,
}

pub ChangeLine is fields.Fields

fn ChangeLine.new(db: State, id: Str, saved: NotableChange) -> ChangeLine {
  ChangeLine {
    id,
    at: saved.at,
    author: account.name_of(db, saved.author_id),
    number: saved.number,
    species: Names(saved.species),
    part: saved.part,
    text: saved.text,
    leaves_no_spare: saved.leaves_no_spare,
  }
}

export query list(user: User, db: State, query: Query) -> ServerPage<ChangeLine> {
  viewer = access.viewer(user)
  page = query.page_of(access.notable_change_ids(db, viewer))
  var rows = List<ChangeLine>()
  for id in page.rows {
    rows.push(ChangeLine(db, id, access.notable_change(db, viewer, id)))
  }

  ServerPage { rows, total: page.total, query: page.query }
}

// A line with its specimen's whole history. `specimen_id` is none if that has been removed.
pub data ChangeRecord { line: ChangeLine, specimen_id: Text?, log: List<LogLine> }

export query one(user: User, db: State, id: Text) -> ChangeRecord {
  viewer = access.viewer(user)
  saved = access.notable_change(db, viewer, id)
  ChangeRecord {
    line: ChangeLine(db, id, saved),
    specimen_id: if db.specimens.has(saved.specimen_id) { saved.specimen_id } else { none },
    log: specimens.history(db, viewer, saved.specimen_id),
  }
}
