// The species that the museum holds. Everyone may read the list, and curators keep it.
import calls { Edit }
import fields
import server/backend { Tx, User }
import ./access
import ./catalog { ScientificName, ShortText, Species }
import ./state { State }

pub data Names { scientific: ScientificName, common: ShortText }

fn Names.new(saved: Species) -> Names {
  Names { scientific: saved.scientific_name, common: saved.common_name }
}

pub data ListedSpecies { key id: Text, names: Names }

pub ListedSpecies is fields.Fields

// These are in the order of their scientific names.
export query list(_: User, db: State) -> List<ListedSpecies> {
  db.species
    .all_by(it => it.name)
    .map(row => ListedSpecies { id: row.key(), names: Names(row.value()) })
}

export mutation add(edit db: State, edit tx: Tx, names: Names) -> Text {
  access.writer(tx).check_has(:curate)
  id = tx.new_id()
  save(edit db, id, names)
  id
}

export mutation rename(edit db: State, edit tx: Tx, id: Text, change: Edit<Names>) -> Names {
  access.writer(tx).check_has(:curate)
  if not db.species.has(id) { fail calls.not_found("That species isn't in the catalog.") }
  save(edit db, id, change.over(names_of(db, id)))
  names_of(db, id)
}

// Returns the id of the species that has this scientific name, which is added if it's new.
pub fn find_or_add(edit db: State, edit tx: Tx, names: Names) -> Text {
  if db.species.find(it => it.name, catalog.name_key(names.scientific)) is some((id, _)) {
    return id
  }

  id = tx.new_id()
  save(edit db, id, names)
  id
}

pub fn names_of(db: State, id: Str) -> Names {
  Names(db.species.get(id) else panic("a species is never removed"))
}

fn save(edit db: State, id: Str, names: Names) {
  species = Species { scientific_name: names.scientific.trim(), common_name: names.common.trim() }
  if db.species.has_conflict(id, species) {
    fail calls.invalid("That species is already listed.", field: "scientific")
  }

  db.species.put(id, species)
}
