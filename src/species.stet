// The species that the museum holds. Everyone may read the list, and curators keep it.
import calls { Edit }
import fields
import server/backend { Tx, User }
import ../share/terms { Part }
import ./access
import ./catalog { Kind, ScientificName, ShortText, Species }
import ./state { State }

pub data Names { scientific: ScientificName, common: ShortText }

pub fn Names.new(saved: Species) -> Names {
  Names { scientific: saved.scientific_name, common: saved.common_name }
}

// The page shows a common name first, if there is one.
pub fn Names.as_shown(self) -> Text { "{@common} {@scientific}".trim() }

// How many specimens there are of one part, and how many of those no approved sample will cut.
pub data PartCount { key part: Part, count: Int, staying_intact: Int }

// The Species page sorts by `shown_name`.
pub data ListedSpecies {
  key id: Text,
  names: Names,
  shown_name: Text,
  part_counts: List<PartCount>,
}

pub ListedSpecies is fields.Fields

// These are in the order of their scientific names.
export query list(_: User, db: State) -> List<ListedSpecies> {
  db.species.all_by(it => it.name).map(row => ListedSpecies {
    id: row.key(),
    names: Names(row.value()),
    shown_name: Names(row.value()).as_shown(),
    part_counts: part_counts_of(db, row.key()),
  })
}

fn part_counts_of(db: State, species_id: Str) -> List<PartCount> {
  every_part = Part.all.map(part => {
    kind = Kind { species_id, part }
    PartCount {
      part,
      count: db.specimens.count_by(it => it.kind, kind.key()),
      staying_intact: db.specimens.count_by(it => it.staying_intact, kind.key()),
    }
  })

  every_part.filter(it => it.count > 0)
}

export mutation add(edit db: State, edit tx: Tx, names: Names) -> Text {
  access.writer(tx).check_has(:curate)
  id = tx.new_id()
  save(edit db, id, names)
  id
}

export mutation rename(edit db: State, edit tx: Tx, id: Text, change: Edit<Names>) -> Names {
  access.writer(tx).check_has(:curate)
  if not db.species.has(id) { fail calls.not_found("That species isn't in the catalog.") }
  save(edit db, id, change.over(names_of(db, id)))
  names_of(db, id)
}

// Returns the id of the species that has this scientific name, which is added if it's new.
pub fn find_or_add(edit db: State, edit tx: Tx, names: Names) -> Text {
  if db.species.find(it => it.name, catalog.name_key(names.scientific)) is some((id, _)) {
    return id
  }

  id = tx.new_id()
  save(edit db, id, names)
  id
}

pub fn names_of(db: State, id: Str) -> Names {
  Names(db.species.get(id) else panic("a species is never removed"))
}

fn save(edit db: State, id: Str, names: Names) {
  species = Species { scientific_name: names.scientific.trim(), common_name: names.common.trim() }
  if db.species.has_conflict(id, species) {
    fail calls.invalid("That species is already listed.", field: "scientific")
  }

  db.species.put(id, species)
}
