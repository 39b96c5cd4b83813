// A specimen as everyone who is signed in may see it.
import fields
import ../share/grams { Grams }
import ../share/terms { Part, Preciousness }
import ./catalog { Kind, Specimen }
import ./preciousness
import ./species { Names }
import ./state { State }

pub data Card {
  key id: Text,
  number: Text,
  species_id: Text,
  species: Names,
  part: Part,
  preciousness: Preciousness,
  weight: Grams,
  reserve: Grams,
  promised: Grams,
  available: Grams,
  note: Text,
}

// The collection's columns keep these names, since they're in addresses that people may have saved.
pub Card is fields.Fields {
  preciousness as "standing"
  available as "spare"
}

pub fn Card.new(db: State, id: Str, specimen: Specimen) -> Card {
  claim result.id == id and if db.specimens.row(id) == specimen { result.is_true(db) }

  Card {
    id,
    number: specimen.number,
    species_id: specimen.kind.species_id,
    species: species.names_of(db, specimen.kind.species_id),
    part: specimen.kind.part,
    preciousness: preciousness.of(db, id, specimen),
    weight: specimen.weight,
    reserve: specimen.reserve,
    promised: specimen.promised,
    available: specimen.available(),
    note: specimen.note,
  }
}

pub spec fn Card.kind(self) -> Kind { Kind { species_id: @species_id, part: @part } }

// Whether all that the ranking goes by is true of the saved specimen.
pub spec fn Card.is_true(self, db: State) -> Bool {
  specimen = db.specimens.row(@id) else return false
  is_untouched = specimen.condition is :intact and specimen.promised == 0
  @kind() == specimen.kind
    and @available == specimen.weight - specimen.promised - specimen.reserve
    and match @preciousness {
      :fragments => specimen.condition is :fragments
      :broken => specimen.condition is :broken
      :to_be_cut => specimen.condition is :intact and specimen.promised > 0
      :intact => is_untouched and not preciousness.is_last_intact(db, @id)
      :last_intact => preciousness.is_last_intact(db, @id)
    }
}
