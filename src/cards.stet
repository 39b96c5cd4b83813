// A specimen as everyone who is signed in may see it.
import fields
import ../share/grams { Grams }
import ../share/terms { Part, Standing }
import ./catalog { Specimen }
import ./species { Names }
import ./standing
import ./state { State }

pub data Card {
  key id: Text,
  number: Text,
  species_id: Text,
  species: Names,
  part: Part,
  standing: Standing,
  weight: Grams,
  reserve: Grams,
  promised: Grams,
  spare: Grams,
  note: Text,
}

pub Card is fields.Fields

pub fn Card.new(db: State, id: Str, specimen: Specimen) -> Card {
  Card {
    id,
    number: specimen.number,
    species_id: specimen.kind.species_id,
    species: species.names_of(db, specimen.kind.species_id),
    part: specimen.kind.part,
    standing: standing.of(db, id, specimen),
    weight: specimen.weight,
    reserve: specimen.reserve,
    promised: specimen.promised,
    spare: specimen.spare(),
    note: specimen.note,
  }
}
