// What the museum has, as it's saved. A form shows the message that follows each `where`.
import unicode
import server/store
import ../share/grams { Grams, Weight }
import ../share/terms { Condition, Part }

pub type ScientificName = Text
  where not it.is_blank() and it.char_count() <= 100, "Enter a name of up to 100 characters."

pub type ShortText = Text where it.char_count() <= 100, "Keep this to 100 characters."

pub type CatalogNumber = Text
  where not it.is_blank() and it.char_count() <= 40, "Enter a number of up to 40 characters."

pub type Note = Text where it.char_count() <= 2_000, "Keep this to 2,000 characters."

// ## Species

pub data Species { scientific_name: ScientificName, common_name: ShortText }

// Names that differ only in case or spacing have the same key. Pasted text can have other kinds of
// space, and characters that can't be seen at all.
pub fn name_key(name: Str) -> Text {
  var visible = ""
  for c in name.chars {
    if not unicode.is_default_ignorable(c) { visible.push_char(c) }
  }

  unicode.words(unicode.name_key(visible)).join(" ")
}

expect name_key(" Raphus  Cucullatus ") == name_key("raphus cucullatus")

// A scientific name's first word is its genus.
pub fn genus_key(name: Str) -> Text { name_key(name).cut(' ').0 }

expect genus_key(" Raphus  cucullatus") == genus_key("RAPHUS")
expect genus_key("Raphus cucullatus") != genus_key("Raphusia cucullatus")

pub data SpeciesIndexes { name: store.Index<Text>, genus: store.Index<Text> }

pub SpeciesIndexes is store.Indexes<Text, Species> {
  fn add_keys(edit self, _id: Text, species: Species) {
    @name.add_unique(name_key(species.scientific_name))
    @genus.add(genus_key(species.scientific_name))
  }
}

// ## Specimens

// Specimens of the same kind can stand in for one another.
pub data Kind { species_id: Text, part: Part }

pub fn Kind.key(self) -> (Text, Text) { (@species_id, @part.name) }

// `promised` is the sum of the samples that are approved and not yet cut. The `where` is the desk's
// first rule: no Specimen can exist whose approved samples would take it below its reserve.
pub data Specimen {
  number: CatalogNumber,
  kind: Kind,
  condition: Condition,
  weight: Weight,
  reserve: Weight,
  promised: Weight = 0,
  shelf: ShortText = "",
  note: Note = "",
} where reserve + promised <= weight

// How much more can be approved, which the page calls "to spare".
pub fn Specimen.available(self) -> Grams { @weight - @reserve - @promised }

// Whether it would still be intact if every approved sample were cut.
pub fn Specimen.stays_intact(self) -> Bool { @condition is :intact and @promised == 0 }

pub data SpecimenIndexes {
  number: store.Index<Text>,
  kind: store.Index<(Text, Text)>,
  staying_intact: store.Index<(Text, Text)>,  // by kind
}

pub SpecimenIndexes is store.Indexes<Text, Specimen> {
  fn add_keys(edit self, _id: Text, specimen: Specimen) {
    @number.add_unique(name_key(specimen.number))
    @kind.add(specimen.kind.key())
    if specimen.stays_intact() { @staying_intact.add(specimen.kind.key()) }
  }
}

// A line in a specimen's history.
pub data LogEntry { at: Moment, author_id: Text, text: Text }

// A line in the list of notable changes. It has its own copy of the number, the species and the
// part as they were just before, so that no later edit or removal alters what it says.
pub data NotableChange {
  at: Moment,
  author_id: Text,
  specimen_id: Text,
  number: Text,
  species: Species,
  part: Part,
  text: Text,
  leaves_no_spare: Bool,
}
