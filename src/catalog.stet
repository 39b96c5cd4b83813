// What the museum has, as it's saved. A form shows the message that follows each `where`.
import unicode
import server/store

pub type ScientificName = Text
  where not it.is_blank() and it.char_count() <= 100, "Enter a name of up to 100 characters."

pub type ShortText = Text where it.char_count() <= 100, "Keep this to 100 characters."

pub data Species { scientific_name: ScientificName, common_name: ShortText }

// Names that differ only in case or spacing have the same key.
pub fn name_key(name: Str) -> Text {
  unicode.name_key(name).split(' ').list().filter(word => not word.is_empty()).join(" ")
}

expect name_key(" Raphus  Cucullatus ") == name_key("raphus cucullatus")

pub data SpeciesIndexes { name: store.Index<Text> }

pub SpeciesIndexes is store.Indexes<Text, Species> {
  fn add_keys(edit self, _id: Text, species: Species) {
    @name.add_unique(name_key(species.scientific_name))
  }
}
