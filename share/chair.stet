// Whether a curator's choice also needs the chair's signature (rules 2 and 13 of NOTES.md). The
// server and the page both ask this, and only the checks in src/rules.stet say it again.
import ./terms { Preciousness }

pub table Ground | is_last_intact: Bool | was_refused: Bool {
  last_intact    | true                 | false
  refused        | false                | true
  both           | true                 | true
}

// These follow the specimen's number, in a line of history or a refusal.
pub table Ground.words(self) -> Str {
  :last_intact => "the last intact example"
  :refused     => "which the chair had sent this request back from"
  :both        => "the last intact example, which the chair had sent this request back from"
}

// This is none if a curator's approval is enough. `refused_ids` are the specimens that the chair
// has sent the request back from.
pub fn why_signs(preciousness: Preciousness, specimen_id: Str, refused_ids: [Text]) -> Ground? {
  claim (result?.is_last_intact == true) == (preciousness is :last_intact)
  claim (result?.was_refused == true) == refused_ids.has(specimen_id)

  match (preciousness, refused_ids.has(specimen_id)) {
    (:last_intact, false) => :last_intact
    (:last_intact, true) => :both
    (_, true) => :refused
    (_, false) => none
  }
}
