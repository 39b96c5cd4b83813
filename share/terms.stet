// The words that describe specimens and requests, on the server and on the page.

pub table Part | label: Str {
  bone         | "Bone"
  tooth        | "Tooth"
  skin         | "Skin"
  hair         | "Hair"
  feather      | "Feather"
  eggshell     | "Eggshell"
  shell        | "Shell"
  tissue       | "Tissue"
}

// What state a specimen is in on its shelf.
pub table Condition | label: Str {
  fragments         | "Fragments"
  broken            | "Broken"
  intact            | "Intact"
}

// How precious a specimen is, from least to most. One that's `to_be_cut` is intact on its shelf,
// but an approved request counts as having cut it already.
pub table Preciousness | label: Str {
  fragments            | "Fragments"
  broken               | "Broken"
  to_be_cut            | "Due to be cut"
  intact               | "Intact"
  last_intact          | "Last intact"
}

// Where a request has got to. It only goes to the chair if it's for the last intact example, or for
// a specimen that the chair has sent it back from.
pub table Stage | label: Str {
  submitted     | "With the curator"
  with_chair    | "With the chair"
  approved      | "Approved"
  cut           | "Cut"
  declined      | "Declined"
  withdrawn     | "Withdrawn"
}

pub fn reference(request_number: Int) -> Text { "SR-{request_number}" }

pub fn study_reference(study_number: Int) -> Text { "ST-{study_number}" }

// How many samples a study has.
pub type StudySize = Int where 2 <= it <= 50

// The Requests list can be sorted by all of its columns at once.
pub const max_register_sorts = 6
