// Lists many specimens at once, from rows that are pasted out of a spreadsheet.
import calls
import csv
import server/backend { Tx }
import ../share/grams { Weight }
import ../share/terms { Condition, Part }
import ./access
import ./catalog { CatalogNumber, Note, ScientificName, ShortText }
import ./books
import ./consent
import ./consent_proofs
import ./species { Names }
import ./specimens { Details }
import ./state { State }

// Other changes wait for an import, so it's kept to a size that takes a moment.
const max_rows = 1_000
const max_columns = 100

data Row {
  number: CatalogNumber,
  species: ScientificName,
  common_name: ShortText = "",
  part: Text,
  condition: Text,
  weight: Weight,
  reserve: Weight,
  shelf: ShortText = "",
  note: Note = "",
}

Row is csv.Csv { common_name as "common name" }

// Two ditto marks would read as the quotes round one cell, with the rows between them inside it.
data RunOn { line: Int }

// Returns how many were listed. If any row is refused, none are.
export mutation add_all(edit db: State, edit tx: Tx, sheet: Text) -> Int {
  claim if succeeds and books.are_right(old db) { consent.is_kept(old db, db) }

  access.writer(tx).check_has(:curate)
  rows = read_rows(sheet) catch problem {
    reason: Text = match problem {
      csv.ParseError(it) => "Line {it.line}: {it.kind.message()}"
      RunOn(it) => "Line {it.line}: a quote mark runs on into the next row"
      csv.RecordError(it) => "Line {it.line}, under “{it.column}”: {it.message}"
    }

    fail calls.invalid(reason, field: "sheet")
  }

  if rows.is_empty() or rows.size > max_rows {
    fail calls.invalid(
      "Paste the headings, and from 1 to {max_rows.with_commas()} rows.",
      field: "sheet",
    )
  }

  for (line, row) in rows {
    // An import only adds specimens, which can't cost a kind its last intact example.
    invariant consent_proofs.only_lists_specimens(old db, db)

    add_row(edit db, edit tx, row) catch calls.CallError(refusal) {
      fail calls.invalid("Line {line}: {refusal.message}", field: "sheet")
    }
  }

  proof consent_proofs.listing_keeps_consent(old db, db)
  rows.size
}

// Returns each row with its line number. A spreadsheet puts tabs between the cells that it copies,
// and leaves their quote marks as they were typed.
fn read_rows(sheet: Str) -> List<(Int, Row)> {
  is_copied = sheet.trim().cut('\n').0.has('\t')
  separator: csv.Separator = if is_copied { '\t' } else { ',' }
  leniency = csv.Leniency { quotes: if is_copied { :allow_stray } else { :strict } }
  text = csv.repair(sheet, separator, leniency)
  var reader = csv.named_reader(text, separator, max_cells: max_columns), rows = List<(Int, Row)>()
  reader.rename_columns(name => name.trim().lower_ascii())
  options = csv.RecordOptions { allow_missing: ["common name", "shelf", "note"], trim_cells: true }
  while rows.size <= max_rows and reader.next() {
    if reader.row.all(cell => cell.is_blank()) { continue }
    if is_copied and reader.row.any(cell => cell.has('\n') and cell.has('\t')) {
      fail RunOn { line: reader.line }
    }

    rows.push((reader.line, reader.decode<Row>(records: options)))
  }

  rows
}

fn add_row(edit db: State, edit tx: Tx, row: Row) {
  part = Part.from_name(row.part.lower_ascii())
    else fail calls.invalid("The part has to be one of {Part.all.map(it => it.name).join(", ")}.")
  condition = Condition.from_name(row.condition.lower_ascii())
    else fail calls.invalid("The condition has to be intact, broken or fragments.")

  species_id = species.find_or_add(edit db, edit tx, Names {
    scientific: row.species,
    common: row.common_name,
  })

  Row { number, weight, reserve, shelf, note, .. } = row
  details = Details { number, species_id, part, condition, weight, reserve, shelf, note }
  _ = specimens.list_new(edit db, edit tx, details)
}
