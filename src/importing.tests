import test_tabs { css }
import server/scenarios
import ./helpers { open_museum }
import ./main { play }

with scenarios

const headings = "Number,Species,Part,Condition,Weight,Reserve"

test "pasted rows are listed under the species that they name, whether it's known or new"
    with test_tabs {
  play(() => {
    museum = open_museum()
    tab = museum.cora.open_tab("/specimens")
    tab.click("Import")
    tab.type(
      "Rows",
      [
        "Number\tSpecies\tCommon Name\tPart\tCondition\tWeight\tReserve\tDonor",
        "B1\traphus  cucullatus\t\tBone\tIntact\t12.5\t10\tClark",
        "\t\t\t\t\t\t\t",
        "F1\tPinguinus impennis\tGreat auk\tfeather\tbroken\t0.4\t0.25\t",
      ].join("\n"),
    )
    tab.click("List these specimens")
    expect tab.is_visible("Listed 2 specimens")
    expect tab.texts(css("tbody .species"))
      == ["Dodo Raphus cucullatus", "Great auk Pinguinus impennis"]
    expect tab.texts(css(".with-gauge")) == ["2.5 g", "0.15 g"]
  })
}

const copied_headings = "Number\tSpecies\tPart\tCondition\tWeight\tReserve\tShelf\tNote"

fn copied_row(number: Str, note: Str) -> Text {
  "{number}\tAlca torda\tbone\tintact\t2\t1\tVault\t{note}"
}

test "ditto marks in copied rows don't swallow the row between them" {
  play(() => {
    sheet = [copy copied_headings, copied_row("B1", `"`), copied_row("B2", `"`)].join("\n")
    expect open_museum().cora.send(Server.importing.add_all(sheet)) fails e
      and e.message.starts_with("Line 2: a quote mark")
  })
}

test "copied rows may have a length in inches, or start with a blank line" {
  play(() => {
    (start, note) = each(("", `Femur, 5" long`), ("\n", "Femur"))
    sheet = "{start}{copied_headings}\n{copied_row("B1", note)}"
    expect open_museum().cora.send(Server.importing.add_all(sheet)) == 1
  })
}

// A spreadsheet only puts quotes round a cell that it copies if that has a line break.
fn copied_cell(text: Str) -> Text {
  if text.has('\n') { "\"{text.replace(`"`, `""`)}\"" } else { text }
}

test "each copied row is read as a row of its own, whatever its note, or else none is" {
  notes = ["", "Femur, left", `5" long`, `"Martha" the last`, "Two\nlines, 5\"", `"`, `"Open`]
  for first in notes {
    for second in notes {
      for third in notes {
        written = [first, second, third]
        lines = written.map(note => copied_row("B", copied_cell(note)))
        rows = read_rows("{copied_headings}\n{lines.join("\n")}") catch _ {
          expect written.has(`"`) or written.has(`"Open`)
          continue
        }

        expect rows.map(((_, row)) => row.note[..]) == written
      }
    }
  }
}

test "one bad row is named, and stops the whole import" {
  play(() => {
    museum = open_museum()
    (bad_row, reason) = each(
      ("b1,Alca torda,bone,intact,2,1", "Line 3: Another specimen has the number b1."),
      ("B2,Alca torda,beak,intact,2,1", "Line 3: The part has to be one of bone, tooth"),
      ("B2,Alca torda,bone,fine,2,1", "Line 3: The condition has to be"),
      ("B2,Alca torda,bone,intact,2,3", "Line 3: The reserve can't be more than the weight."),
      ("B2,Alca torda,bone,intact,heavy,1", "Line 3, under “weight”: must be a number"),
      ("B2,Alca torda,bone,intact,-2,1", "Line 3, under “weight”: Enter a weight"),
      ("B2,Alca torda", "Line 3: "),
    )

    sheet = "{headings}\nB1,Alca torda,bone,intact,2,1\n{bad_row}"
    expect museum.cora.send(Server.importing.add_all(sheet)) fails e and e.message.contains(reason)
    expect museum.cora.send(Server.species.list()).size == 1
  })
}

test "only a curator imports, and up to a thousand rows at a time" {
  play(() => {
    museum = open_museum()
    rows = List.filled_by(1_001, i => "B{i},Alca torda,bone,intact,2,1")
    most = Server.importing.add_all("{headings}\n{rows[1..].join("\n")}")
    expect museum.chan.send(most) fails e and e.kind is :forbidden
    expect museum.cora.send(Server.importing.add_all("{headings}\n{rows.join("\n")}")) fails e
      and e.field == "sheet"
    expect museum.cora.send(Server.importing.add_all(each("", headings))) fails e
      and e.field == "sheet"
    expect museum.cora.send(most) == 1_000
  })
}
