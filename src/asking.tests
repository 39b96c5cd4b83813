import test_tabs { BrowserTab, css, open_blank_tab }
import server/scenarios { anonymous, kill, start, wait }
import ./account { joined }
import ./desk
import ./helpers {
  mailed_by, Museum, open_museum, particulars_for, pick_dodo, species_field, write_proposal,
}
import ./main { play }
import ./requests
import ./sample_collection

with scenarios

test "a request needs a matching specimen that can spare its amount" {
  play(() => {
    museum = open_museum()
    (_, feather) =
      (museum.add("B1", :broken), museum.add("F1", :broken, weight: 50, part: :feather))
    expect museum.dossier(museum.ask(4)).summary.reference == "SR-1"
    expect museum.ask(4.001) fails e and e.message == "No matching specimen can spare 4.001 g."
    expect museum.ann.send(Server.asking.ask("moa", :bone, none, particulars_for(1))) fails e
      and e.kind is :invalid
    expect museum.ann.send(
      Server.asking.ask(museum.dodo, :bone, feather, particulars_for(1))
    ) fails e and e.message.contains("isn't of that species and part")
  })
}

test "only its researcher can amend a request, and a stranger can't even find it" {
  play(() => {
    museum = open_museum()
    _ = museum.add("B1", :broken)
    (id, bo) = (museum.ask(3), joined("bo"))
    amending = museum.amending(id, 2)
    expect bo.send(amending) fails e and e.kind is :not_found
    expect bo.send(Server.requests.one(id)) fails e and e.kind is :not_found
    expect anonymous().send(Server.requests.one(id)) fails e and e.kind is :signed_out
    expect museum.cora.send(amending) fails e and e.kind is :forbidden

    expect museum.amend(id, 5) fails e and e.field == "amount"
    _ = museum.ann.send(amending)
    expect museum.history(id) == ["Asked for 3 g", "Amended the request from 3 g to 2 g"]
  })
}

test "a request is made once, even if it's sent again after the server is killed" {
  play(() => {
    museum = open_museum()
    _ = museum.add("B1", :broken)
    same_call = museum.ann.with_header("idempotency-key", "k1")
    first = museum.ask(1, researcher: same_call)
    kill()
    start([])
    expect museum.ask(1, researcher: same_call) == first
    expect museum.dossier(museum.ask(1)).summary.reference == "SR-2"
  })
}

test "a researcher prefers an intact bone, is told of a broken one, asks and amends"
    with test_tabs {
  play(() => {
    museum = open_museum()
    (whole, _) = (museum.add("Whole", :intact), museum.add("Snapped", :broken))
    tab = museum.ann.open_tab("/specimens/{whole}")
    tab.click("Ask for a sample")
    tab.type("Amount in grams", "0.05")
    expect tab.is_visible("That's 50 mg.")
    expect tab.is_visible("Snapped can give this amount, and is less precious than Whole.")
    write_proposal(tab)
    tab.type("Amount in grams", "5")
    tab.click("Send to the curator")
    expect tab.is_visible("No matching specimen can spare 5 g.")

    tab.type("Amount in grams", "0.05")
    tab.click("Send to the curator")
    expect tab.texts(css("h1")) == ["What dodos ate With the curator"]
    expect tab.is_visible("The researcher would prefer Whole.")
    tab.click("Amend")
    tab.type("Amount in grams", "0.03")
    tab.click("Save changes")
    expect tab.texts(css(".wanted")) == ["0.03 g of bone from Dodo Raphus cucullatus"]
    expect tab.texts(css(".outcome"))[0] == "9.97 g would remain, against a reserve of 6 g."
  })
}

test "an amendment that changes nothing adds no line, and a new title is a rewording"
    with test_tabs {
  play(() => {
    museum = open_museum()
    _ = museum.add("D", :broken)
    id = museum.ask(1)
    tab = museum.ann.open_tab("/requests/{id}")
    tab.click("Amend")
    expect mailed_by(() => tab.click("Save changes")).is_empty()
    expect tab.count(css("dialog")) == 0 and museum.history(id) == ["Asked for 1 g"]

    tab.click("Amend")
    tab.type("Project title", "Dodo genomes")
    expect mailed_by(() => tab.click("Save changes")) == ["admin", "cora"]
    expect museum.history(id) == ["Asked for 1 g", "Reworded the proposal"]
  })
}

test "a proposal is still in its form after a look at a specimen, or a reload" with test_tabs {
  play(() => {
    museum = open_museum()
    _ = museum.add("Snapped", :broken)
    tab = museum.ann.open_tab("/ask")
    pick_dodo(tab)
    tab.type("Amount in grams", "1")
    write_proposal(tab)
    if each(true, false) {
      tab.click("Snapped")
      tab.back()
    } else {
      tab.reload()
    }

    expect tab.value("Purpose and method") == "Stable isotopes."
    tab.click("Send to the curator")
    expect tab.texts(css(".wanted")) == ["1 g of bone from Dodo Raphus cucullatus"]
  })
}

// ## What the form shows is what's sent

// Gives each of Ann's requests as, for example, "0.1 g of Dodo bone".
fn asked(museum: Museum) -> List<Text> {
  museum.ann.send(Server.desk.mine()).own
    .map(it => "{grams.text(it.amount)} of {it.species.common} {it.part.name}")
}

test "a species that's typed over the picked one stops the form, until it's picked too"
    with test_tabs {
  set_time_limit(2m)  // This runs in Chromium.
  play(() => {
    museum = open_museum()
    museum.cora.send(Server.sample_collection.load())
    tab = museum.ann.open_tab("/ask")
    pick_dodo(tab)
    tab.type("Amount in grams", "0.1")
    write_proposal(tab)
    if each(true, false) {
      tab.type(species_field, "Great auk")
      tab.click("Send to the curator")
    } else {
      tab.type(species_field, "Giant moa")
      tab.press("enter")
    }

    expect asked(museum).is_empty() and tab.is_visible("Choose one of the options.")
    expect ["Amount in grams", "Project title", "Purpose and method"].map(it => tab.value(it))
      == ["0.1", "What dodos ate", "Stable isotopes."]
    tab.type(species_field, "Great auk")
    tab.click("Great auk (Pinguinus impennis)")
    tab.type("Part", "bone")
    tab.click("Send to the curator")
    expect asked(museum) == ["0.1 g of Great auk bone"]
  })
}

table Bird | common: Str | scientific: Str {
  dodo     | "Dodo"      | "Raphus cucullatus"
  relative | "Solitaire" | "Raphus solitarius"
}

fn Bird.label(self) -> Text { "{@common} ({@scientific})" }

type Gesture =
  | pick(Bird)
  | type_name(Bird)
  | type_label(Bird)
  | type_other
  | clear
  | leave_field
  | escape
  | switch
  | start_over
  | reload

type Gestures = List<Gesture> where it.size <= 4

// These use the keyboard, so that the simulated browser can run them.
fn Gesture.make(self, tab: BrowserTab) {
  match self {
    :pick(bird) => {
      tab.type(species_field, bird.common)
      tab.press("enter")
    }
    :type_name(bird) => tab.type(species_field, bird.common)
    :type_label(bird) => tab.type(species_field, bird.label())
    :type_other => tab.type(species_field, "Raphus")
    :clear => tab.type(species_field, "")
    :leave_field => tab.focus("Project title")
    :escape => tab.press_in(species_field, "escape")
    :switch => if tab.is_visible("Switch to Solitaire 1") {
      tab.press_in("Switch to Solitaire 1", "enter")
    }
    :start_over => tab.press_in(css("nav a", text: "Ask"), "enter")
    :reload => tab.reload()
  }
}

test "however its field was used, a request is for the species that it names and that's ranked" (
  gestures: Gestures,
) with test_tabs {
  set_time_limit(2m)
  play(() => {
    museum = open_museum()
    relative = museum.add_species(Bird.relative.scientific, common: Bird.relative.common)
    _ = museum.add("Solitaire 1", :broken, species_id: relative)
    _ = museum.add("Dodo 1", :intact)
    tab = museum.ann.open_tab("/ask?species_id={museum.dodo}")
    for gesture in gestures { gesture.make(tab) }
    named = Bird.all.first_where(bird => bird.label() == tab.value(species_field))
    write_proposal(tab)
    tab.type("Amount in grams", "1")
    ranked = tab.texts(css(".able a"))
    tab.press("enter")
    if named is some(bird) {
      expect asked(museum) == ["1 g of {bird.common} bone"] and ranked == ["{bird.common} 1"]
    } else {
      expect asked(museum).is_empty() and ranked.is_empty()
      expect tab.attribute(species_field, "aria-invalid") == "true"
    }
  })
}

// Lists broken D and intact A, and opens the form for a dodo bone in a browser of this language.
fn open_form_in(museum: Museum, language: Str) -> BrowserTab {
  _ = (museum.add("D", :broken), museum.add("A", :intact, weight: 20))
  open_blank_tab(browser: "laptop").set_language(language)
  tab = museum.ann.open_tab("/ask?species_id={museum.dodo}", browser: "laptop")
  write_proposal(tab)
  tab
}

test "an amount with a decimal comma is ranked as it's saved" with test_tabs {
  play(() => {
    museum = open_museum()
    tab = open_form_in(museum, each("de", "fr"))
    tab.type("Amount in grams", "0,05")
    expect tab.is_visible("That's 50 mg.")
    expect tab.texts(css(".outcome"))[0] == "9.95 g would remain, against a reserve of 6 g."

    tab.type("Amount in grams", "4,5")
    expect tab.texts(css(".able a, .able .preciousness")) == ["A", "Last intact"]
    expect tab.texts(css(".outcome")) == [
      "15.5 g would remain, against a reserve of 6 g.",
      "It has 4 g to spare, which is 0.5 g short.",
    ]

    tab.click("Send to the curator")
    expect asked(museum) == ["4.5 g of Dodo bone"]
  })
}

test "a full-width digit is ranked as it's saved" with test_tabs {
  play(() => {
    museum = open_museum()
    tab = open_form_in(museum, "en-US")
    tab.type("Amount in grams", "１")
    expect tab.texts(css(".outcome"))[0] == "9 g would remain, against a reserve of 6 g."
    tab.click("Send to the curator")
    expect asked(museum) == ["1 g of Dodo bone"]
  })
}

table Language | tag: Str {
  english      | "en-US"
  german       | "de"
  french       | "fr"
  arabic       | "ar-EG"
}

table Digits | zero: Int {
  plain      | 0x30
  full_width | 0xFF10
  arabic     | 0x660
}

table Mark | text: Str {
  point    | "."
  comma    | ","
  arabic   | "٫"
  space    | " "
}

type Whole = Int where 0 <= it <= 13
type Fraction = Int where 0 <= it <= 999
data Spelling { digits: Digits, whole: Whole, fraction: (Mark, Fraction)?, is_padded: Bool }

fn Spelling.text(self) -> Text {
  var written = ""
  for c in "{@whole}{@fraction.map(((mark, n)) => "{mark.text}{n}") else ""}".chars {
    written.push_char(c.to_digit(10).map(n => Char(@digits.zero + n)) else c)
  }

  if @is_padded { " {written} " } else { written }
}

test "however an amount is written, the form ranks for what it saves" (
  language: Language,
  spelling: Spelling,
  is_reloaded: Bool,
) with test_tabs {
  set_time_limit(2m)
  play(() => {
    museum = open_museum()
    tab = open_form_in(museum, language.tag)
    tab.type("Amount in grams", "2")
    tab.type("Amount in grams", spelling.text())
    if is_reloaded { tab.reload() }
    (able, outcomes) = (tab.texts(css(".able a")), tab.texts(css(".able .outcome")))
    in_milligrams = tab.texts(css(".pair small.muted"))
    tab.press_in("Amount in grams", "enter")
    saved = museum.ann.send(Server.desk.mine()).own.first()?.amount else {
      expect tab.attribute("Amount in grams", "aria-invalid") == "true"
      return
    }

    expect able.has("D") == (saved <= 4)
    expect outcomes.last() == "{grams.text(20 - saved)} would remain, against a reserve of 6 g."
    expect in_milligrams.join("") == if saved < 1 { "That's {saved.units} mg." } else { "" }
  })
}

test "a request isn't sent before its species and amount have been ranked" with test_tabs {
  play(() => {
    museum = open_museum()
    _ = museum.add("S", :broken, weight: 20, part: :skin)
    tab = open_form_in(museum, "en-US")
    tab.type("Amount in grams", "1")
    tab.set_network(:offline)
    (field, entry, expected) =
      each(("Amount in grams", "4.5", "4.5 g of Dodo bone"), ("Part", "skin", "1 g of Dodo skin"))

    tab.type(field, entry)
    expect tab.texts(css(".best a")) == ["D"]
    tab.press_in("Amount in grams", "enter")
    tab.set_network(:ok)
    wait(10s)
    expect asked(museum).is_empty() and tab.has_text(css(".form-error"), "still being ranked")
    tab.press_in("Amount in grams", "enter")
    expect asked(museum) == [expected]
  })
}
