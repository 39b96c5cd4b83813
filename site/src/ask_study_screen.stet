// A researcher asks for a whole study, and sees each line's suggested specimens as they type.
import calls
import editing { Draft }
import router
import widgets/combobox
import ../../share/grams
import ../../share/terms { Part }
import ../../src/planning
import ../../src/species { ListedSpecies }
import ../../src/study_asking { Line, NewStudy }
import ./layout { Field, Shell }
import ./need_fields { listed_parts }
import ./parts { PreciousnessBadge, species_option, species_options }

view AskStudyScreen() at "/ask/study" in Shell {
  live all_species = await Server.species.list()
  var draft = Draft<NewStudy>.blank().preset((edit new) => new.lines.add().id.set(0))
  live total = @draft.lines.sum(line => line.samples.value().map(count => Int(count)) else 0)

  <title>"Ask for a study"</title>
  <header>
    <hgroup>
      <h1>"Ask for a study"</h1>
      <p>"Ask for 2 to 50 samples at once. Each will come from a different specimen."</p>
    </hgroup>
    <a class="button" href="/ask">"Ask for just one"</a>
  </header>
  <form
    class="study-form"
    edits={edit @draft}
    key={1}
    on.submit={
      id = await Server.study_asking.ask(form)
      router.push("/studies/{id}")
    }
  >
    <h2>"What you need"</h2>
    for i, line in @draft.lines {
      <div class="card stack line" role="group" aria-label="Line {i + 1}">
        <div class="row">
          <h3>"Line {i + 1}"</h3>
          if @draft.lines.size > 1 {
            <button
              type="button"
              class="ghost small end"
              aria-label="Remove line {i + 1}"
              on.click={_ = @draft.lines.remove(i)}
            >
              "Remove"
            </button>
          }
        </div>
        <LineFields line={edit @draft.lines[i]} all_species={@all_species}/>
        if line.species_id.value() is some(species_id) {
          <Suggestions species_id={species_id} line={line}/>
        }
      </div>
    }
    <div class="row">
      <button type="button" on.click={@draft.lines.add().id.set(1 + Random.below(1 << 50))}>
        "Add a line"
      </button>
      <output class="muted">"{@total.with_noun("sample", "samples")} in all"</output>
    </div>
    <h2>"Why you need it"</h2>
    <Field label="Project title" value={edit @draft.title} autocomplete="off" required/>
    <label>
      "Purpose and method"
      <textarea value={edit @draft.purpose} rows="5" required></textarea>
    </label>
    <small class="muted">"Only you and the museum's staff can read this."</small>
    <div><button class="primary">"Send to the curator"</button></div>
  </form>
}

view LineFields(edit line: Draft<Line>, all_species: List<ListedSpecies>) {
  live chosen = all_species.first_where(listed => @line.species_id.value() == listed.id)
  live offered = @chosen.map(listed => listed_parts(listed)) else Part.all.map(it => it)
  var search = ""

  <div class="line-fields">
    <div>
      <label>
        "Species"
        <combobox.SelectField
          value={edit @line.species_id}
          options={species_options(all_species, @search)}
          saved={@chosen.map(listed => species_option(listed))}
          mode={:auto_highlight}
          placeholder="Search by common or scientific name"
          no_options="The museum lists no such species."
          on.search={@search = value}
          on.change={
            if not @offered.any(part => @line.part.value() == part) {
              @line.part.set(@offered.first() else :bone)
            }
          }
          required
        />
      </label>
    </div>
    <div>
      <label>
        "Part"
        <select value={edit @line.part}>
          for part in Part.all if @line.part.value() == part or @offered.has(part) {
            <option value={part.name}>{part.label}</option>
          }
        </select>
      </label>
    </div>
    <Field
      label="Samples"
      inputmode="numeric"
      value={edit @line.samples}
      autocomplete="off"
      required
    />
    <Field
      label="Grams each"
      inputmode="decimal"
      placeholder="0.05"
      value={edit @line.amount}
      autocomplete="off"
      required
    />
  </div>
}

view Suggestions(species_id: Text, line: Draft<Line>) {
  live samples = line.samples.value() else 1
  live amount = line.amount.value()
  live loaded = Server.planning.preview(species_id, line.part.value() else :bone, @samples, @amount)
  live shown = calls.keep_previous(@loaded)

  if @shown.value is some(turns) {
    if not turns.is_empty() {
      <ul class="suggested" aria-label="Suggested specimens">
        for turn in turns key turn.card?.id {
          card = turn.card else continue
          <li>
            // The page can't put added lines back after a link, so this one leaves the form open.
            <a href="/specimens/{card.id}" target="_blank">{card.number}</a>
            <PreciousnessBadge preciousness={card.preciousness}/>
            if turn.needs_chair { <small>"Needs the chair's signature"</small> }
          </li>
        }
      </ul>
    }
    if turns.size < @samples and not @shown.is_stale {
      <p class="alert warning">
        if turns.is_empty() {
          "No specimen"
        } else {
          "Only {turns.size.with_noun("specimen", "specimens")}"
        }
        " can spare {@amount.map(it => grams.text(it)) else "anything"}."
      </p>
    }
  }
}
