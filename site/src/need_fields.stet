// The fields in which a researcher says what they need.
import widgets/combobox
import ../../share/grams { Amount }
import ../../share/terms { Part }
import ../../src/species { ListedSpecies }
import ./parts { species_option, species_options }

// `amount` is tied to its field, so it's read just as the form reads it. It's none until it's
// valid.
pub view NeedFields(
  all_species: List<ListedSpecies>,
  edit species_id: Text,
  edit part: Part,
  edit amount: Amount?,
) {
  live chosen = all_species.first_where(listed => listed.id == @species_id)
  live offered = @chosen.map(listed => listed_parts(listed)) else Part.all.map(it => it)

  fn choose_species(picked: ListedSpecies?) {
    @species_id = picked?.id else ""
    parts = listed_parts(picked else return)
    if not parts.has(@part) { @part = parts.first() else :bone }
  }

  <SpeciesPicker all={all_species} chosen={@chosen} on.pick={choose_species(value)}/>
  <div class="pair">
    <label>
      "Part"
      <select value={edit @part}>
        for option in Part.all if option == @part or @offered.has(option) {
          <option value={option.name}>{option.label}</option>
        }
      </select>
    </label>
    <div>
      <label>
        "Amount in grams"
        <input
          name="amount"
          inputmode="decimal"
          placeholder="0.05"
          autocomplete="off"
          value={edit @amount}
          required
        />
      </label>
      if @amount is some(amount) and amount < 1 {
        <small class="muted">"That's {amount.units} mg."</small>
      }
    </div>
  </div>
}

pub fn listed_parts(listed: ListedSpecies) -> List<Part> { listed.part_counts.map(it => it.part) }

// Typing takes back the pick, so the field never says one species while another is chosen.
view SpeciesPicker(all: List<ListedSpecies>, chosen: ListedSpecies?, on.pick: ListedSpecies?) {
  var search = ""

  <div>
    <label>
      "Species"
      <combobox.Combobox
        name="species_id"
        text={chosen.map(listed => species_option(listed).label) else @search}
        options={species_options(all, @search)}
        mode={:auto_highlight}
        placeholder="Search by common or scientific name"
        no_options="The museum lists no such species."
        form-value={chosen?.id else ""}
        form-problem={if chosen is none { "Choose one of the options." }}
        required
        on.input={
          @search = value
          on.pick(all.first_where(listed => species_option(listed).label == value))
        }
        on.blur={if chosen is not none { @search = "" }}
        on.pick={
          @search = ""
          on.pick(all.first_where(listed => listed.id == value.value))
        }
      >
        view row(option) { {option.label} }
      </combobox.Combobox>
    </label>
  </div>
}
