// A researcher says what they need, and sees the matching specimens ranked as they type.
import widgets/combobox
import ../../share/grams { Amount, Grams, Weight }
import ../../share/terms { Part }
import ../../src/cards { Card }
import ../../src/ranking
import ../../src/species { ListedSpecies }
import ./layout { Shell }
import ./parts { short_name, species_option, species_options }
import ./ranking_list { RankingList }

// What's needed is kept in the address, so another screen can link to a form that's filled in.
view AskScreen(
  edit species_id: Text = "",
  edit part: Part = :bone,
  edit amount: Text = "",
) at "/ask" in Shell {
  live all_species = await Server.species.list()
  live ranked = await Server.ranking.rank(@species_id, @part, typed_weight(@amount))
  live chosen = @all_species.first_where(listed => listed.id == @species_id)

  fn choose_species(listed: ListedSpecies) {
    @species_id = listed.id
    if not listed.holdings.any(it => it.part == @part) {
      @part = listed.holdings.first()?.part else :bone
    }
  }

  <title>"Ask for a sample"</title>
  <header>
    <hgroup>
      <h1>"Ask for a sample"</h1>
      <p>"Say what you need, and see which specimens the museum could best spare it from."</p>
    </hgroup>
  </header>
  <div class="asking">
    <section class="need">
      <h2>"What you need"</h2>
      <SpeciesPicker
        key={@species_id}
        all={@all_species}
        chosen={@chosen}
        on.pick={choose_species(value)}
      />
      <div class="pair">
        <label>
          "Part"
          <select value={edit @part}>
            for option in Part.all if option == @part or is_held(@chosen, option) {
              <option value={option.name}>{option.label}</option>
            }
          </select>
        </label>
        <label>
          "Amount in grams"
          <input
            name="amount"
            inputmode="decimal"
            placeholder="0.05"
            autocomplete="off"
            value={edit @amount}
            required
          />
        </label>
      </div>
      if 0 < typed_weight(@amount) < 1 {
        <small class="muted">"That's {typed_weight(@amount).units} mg."</small>
      }
    </section>
    <section class="matches">
      <h2>"Matching specimens"</h2>
      if @chosen is none {
        <p class="empty">
          "Choose a species, and its specimens are ranked here, with the least precious first."
        </p>
      } else {
        <Substitutes
          cards={@ranked.substitutes}
          on.choose={(@species_id, @part) = (value.species_id, value.part)}
        />
        <RankingList ranking={@ranked} amount={typed_weight(@amount)}>
          view choice(_card) { "" }
        </RankingList>
      }
    </section>
  </div>
}

// Until there's an amount, the specimens are ranked for none.
fn typed_weight(typed: Str) -> Weight { Weight.of(Grams.read(typed.trim()) else 0) else 0 }

fn is_held(listed: ListedSpecies?, part: Part) -> Bool {
  if listed is some(it) { it.holdings.any(holding => holding.part == part) } else { true }
}

view SpeciesPicker(all: List<ListedSpecies>, chosen: ListedSpecies?, on.pick: ListedSpecies) {
  live label = chosen.map(listed => species_option(listed).label) else ""
  var search: Text? = none

  <label>
    "Species"
    <combobox.Combobox
      text={@search else @label}
      options={species_options(all, @search else "")}
      mode={:auto_highlight}
      placeholder="Search by common or scientific name"
      no_options="The museum lists no such species."
      required
      on.input={@search = value}
      on.blur={@search = none}
      on.pick={
        @search = none
        if all.first_where(listed => listed.id == value.value) is some(listed) { on.pick(listed) }
      }
    >
      view row(option) { {option.label} }
    </combobox.Combobox>
  </label>
}

view Substitutes(cards: List<Card>, on.choose: Card) {
  if not cards.is_empty() {
    <aside class="substitutes">
      <h3>"Would something less precious do?"</h3>
      <ul class="list">
        for card in cards {
          <li>
            <div>
              "{short_name(card.species)} {card.part.name}"
              <small>
                "{card.number} · {card.standing.label} · {grams.text(card.spare)} to spare"
              </small>
            </div>
            <button
              type="button"
              class="small"
              aria-label="Switch to {card.number}"
              on.click={on.choose(card)}
            >
              "Switch"
            </button>
          </li>
        }
      </ul>
    </aside>
  }
}
