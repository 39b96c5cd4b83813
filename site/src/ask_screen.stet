// A researcher says what they need, and sees the matching specimens ranked as they type.
import calls
import router
import ../../share/grams { Amount }
import ../../share/terms { Part }
import ../../src/asking
import ../../src/cards { Card }
import ../../src/proposing { Particulars }
import ../../src/ranking { Extent, Need }
import ../../src/species
import ./layout { Field, Shell }
import ./need_fields { NeedFields }
import ./ranking_list { PreferenceAdvice, RankingList, Substitutes }

// What's needed is kept in the address, so another screen can link to a form that's filled in.
view AskScreen(
  edit species_id: Text = "",
  edit part: Part = :bone,
  edit amount: Amount? = none,
  edit prefer: Text = "",
  edit extent: Extent = :best,
) at "/ask" in Shell {
  live all_species = await Server.species.list()
  live ranked = await Server.ranking.rank(@species_id, @part, @amount, @extent, @prefer)

  // A preference lapses if that specimen no longer matches, or can't spare the amount.
  live preferred = @ranked.able.first_where(card => card.id == @prefer)

  // The species is read from its field, which stops the form until one is picked. On a slow
  // connection, the ranking on the screen may be for an earlier entry.
  fn send(species_id: Text, particulars: Particulars) {
    if @ranked.need != Need { species_id, part: @part, amount: particulars.amount } {
      fail calls.invalid("The specimens were still being ranked. Look at them, and send it again.")
    }

    id = await Server.asking.ask(species_id, @part, @preferred?.id, particulars)
    router.push("/requests/{id}")
  }

  <title>"Ask for a sample"</title>
  <header>
    <hgroup>
      <h1>"Ask for a sample"</h1>
      <p>"Say what you need, and see which specimens the museum could best spare it from."</p>
    </hgroup>
    <a class="button" href="/ask/study">"Ask for a study"</a>
  </header>

  // The key has the page put the proposal back after a link or a reload, though the ranking
  // changed.
  <form
    class="asking"
    key={1}
    on.submit={
      // allow(unchecked-edit): this adds a request, and the amount starts from the address.
      await send(form)
    }
  >
    <div class="stack">
      <h2>"What you need"</h2>
      <NeedFields
        all_species={@all_species}
        species_id={edit @species_id}
        part={edit @part}
        amount={edit @amount}
      />
    </div>
    <div class="stack matches">
      <h2>"Matching specimens"</h2>
      if @species_id.is_empty() {
        <p class="empty">
          "Choose a species, and its specimens are ranked here, with the least precious first."
        </p>
      } else {
        <PreferenceAdvice ranking={@ranked} preferred={@preferred}/>
        <RankingList ranking={@ranked} amount={@amount} extent={edit @extent}>
          view choice(card) { <PreferButton card={card} prefer={edit @prefer}/> }
        </RankingList>
        <Substitutes cards={@ranked.substitutes}>
          view choice(card) {
            <button
              type="button"
              class="small"
              aria-label="Switch to {card.number}"
              on.click={(@species_id, @part) = (card.species_id, card.part)}
            >
              "Switch"
            </button>
          }
        </Substitutes>
      }
    </div>
    <ProposalFields/>
  </form>
}

view ProposalFields() {
  <div class="stack">
    <h2>"Why you need it"</h2>
    <Field label="Project title" name="title" autocomplete="off" required/>
    <label>"Purpose and method" <textarea name="purpose" rows="5" required></textarea></label>
    <small class="muted">"Only you and the museum's staff can read this."</small>
    <div><button class="primary">"Send to the curator"</button></div>
  </div>
}

view PreferButton(card: Card, edit prefer: Text) {
  live is_preferred = @prefer == card.id

  <button
    type="button"
    class="small"
    aria-label="Prefer {card.number}"
    aria-pressed={@is_preferred}
    on.click={@prefer = if @is_preferred { "" } else { card.id }}
  >
    if @is_preferred { "✓ Preferred" } else { "Prefer" }
  </button>
}
