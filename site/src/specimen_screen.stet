// One specimen: where its weight stands, and for staff, its shelf and its history.
import locale
import router
import ../../share/grams
import ../../src/account
import ../../src/cards { Card }
import ../../src/desk
import ../../src/specimens { LogLine, Record }
import ./deciding
import ./layout { Shell }
import ./parts { Gauge, PreciousnessBadge, SpeciesName }
import ./request_list { RequestList }
import ./specimen_form { EditSpecimenDialog }

view SpecimenScreen(id: Text) at "/specimens/{id}" in Shell {
  live me = await Server.account.me()
  live record = await Server.specimens.one(id)
  live requests = await Server.desk.for_specimen(id)
  live card = @record.card

  <title>{@card.number}</title>
  <header>
    <hgroup>
      <h1>{@card.number} " " <PreciousnessBadge preciousness={@card.preciousness}/></h1>
      <p>"{@card.part.label} · " <SpeciesName names={@card.species}/></p>
    </hgroup>
    <div class="row">
      if @me.duties.has(:curate) { <CuratorButtons record={@record}/> }
      if @card.available > 0 {
        <a
          class="button primary"
          href="/ask?species_id={@card.species_id}&part={@card.part.name}&prefer={id}"
        >
          "Ask for a sample"
        </a>
      }
    </div>
  </header>
  <Balance card={@card}/>
  if not @requests.is_empty() {
    <section><h2>"Samples from it"</h2> <RequestList requests={@requests}/></section>
  }
  <div class="columns">
    <section>
      <h2>"About it"</h2>
      <p class="prose">
        if @card.note.is_blank() { "It has no note." } else { {@card.note} }
      </p>
      if not @record.details.shelf.is_blank() {
        <p class="muted">"Shelf: {@record.details.shelf}"</p>
      }
    </section>
    if @me.duties.has(:oversee) { <History log={@record.log}/> }
  </div>
}

view CuratorButtons(record: Record) {
  live decision = deciding.as_opened(record.card, ())
  var is_editing = false

  <button
    class="ghost"
    on.click={
      if await @decision.confirm("Remove {record.card.number} from the catalog?", "Remove it") {
        await Server.specimens.remove(@decision.seen)
        router.replace("/specimens")
      }
    }
  >
    "Remove"
  </button>
  <button on.click={@is_editing = true}>"Edit"</button>
  if @is_editing {
    <EditSpecimenDialog
      id={record.card.id}
      details={record.details}
      on.close={@is_editing = false}
    />
  }
}

view Balance(card: Card) {
  <div class="card stack balance">
    <dl class="stats">
      <div><dt>"Weight"</dt><dd>{grams.text(card.weight)}</dd></div>
      <div>
        <dt><span class="key reserve"></span>"Reserve"</dt><dd>{grams.text(card.reserve)}</dd>
      </div>
      <div>
        <dt><span class="key available"></span>"To spare"</dt><dd>{grams.text(card.available)}</dd>
      </div>
      <div>
        <dt><span class="key promised"></span>"Approved, not yet cut"</dt>
        <dd>{grams.text(card.promised)}</dd>
      </div>
    </dl>
    <Gauge card={card} with_reserve={true}/>
  </div>
}

pub view History(log: List<LogLine>) {
  <section>
    <h2>"History"</h2>
    <ol class="timeline">
      for i, line in log key i {
        <li><p>{line.text}</p> <small>"{line.author} · {locale.date_time(line.at)}"</small></li>
      }
    </ol>
  </section>
}
