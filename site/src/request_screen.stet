// One request: what was asked for and why, what can be done about it now, and its history.
import locale
import ../../share/grams
import ../../src/ranking { Extent }
import ../../src/requests { Dossier, HistoryLine }
import ./choice_section { ChoiceSection }
import ./layout { Shell }
import ./parts { SpeciesName, StageBadge }
import ./request_buttons { RequestButtons }

view RequestScreen(id: Text, edit extent: Extent = :best) at "/requests/{id}" in Shell {
  live dossier = await Server.requests.one(id, @extent)
  live summary = @dossier.summary

  <title>"{@summary.reference}: {@summary.title}"</title>
  <header>
    <hgroup>
      <h1>{@summary.title} " " <StageBadge stage={@summary.stage}/></h1>
      <p>
        "{@summary.reference} · asked by {@summary.researcher}"
        if @summary.study is some(study) {
          " · part of " <a href="/studies/{study.id}">"study {study.reference}"</a>
        }
      </p>
    </hgroup>
    <RequestButtons dossier={@dossier}/>
  </header>
  <div class="dossier">
    <div class="stack">
      <Proposal dossier={@dossier}/>
      <ChoiceSection dossier={@dossier} extent={edit @extent}/>
    </div>
    <History id={id} lines={@dossier.history}/>
  </div>
}

view Proposal(dossier: Dossier) {
  live summary = dossier.summary

  <section class="stack">
    <h2 class="wanted">
      "{grams.text(@summary.amount)} of {@summary.part.name} from "
      <SpeciesName names={@summary.species}/>
    </h2>
    <p class="prose">{dossier.particulars.purpose}</p>
    if dossier.preferred is some(card) {
      <p class="muted">
        "The researcher would prefer " <a href="/specimens/{card.id}">{card.number}</a> "."
      </p>
    }
  </section>
}

view History(id: Text, lines: List<HistoryLine>) {
  <section class="stack">
    <h2>"History"</h2>
    <ol class="timeline">
      for i, line in lines key i {
        <li>
          if not line.summary.is_empty() { <p>{line.summary}</p> }
          <small>"{line.author} · {locale.date_time(line.at)}"</small>
          if not line.message.is_blank() { <blockquote class="prose">{line.message}</blockquote> }
        </li>
      }
    </ol>
    <form
      on.submit={
        await Server.requests.post_message(id, form)
        form.reset()
      }
    >
      <textarea
        name="message"
        aria-label="Message"
        placeholder="Write a message…"
        required
      ></textarea>
      <div><button>"Post message"</button></div>
    </form>
  </section>
}
