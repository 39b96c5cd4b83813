// The part of a study's screen where a curator adjusts the suggested plan, and approves it.
import calls
import widgets/dialog
import ../../src/approving { Choice }
import ../../src/planning { Pick, PlanRow }
import ../../src/ranking { Extent }
import ../../src/requests
import ./deciding
import ./note_dialog { NoteDialog }
import ./parts { Gauge, PreciousnessBadge }
import ./ranking_list { Legend, RankingList, outcome }
import ./request_list { material }

// A curator's changes outlast a look at a specimen or a sample.
var changes_by_study = Map<Text, List<Pick>>()

// `rows` is the plan as the curator has seen it. It doesn't follow other people's changes, or a
// press could approve choices that they hadn't noticed.
pub view PlanSection(id: Text, edit refusal: Text) {
  var rows: List<PlanRow> = []
  var changing: PlanRow? = none
  live decision = deciding.as_opened(@rows, describe(@rows))
  live changes = @changes_by_study.get(id) else []
  live latest = Server.planning.plan(id, @changes)
  var was_outdated = false  // This stands in while `latest` is on its way.
  live is_outdated =
    not @rows.is_empty() and (@latest.map(newer => newer != @rows) else @was_outdated)
  live choices = @rows.filter_map(row => choice_of(row))

  fn draw_up(wanted: List<Pick>) {
    @rows = await Server.planning.plan(id, wanted) catch e { no_plan(e) }
    @was_outdated = false
    @changes_by_study[id] = wanted
  }

  // `wanted` is all of the curator's changes, once these picks are made.
  fn make_picks(picks: List<Pick>, wanted: List<Pick>) {
    changed = await Server.planning.change(id, @rows, picks) catch e { no_plan(e) }
    (@rows, @was_outdated) = (changed, @is_outdated)
    @changes_by_study[id] = wanted
  }

  fn undo_changes() {
    suggested = await Server.planning.plan(id, []) catch e { no_plan(e) }
    picks = suggested
      .filter(row => @changes.any(it => it.request_id == row.request.id))
      .map(row => Pick { request_id: row.request.id, specimen_id: row.turn.card?.id })
    await make_picks(picks, [])
  }

  // This sends choices and not `decision.seen`, so that the server can name each one that has
  // changed. The server never sees `rows`, so a redrawn plan is refused here.
  fn approve(note: Str) {
    if @decision.is_outdated {
      @refusal = "Nothing was approved. The plan was redrawn while you were confirming it."
      return
    }

    await Server.planning.approve(id, @choices, note) catch e {
      if e.kind is not :invalid | :forbidden { fail e }
      @refusal = e.message
      @decision.close()
      await draw_up(@changes)
      return
    }

    @refusal = ""
    await draw_up([])
  }

  task first_plan { await draw_up(@changes) }

  <section id="plan" class="stack">
    <h2>"Plan"</h2>
    <ol class="candidates">
      for row in @rows key row.request.id { <Row row={row} on.change={@changing = row}/> }
    </ol>
    <Legend/>
    if @is_outdated {
      <p class="alert warning outdated">
        <span>"Something has changed since this plan was drawn up."</span>
        <button class="small" on.click={await draw_up(@changes)}>"Update the plan"</button>
      </p>
    }
    <div class="row">
      <button class="primary" disabled={@choices.is_empty()} on.click={@decision.open()}>
        "Approve the plan"
      </button>
      if not @changes.is_empty() {
        <button class="ghost" on.click={await undo_changes()}>"Undo my changes"</button>
      }
    </div>
  </section>
  if @changing is some(row) {
    <ChangeDialog
      row={row}
      rows={@rows}
      on.pick={
        await make_picks(
          [value],
          @changes.filter(it => it.request_id != value.request_id) + [value],
        )
        if @changing?.request.id == value.request_id { @changing = none }
      }
      on.close={@changing = none}
    />
  }
  if @decision.is_open {
    <NoteDialog
      decision={@decision}
      title="Approve this plan?"
      accept="Approve"
      on.accept={await approve(value)}
    >
      <p>{@decision.shown}</p>
    </NoteDialog>
  }
}

// There's no plan once the last sample has been decided.
fn no_plan(error: calls.CallError) -> List<PlanRow> {
  if error.kind is :forbidden { [] } else { fail error }
}

fn choice_of(row: PlanRow) -> Choice? {
  card = try row.turn.card
  Choice { request: row.version, specimen_id: card.id, preciousness: card.preciousness }
}

fn describe(rows: [PlanRow]) -> Text {
  left_out = rows.count(row => row.turn.card is none)
  for_chair = rows.count(row => row.turn.needs_chair)
  approved = (rows.size - left_out - for_chair).with_noun("sample", "samples")
  "This approves {approved}, sends {for_chair} to the chair, and leaves {left_out} with the curator."
}

view Row(row: PlanRow, on.change) {
  <li>
    <div class="what">
      <p class="row">
        if row.turn.card is some(card) {
          <a class="specimen" href="/specimens/{card.id}">{card.number}</a>
          <PreciousnessBadge preciousness={card.preciousness}/>
          if row.turn.needs_chair {
            <span class="badge warning to-chair">"Goes to the chair"</span>
          }
        } else {
          <span class="specimen muted">"Left out"</span>
        }
      </p>
      <small>"For {row.request.reference}: {material(row.request)}"</small>
      if row.was_refused { <small>". The chair sent this request back from it."</small> }
    </div>
    <div class="choice">
      <button class="small" aria-label="Change {row.request.reference}" on.click={on.change()}>
        "Change"
      </button>
    </div>
    if row.turn.card is some(card) { <Gauge card={card} asked={row.request.amount}/> }
    if row.turn.problem is some(problem) {
      <p class="outcome danger problem">{problem}</p>
    } else if row.turn.card is some(card) {
      <small class="outcome">{outcome(card, row.request.amount)}</small>
    }
  </li>
}

view ChangeDialog(row: PlanRow, rows: List<PlanRow>, on.pick: Pick, on.close) {
  var extent = Extent.best
  live request_id = row.request.id
  live loaded = Server.requests.one(@request_id, @extent)
  live shown = calls.keep_previous(@loaded)
  live title = "Choose for {row.request.reference}"

  <dialog.AlertDialog class="roomy" aria-label={@title} on.close={on.close()}>
    <div class="stack">
      <h2>{@title}</h2>
      <div class="row">
        <button on.click={await on.pick(Pick { request_id: @request_id, specimen_id: none })}>
          "Leave it out"
        </button>
        <button on.click={on.close()}>"Cancel"</button>
      </div>
      if @shown.value is some(dossier) {
        <RankingList
          ranking={dossier.ranking}
          amount={dossier.summary.amount}
          extent={edit @extent}
          refused_ids={dossier.refused_ids}
        >
          view choice(card) {
            if rows.first_where(it => it.turn.card?.id == card.id) is some(user) {
              <small>"Planned for {user.request.reference}"</small>
            }
            <button
              class="small"
              aria-label="Choose {card.number}"
              on.click={await on.pick(Pick { request_id: @request_id, specimen_id: card.id })}
            >
              "Choose"
            </button>
          }
        </RankingList>
      }
    </div>
  </dialog.AlertDialog>
}
