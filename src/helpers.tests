// A small museum for the scenes to use.
import calls { Edit, ExportCall, Seen }
import test_server { NetworkMode }
import test_tabs { BrowserTab, css }
import server/scenarios { TestClient, checkpoint, wait }
import ../share/grams { Amount, Weight }
import ../share/terms { Condition, Part, Stage }
import ./access { Step }
import ./account { joined }
import ./approving { Choice }
import ./asking
import ./cards { Card }
import ./closing
import ./moving
import ./people { invited }
import ./planning { Pick }
import ./proposing { Particulars }
import ./requests { Dossier, Version }
import ./species { Names }
import ./specimens { Details }
import ./studies { StudyDossier }
import ./study_asking { Line, NewStudy, SampleCount }
import ./study_closing

// Cora is a curator, Chan is the chair, and Ann is a researcher. The only species is the dodo.
pub data Museum { cora: TestClient, chan: TestClient, ann: TestClient, dodo: Text }

pub fn open_museum() -> Museum {
  (cora, chan) = (invited("cora", :curator).0, invited("chan", :chair).0)
  dodo = cora.send(Server.species.add(Names { scientific: "Raphus cucullatus", common: "Dodo" }))
  Museum { cora, chan, ann: joined("ann"), dodo }
}

// Returns the new species' id.
pub fn Museum.add_species(self, scientific: Str, common: Str = "") -> Text {
  @cora.send(Server.species.add(Names { scientific, common }))
}

// Lists a specimen and returns its id. Unless told otherwise, it's a dodo bone with 4 g to spare.
pub fn Museum.add(
  self,
  number: Str,
  condition: Condition,
  weight: Weight = 10,
  reserve: Weight = 6,
  part: Part = :bone,
  species_id: Text? = none,
) -> Text {
  @cora.send(Server.specimens.add(Details {
    number,
    species_id: species_id else @dodo,
    part,
    condition,
    weight,
    reserve,
    shelf: "Drawer 9",
  }))
}

pub fn Museum.card(self, id: Str) -> Card { copy @cora.send(Server.specimens.one(id)).card }

pub fn Museum.correcting(self, id: Str, change: fn(edit Details)) -> ExportCall<Details> {
  saved = copy @cora.send(Server.specimens.one(id)).details
  var edited = copy saved
  change(edit edited)
  Server.specimens.update(id, Edit.of(saved, edited))
}

pub fn Museum.correct(self, id: Str, change: fn(edit Details)) {
  _ = @cora.send(@correcting(id, change))
}

pub fn Museum.remove(self, id: Str) { @cora.send(Server.specimens.remove(Seen.of(@card(id)))) }

// ## Requests

pub fn particulars_for(amount: Amount) -> Particulars {
  Particulars { amount, title: "What dodos ate", purpose: "Stable isotopes in collagen." }
}

// Asks for some dodo bone, and returns the request's id. Unless told otherwise, Ann asks.
pub fn Museum.ask(self, amount: Amount, researcher: TestClient? = none) -> Text {
  (researcher else @ann).send(Server.asking.ask(@dodo, :bone, none, particulars_for(amount)))
}

pub fn Museum.amending(self, id: Str, amount: Amount) -> ExportCall<Particulars> {
  saved = copy @dossier(id).particulars
  Server.asking.amend(id, Edit.of(saved, Particulars { ..saved, amount }))
}

// Ann changes the amount, and keeps the words.
pub fn Museum.amend(self, id: Str, amount: Amount) { _ = @ann.send(@amending(id, amount)) }

pub fn Museum.dossier(self, id: Str) -> Dossier { @cora.send(Server.requests.one(id)) }

// What each line of a request's history says was done.
pub fn Museum.history(self, id: Str) -> List<Text> {
  @dossier(id).history.map(line => line.summary)
}

pub fn Museum.stage(self, id: Str) -> Stage { @dossier(id).summary.stage }

// What a screen that's up to date would show.
pub fn Museum.choice(self, id: Str, specimen_id: Str) -> Seen<Choice> {
  Seen.of(Choice {
    request: @dossier(id).version,
    specimen_id,
    preciousness: @card(specimen_id).preciousness,
  })
}

pub fn Museum.approving(self, id: Str, specimen_id: Str) -> ExportCall<()> {
  Server.approving.approve(@choice(id, specimen_id), "")
}

pub fn Museum.signing(self, id: Str) -> ExportCall<()> {
  Server.approving.sign(@choice(id, @dossier(id).chosen?.id else panic("none is chosen")), "")
}

pub fn Museum.moving(self, id: Str, specimen_id: Str) -> ExportCall<()> {
  Server.moving.move(@choice(id, specimen_id), "Soaked in glue")
}

// Ann asks for an amount, and Cora chooses this specimen for it. Returns the request's id.
pub fn Museum.grant(self, amount: Amount, specimen_id: Str) -> Text {
  id = @ask(amount)
  @cora.send(@approving(id, specimen_id))
  id
}

pub fn Museum.seen(self, id: Str) -> Seen<Version> { Seen.of(@dossier(id).version) }

// Has someone take a step from a screen that's up to date. A cut takes all that was approved. To
// approve or to move, name the specimen. A signature is for the chosen one, unless another is
// named.
pub fn Museum.take_step(self, person: TestClient, step: Step, id: Str, specimen_id: Text? = none) {
  dossier = @dossier(id)
  (seen, specimen) = (Seen.of(dossier.version), specimen_id else dossier.chosen?.id)
  match step {
    :amend => { _ = person.send(@amending(id, 0.5)) }
    :withdraw => person.send(Server.closing.withdraw(seen, ""))
    :approve => person.send(@approving(id, specimen else never))
    :sign => person.send(Server.approving.sign(@choice(id, specimen else never), ""))
    :decline => person.send(Server.closing.decline(seen, "No."))
    :reopen => person.send(Server.closing.reopen(seen, "Think again."))
    :move => person.send(@moving(id, specimen else never))
    :record_cut => person.send(Server.closing.record_cut(seen, dossier.particulars.amount, ""))
  }
}

// Takes a request toward `stage`, on this specimen. The chair signs if it goes to them on the way,
// and one that doesn't need them is approved at once.
pub fn Museum.advance(self, id: Str, stage: Stage, specimen_id: Str) {
  if stage is :withdrawn { @take_step(@ann, :withdraw, id) }
  if stage is :declined { @take_step(@cora, :decline, id) }
  if stage is :with_chair | :approved | :cut { @cora.send(@approving(id, specimen_id)) }
  if stage is :approved | :cut and @stage(id) is :with_chair { @chan.send(@signing(id)) }
  if stage is :cut { @take_step(@cora, :record_cut, id) }
}

// Makes a request for 1 g of the last intact bone, and takes it as far as `stage`.
pub fn Museum.request_at(self, stage: Stage, bone: Str) -> Text {
  id = @ask(1)
  @advance(id, stage, bone)
  is_signed = @history(id).any(line => line.starts_with("Signed for"))
  expect is_signed == (stage is :approved | :cut)
  id
}

// ## Studies

pub fn Museum.line(self, samples: SampleCount, amount: Amount, part: Part = :bone) -> Line {
  Line { id: Int(part), species_id: @dodo, part, samples, amount }
}

pub fn study_of(lines: List<Line>) -> NewStudy {
  NewStudy { lines, title: "What dodos ate", purpose: "Stable isotopes in collagen." }
}

// Ann asks for a study of dodo bones. Returns its id, and its samples'.
pub fn Museum.ask_study(self, samples: SampleCount, amount: Amount) -> (Text, List<Text>) {
  id = @ann.send(Server.study_asking.ask(study_of([@line(samples, amount)])))
  (id, @study(id).samples.map(sample => sample.request.id))
}

pub fn Museum.study(self, id: Str) -> StudyDossier { @cora.send(Server.studies.one(id)) }

// What Cora would approve, having made these changes to the suggested plan.
pub fn Museum.planned(self, id: Str, changes: List<Pick> = []) -> List<Choice> {
  @cora.send(Server.planning.plan(id, changes)).filter_map(row => {
    card = try row.turn.card
    Choice { request: row.version, specimen_id: card.id, preciousness: card.preciousness }
  })
}

pub fn Museum.approve_plan(self, id: Str, changes: List<Pick> = []) {
  @cora.send(Server.planning.approve(id, @planned(id, changes: changes), ""))
}

pub fn Museum.withdraw_study(self, id: Str) {
  @ann.send(
    Server.study_closing.withdraw(Seen.of(@ann.send(Server.studies.one(id)).to_withdraw), "")
  )
}

pub fn Museum.stages(self, id: Str) -> List<Stage> {
  @study(id).samples.map(it => it.request.stage)
}

// Lists bones that rank F, D, E, A, B, of which A and B are intact, and a broken skin S. Returns a
// study of three bones and that skin, which hasn't been asked for yet.
pub fn Museum.bones_and_skin(self) -> NewStudy {
  _ = (@add("B", :intact, weight: 9), @add("A", :intact), @add("E", :broken, weight: 9))
  _ = (@add("D", :broken), @add("F", :fragments, weight: 7), @add("S", :broken, part: :skin))
  study_of([@line(3, 1), @line(1, 0.5, part: :skin)])
}

// ## Filling in forms

pub const species_field = css("input[role=combobox]")

pub fn pick_dodo(tab: BrowserTab, field: Str = species_field) {
  tab.type(field, "dodo")
  tab.click("Dodo (Raphus cucullatus)")
}

pub fn write_proposal(tab: BrowserTab) {
  tab.type("Project title", "What dodos ate")
  tab.type("Purpose and method", "Stable isotopes.")
}

// Types a reason in the open dialog, and presses the button that accepts it.
pub fn give_reason(tab: BrowserTab, reason: Str, accept: Str) {
  tab.type("Reason", reason)
  tab.click(accept)
}

// ## A bad connection

pub const connections: List<NetworkMode> = [
  :ok,
  :late_request(3s),
  :late_reply(3s),
  :lost_request(1),
  :lost_reply(1),
  :offline,
]

// Posts a message from a request's page, and does `meanwhile` before that's answered. Ten seconds
// later, the connection is good and the page has caught up.
pub fn while_posting<E>(tab: BrowserTab, connection: NetworkMode, meanwhile: fn() fails E) {
  tab.type("Message", "Looking at it now.")
  tab.set_network(connection)
  tab.click("Post message")
  meanwhile()
  wait(2s)
  if connection is :offline { tab.set_network(:ok) }
  wait(8s)
}

// ## Mail and gauges

// Returns who is sent mail because of what `act` does, once for each mail.
pub fn mailed_by<E>(act: fn() fails E) -> List<Str> {
  wait(20s)
  since = checkpoint()
  act()
  wait(20s)
  ["admin", "ann", "bo", "cal", "chan", "cora"].flat_map(
    name => since.outgoing_calls("MAIL {name}@example.com").map(_ => name)
  )
}

// How wide these parts of the screen's only gauge are.
pub fn widths(tab: BrowserTab, segments: [Str]) -> List<Text> {
  segments.map(segment => {
    style = tab.attribute(css(".gauge .{segment}"), "style") else ""
    style.replace("width:", "").replace(";", "").trim()
  })
}
