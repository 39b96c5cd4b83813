// One study: why it's wanted, and where each of its samples has got to.
import ../../src/studies { Sample }
import ./layout { Shell }
import ./parts { StageBadge }
import ./plan_section { PlanSection }
import ./request_list { material }
import ./study_buttons { StudyButtons }

view StudyScreen(id: Text) at "/studies/{id}" in Shell {
  live study = await Server.studies.one(id)
  var refusal = ""

  <title>"{@study.reference}: {@study.wording.title}"</title>
  <header>
    <hgroup>
      <h1>{@study.wording.title}</h1>
      <p>"Study {@study.reference} · asked by {@study.researcher}"</p>
    </hgroup>
    <StudyButtons study={@study}/>
  </header>
  <p class="prose">{@study.wording.purpose}</p>
  if @study.steps.has(:decide) { <PlanSection id={id} refusal={edit @refusal}/> }
  if not @refusal.is_empty() {
    <p class="alert danger refusal" role="alert">{@refusal}</p>
  }
  <section id="samples">
    <h2>"Samples " <span class="muted">"{@study.samples.size}"</span></h2>
    <ul class="list samples">
      for sample in @study.samples key sample.request.id { <SampleRow sample={sample}/> }
    </ul>
  </section>
}

view SampleRow(sample: Sample) {
  <li>
    <div>
      <a class="reference" href="/requests/{sample.request.id}">{sample.request.reference}</a>
      <small>
        {material(sample.request)}
        if sample.specimen is some(card) {
          ", from " <a href="/specimens/{card.id}">{card.number}</a>
        }
      </small>
    </div>
    <StageBadge stage={sample.request.stage}/>
  </li>
}
