// The first screen has what's waiting for this person, and their own requests.
import icons { Icon }
import widgets/relative_time { RelativeTime }
import ../../src/account
import ../../src/desk { Cutting, Figures, Undecided }
import ./layout { Shell }
import ./parts { StageBadge }
import ./request_list { RequestList, RequestRow }

view DeskScreen() at "/" in Shell {
  live me = await Server.account.me()
  live mine = await Server.desk.mine()
  live is_staff = @me.duties.has(:oversee)

  <title>"Your desk"</title>
  <header>
    <h1>"Your desk"</h1>
    <div class="row">
      if @is_staff {
        <a class="button" href="/changes">"Notable catalog changes"</a>
      }
      <a class="button" href="/ask/study">"Ask for a study"</a>
      <a class="button" class.primary={not @is_staff} href="/ask">"Ask for a sample"</a>
    </div>
  </header>
  if @mine.figures is some(figures) { <MuseumFigures figures={figures}/> }
  if @me.duties.has(:curate) {
    <Queue
      id="to-decide"
      title="To decide"
      count={@mine.to_decide.size}
      empty="No request is waiting for a curator."
    >
      <UndecidedList undecided={@mine.to_decide}/>
    </Queue>
    <Queue
      id="to-cut"
      title="To cut"
      count={@mine.to_cut.size}
      empty="No approved sample is waiting to be cut."
    >
      <CuttingList cuttings={@mine.to_cut}/>
    </Queue>
  }
  if @me.duties.has(:sign) {
    <Queue
      id="to-sign"
      title="To sign"
      count={@mine.to_sign.size}
      empty="Nothing is waiting for your signature."
    >
      <RequestList requests={@mine.to_sign}/>
    </Queue>
  }
  if not @is_staff or not @mine.own.is_empty() {
    <Queue
      id="own"
      title="Your requests"
      count={@mine.own.size}
      empty="You haven't asked for a sample yet."
    >
      <RequestList requests={@mine.own}/>
    </Queue>
  }
  if not @is_staff { <HowItWorks/> }
}

view MuseumFigures(figures: Figures) {
  if figures.specimens == 0 {
    <p class="alert advice">
      <span>
        "Nobody can ask for a sample until a curator has "
        <a href="/specimens">"listed some specimens"</a> "."
      </span>
    </p>
  }
  <dl class="stats">
    <div><dt>"With the curator"</dt><dd>"{figures.with_curator}"</dd></div>
    <div><dt>"With the chair"</dt><dd>"{figures.with_chair}"</dd></div>
    <div><dt>"Approved, not yet cut"</dt><dd>"{figures.approved}"</dd></div>
    <div>
      <dt><a href="/specimens?filter=standing:last_intact">"Last intact examples"</a></dt>
      <dd>"{figures.last_intact}"</dd>
      <dd class="muted">"among {figures.specimens.with_noun("specimen", "specimens")}"</dd>
    </div>
  </dl>
}

view Queue(title: Str, count: Int, empty: Str, children: view(), ...section) {
  <section ...>
    <h2>{title} " " <span class="muted">"{count}"</span></h2>
    if count == 0 { <p class="muted">{empty}</p> } else { children() }
  </section>
}

view UndecidedList(undecided: List<Undecided>) {
  <ul class="list requests">
    for entry in undecided key entry.request.id {
      request = entry.request
      if request.study is some(study) {
        <li>
          <div>
            <a href="/studies/{study.id}">{request.title}</a>
            <small>
              "A study, with {entry.samples.with_noun("sample", "samples")} to decide · "
              <span class="reference">{study.reference}</span>
              " · {request.researcher} · "
              <RelativeTime at={request.asked_at} is_past={true}/>
            </small>
          </div>
          <StageBadge stage={request.stage}/>
        </li>
      } else {
        <RequestRow request={request}/>
      }
    }
  </ul>
}

view CuttingList(cuttings: List<Cutting>) {
  <ul class="list requests">
    for cutting in cuttings key cutting.request.id {
      <RequestRow request={cutting.request}>
        <p class="place">
          <strong>{cutting.catalog_number}</strong>
          if cutting.shelf.is_blank() {
            " · No shelf is listed"
          } else {
            " · Shelf: {cutting.shelf}"
          }
        </p>
      </RequestRow>
    }
  </ul>
}

view HowItWorks() {
  <ol class="how">
    <li>
      <Icon name={icons.scale}/>
      <h3>"You ask"</h3>
      <p>
        "Name a species, a part and an amount. The desk ranks the specimens, with broken ones first."
      </p>
    </li>
    <li>
      <Icon name={icons.stamp}/>
      <h3>"A curator chooses"</h3>
      <p>"They approve a specimen that can give your sample and still keep its reserve."</p>
    </li>
    <li>
      <Icon name={icons.signature}/>
      <h3>"The chair may have to sign"</h3>
      <p>
        "That's for the last intact example of a species and part, or one they've turned down before."
      </p>
    </li>
  </ol>
}
