// A short list of requests, each of which leads to its screen.
import widgets/relative_time { RelativeTime }
import ../../share/grams
import ../../src/requests { Summary }
import ./parts { StageBadge, short_name }

pub view RequestList(requests: List<Summary>) {
  <ul class="list requests">
    for request in requests { <RequestRow request={request}/> }
  </ul>
}

// `children` go under the row's own two lines.
pub view RequestRow(request: Summary, children: view()) {
  <li>
    <div>
      <a href="/requests/{request.id}">{request.title}</a>
      <small>
        "{material(request)} · "
        <span class="reference">{request.reference}</span>
        if request.study is some(study) { " of {study.reference}" }
        " · {request.researcher} · "
        <RelativeTime at={request.asked_at} is_past={true}/>
      </small>
      children()
    </div>
    <StageBadge stage={request.stage}/>
  </li>
}

pub fn material(request: Summary) -> Text {
  amount = if request.stage is :cut { request.taken } else { request.amount }
  "{grams.text(amount)} of {short_name(request.species)} {request.part.name}"
}
