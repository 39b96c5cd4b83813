// While every intact example of a kind is due to be cut, the first cut from each has to be one that
// the chair agreed to. Otherwise a sample that they never saw could take the last one, and the
// request that they signed could then be withdrawn.
import ./books
import ./consent
import ./safeguard
import ./sampling { Request }
import ./state { State }

pub fn must_wait(db: State, request: Request) -> Bool {
  // A rule calls this too, and would hold if every cut had to wait. So this says just which do.
  claim if books.promises_add_up(db)
      and db.specimens.row(request.specimen_id())?.kind == request.kind {
    result
      == (request.stage is :approved
        and request.approval is some(approval)
        and approval.chair_id is none
        and not approval.stands
        and consent.is_intact(db, request.kind, approval.specimen_id)
        and not consent.has_spare(db, request.kind))
  }

  if request.stage != :approved or is_agreed(request) { return false }
  specimen = db.specimens.get(request.specimen_id()) else return false
  specimen.condition is :intact and not safeguard.has_spare(db, specimen.kind)
}

// The requests on a specimen whose cut can be its first.
pub fn can_go_first(db: State, specimen_id: Str) -> List<(Text, Request)> {
  claim every (id, request) in result {
    books.is_approved_from(db, id, specimen_id) and not must_wait(db, request)
  }

  // Nobody is left waiting with none to wait for, unless rule 3 was already broken.
  claim if consent.is_signed_for(db, specimen_id)
      or consent.has_standing_approval(db, specimen_id) {
    not result.is_empty()
  }

  safeguard.approved_from(db, specimen_id).filter(((_, request)) => is_agreed(request))
}

fn is_agreed(request: Request) -> Bool { request.is_signed() or request.approval?.stands == true }
