// Keeps a decision to what the person saw when its dialog opened (rule 18 of NOTES.md).
import calls { Seen }
import widgets/dialog
import ../../src/access { Step }

// Holds whether a dialog is open, and what it opened for. `record` is what the server compares, and
// `latest` is what the dialog's words come from. Declare this in the view that shows the record,
// and draw the dialog while `is_open`.
//
// `calls.deciding_on` alone follows the page, and stops one press at most. It's still used, since
// it notices a change that came just before the dialog opened.
pub helper as_opened<R: Owned + Copy + Equal, S: Owned + Copy + Equal>(record: R, latest: S) {
  live watched = calls.deciding_on(record)
  var opened = (@watched.seen, latest)
  var reviewed: R? = none  // A change that outdated the last dialog needn't stop the next.
  pub var is_open = false
  pub var step: Step? = none  // which dialog is open, if a record has one for each step
  pub live seen: Seen<R> = @opened.0
  pub live is_outdated = @seen.value != record
  pub live shown: S = if @is_outdated { @opened.1 } else { latest }

  pub fn open(step: Step? = none) {
    take_as_seen()
    (@is_open, @step) = (true, step)
  }

  pub fn close() {
    if @is_outdated { @reviewed = record }
    (@is_open, @step) = (false, none)
  }

  // Asks yes or no, in place of a dialog of the view's own. The question has no OutdatedWarning, so
  // a change that comes meanwhile doesn't count as reviewed.
  pub fn confirm(question: Str, accept: Str) -> Bool {
    take_as_seen()
    await dialog.confirm(question, accept: accept, is_destructive: true)
  }

  fn take_as_seen() {
    // allow(unchecked-edit): they've been told of this change, and the server checks for any other.
    @opened = (if @reviewed == record { Seen.of(record) } else { @watched.seen }, latest)
  }
}

pub view OutdatedWarning(is_outdated: Bool) {
  if is_outdated {
    <p class="alert warning">
      "Something has changed since you opened this, so it can't be saved. Close it and look again."
    </p>
  }
}
