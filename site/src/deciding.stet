// Keeps a decision to what the person saw when its dialog opened (rule 18 of NOTES.md).
import calls { Seen }

// `record` is what the server compares, and `latest` is what the dialog's words come from. Declare
// this in the view that shows the record, and call `open` and `close` with the dialog.
//
// `calls.deciding_on` alone follows the page, and stops one press at most. It's still used, since
// it notices a change that came just before the dialog opened.
pub helper as_opened<R: Owned + Copy + Equal, S: Owned + Copy + Equal>(record: R, latest: S) {
  live watched = calls.deciding_on(record)
  var opened = (@watched.seen, latest)
  var reviewed: R? = none  // A change that outdated the last dialog needn't stop the next.
  pub live seen: Seen<R> = @opened.0
  pub live is_outdated = @seen.value != record
  pub live shown: S = if @is_outdated { @opened.1 } else { latest }

  pub fn open() {
    // allow(unchecked-edit): they've been told of this change, and the server checks for any other.
    @opened = (if @reviewed == record { Seen.of(record) } else { @watched.seen }, latest)
  }

  pub fn close() {
    if @is_outdated { @reviewed = record }
  }
}

pub view OutdatedWarning(is_outdated: Bool) {
  if is_outdated {
    <p class="alert warning">
      "Something has changed since you opened this, so it can't be saved. Close it and look again."
    </p>
  }
}
