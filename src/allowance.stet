// How much one researcher may add to the desk. Anyone can join, and each line of a request's
// history is kept for good and mailed to the staff. Staff have no limit, and a withdrawal is never
// refused.
import calls
import time
import server/backend { Tx }
import ./access
import ./state { State }

pub const max_daily_lines = 500
pub const max_history_lines = 1_000

// The lines that someone wrote on the last day that they wrote any, in UTC.
pub data Tally { day: time.Date, lines: Int }

pub fn lines_written(db: State, user_id: Str, now: Moment) -> Int {
  if db.tallies.get(user_id) is some(tally) and tally.day == time.date(now) {
    tally.lines
  } else {
    0
  }
}

// A step on a whole study spends a line for each sample, so it needs room for them all.
pub fn check_room(db: State, tx: Tx, samples: Int) {
  room = max_daily_lines - lines_written(db, tx.user_id, tx.now)
  if samples > room and not access.writer(tx).has(:oversee) {
    fail calls.forbidden(
      "Each of the {samples} samples counts toward the day's limit, and you have room for {room}."
    )
  }
}

// Call this before the caller adds a line to a request's history.
pub fn spend(edit db: State, tx: Tx, request_id: Str) {
  if access.writer(tx).has(:oversee) { return }
  if db.events.count_under(request_id) >= max_history_lines {
    fail calls.forbidden(
      "This request's history is full, so only the museum's staff can add to it."
    )
  }

  lines = lines_written(db, tx.user_id, tx.now) + 1
  if lines > max_daily_lines {
    fail calls.forbidden("You've sent as many requests and messages as one day allows.")
  }

  db.tallies.put(tx.user_id, Tally { day: time.date(tx.now), lines })
}
