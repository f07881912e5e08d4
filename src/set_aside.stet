// One wild bearing, such as a compass read from the wrong end, can litter the map. After closing, a
// leader can leave it out of the crossings. It stays in the record, beside their reason.
import calls
import server/backend { Staff, Tx }
import ./access
import ./state { BearingKey, State }

pub type Reason = state.Reason

pub data BearingId { morning_id: Text, post_id: Text, id: Text }

fn BearingId.key(self) -> BearingKey { (@morning_id, @post_id, @id) }

export mutation add(
  leader: Staff,
  edit db: State,
  edit tx: Tx,
  bearing: BearingId,
  reason: Reason,
) {
  if not access.morning_to_lead(db, leader, bearing.morning_id).is_closed() {
    fail calls.invalid("A bearing can only be set aside once the morning is closed.")
  }

  if not db.bearings.has(bearing.key()) { fail calls.not_found("There's no such bearing.") }
  if db.set_aside.has(bearing.key()) { fail calls.invalid("That bearing is already set aside.") }
  db.set_aside.insert(bearing.key(), reason)
  db.note_correction(bearing.morning_id, tx.now)
}

export mutation restore(_: Staff, edit db: State, edit tx: Tx, bearing: BearingId) {
  if not db.set_aside.has(bearing.key()) { return }
  db.set_aside.remove(bearing.key())
  db.note_correction(bearing.morning_id, tx.now)
}
