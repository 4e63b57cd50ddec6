// An entry is a session that was given or one that was missed. These are the steps that the routes
// for both kinds share.
import error
import json { Json }
import sql
import server/db { Tx }
import server/http { Created }
import server/row
import ./calendar { Week }
import ./inputs
import ./ledger { Key, Line }
import ./local_time
import ./minutes { Standing }
import ./slots { Slot }

// Makes the first checks of a new entry, and returns the line that it would count toward.
pub fn line_for(edit tx: Tx, key: Key, slot: Slot) -> Line {
  inputs.check("start", slot.ends_by_midnight(), "is too late for the session to end by midnight")
  error.check(slot.date <= local_time.today(), "that day hasn't come yet", code: "future_date")
  ledger.find(edit tx, key)
    else fail error.conflict("no mandate covers that student, service and week", code: "no_mandate")
}

// This is the last check, since any other refusal comes first.
pub fn check_time_is_free(edit tx: Tx, key: Key, slot: Slot, makeup_for: Week? = none) {
  same_day = ledger.bookings_on(edit tx, key.student_id, key.service, slot.date)
  if slots.is_already_logged(slot, makeup_for, same_day) {
    fail error.conflict("that time has already been logged", code: "already_logged")
  }
}

// `week` is the one that the entry counts toward, and `balance` is how it now stands.
pub data Added<EntryId> { id: EntryId, week: Week, balance: Standing }
pub Added<EntryId: Json> is Json

// Runs an insert that returns the new entry's id, and settles its week.
pub fn add<EntryId: sql.Row + Owned>(
  edit tx: Tx,
  key: Key,
  insert: sql.Statement<sql.Returning<EntryId>>,
) -> Created<Added<EntryId>> {
  id = row.required(tx.execute_one<EntryId>(insert))
  Created(Added { id, week: key.week, balance: ledger.settle_week(edit tx, key) })
}

// This is how a mistake is corrected. An entry that isn't among `removable` gets 404.
pub fn remove<Table: sql.Named>(
  edit tx: Tx,
  removable: sql.Writable<Table, sql.Everyone>,
  id: Int,
) {
  key = error.found(tx.execute_one<Key>("delete from {removable} where id = {id} returning *"))
  _ = ledger.settle_week(edit tx, key)
}
