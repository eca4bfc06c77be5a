// The order in which a team's waiting traces are checked.
//
// The queue of jobs only decides when a team has a turn on a worker. Each upload adds one turn, and
// a turn checks whichever of the team's traces is first in line when it comes. So there are always
// as many turns as there are waiting traces, or more if some were deleted.
import json { Json }
import server/private_rows { Private }
import ./state { FailedCheck, Outcome, Place, State }

// A turn has the id of the trace whose upload added it.
pub data Turn { team: Text, id: Text }
pub Turn is Json { is_saved = true }

fn Turn.key(self) -> (Text, Text) { (@team, @id) }

// Call this in the change that adds the trace's turn.
pub fn join(edit state: State, team: Str, id: Str, is_urgent: Bool) {
  place(edit state, team, id, if is_urgent { :urgent } else { :ordinary })
}

// A trace that has been waiting since before there were urgent ones has a turn, but no place.
pub fn join_if_left_out(edit state: State, key: (Text, Text)) {
  if state.is_waiting(key) and not state.places.has(key) {
    place(edit state, key.0, key.1, if state.failed_checks.has(key) { :retry } else { :ordinary })
  }
}

// Call this in the change that checks or deletes the trace.
pub fn leave(edit state: State, key: (Text, Text)) {
  state.failed_checks.remove(key)
  state.places.remove(key)
}

fn place(edit state: State, team: Str, id: Str, at: Place) {
  if not state.is_waiting((team, id)) { panic("only a waiting trace is given a place") }
  state.places.put((team, id), Private(team, at))
}

// Gives the turn the first trace in line that no other turn has, and returns its id. This is safe
// to repeat.
pub fn begin(edit state: State, turn: Turn) -> Text? {
  state.under_way.remove(turn.key())

  // If a check failed in this turn's last try, that trace has waited long enough.
  if state.places.find(it => it.put_off_by, turn.key()) is some((failed, _)) {
    place(edit state, turn.team, failed.1, :retry)
  }

  taken = state.under_way.all().under(turn.team).values()
  front = state.places.all_by(it => it.line).under(turn.team).limit(taken.size + 1).keys()
  (_, id) = try front.first_where(key => not taken.has(key.1))
  state.under_way.insert(turn.key(), id)
  id
}

// Notes that the turn's check has failed, if it has one, and takes that trace out of the line until
// the turn is tried again.
pub fn put_off(edit state: State, turn: Turn) {
  id = state.under_way.get(turn.key()) else return
  state.under_way.remove(turn.key())
  if state.is_waiting((turn.team, id)) {
    state.failed_checks.put((turn.team, id), Private(turn.team, FailedCheck {}))
    place(edit state, turn.team, id, :put_off(turn.id))
  }
}

// Ends the turn, and saves its trace's outcome. There's none if the turn found no trace, or its
// trace was deleted.
pub fn finish(edit state: State, turn: Turn, outcome: Outcome?) {
  key = (turn.team, state.under_way.get(turn.key()) else return)
  state.under_way.remove(turn.key())
  if state.traces.has(key) {
    found = outcome else panic("a check has an outcome unless its trace was deleted")
    state.outcomes.insert(key, Private(turn.team, found))
    leave(edit state, key)
  }
}
