// These tests play the queue of jobs, which may give a team's turns in any order.
import server/attachments
import ./state { Trace }

const team = "red"

fn upload(edit state: State, id: Str, is_urgent: Bool) -> Turn {
  turn = upload_by_old_build(edit state, id)
  join(edit state, team, id, is_urgent)
  turn
}

fn upload_by_old_build(edit state: State, id: Str) -> Turn {
  file = attachments.fake_file("")
  trace = Trace { name: "run", rule_set: "0", uploaded_at: Moment.epoch(), file }
  state.traces.insert((team, id), Private(team, trace))
  Turn { team, id }
}

const an_outcome = Outcome.unreadable("")

// The model has the waiting traces in a list, in the order that they were accepted.
data Waiting {
  id: Text,
  is_urgent: Bool,
  has_failed: Bool = false,
  checked_by: Turn? = none,
  put_off_by: Turn? = none,
}

fn next_of(model: [Waiting]) -> Int? {
  model.find_where(it => it.checked_by is none and not it.has_failed and it.is_urgent)
    else model.find_where(it => it.checked_by is none and not it.has_failed)
    else model.find_where(it => it.checked_by is none and it.put_off_by is none)
}

// A number picks one of the turns or traces.
type Step = add(is_urgent: Bool) | start(u8) | succeed(u8) | break_down(u8) | delete(u8) | restart

fn take_one<T>(edit items: List<T>, pick: u8) -> T? {
  if items.is_empty() { none } else { items.remove(Int(pick) % items.size) }
}

test "traces begin in the order of a plain list, and none is left without a turn" (
  steps: List<Step>,
) {
  var state = State {}, model = List<Waiting>(), idle = List<Turn>(), busy = List<Turn>()
  for at, step in steps {
    match step {
      :add(is_urgent) => {
        idle.push(upload(edit state, at.zero_pad(9), is_urgent))
        model.push(Waiting { id: at.zero_pad(9), is_urgent })
      }
      :start(pick) => {
        turn = take_one(edit idle, pick) else continue
        for edit trace in model {
          if trace.put_off_by == turn { trace.put_off_by = none }
        }

        expected = next_of(model)
        for _ in 0..2 {
          expect begin(edit state, turn) == expected.map(it => model[it].id)
        }

        if expected is some(next) { model[next].checked_by = turn }
        busy.push(turn)
      }
      :succeed(pick) => {
        turn = take_one(edit busy, pick) else continue
        finish(edit state, turn, an_outcome)
        for trace in model {
          expect state.outcomes.has((team, trace.id)) == (trace.checked_by == turn)
        }

        model.retain(trace => trace.checked_by != turn)
      }
      :break_down(pick) => {
        turn = take_one(edit busy, pick) else continue
        put_off(edit state, turn)
        for edit trace in model {
          if trace.checked_by == turn {
            trace = Waiting { ..trace, has_failed: true, checked_by: none, put_off_by: turn }
          }
        }

        idle.push(turn)
      }
      :delete(pick) => {
        key = (team, (take_one(edit model, pick) else continue).id)
        state.traces.remove(key)
        leave(edit state, key)
      }
      :restart => {
        state.under_way.clear()
        for edit trace in model { trace.checked_by = none }
        idle.append(replace(edit busy, []))
      }
    }

    expect state.failed_checks.all().keys().map(key => key.1)
      == model.filter(trace => trace.has_failed).map(trace => trace.id)
  }

  for turn in busy { finish(edit state, turn, an_outcome) }
  for turn in idle { _ = check_next(edit state, turn) }
  expect model.all(trace => state.outcomes.has((team, trace.id)))
  expect state.places.size() == 0 and state.under_way.size() == 0
}

fn check_next(edit state: State, turn: Turn) -> Text {
  id = begin(edit state, turn) else "nothing"
  finish(edit state, turn, an_outcome)
  id
}

test "traces that the old build left waiting keep their order, behind an urgent one" {
  var state = State {}
  var turns =
    ["failed", "gone", "done", "old 1", "old 2"].map(id => upload_by_old_build(edit state, id))
  state.failed_checks.put((team, "failed"), Private(team, FailedCheck {}))
  state.traces.remove((team, "gone"))
  state.outcomes.put((team, "done"), Private(team, an_outcome))
  turns.push(upload(edit state, "ordinary", is_urgent: false))
  turns.push(upload(edit state, "urgent", is_urgent: true))

  for key in state.traces.all().keys() { join_if_left_out(edit state, key) }
  expect turns.map(turn => check_next(edit state, turn))
    == ["urgent", "old 1", "old 2", "ordinary", "failed", "nothing", "nothing"]
}

test "a turn takes only its own team's traces" {
  var state = State {}
  _ = upload(edit state, "0", is_urgent: true)
  expect begin(edit state, Turn { team: each("re", "red2", "blue"), id: "0" }) is none
}
