// Checks uploaded traces in the background, on workers that all teams share. backlog.stet says
// which of a team's traces is next.
//
// This is a queue of saved jobs, and not server/work_queue, which forgets its jobs at a restart and
// lets one tenant take every worker.
import backoff
import cores
import error
import system
import tasks
import server/attachments
import server/blobs
import server/http
import server/jobs
import server/rules as store_rules
import server/saved_state { Tx }
import server/store
import ./access
import ./backlog { Turn }
import ./checker { Findings }
import ./dump_file
import ./dump_problem
import ./rule { Rule, rules_of }
import ./state { database, Outcome, State, Trace }
import ./trace_file { Reader, Unreadable }
import ./trace_format { are_findings_on }

// Teams take turns, and no team can fill the workers, so one is usually free for a newcomer.
const workers = 8
const workers_per_team = 2

// How much of a file is read before it's handed to a helper thread.
const batch_bytes = 4 << 20

data Checks {}

Checks is jobs.Queue {
  name = "checks"
  Value = Turn
}

// Call this in the change that saves the trace, so that no crash can separate the two.
pub fn request(edit state: State, edit tx: Tx, team: Str, id: Str, is_urgent: Bool) {
  backlog.join(edit state, team, id, is_urgent)
  Checks {}.add(edit tx, team, Turn { team, id })
}

pub fn add_workers(edit router: http.Router<Text>) {
  // A bad file is an outcome. A try only fails if the machine does, so it's never given up.
  // `within_limits` takes the place of the queue's own.
  options = jobs.Options {
    give_up: :not_ever,
    max_concurrent: workers,
    max_concurrent_per_owner: workers_per_team,
    try_timeout: forever,
    limits: tasks.Limits { cpu: :total(forever) },
  }

  router.background(() => {
    place_old_traces()
    Checks {}.run(database, :exact, try_check, save, options)
  })
}

fn place_old_traces() {
  if database.state().has_placed_old_traces { return }
  for part in store.read_state(database.state(), state => state.traces.split(:all, 1_000)) {
    database.change(store_rules.no_caller(), (state, _) => {
      for key in state.traces.keys_in(part) { backlog.join_if_left_out(edit state, key) }
    })
  }

  database.change(store_rules.no_caller(), (state, _) => state.has_placed_old_traces = true)
}

fn try_check(job: jobs.Job<Turn>) -> Outcome? {
  // The last try couldn't note its own failure if it had no working disk, or failed as it saved.
  if job.earlier_tries > 0 { note_failure(job.value) }
  id = try begin(job.value)
  within_limits(() => check(job, (job.value.team, id))) catch failure {
    note_failure(job.value)
    fail failure
  }
}

// A check that's stopped leaves its try running, to note the failure while it still knows the
// trace.
fn within_limits(work: concurrent fn() -> Outcome? fails error.Error) -> Outcome? {
  limits = tasks.Limits { cpu: :total(30m) }
  tasks.isolated(limits, f: () => tasks.limit_waits(2h, work)) catch tasks.StopReport(why) {
    fail error.other("the check was stopped: {why}")
  }
}

// This waits for a store that's failing. If the try failed instead, its turn would be put off, and
// the next trace in line could be left without one.
fn begin(turn: Turn) -> Text? {
  backoff.retry_any_failure(max_attempts: system.no_limit, max_delay: 1s, attempt: () => {
    database.change(store_rules.no_caller(), (state, tx) => {
      tx.allow_when_full()
      backlog.begin(edit state, turn)
    })
  })
}

fn note_failure(turn: Turn) {
  // A shutdown isn't a failure.
  if tasks.is_canceled() { return }
  database.change(
    store_rules.no_caller(),
    (state, _) => backlog.put_off(edit state, turn),
  ) catch e {
    Log.line("couldn't note that a check has failed, which is left to its next try: {e}")
  }
}

// Returns none if the trace has been deleted.
fn check(job: jobs.Job<Turn>, key: (Text, Text)) -> Outcome? {
  (trace, rule_set) =
    try store.read_state(database.state(), state => access.inputs_of(state, job, key.1))
  check_file(key, rules_of(rule_set), trace) catch e {
    match e {
      Unreadable(why) => :unreadable(why.message())
      dump_problem.Unreadable(why) => :unreadable(why.message())
      Deleted(_) => return none
      error.Error(failure) => fail failure
    }
  }
}

type Deleted {}

fn check_file(key: (Text, Text), take rules: List<Rule>, trace: Trace) -> Outcome {
  if trace.sampling is some(sampling) {
    var reading = DumpReading { reader: dump_file.Reader(rules, sampling.clock, sampling.scope) }
    read_file(key, trace.file, chunk => reading.add(chunk))
    :checked(reading.finish())
  } else {
    var reading = Reading { reader: Reader(rules) }
    read_file(key, trace.file, chunk => reading.add(chunk))
    :checked(reading.finish())
  }
}

// server/attachments can only send a file to a client, so this reads it through server/blobs, which
// stores it.
fn read_file<E>(key: (Text, Text), file: attachments.File, add: fn([u8]) fails E) {
  blobs.read(database.upload_folder(), file.blob, 0, file.blob.size, chunk => {
    // A check can take minutes, and the team's next trace may be waiting for this worker.
    if not store.read_state(database.state(), state => state.traces.has(key)) { fail Deleted {} }
    add(chunk)
  })
}

// A reader, and the bytes that it hasn't been given yet.
type Reading { reader: Reader, batch: List<u8> = [] }

spec fn Reading.file(self) -> [u8] { @reader.file + @batch }

fn Reading.add(edit self, chunk: [u8]) {
  claim if succeeds {
    @file() == (old self).file() + chunk and @reader.rules == old @reader.rules
  }

  @batch.extend(chunk)
  if @batch.size >= batch_bytes {
    @reader = on_helper_thread(() => @reader.after(@batch))
    @batch.clear()
  }
}

fn Reading.finish(self) -> Findings {
  claim if succeeds { are_findings_on(@file(), @reader.rules, result) }

  on_helper_thread(() => @reader.after(@batch).finish())
}

// The same, for a dump.
type DumpReading { reader: dump_file.Reader, batch: List<u8> = [] }

fn DumpReading.add(edit self, chunk: [u8]) {
  @batch.extend(chunk)
  if @batch.size >= batch_bytes {
    @reader = on_helper_thread(() => @reader.after(@batch))
    @batch.clear()
  }
}

fn DumpReading.finish(self) -> Findings { on_helper_thread(() => @reader.after(@batch).finish()) }

// All of a check's work goes through here, so that the core goes on serving requests.
fn on_helper_thread<T: Copy + Owned, E: Copy>(
  work: pure fn() -> T fails E allowing tasks.Pauses,
) -> T {
  cores.compute(work) else fail error.unavailable("the check was interrupted")
}

fn save(edit state: State, edit _tx: Tx, turn: Turn, outcome: Outcome?) {
  backlog.finish(edit state, turn, outcome)
}
