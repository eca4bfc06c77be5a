// The stored data, and the rules that it follows. Rows are kept in memory, and each change is
// synced to a log on disk before its response is sent.
import server/private_rows { Private }
import server/saved_state { Tx }
import server/store

pub const max_teams_per_founder = 100

// What people call a team, a rule set or a trace.
pub type Name = Text where 1 <= it.size <= 200

pub data Team { name: Name, founder: Text }
pub data TeamIndexes { founder: store.Index<Text> }

pub TeamIndexes is store.Indexes<Text, Private<Team>> {
  fn add_keys(edit self, _id: Text, team: Private<Team>) {
    @founder.add(team.read_for_index(@founder).founder)
  }
}

// A `Private` row's owner is its team, and only access.stet can look inside it.
pub type State {
  pub teams: store.Table<Text, Private<Team>, store.InMemory, TeamIndexes> = store.Table(),
}

pub State is store.Tables

pub const database = saved_state.Database<State>.new()

pub State is saved_state.Stored {
  keeps_members = true

  // This runs after every change. If a rule is broken, nothing is saved. A rule with a message is
  // one that a request may break, and it then gets 409 with that message.
  fn rules(before: State, after: State, edit tx: Tx) {
    State { teams } = after  // A new table won't compile until it's listed here.

    tx.guard_rule(
      "a row is private to the team that it's filed under",
      teams.all_changes(before.teams, (id, _, team) => team is none or team?.owner == id),
    )

    tx.guard_rule(
      "one person founds at most 100 teams",
      teams.count_by(it => it.founder, tx.user_id) <= max_teams_per_founder,
      message: "You have founded too many teams.",
    )
  }
}
