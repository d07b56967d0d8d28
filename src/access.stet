// Who may do what. One server belongs to one company, so everyone who is signed in sees every plot.
import error
import json { Json }
import server/http
import server/verbs
import ./state { database }

// Each role may do all that the ones above it may. The library stores the rank.
pub table Role | rank: Int {
  crew         | 0
  forester     | 1
  admin        | 2
}

pub Role is Json

pub fn role_of(rank: Int) -> Role {
  Role.all.first_where(role => role.rank == rank) else panic("every member's rank is a role's")
}

// The callers of routes.
pub type Crew = http.SignedIn<Text>
pub type Forester = verbs.HasRole<Text, 1>
pub type Admin = http.Staff<Text>

// Records have names and not ids, since no account is ever renamed or removed.
pub fn name_of(caller: Crew) -> Text {
  (database.members().get(caller.id) else panic("no account is removed")).name
}

// A crew may replace or take back only what they entered themselves.
pub fn check_may_undo(rank: Int, name: Str, entered_by: Str) {
  if rank < Role.forester.rank and name != entered_by {
    fail error.forbidden("only a forester can change what someone else entered", code: "not_yours")
  }
}
