// Who may do what. Everyone who is signed in works for the railway, and may read everything.
import error
import json { Json }
import server/members { Member }
import server/saved_state { Tx }
import server/verbs
import ./network { Editor }

// Each role includes those before it. The library stores a rank, which is the role's position or,
// for an admin, any number from there up.
pub type Role = editor | controller | admin
pub Role is Json

pub fn role_of(rank: Int) -> Role {
  if rank >= Int(Role.admin) { :admin } else { Role.all[rank] }
}

// The library lets an admin shut out only those of a lower rank, so each new one outranks everyone.
pub fn next_admin_rank(staff: [Member]) -> Int {
  claim role_of(result) is :admin
  claim every member in staff { member.role < result }

  var rank = Int(Role.admin)
  for member in staff { rank = max(rank, member.role + 1) }
  rank
}

pub type Controller = verbs.HasRole<Text, 1>

expect Int(Role.controller) == 1

pub fn is_controller(tx: Tx) -> Bool { tx.role >= Int(Role.controller) }

// Finds the member of staff whom a request names in `field`.
pub fn editor_named(tx: Tx, name: Str, field: Str) -> Editor {
  member = error.check_field(field, tx.members.by_name(name), "isn't a member of staff")
  Editor { id: member.id, name: member.name }
}
