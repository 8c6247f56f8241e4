// Who may do what. Everyone who is signed in works for the railway, and may read everything.
import error
import json { Json }
import server/saved_state { Tx }
import server/verbs
import ./network { Editor }

// Each role includes those before it. The library stores a role as its position.
pub type Role = editor | controller | admin
pub Role is Json

pub type Controller = verbs.HasRole<Text, 1>

expect Int(Role.controller) == 1

pub fn is_controller(tx: Tx) -> Bool { tx.role >= Int(Role.controller) }

// Finds the member of staff whom a request names in `field`.
pub fn editor_named(tx: Tx, name: Str, field: Str) -> Editor {
  member = error.check_field(field, tx.members.by_name(name), "isn't a member of staff")
  Editor { id: member.id, name: member.name }
}
