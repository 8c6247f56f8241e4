// These tests break each rule in `State.rules` on purpose. The routes never do, so nothing else
// would notice if a rule were weakened or removed.
import ./access { Role }
import ./samples { editor }

// Returns the name of the rule that refuses this edit, if any does.
fn broken_rule(user_id: Str, role: Role, make_edit: fn(edit State)) -> Text? {
  before = State {}
  var after = copy before, tx = saved_state.fake_tx(user_id, Moment.epoch(), Int(role))
  make_edit(edit after)
  saved_state.run_rules(before, after, edit tx)
  tx.broken_rule.map(rule => "{rule}")
}

test "only controllers change the plan" {
  station = Station { name: "Gouda", local_editor: editor("lotte") }
  expect broken_rule("cor", :controller, _ => {}) is none
  expect broken_rule("lotte", :editor, state => state.stations.put("GD", station))
    == "only controllers change the plan"
}

test "every editor is a member of staff" {
  station = Station { name: "Gouda", local_editor: editor("nobody") }
  expect broken_rule("cor", :controller, state => state.stations.put("GD", station))
    == "every editor is a member of staff"
}
