// These tests break each rule in `State.rules` on purpose. The routes never do, so nothing else
// would notice if a rule were weakened or removed.
import server/members
import ./access { Role }
import ./samples { editor, monday, tuesday }

const at_gouda: StopId = (monday, "200", "GD")

fn local_announcement(author: Editor) -> Announcement {
  written_under = Authority { editor: author, incident: none }
  Announcement { text: "Op tijd", written_under, written_at: Moment.epoch() }
}

fn takeover(author: Editor) -> Lapse {
  Lapse {
    stop: at_gouda,
    announcement: local_announcement(author),
    reason: :taken_over,
    passed_to: author,
    lapsed_at: Moment.epoch(),
  }
}

// Returns the rule that refuses this edit, if any does. It starts from one train, which Lotte has
// announced at Gouda, and one old lapse.
fn broken_rule(user: Str, role: Role, make_edit: fn(edit State, Editor)) -> Text? {
  broken_by_change(user, role, (state, _, lotte) => make_edit(edit state, lotte))
}

// The same, for a change that can also edit the accounts.
fn broken_by_change(user: Str, role: Role, change: fn(edit State, edit Tx, Editor)) -> Text? {
  var tx = saved_state.fake_tx(user, Moment.epoch(), Int(role)), before = State {}
  member = members.add_account(edit tx, "lotte", members.no_password(), database)
  lotte = Editor { id: member.id, name: member.name }
  if user == "lotte" { saved_state.act_as(edit tx, lotte.id) }
  for code in ["RTD", "GD"] {
    before.stations.put(code, Station { name: code, local_editor: lotte })
  }

  before.trains.put((monday, "200"), samples.train(10, "RTD GD"))
  before.announcements.put(at_gouda, local_announcement(lotte))
  before.lapses.put("old", takeover(lotte))

  var after = copy before
  change(edit after, edit tx, lotte)
  saved_state.run_rules(before, after, edit tx)
  tx.broken_rule.map(rule => "{rule}")
}

fn open_incident(edit state: State, by: Editor, section: Str) {
  state.add_incident(Incident { ..samples.blocking(section, section), editor: by })
}

test "only controllers change the plan" {
  (role, choice) = (each(Role.all), each(0..4))
  broken = broken_rule("lotte", role, (state, lotte) => match choice {
    0 => state.stations.put("UT", Station { name: "Utrecht", local_editor: lotte })
    1 => state.sections.put("GD-RTD", Section { from: "GD", to: "RTD" })
    2 => state.trains.put((monday, "201"), samples.train(10, "GD RTD"))
    else => open_incident(edit state, lotte, "GN-ZL")
  })

  if role is :editor {
    expect broken == "only controllers change the plan"
  } else {
    expect broken is none
  }
}

test "a new or retimed train departs on its service day" {
  (number, hour) = (each("200", "201"), each(-3, 30))
  broken = broken_rule("cor", :controller, (state, _) => {
    state.trains.put((monday, number), samples.train(hour, "RTD GD"))
  })

  expect broken == "a train departs on its service day"
}

test "a train can't be loaded under two days" {
  hour = each(22, 29)
  broken = broken_rule("cor", :controller, (state, _) => {
    for day in [monday, tuesday] { state.trains.put((day, "9"), samples.train(hour, "RTD GD")) }
  })

  expect broken == "a train is loaded under one day"
}

test "every editor is a member of staff" {
  station = Station { name: "Utrecht", local_editor: editor("nobody") }
  expect broken_rule("cor", :controller, (state, _) => state.stations.put("UT", station))
    == "every editor is a member of staff"
  expect broken_rule(
    "cor",
    :controller,
    (state, _) => open_incident(edit state, editor("nobody"), "GN-ZL"),
  ) == "every editor is a member of staff"
}

test "a station's editor can't remove their own account, whatever their role" {
  broken = broken_by_change("lotte", each(Role.all), (_, tx, lotte) => {
    // A fake Tx doesn't accept `as_self`.
    members.remove_account(edit tx, lotte.id, members.allowed_by_app(), database)
  })

  expect broken == "every editor is a member of staff"
}

test "only the responsible editor writes or withdraws an announcement" {
  (user, withdraws) = (each("lotte", "cor"), each(false, true))
  broken = broken_rule(user, :controller, (state, _) => {
    _ = state.announcements.update(at_gouda, found => { found.text = "Rijdt niet" })
    if withdraws { state.announcements.remove(at_gouda) }
  })

  if user == "lotte" {
    expect broken is none
  } else {
    expect broken == "only its editor changes an announcement"
  }
}

test "an announcement can't be kept or written without its authority" {
  rule = "every announcement has its authority"
  expect broken_rule(
    "cor",
    :controller,
    (state, lotte) => open_incident(edit state, lotte, "GD-RTD"),
  ) == rule
  expect broken_rule(
    "lotte",
    :editor,
    (state, _) => state.announcements.put(at_gouda, local_announcement(editor("ute"))),
  ) == rule
}

// An incident takes over Gouda, and the change lists these lapses.
fn broken_by_listing(list: fn(Lapse) -> List<Lapse>) -> Text? {
  broken_rule("cor", :controller, (state, lotte) => {
    open_incident(edit state, lotte, "GD-RTD")
    state.announcements.remove(at_gouda)
    for id, lapse in list(takeover(lotte)) { state.lapses.insert("{id}", lapse) }
  })
}

test "a lapse has to be listed, and only once" {
  expect broken_by_listing(lapse => [lapse]) is none
  expect broken_by_listing(_ => []) == "each lapse is listed once"
  expect broken_by_listing(lapse => [lapse, lapse]) == "each lapse is listed once"
}

fn falsify(edit lapse: Lapse) {
  match each(0..8) {
    0 => lapse.stop = (monday, "200", "RTD")
    1 => lapse.announcement.text = "Rijdt niet"
    2 => lapse.announcement.written_under.editor = editor("ute")
    3 => lapse.announcement.written_at += 1s
    4 => lapse.reason = each(:handed_back, :editor_changed, :stop_removed, :expired)
    5 => lapse.passed_to = editor("ute")
    6 => lapse.passed_to = none
    else => lapse.lapsed_at += 1s
  }
}

test "every part of a new lapse has to be true" {
  broken = broken_by_listing(lapse => {
    var false_one = copy lapse
    falsify(edit false_one)
    [false_one]
  })

  expect broken == "a lapse says what happened"
}

test "an announcement that's withdrawn can't be listed as a lapse" {
  broken = broken_rule("lotte", :editor, (state, lotte) => {
    state.announcements.remove(at_gouda)
    state.lapses.insert("new", takeover(lotte))
  })

  expect broken == "a lapse says what happened"
}

test "nobody alters or removes an old lapse" {
  (role, removes) = (each(Role.all), each(false, true))
  broken = broken_rule("lotte", role, (state, _) => {
    if removes { state.lapses.remove("old") } else { _ = state.lapses.update("old", falsify) }
  })

  expect broken == "a lapse is kept for good"
}
