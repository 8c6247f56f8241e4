// These tests have the real limits and an exact clock. test/crowded.stet goes through the server.
import random
import server/members
import ./access
import ./authority { Control }
import ./incident { Incident }
import ./network { Station }
import ./samples { at_hour, monday }
import ./state { database, empty_state }

// Each desk has a line of its own, and announces at its terminus, which has the desk's name.
table Desk | author: Str | kind: Control {
  lotte    | "lotte"     | :local
  uma      | "uma"       | :local
  storm    | "lotte"     | :incident
  flood    | "ina"       | :incident
}

// When a train is due at its terminus. Each sets out at midnight.
table Due   | time: Moment      | is_long_gone: Bool {
  morning   | at_hour(8)        | true
  just_gone | at_hour(12) - 1ms | true
  noon      | at_hour(12)       | false
  tonight   | at_hour(21)       | false
  next_week | at_hour(200)      | false
}

// Its `tx` has the staff, and a clock that stands at 18:00.
type Railway { state: State, tx: Tx }

fn Railway.new() -> Railway {
  var state = empty_state(), tx = saved_state.fake_tx("", at_hour(18))
  for name in ["lotte", "uma", "ina"] {
    _ = members.add_account(edit tx, name, members.no_password(), database)
  }

  for desk in Desk.all {
    editor = access.editor_named(tx, desk.author, "editor")
    state.stations.put(desk.name, Station { name: desk.name, local_editor: editor })
    if desk.kind is :incident {
      state.add_incident(Incident { ..samples.blocking(desk.name, "A-{desk.name}", 0), editor })
    }
  }

  Railway { state, tx }
}

// Loads a train, and returns its last stop.
fn Railway.add_train(edit self, desk: Desk, due: Due) -> StopId {
  var train = samples.train(0, "B A {desk.name}")
  train.legs[1].arrives = due.time
  number = @state.trains.size().zero_pad(5)
  @state.trains.insert((monday, number), train)
  (monday, number, desk.name)
}

fn Railway.draft(self, stop: StopId, written_at: Moment) -> Announcement {
  written_under = @state.authority(stop) else panic("the train is loaded")
  Announcement { text: "Op tijd", written_under, written_at }
}

// Loads that many trains, each with an announcement, and returns their stops.
fn Railway.fill(edit self, desk: Desk, due: Due, count: Size) -> List<StopId> {
  List.filled_by(count, _ => {
    stop = @add_train(desk, due)
    @state.announcements.put(stop, @draft(stop, at_hour(0)))
    stop
  })
}

fn Railway.write(edit self, stop: StopId) -> List<StopId>? { @write_all([stop]) }

// The stops' editor writes there, in one change that has to pass the rules. Returns the stops whose
// announcements expired, or none if it's refused.
fn Railway.write_all(edit self, stops: [StopId]) -> List<StopId>? {
  batch = Map.of(stops, stop => (stop, @draft(stop, @tx.now)))
  saved_state.act_as(edit @tx, batch[stops[0]].written_under.editor.id)
  var after = copy @state
  publish(edit after, edit @tx, batch) catch error.Error { status: 409, .. } { return none }
  saved_state.run_rules(@state, after, edit @tx)
  expect @tx.broken_rule is none and batch.all((stop, new) => after.announcements.get(stop) == new)

  added = after.lapses.all().to_list().filter(((id, _)) => not @state.lapses.has(id))
  expect added.all(((_, lapse)) => lapse.reason.name == "expired" and lapse.passed_to is none)
  gone = @state.announcements.all().keys().filter(other => not after.announcements.has(other))
  expect added.map(((_, lapse)) => lapse.stop) == gone
  @state = after
  gone
}

test "a new announcement expires those of its kind for trains due over six hours ago" {
  var railway = Railway()
  gone = railway.fill(:lotte, :just_gone, 1)
  _ = (railway.fill(:lotte, :noon, 1), railway.fill(:flood, :morning, 1))
  tonight = railway.fill(:lotte, :tonight, 9_998)
  (first, second) = (railway.add_train(:lotte, :tonight), railway.add_train(:lotte, :noon))

  expect railway.write(tonight[0]) is some([])
  expect railway.write(first) == gone
  expect railway.write(second) is none
}

// A count that's at a limit, or next to it.
type Offset = Int where -1 <= it <= 1
data Few { desk: Desk, due: Due }
type Sprinkling = List<Few> where it.size <= 6

table Crowd | size: Size {
  under     | 9_999
  crowded   | 10_000
  over      | 10_001
  near_full | 11_999
  full      | 12_000
}

test "whatever others have written, an editor gets just the room that's due" (
  writer: Few,
  crowd: Crowd,
  offset: Offset,
  sprinkling: Sprinkling,
) {
  set_time_limit(5m)
  var railway = Railway(), expirable = List<StopId>(), own = 99 + offset, count = own
  mine = railway.fill(writer.desk, :tonight, own)
  for Few { desk, due } in sprinkling {
    stops = railway.fill(desk, due, 1)
    if desk.kind != writer.desk.kind { continue }
    count += 1
    if due.is_long_gone { expirable += stops } else if desk == writer.desk { own += 1 }
  }

  for rival in Desk.all.filter(desk => desk != writer.desk and desk.kind == writer.desk.kind) {
    _ = railway.fill(rival, :tonight, crowd.size - count)
  }

  stop = railway.add_train(writer.desk, writer.due)
  expect railway.write(mine[0]) is some([])
  (expired, left) = (railway.write(stop), crowd.size - expirable.size)
  if crowd.size < 10_000 {
    expect expired is some([])
  } else if left < 10_000 or (left < 12_000 and own < 100) {
    expect expired == expirable
  } else {
    expect expired is none
  }
}

// Room only depends on when a stop's train is due, so here each stop of a batch has its own train.
fn Railway.add_trains(edit self, desk: Desk, due: Due, count: Size) -> List<StopId> {
  List.filled_by(count, _ => @add_train(desk, due))
}

test "a batch for a train that's long gone doesn't expire itself, or what it rewrites" {
  var railway = Railway()
  _ = railway.fill(:uma, :tonight, 11_999)
  stops = railway.fill(:lotte, :morning, 1) + railway.add_trains(:lotte, :morning, 100)
  expect railway.write_all(stops) is some([])
  expect railway.state.count_in_force(:local) == 12_100

  // That's as far past the limit as a kind can get, since the next batch expires them.
  expect railway.write_all(railway.add_trains(:lotte, :morning, 101)) == stops
  expect railway.state.count_in_force(:local) == 12_100
}

// Each kind has `crowd` announcements for tonight, of which `own` are Lotte's, as well as `extra`.
data RoomModel { crowd: Int, own: Int, extra: Map<StopId, Few> = Map() }

// Lotte makes these writes one by one. Returns all that expire, or none if one is refused.
fn RoomModel.write_each(edit self, writes: Map<StopId, Few>) -> List<StopId>? {
  var expired = List<StopId>()
  for stop, new in writes {
    kind = new.desk.kind
    if not @extra.has(stop) and @crowd + @extra.count((_, few) => few.desk.kind == kind) >= 10_000 {
      expired += @extra.keys().filter(other => {
        @extra[other].desk.kind == kind and @extra[other].due.is_long_gone
      })

      @extra.retain((_, few) => few.desk.kind != kind or not few.due.is_long_gone)
      left = @crowd + @extra.count((_, few) => few.desk.kind == kind)
      own = @own + @extra.count((_, few) => few.desk == new.desk)
      if not (left < 10_000 or (left < 12_000 and own < 100)) { return none }
    }

    @extra[stop] = new
  }

  expired
}

// Lotte is the editor at two desks, so her batches mix the two kinds.
test "a batch gets the room that its stops would one by one" {
  set_time_limit(5m)
  (limit, due) = (each(10_000, 12_000), each(Due.just_gone, Due.noon))
  var railway = Railway(), rng = random.new(limit), outcomes = Set<Bool?>()
  for desk in Desk.all {
    _ = railway.fill(desk, :tonight, if desk.author == "lotte" { 96 } else { limit - 101 })
  }

  start = copy railway.state
  for _ in 0..40 {
    railway.state = copy start
    var model = RoomModel { crowd: limit - 5, own: 96 }, writes = Map<StopId, Few>()
    for desk in Desk.all {
      for (time, count) in [(Due.tonight, rng.below(5)), (Due.morning, rng.below(2))] {
        for stop in railway.fill(desk, time, count) { model.extra[stop] = Few { desk, due: time } }
      }
    }

    for _ in 0..rng.between(2, 6) {
      few = Few { desk: if rng.chance(0.5) { :lotte } else { :storm }, due }
      is_rewrite = rng.chance(0.3)
      stop = if is_rewrite {
        railway.fill(few.desk, due, 1)[0]
      } else {
        railway.add_train(few.desk, due)
      }

      writes[stop] = few
      if is_rewrite { model.extra[stop] = few }
    }

    expected = model.write_each(writes).map(gone => gone.filter(stop => not writes.has(stop)))
    expired = railway.write_all(writes.keys())
    expect expired.map(gone => gone.sorted()) == expected.map(gone => gone.sorted())
    outcomes.add(expired.map(gone => gone.is_empty()))
  }

  // Some were refused, and some expired others.
  expect outcomes.has(none) and outcomes.has(false)
}

// Lotte's change writes at some stops, takes down the announcement at another, and lists these
// lapses. Returns the rule that refuses it, if any does.
fn Railway.broken_rule(
  edit self,
  written: [StopId],
  stop: StopId,
  list: fn(Lapse) -> List<Lapse>,
) -> Text? {
  saved_state.act_as(edit @tx, @draft(written[0], @tx.now).written_under.editor.id)
  var after = copy @state
  for own in written { after.announcements.put(own, @draft(own, @tx.now)) }
  after.announcements.remove(stop)

  announcement = @draft(stop, at_hour(0))
  expiry = Lapse { stop, announcement, reason: :expired, passed_to: none, lapsed_at: @tx.now }
  for id, lapse in list(expiry) { after.lapses.insert("{id}", lapse) }
  saved_state.run_rules(@state, after, edit @tx)
  @tx.broken_rule.map(rule => "{rule}")
}

type Flaw = not_crowded | only_a_rewrite | other_kind | too_recent

test "the rules let an editor end another's announcement only to make room" {
  flaw = each(Flaw.all)
  var railway = Railway()
  (desk, due): (Desk, Due) = match flaw {
    :other_kind => (:flood, :morning)
    :too_recent => (:uma, each(:noon, :tonight, :next_week))
    :not_crowded | :only_a_rewrite => (:uma, :morning)
  }

  victim = railway.fill(desk, due, 1)[0]
  own = railway.fill(:lotte, :tonight, if flaw is :not_crowded { 9_998 } else { 10_000 })
  written = if flaw is :only_a_rewrite { own[0] } else { railway.add_train(:lotte, :tonight) }
  expect railway.broken_rule([written], victim, lapse => [lapse])
    == "only its editor changes an announcement"
}

test "the rules count a change's own new announcements of that kind toward a crowd" {
  var railway = Railway()
  victim = railway.fill(:uma, :morning, 1)[0]
  own = railway.fill(:lotte, :tonight, 9_997)
  (new, other_kind) = (railway.add_trains(:lotte, :tonight, 3), railway.add_train(:storm, :tonight))
  third = each(new[2], own[0], other_kind)
  broken = railway.broken_rule([new[0], new[1], third], victim, lapse => [lapse])
  expect broken == if third == new[2] { none } else { "only its editor changes an announcement" }
}

fn broken_by_listing(list: fn(Lapse) -> List<Lapse>) -> Text? {
  var railway = Railway()
  gone = railway.fill(:uma, :morning, 10_000)
  written = railway.add_train(:lotte, :tonight)
  railway.broken_rule([written], gone[0], list)
}

test "the rules have an expiry listed once, as that" {
  expect broken_by_listing(lapse => [lapse]) is none
  expect broken_by_listing(_ => []) == "each lapse is listed once"
  expect broken_by_listing(lapse => [lapse, lapse]) == "each lapse is listed once"
  expect broken_by_listing(lapse => [Lapse { ..lapse, reason: :stop_removed }])
    == "a lapse says what happened"
  expect broken_by_listing(lapse => [Lapse { ..lapse, passed_to: samples.editor("uma") }])
    == "a lapse says what happened"
}

test "withdrawing an announcement that could have expired isn't a lapse" {
  var railway = Railway()
  own = railway.fill(:lotte, :morning, 10_000)
  expect railway.broken_rule([own[0]], own[0], _ => []) is none
}
