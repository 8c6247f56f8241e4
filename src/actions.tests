// What can happen in a history, and how often a long one draws each thing. histories.tests carries
// them out. To add an action, give it a case of Action and a row of Draw, and then fill in the
// matches that check asks for.
import random { Rng }
import ./model { ModelNetwork }
import ./scenes
import ./timetable { Leg, Train }

pub table Day | date: Str    | first_hour: Int {
  monday      | "2027-03-01" | 0
  tuesday     | "2027-03-02" | 24
}

// The network has no bypass until an action lays it.
pub table Track | code: Str {
  north         | "GN-ZL"
  amsterdam     | "ASD-BKL"
  alkmaar       | "AMR-ASD"
  gouda         | "GD-RTD"
  south         | "EHV-HT"
  bypass        | "bypass"
}

pub table Onset | hour: Int {
  dawn          | 5
  noon          | 12
  afternoon     | 15
  next_noon     | 36
}

// Trains enter and leave sections on the hour. No history lasts long enough for an end to pass, but
// the first has passed already.
pub table Ending | hour: Int {
  early          | 7
  morning        | 11
  noon           | 12
  lunch          | 13
  afternoon      | 15
  evening        | 20
  next_lunch     | 37
}

// The first and last hours at which a train may leave under either day.
pub table Night | hour: Int {
  evening       | 22
  morning       | 29
}

pub type Person = ina | ivo | ute

// This picks one of the incidents, trains, stations or sections that there are at the time.
pub type Choice = u8

pub fn pick<T: Copy>(items: [T], choice: Choice) -> T? {
  if items.is_empty() { none } else { items[Int(choice) % items.size] }
}

// A train takes one of the sections that leave its station, which may be the one that it came by.
pub data Hop { way: Choice, stops: Bool }
pub type Hops = List<Hop> where 1 <= it.size <= 6
pub type Hours = Int where -6 <= it <= 6

pub type Works =
  | lay(Track, Choice, Choice)
  | lift(Choice)
  | turn_around(Choice)
  | close_station(Choice)
  | replace_editor(Choice, Person)
  | restore

pub type Action =
  | open(Person, Track, Onset, Ending?)
  | spread(Choice, Track, Onset, Ending?)
  | spread_from_now(Choice, Track, Ending?)
  | set_period(Choice, Choice, Onset, Ending?)
  | set_end(Choice, Ending)
  | reopen(Choice, Choice)
  | appoint(Choice, Person)
  | clear(Choice)
  | appoint_local(Choice, Person)
  | reload_network(Works)
  | run_all_trains_but(Day, Choice)
  | reroute(Choice, Choice, Hops)
  | retime(Choice, Hours)
  | run_night_train(Day, Night)
  | cancel_day(Day)
  | reload_with_tag(Day?, Choice, Choice)
  | announce_train(Choice)
  | announce_onward(Choice, Choice)
  | withdraw(Choice, Choice)
  | lose_power

// Makes a train that takes an hour for each hop, or returns none if no track leaves its origin.
pub fn walk(network: ModelNetwork, origin: Text, departs: Moment, hops: Hops) -> Train? {
  var legs = List<Leg>(), here = copy origin
  for at, hop in hops {
    ways = network.sections.filter_map((code, (from, to)) => {
      if from == here { some((code, to)) } else if to == here { some((code, from)) } else { none }
    })

    (section, to) = try pick(ways, hop.way)
    stops = hop.stops or at == hops.size - 1
    legs.push(Leg { section, to, arrives: departs + 1h * (at + 1), stops })
    here = to
  }

  Train { origin, departs, legs }
}

pub fn sample_network() -> ModelNetwork {
  ModelNetwork { local_editors: scenes.local_editors(), sections: scenes.section_ends() }
}

// Each long history has just this many of each, in a shuffled order.
table Draw                | times: Size {
  open                    | 19
  open_at_dawn            | 8  // so that most ends come after their start
  spread                  | 13
  spread_from_now         | 16
  set_period              | 8
  set_end                 | 22
  reopen                  | 12
  appoint                 | 9
  clear                   | 9
  appoint_local           | 4
  reload_network          | 26
  run_trains              | 10
  run_mondays_trains      | 9  // so that it seldom lacks trains
  reroute                 | 16
  retime                  | 12
  run_night_train         | 16
  cancel_day              | 4
  reload_network_with_tag | 5
  reload_day_with_tag     | 5
  announce_train          | 24
  announce_onward         | 56
  withdraw                | 8
  lose_power              | 4
}

// A history without ends leaves out `set_end`. In one with ends, four periods in five have one.
pub fn long_history(edit rng: Rng, has_ends: Bool) -> List<Action> {
  var draws = Draw.all.flat_map(draw => List.filled(draw.times, draw))
  if not has_ends { draws.retain(draw => draw is not :set_end) }
  rng.shuffle(edit draws)
  draws.map(draw => random_action(edit rng, draw, has_ends))
}

fn random_action(edit rng: Rng, draw: Draw, has_ends: Bool) -> Action {
  (a, b) = (random_choice(edit rng), random_choice(edit rng))
  (person, day) = (any_of(edit rng, Person.all), any_of(edit rng, Day.all))
  (track, onset) = (any_of(edit rng, Track.all), any_of(edit rng, Onset.all))
  end = any_of(edit rng, Ending.all)
  ending = if has_ends and rng.chance(0.8) { some(end) } else { none }
  match draw {
    :open => :open(person, track, onset, ending)
    :open_at_dawn => :open(person, track, :dawn, ending)
    :spread => :spread(a, track, onset, ending)
    :spread_from_now => :spread_from_now(a, track, ending)
    :set_period => :set_period(a, b, onset, ending)
    :set_end => :set_end(a, end)
    :reopen => :reopen(a, b)
    :appoint => :appoint(a, person)
    :clear => :clear(a)
    :appoint_local => :appoint_local(a, person)
    :reload_network => {
      works: List<Works> = [
        :lay(track, a, b),
        :lay(:bypass, a, b),
        :lift(a),
        :turn_around(a),
        :close_station(a),
        :replace_editor(a, person),
        :restore,
      ]

      :reload_network(any_of(edit rng, works))
    }
    :run_trains => :run_all_trains_but(day, a)
    :run_mondays_trains => :run_all_trains_but(:monday, a)
    :reroute => :reroute(a, b, random_hops(edit rng))
    :retime => :retime(a, rng.between(-6, 6))
    :run_night_train => :run_night_train(day, any_of(edit rng, Night.all))
    :cancel_day => :cancel_day(day)
    :reload_network_with_tag => :reload_with_tag(none, a, b)
    :reload_day_with_tag => :reload_with_tag(day, a, b)
    :announce_train => :announce_train(a)
    :announce_onward => :announce_onward(a, b)
    :withdraw => :withdraw(a, b)
    :lose_power => :lose_power
  }
}

pub fn any_of<T: Copy>(edit rng: Rng, items: [T]) -> T { items[rng.below(items.size)] }

pub fn random_choice(edit rng: Rng) -> Choice { u8(rng.below(256)) }

pub fn random_hops(edit rng: Rng) -> Hops {
  ways = rng.bytes(rng.between(1, 6))
  ways.map(way => Hop { way, stops: rng.chance(0.7) })
}
