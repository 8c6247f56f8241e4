// Compares who leads each incident and each stop with the model, on drawn days and with no server.
import random { Rng }
import ./actions { any_of, random_hops, sample_network, walk }
import ./authority
import ./board { Board }
import ./incident { Incident }
import ./model { Model, ModelBlock, ModelIncident, Run }
import ./period { Period }
import ./samples

fn random_busy_day(edit rng: Rng) -> Model {
  var model = Model { network: sample_network(), runs: [] }
  for number in 0..rng.between(1, 12) {
    origin = any_of(edit rng, model.network.local_editors.keys())
    departs = samples.at_hour(rng.below(20))
    hops = random_hops(edit rng)
    train = walk(model.network, origin, departs, hops) else panic("every station has track")
    model.runs.push(Run { date: "2027-03-01", number: "{number}", train })
  }

  for id in 0..rng.between(2, 8) {
    var blocks = Map<Text, ModelBlock>()
    for _ in 0..rng.between(1, 3) {
      since = samples.at_hour(rng.below(24))
      until = if rng.chance(0.9) { some(since + 1h * rng.between(1, 6)) } else { none }
      blocks[any_of(edit rng, model.network.sections.keys())] = ModelBlock { since, until }
    }

    model.incidents.push(ModelIncident { id: "{id}", title: "Works", editor: "ina", blocks })
  }

  model
}

fn board_for(model: Model) -> Board {
  incidents = model.incidents.map((ModelIncident { id, title, editor, blocks }) => {
    periods =
      blocks.map((section, ModelBlock { since, until }) => (section, Period { since, until }))
    Incident { id, title, editor: samples.editor(editor), blocks: Map.of_pairs(periods) }
  })

  Board(incidents, model.runs.map(run => run.train))
}

// Histories have few trains, so their incidents' times at a station seldom just meet or just miss.
test "the board agrees with the model on busy days" {
  set_time_limit(5m)
  var rng = random.new(0)
  for _ in 0..2_000 {
    model = random_busy_day(edit rng)
    board = board_for(model)
    expect board.leads.map(lead => model.incidents[lead].id)
      == model.incidents.map(incident => model.group(incident)[0].id)
    for run in model.runs {
      for (station, _) in run.stops() {
        expect authority.decide(board, run.train, station, samples.editor("lotte")).incident
          == model.lead(run, station)?.id
      }
    }
  }
}
