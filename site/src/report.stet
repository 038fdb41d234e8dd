// The figures and words that the cabinet shows.
import fields
import ./rules/city
import ./rules/day
import ./rules/dispatch
import ./rules/hex { Cell }
import ./rules/layout { Livery }
import ./rules/network { Network }
import ./rules/ticks
import ./rules/town { Town }

pub data Report {
  clock: Text,
  rush: Text?,
  posted: Int,
  waiting: Int,
  riding: Int,
  delivered: Int,
  overdue: Int,
  journey_seconds: Int?,
  blowers: List<BlowerRow>,
}

// `reason` is why the controller chose what it's doing.
pub data BlowerRow { name: Text, paint: u32, doing: Text, reason: Text, queued: Int }
pub BlowerRow is fields.Fields

pub fn Report.of(town: Town) -> Report {
  (post, journeys) = (town.post, town.recent_journeys)
  Report {
    clock: day.clock(town.now()),
    rush: day.rush(town.now())?.news,
    posted: post.posted,
    waiting: post.capsules.count((_, capsule) => capsule.place is :waiting(_, _)),
    riding: post.capsules.count((_, capsule) => capsule.place is :riding(_, _)),
    delivered: post.delivered,
    overdue: post.capsules.count((_, capsule) => capsule.is_overdue(town.now())),
    journey_seconds: if journeys.is_empty() {
      none
    } else {
      journeys.sum() / journeys.size / ticks.per_second
    },
    blowers: post.network.layout.blowers().map(blower => row(town, blower)),
  }
}

fn row(town: Town, blower: Cell) -> BlowerRow {
  livery = livery_of(town.post.network, blower)
  (name, paint) = (livery.title, livery.paint)
  queued = dispatch.queues(town.post, town.routes, blower).sum(queue => queue.numbers.size)
  volley = town.post.air.volleys.get(blower)
    else return BlowerRow { name, paint, doing: "Idle", reason: "", queued }
  stop = stop_name(town.post.network, volley.leg.path.stop(), blower)
  BlowerRow {
    name,
    paint,
    doing: if volley.leg.flow == :push {
      "Push {volley.size} to {stop}"
    } else {
      "Pull {volley.size} from {stop}"
    },
    reason: if town.served[blower].is_overdue() { "overdue" } else { "fullest" },
    queued,
  }
}

fn livery_of(network: Network, cell: Cell) -> Livery {
  network.livery(cell) else panic("no blower serves this cell")
}

// A blower knows a transfer box by the territory on its other side.
fn stop_name(network: Network, stop: Cell, blower: Cell) -> Text {
  if network.layout.piece(stop) == :office { return building_name(network, stop) }

  beyond = network.blowers_at(stop).first_where(other => other != blower)
  "{livery_of(network, beyond else blower).title} box"
}

// Says where a capsule that hasn't been delivered has got to.
pub fn whereabouts(town: Town, number: Int) -> Text {
  (capsule, network) = (town.post.capsules[number], town.post.network)
  progress = match capsule.place {
    :riding(blower, _) =>
      "is flying to {building_name(network, town.post.air.volleys[blower].leg.end())}"
    :waiting(cell, _) if town.routes.next_leg(cell, capsule.letter.to) is none =>
      "needs a tube onward from {building_name(network, cell)}"
    :waiting(cell, _) => "waits at {building_name(network, cell)}"
  }

  "Your letter for {building_name(network, capsule.letter.to)} {progress}."
}

fn building_name(network: Network, cell: Cell) -> Text {
  match network.layout.piece(cell) {
    some(:blower(livery)) => "the {livery.title} blower"
    some(:office) if city.office_at(cell) is some(office) => office.title
    else => "a transfer box"
  }
}
