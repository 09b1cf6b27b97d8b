// Runs a made-up script without telling each step, and sums it up.
import ./chaos { Plan }
import ./device { Photo }
import ./network { MessageId, Network }
import ./report { describe_network, tag_name }
import ./script { Step }
import ./version { Tag }

pub type Simulation {
  plan: Plan,
  network: Network,

  // The picks that were made and that nobody has removed, which every device should end up with.
  // They're worked out from the steps, and never from the picks or tombstones that a device holds.
  standing: Map<Tag, Photo> = Map(),
  tally: Tally = Tally {},
}
  claim every pick: Tag { @standing.get(pick) == @network.history.standing_photo(pick) }

data Tally {
  picks: Int = 0,
  removals: Int = 0,
  lost: Int = 0,      // messages that never arrived
  repeated: Int = 0,  // arrivals after a message's first
  crashes: Int = 0,
  outages: Int = 0,
  stale_picks: Int = 0,
  most_tombstones: Int = 0,

  // The messages in flight of which a copy has arrived.
  arrived: Set<MessageId> = Set(),
}

fn Tally.count_arrival(edit self, id: MessageId) {
  if not @arrived.add(id) { @repeated += 1 }
}

fn Tally.count_end_of_flight(edit self, id: MessageId) {
  if not @arrived.swap_remove(id) { @lost += 1 }
}

pub fn Simulation.run(plan: Plan) -> Simulation {
  var simulation = Simulation { plan, network: Network.new(plan.devices) }
  plan.for_each_step(step => {
    simulation.take_step(step) catch _ { panic("a made-up script only has steps that can happen") }
  })

  simulation
}

fn Simulation.take_step(edit self, step: Step) {
  stale_picks = @count_stale_picks(step)
  outcome = step.run(edit @network)
  match (step, outcome) {
    (:pick(_, photo), :tagged(tag)) => {
      @tally.picks += 1
      @standing[tag] = photo
    }
    (:unpick(id, photo), :tagged(_)) => {
      @tally.removals += 1
      seen = @network.devices[id].ledger.seen
      @standing.retain((pick, picked) => not (picked == photo and seen.has(pick)))
    }
    (:deliver(id) | :repeat(id), :done) => {
      @tally.count_arrival(id)
      @tally.stale_picks += stale_picks
    }
    (:crash(_), _) => @tally.crashes += 1
    (:offline(_), _) => @tally.outages += 1
    else => {}
  }

  if step is :deliver(id) | :lose(id) { @tally.count_end_of_flight(id) }
  for device in @network.devices {
    @tally.most_tombstones = max(@tally.most_tombstones, device.ledger.tombstones.size)
  }
}

fn Simulation.count_stale_picks(self, step: Step) -> Int {
  :deliver(id) | :repeat(id) = step else return 0
  message = @network.in_flight[id]
  @network.devices[message.to].stale_picks(message).size
}

// Whether every device holds just the picks that nobody has removed, and no tombstones.
pub fn Simulation.has_converged(self) -> Bool {
  claim if result {
    @network.has_no_tombstones() and every device in @network.devices {
      every pick: Tag {
        device.ledger.picks.get(pick) == @network.history.standing_photo(pick)
      }
    }
  }

  @network.devices.all(device => {
    device.ledger.picks == @standing and device.ledger.tombstones.is_empty()
  })
}

pub fn Simulation.summary(self) -> List<Text> {
  var lines: List<Text> = [
    "changes:     {@tally.picks} picked, {@tally.removals} removed",
    "messages:    {@network.sent_count} sent, {@tally.lost} lost, {@tally.repeated} repeated",
    "devices:     {@tally.crashes} crashed, {@tally.outages} went offline",
    "stale picks: {@tally.stale_picks} ignored",
    "tombstones:  at most {@tally.most_tombstones} on one device",
  ]

  if not @has_converged() {
    lines.push("THE DEVICES DID NOT CONVERGE")
    return lines + describe_network(@network, @plan.roster()) + @describe_wrong_picks()
  }

  favorites = @network.devices[0].favorites()
  lines.push(
    "All devices agree on {favorites.size.with_noun("favorite", "favorites")}, and no tombstones are left."
  )
  for photo in favorites { lines.push("  {photo}") }
  lines
}

fn Simulation.describe_wrong_picks(self) -> List<Text> {
  var lines = List<Text>()
  roster = @plan.roster()
  for id, device in @network.devices {
    for tag, photo in @standing {
      if device.ledger.picks.get(tag) == photo { continue }
      lines.push("{roster.name(id)} lacks pick {tag_name(tag, roster)} of {photo}")
    }

    for tag, photo in device.ledger.picks {
      if @standing.get(tag) == photo { continue }
      lines.push("{roster.name(id)} shouldn't have pick {tag_name(tag, roster)} of {photo}")
    }
  }

  lines
}
