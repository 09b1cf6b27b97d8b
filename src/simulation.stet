// Runs a made-up script without telling each step, and sums it up.
import ./chaos { Plan }
import ./network { Network }
import ./report { describe_network }
import ./script { Step }

pub type Simulation { plan: Plan, network: Network, tally: Tally = Tally {} }

data Tally {
  picks: Int = 0,
  removals: Int = 0,
  lost: Int = 0,
  repeated: Int = 0,
  crashes: Int = 0,
  outages: Int = 0,
  stale_picks: Int = 0,
  most_tombstones: Int = 0,
}

pub fn Simulation.run(plan: Plan) -> Simulation {
  var simulation = Simulation { plan, network: Network.new(plan.devices) }
  plan.for_each_step(step => {
    simulation.take_step(step) catch _ { panic("a made-up script only has steps that can happen") }
  })

  simulation
}

fn Simulation.take_step(edit self, step: Step) {
  stale_picks = @count_stale_picks(step)
  outcome = step.run(edit @network)
  match (step, outcome) {
    (:pick(_, _), _) => @tally.picks += 1
    (:unpick(_, _), :tagged(_)) => @tally.removals += 1
    (:lose(_), _) | (:deliver(_), :no_effect) => @tally.lost += 1
    (:deliver(_), :done) => @tally.stale_picks += stale_picks
    (:repeat(_), :done) => {
      @tally.repeated += 1
      @tally.stale_picks += stale_picks
    }
    (:crash(_), _) => @tally.crashes += 1
    (:offline(_), _) => @tally.outages += 1
    else => {}
  }

  for device in @network.devices {
    @tally.most_tombstones = max(@tally.most_tombstones, device.ledger.tombstones.size)
  }
}

fn Simulation.count_stale_picks(self, step: Step) -> Int {
  :deliver(id) | :repeat(id) = step else return 0
  message = @network.in_flight[id]
  @network.devices[message.to].stale_picks(message).size
}

// Whether every device has the same picks, and no tombstones.
pub fn Simulation.has_converged(self) -> Bool {
  first = @network.devices[0].ledger
  @network.devices.all(device => {
    device.ledger.picks == first.picks and device.ledger.tombstones.is_empty()
  })
}

pub fn Simulation.summary(self) -> List<Text> {
  var lines: List<Text> = [
    "changes:     {@tally.picks} picked, {@tally.removals} removed",
    "messages:    {@network.sent_count} sent, {@tally.lost} lost, {@tally.repeated} repeated",
    "devices:     {@tally.crashes} crashed, {@tally.outages} went offline",
    "stale picks: {@tally.stale_picks} ignored",
    "tombstones:  at most {@tally.most_tombstones} on one device",
  ]

  if not @has_converged() {
    lines.push("THE DEVICES DID NOT CONVERGE")
    return lines + describe_network(@network, @plan.roster())
  }

  favorites = @network.devices[0].favorites()
  lines.push(
    "All devices agree on {favorites.size.with_noun("favorite", "favorites")}, and no tombstones are left."
  )
  for photo in favorites { lines.push("  {photo}") }
  lines
}
