// Counts what happens in a made-up run.
import ./network { MessageId, Network }
import ./script { Outcome, Step }

pub data Tally {
  picks: Int = 0,
  removals: Int = 0,
  lost: Int = 0,      // messages that never arrived
  repeated: Int = 0,  // arrivals after a message's first
  crashes: Int = 0,
  outages: Int = 0,
  stale_picks: Int = 0,
  most_tombstones: Int = 0,

  // The messages in flight of which a copy has arrived.
  arrived: Set<MessageId> = Set(),
}

// Takes the network as the step left it.
pub fn Tally.count_step(edit self, step: Step, outcome: Outcome, network: Network) {
  match (step, outcome) {
    (:pick(_, _), :tagged(_)) => @picks += 1
    (:unpick(_, _), :tagged(_)) => @removals += 1
    (:deliver(id) | :repeat(id), :carried(receipt)) if receipt.delivery is :arrived => {
      @count_arrival(id)
      @stale_picks += receipt.stale_picks.size
    }
    (:crash(_), _) => @crashes += 1
    (:offline(_), _) => @outages += 1
    else => {}
  }

  if step is :deliver(id) | :lose(id) { @count_end_of_flight(id) }
  for device in network.devices {
    @most_tombstones = max(@most_tombstones, device.ledger.tombstones.size)
  }
}

fn Tally.count_arrival(edit self, id: MessageId) {
  if not @arrived.add(id) { @repeated += 1 }
}

fn Tally.count_end_of_flight(edit self, id: MessageId) {
  if not @arrived.swap_remove(id) { @lost += 1 }
}
