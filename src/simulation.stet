// Runs a made-up script without telling each step, and sums it up.
import ./chaos { Plan }
import ./device { Photo }
import ./history { History }
import ./network { MessageId, Network }
import ./report { describe_network, tag_name }
import ./script { Step }
import ./version { DeviceId, Tag, Version, studio_id }

pub type Simulation {
  plan: Plan,
  network: Network,

  // The picks that were made. They and their removals are worked out from the steps, and never from
  // the picks or tombstones that a device holds. A removal stops counting if all who have seen it
  // are retired, so a pick is kept here until the studio has seen it removed.
  picks: Map<Tag, Pick> = Map(),
  tally: Tally = Tally {},
}
  claim records(@picks, @network.history, @network.devices[studio_id].ledger.seen)

data Pick { photo: Photo, removals: List<Tag> = [] }

fn Pick.is_removed(self, seen: Version) -> Bool { @removals.any(removal => seen.has(removal)) }

spec fn records(picks: Map<Tag, Pick>, history: History, studio_seen: Version) -> Bool {
  every tag: Tag {
    if picks.get(tag) is some(pick) {
      history.picks.get(tag) == pick.photo
        and every removal: Tag { pick.removals.has(removal) == history.removes(removal, tag) }
    } else {
      not history.picks.has(tag) or history.is_removed(studio_seen, tag)
    }
  }
}

data Tally {
  picks: Int = 0,
  removals: Int = 0,
  lost: Int = 0,      // messages that never arrived
  repeated: Int = 0,  // arrivals after a message's first
  crashes: Int = 0,
  outages: Int = 0,
  stale_picks: Int = 0,
  most_tombstones: Int = 0,

  // The messages in flight of which a copy has arrived.
  arrived: Set<MessageId> = Set(),
}

fn Tally.count_arrival(edit self, id: MessageId) {
  if not @arrived.add(id) { @repeated += 1 }
}

fn Tally.count_end_of_flight(edit self, id: MessageId) {
  if not @arrived.swap_remove(id) { @lost += 1 }
}

pub fn Simulation.run(plan: Plan) -> Simulation {
  var simulation = Simulation { plan, network: Network.new(plan.devices) }
  plan.for_each_step(step => {
    simulation.take_step(step) catch _ { panic("a made-up script only has steps that can happen") }
  })

  simulation
}

fn Simulation.take_step(edit self, step: Step) {
  stale_picks = @count_stale_picks(step)
  outcome = step.run(edit @network)
  match (step, outcome) {
    (:pick(_, photo), :tagged(tag)) => {
      @tally.picks += 1
      @picks[tag] = Pick { photo }
    }
    (:unpick(id, photo), :tagged(removal)) => {
      @tally.removals += 1
      note_removal(edit @picks, removal, photo, @network.devices[id].ledger.seen)
      studio_seen = @network.devices[studio_id].ledger.seen
      @picks.retain((_, pick) => not pick.is_removed(studio_seen))
    }
    (:deliver(id) | :repeat(id), :done) => {
      @tally.count_arrival(id)
      @tally.stale_picks += stale_picks
    }
    (:crash(_), _) => @tally.crashes += 1
    (:offline(_), _) => @tally.outages += 1
    else => {}
  }

  if step is :deliver(id) | :lose(id) { @tally.count_end_of_flight(id) }
  for device in @network.devices {
    @tally.most_tombstones = max(@tally.most_tombstones, device.ledger.tombstones.size)
  }
}

// A removal applies to the picks of its photo that its device had seen, and hadn't seen removed.
fn note_removal(edit picks: Map<Tag, Pick>, removal: Tag, photo: Str, seen: Version) {
  for tag, edit pick in picks {
    if pick.photo == photo and seen.has(tag) and not pick.is_removed(seen) {
      pick.removals.push(removal)
    }
  }
}

fn Simulation.count_stale_picks(self, step: Step) -> Int {
  :deliver(id) | :repeat(id) = step else return 0
  message = @network.in_flight[id]
  @network.devices[message.to].stale_picks(message).size
}

fn Simulation.enrolled(self) -> List<DeviceId> {
  ids: List<DeviceId> = List.filled_by(@network.devices.size, id => id)
  ids.filter(id => not @network.statuses[id].is_retired)
}

// An enrolled device's change always counts, even if that device has somehow lost it.
fn Simulation.counts(self, tag: Tag) -> Bool {
  not @network.statuses[tag.device].is_retired
    or @enrolled().any(id => @network.devices[id].ledger.seen.has(tag))
}

// The picks that every enrolled device should end up with.
fn Simulation.standing(self) -> Map<Tag, Photo> {
  claim every tag: Tag { result.get(tag) == @network.standing_photo(tag) }

  var standing = Map<Tag, Photo>()
  for tag, pick in @picks {
    if @counts(tag) and not pick.removals.any(removal => @counts(removal)) {
      standing[tag] = pick.photo
    }
  }

  standing
}

// Whether every enrolled device holds just the picks that should stand, and no tombstones.
pub fn Simulation.has_converged(self) -> Bool {
  claim if result {
    @network.has_no_tombstones() and every id in 0..@network.devices.size, pick: Tag {
      if @network.is_enrolled(id) {
        @network.devices[id].ledger.picks.get(pick) == @network.standing_photo(pick)
      }
    }
  }

  standing = @standing()
  @enrolled().all(id => {
    ledger = @network.devices[id].ledger
    ledger.picks == standing and ledger.tombstones.is_empty()
  })
}

pub fn Simulation.summary(self) -> List<Text> {
  var lines: List<Text> = [
    "changes:     {@tally.picks} picked, {@tally.removals} removed",
    "messages:    {@network.sent_count} sent, {@tally.lost} lost, {@tally.repeated} repeated",
    "devices:     {@tally.crashes} crashed, {@tally.outages} went offline",
    "stale picks: {@tally.stale_picks} ignored",
    "tombstones:  at most {@tally.most_tombstones} on one device",
  ]

  if not @has_converged() {
    lines.push("THE DEVICES DID NOT CONVERGE")
    return lines + describe_network(@network, @plan.roster()) + @describe_wrong_picks()
  }

  favorites = @network.devices[studio_id].favorites()
  lines.push(
    "All devices agree on {favorites.size.with_noun("favorite", "favorites")}, and no tombstones are left."
  )
  for photo in favorites { lines.push("  {photo}") }
  lines
}

fn Simulation.describe_wrong_picks(self) -> List<Text> {
  var lines = List<Text>()
  roster = @plan.roster()
  standing = @standing()
  for id in @enrolled() {
    device = @network.devices[id]
    for tag, photo in standing {
      if device.ledger.picks.get(tag) == photo { continue }
      lines.push("{roster.name(id)} lacks pick {tag_name(tag, roster)} of {photo}")
    }

    for tag, photo in device.ledger.picks {
      if standing.get(tag) == photo { continue }
      lines.push("{roster.name(id)} shouldn't have pick {tag_name(tag, roster)} of {photo}")
    }
  }

  lines
}
