// The devices and the messages between them. The caller decides what happens next, so any
// message can be lost, repeated, redirected, or held back for as long as it likes.
import ./device { Device, Message }
import ./history {
  History, Removal, empty_history, have_seen_the_same, is_within, one_device_steps,
}
import ./picks { Photo }
import ./version { DeviceId, Tag, studio_id }

// Messages are numbered from 1, in the order that they were sent.
pub type MessageId = Size

// These are independent: a device that crashes while it's offline restarts offline, and one that is
// retired doesn't know, and carries on.
pub data Status { is_online: Bool = true, is_running: Bool = true, is_retired: Bool = false }

pub fn Status.is_reachable(self) -> Bool { @is_online and @is_running }

fn Status.can_settle(self) -> Bool { @is_reachable() and not @is_retired }

// Something that can't happen in the network's present state. It changes nothing.
pub type Refusal =
  | crashed(DeviceId)
  | offline(DeviceId)
  | to_itself
  | not_in_flight(MessageId)
  | retiring_the_studio
  | already_retired(DeviceId)
  | heard_retired(by: DeviceId, peer: DeviceId)
  | redirecting_to_retired(DeviceId)
  | redirecting_to_sender(DeviceId)

// What became of a message, or of a copy of one.
pub type Delivery = arrived | lost | refused

pub type Network {
  pub readonly devices: List<Device>,
  pub readonly statuses: List<Status>,
  pub readonly in_flight: Map<MessageId, Message>,
  pub readonly sent_count: Size,

  // All that people have done. It takes no room, and no device can read it.
  pub readonly history: ProofOnly<History>,
}
  claim studio_id < @devices.size and @statuses.size == @devices.size
  claim @history.fits(@devices)
  claim every _, message in @in_flight { @history.fits_message(message, @devices) }

  // News of a retirement is always true, and the studio has all of it.
  claim every device in @devices { are_retired(device.retired, @statuses) }
  claim every _, message in @in_flight { are_retired(message.retired, @statuses) }
  claim every id in 0..@statuses.size {
    @statuses[id].is_retired == @devices[studio_id].retired.has(id)
  }

  // No device keeps a tombstone for which it has every acknowledgment.
  claim every device in @devices {
    every removal: Tag {
      not (device.ledger.tombstones.has(removal) and device.has_every_ack(removal))
    }
  }

  // No step rewrites the history, makes a device forget a change, or brings back a pick or a
  // tombstone that has gone.
  claim every method {
    (old @history).leads_to(@history) and nothing_returns(old @devices, @devices)
  }

  // Only people pick and unpick. No fault or message does it for them.
  claim every method except [pick, unpick] { identical(@history, old @history) }

  // A device that is away hears nothing, so its removals can't touch what was picked meanwhile.
  // This doesn't call `is_reachable`, which the code does, so that a slip there can't change both.
  claim every pub method except [pick, unpick, retire] {
    every id in 0..old @devices.size {
      ((old @statuses)[id].is_online and (old @statuses)[id].is_running)
        or identical(@devices[id], (old @devices)[id])
    }
  }

  // No step loses an acknowledgment or any news, so faults can delay the end of a tombstone, but
  // never make it wait for the same device twice.
  claim every method {
    every id in 0..old @devices.size { @devices[id].has_heard((old @devices)[id]) }
  }

  // No other step touches a message that stays in flight, and no number is used again. So a message
  // gains nothing after it's sent, and goes where it was last directed.
  claim every id, _ in @in_flight { id <= @sent_count }
  claim every method except [redirect] {
    @sent_count >= old @sent_count and every id, message in @in_flight {
      id > old @sent_count or identical((old @in_flight).get(id), message)
    }
  }

  claim every method except [enroll] { @devices.size == old @devices.size }
  claim every method except [enroll, retire, set_online, crash, restart] {
    identical(@statuses, old @statuses)
  }

spec fn nothing_returns(before: [Device], after: [Device]) -> Bool {
  after.size >= before.size and every id in 0..before.size {
    every tag: Tag {
      if before[id].ledger.seen.has(tag) {
        after[id].ledger.seen.has(tag)
          and (before[id].ledger.picks.has(tag) or not after[id].ledger.picks.has(tag))
          and (before[id].ledger.tombstones.has(tag) or not after[id].ledger.tombstones.has(tag))
      }
    }
  }
}

spec fn are_retired(ids: Set<DeviceId>, statuses: [Status]) -> Bool {
  every id: DeviceId {
    if ids.has(id) { id < statuses.size and statuses[id].is_retired }
  }
}

// Each enrolled device has now heard all that each had heard before, and no other change.
pub spec fn has_spread(before: Network, after: Network) -> Bool {
  takes_in_nothing(before, after)
    and every a in 0..before.devices.size, b in 0..before.devices.size {
      if before.is_enrolled(a) and before.is_enrolled(b) {
        after.devices[a].has_heard(before.devices[b])
      }
    }
}

// No enrolled device has seen a change that didn't count before.
pub spec fn takes_in_nothing(before: Network, after: Network) -> Bool {
  after.devices.size == before.devices.size
    and identical(after.statuses, before.statuses)
    and every id in 0..before.devices.size, tag: Tag {
      if before.is_enrolled(id) and after.devices[id].ledger.seen.has(tag) { before.counts(tag) }
    }
}

pub spec fn Network.is_enrolled(self, id: Int) -> Bool {
  0 <= id < @statuses.size and not @statuses[id].is_retired
}

// A change counts if a device that is still enrolled has seen it, or made it.
pub spec fn Network.counts(self, tag: Tag) -> Bool {
  any id in 0..@devices.size { @is_enrolled(id) and @devices[id].ledger.seen.has(tag) }
}

// A pick is right if it counts, and no removal that counts applies to it.
pub spec fn Network.photo_if_right(self, pick: Tag) -> Photo? {
  if @counts(pick)
      and not any removal: Tag { @counts(removal) and @history.removes(removal, pick) } {
    @history.picks.get(pick)
  } else {
    none
  }
}

// Each enrolled device has seen every change that counts.
pub spec fn Network.is_caught_up(self) -> Bool {
  every id in 0..@devices.size, tag: Tag {
    if @is_enrolled(id) and @counts(tag) { @devices[id].ledger.seen.has(tag) }
  }
}

// Retired devices may be away.
pub spec fn Network.is_all_reachable(self) -> Bool {
  every status in @statuses { status.is_retired or status.is_reachable() }
}

// A retired device may keep its own for good.
pub spec fn Network.has_no_tombstones(self) -> Bool {
  every id in 0..@devices.size {
    if @is_enrolled(id) { @devices[id].ledger.tombstones.is_empty() }
  }
}

// After one round every enrolled device has every change and all the studio's news, and after a
// second it knows that the others have the changes.
pub proof fn two_rounds_clear_the_tombstones(start: Network, middle: Network, end: Network) {
  require has_spread(start, middle), has_spread(middle, end)
  claim end.has_no_tombstones() and end.is_caught_up() and takes_in_nothing(start, end)

  prove every tag: Tag {
    if middle.counts(tag) { start.counts(tag) }
  }

  prove every tag: Tag {
    if end.counts(tag) { middle.counts(tag) }
  }

  prove every id in 0..end.devices.size, removal: Tag {
    if end.is_enrolled(id) { not end.devices[id].ledger.tombstones.has(removal) }
  } by {
    if end.devices[id].ledger.tombstones.has(removal) {
      prove start.counts(removal)
      prove end.devices[id].has_heard(middle.devices[studio_id])
      prove every peer in 0..end.devices.size {
        if end.is_enrolled(peer) { end.devices[id].knows(peer, removal) }
      } by {
        // The peer got the removal in the first round, and said so in the second.
        prove middle.devices[peer].ledger.seen.has(removal)
      }
    }
  }
}

spec fn only_changes(id: Int, before: [Device], after: [Device]) -> Bool {
  after.size == before.size
    and every other in 0..before.size { other == id or identical(after[other], before[other]) }
}

pub fn Network.new(device_count: Size) -> Network {
  require studio_id < device_count
  claim result.devices.size == device_count and identical(result.history, empty_history())

  Network {
    devices: List.filled_by(device_count, id => Device.new(id, device_count)),
    statuses: List.filled(device_count, Status {}),
    in_flight: Map(),
    sent_count: 0,
    history: proof_only(empty_history()),
  }
}

pub fn Network.enrolled(self) -> List<DeviceId> {
  claim every id: DeviceId { result.has(id) == @is_enrolled(id) }

  ids: List<DeviceId> = List.filled_by(@devices.size, id => id)
  ids.filter(id => not @statuses[id].is_retired)
}

// The newcomer gets the next id.
pub fn Network.enroll(edit self) {
  spec id = old @devices.size
  claim succeeds == ((old @statuses)[studio_id].is_running and (old @statuses)[studio_id].is_online)
  claim if fails { identical(self, old self) }
  claim identical(@in_flight, old @in_flight)
  claim every other in 0..id {
    other == studio_id or identical(@devices[other], (old @devices)[other])
  }

  // It starts running and online, with all that the studio holds and has heard.
  claim if succeeds {
    @statuses == old @statuses + [Status { is_online: true, is_running: true, is_retired: false }]
      and identical(@devices[studio_id].ledger, (old @devices)[studio_id].ledger)
      and identical(@devices[id].ledger, @devices[studio_id].ledger)
      and @devices[id].has_heard(@devices[studio_id])
      and @devices[studio_id].has_heard(@devices[id])
  }

  @check_reachable(studio_id)
  newcomer = @devices[studio_id].enroll()
  @devices.push(newcomer)
  @statuses.push(Status {})
}

// The studio needn't be online. Nobody else hears of it in this step.
pub fn Network.retire(edit self, id: DeviceId) {
  require id < @devices.size
  spec before = old self
  claim succeeds
    == (before.statuses[studio_id].is_running
      and id != studio_id
      and not before.statuses[id].is_retired)
  claim if fails { identical(self, before) }
  claim only_changes(studio_id, before.devices, @devices)
    and identical(@in_flight, before.in_flight)
  claim identical(@devices[studio_id].ledger.seen, before.devices[studio_id].ledger.seen)
  claim if succeeds {
    @statuses
      == before.statuses.with_item_at(id, Status { ..before.statuses[id], is_retired: true })
  }

  if id == studio_id { fail Refusal.retiring_the_studio }
  if @statuses[id].is_retired { fail Refusal.already_retired(id) }
  @check_running(studio_id)
  @devices[studio_id].retire(id)
  @statuses[id].is_retired = true
}

pub fn Network.pick(edit self, id: DeviceId, photo: Str) -> Tag {
  require id < @devices.size
  claim fails == not @statuses[id].is_running
  claim if fails { identical(self, old self) }
  claim only_changes(id, old @devices, @devices)
  claim if succeeds { @devices[id].ledger.picks.get(result) == photo }
  claim if succeeds { identical(@history, (old @history).with_pick(result, photo)) }

  // No tag is ever used twice.
  claim if succeeds { not (old @history).has(result) }

  @check_running(id)
  spec before = self
  tag = @devices[id].pick(photo)
  @history = proof_only(@history.with_pick(tag, photo))
  prove not before.history.has(tag)
  proof one_device_steps(before.history, @history, id, before.devices, @devices)
  tag
}

// Returns the tombstone's tag, or none if the photo isn't a favorite on that device.
pub fn Network.unpick(edit self, id: DeviceId, photo: Str) -> Tag? {
  require id < @devices.size
  spec ledger = (old @devices)[id].ledger
  claim fails == not @statuses[id].is_running
  claim if fails or result is none { identical(self, old self) }
  claim only_changes(id, old @devices, @devices)
  claim if succeeds { (result is not none) == ledger.holds(photo) }
  claim if succeeds { not @devices[id].ledger.holds(photo) }

  claim if succeeds and result is some(removal) {
    not (old @history).has(removal)
      and identical(@history, (old @history).with_removal(removal, Removal {
        photo,
        held: ledger.picks.by_tag,
      }))
  }

  // A pick that this device hadn't seen is safe from this removal, wherever the two meet.
  claim if succeeds and result is some(removal) {
    every pick: Tag { ledger.seen.has(pick) or not @history.removes(removal, pick) }
  }

  @check_running(id)
  spec before = self
  removal = try @devices[id].unpick(photo)
  @history =
    proof_only(@history.with_removal(removal, Removal { photo, held: ledger.picks.by_tag }))
  prove not before.history.has(removal)

  // A tombstone only goes if every peer has seen its removal.
  prove every peer in 0..@devices.size, tag: Tag {
    if peer != id and not @devices[id].retired.has(peer) and @devices[id].is_acked_by_all(tag) {
      before.devices[peer].ledger.seen.has(tag)
    }
  }

  proof one_device_steps(before.history, @history, id, before.devices, @devices)
  removal
}

// A sender can't tell whether its recipient is reachable.
pub fn Network.send(edit self, from: DeviceId, to: DeviceId) -> MessageId {
  require from < @devices.size and to < @devices.size
  claim succeeds
    == (from != to and @statuses[from].is_reachable() and not @devices[from].retired.has(to))
  claim if fails { identical(self, old self) }
  claim identical(@devices, old @devices)
  claim if succeeds {
    @in_flight.get(result) is some(message)
      and message.to == to
      and message.from == from
      and identical(message.snapshot.seen, @devices[from].ledger.seen)
      and identical(message.acks, @devices[from].acks)
      and identical(message.retired, @devices[from].retired)
  }

  if from == to { fail Refusal.to_itself }
  @check_reachable(from)
  @check_will_talk(from, to)
  @sent_count += 1
  @in_flight[@sent_count] = @message_between(from, to)
  @sent_count
}

// The network does this by itself, so it doesn't matter who is away, or who has heard what.
pub fn Network.redirect(edit self, id: MessageId, to: DeviceId) {
  require to < @devices.size
  spec before = old self
  claim succeeds
    == (before.in_flight.get(id) is some(sent) and sent.from != to and before.is_enrolled(to))
  claim if fails { identical(self, before) }

  // Only this message changes, and only its address, so it still holds just what was sent.
  claim identical(self, Network { ..before, in_flight: @in_flight })
  claim every other: MessageId {
    other == id or identical(@in_flight.get(other), before.in_flight.get(other))
  }

  claim if succeeds {
    @in_flight.has(id) and identical(@in_flight[id], Message { ..before.in_flight[id], to })
  }

  edit message = @in_flight.get(id) else fail Refusal.not_in_flight(id)
  if @statuses[to].is_retired { fail Refusal.redirecting_to_retired(to) }
  if to == message.from { fail Refusal.redirecting_to_sender(to) }
  message.to = to
}

// A copy of the message arrives, and the message stays in flight until it's dropped. The copy is
// lost if its recipient is offline or crashed.
pub fn Network.deliver_copy(edit self, id: MessageId) -> Delivery {
  claim succeeds == (old @in_flight).has(id)
  claim if succeeds and (old @in_flight).get(id) is some(message) {
    result
      == if not @statuses[message.to].is_reachable() {
        Delivery.lost
      } else if (old @devices)[message.to].retired.has(message.from) {
        Delivery.refused
      } else {
        Delivery.arrived
      }
  }

  claim if succeeds and result is :arrived and (old @in_flight).get(id) is some(message) {
    only_changes(message.to, old @devices, @devices) and every tag: Tag {
      @devices[message.to].ledger.seen.has(tag)
        == ((old @devices)[message.to].ledger.seen.has(tag) or message.snapshot.seen.has(tag))
    }
  } else {
    identical(self, old self)
  }

  // The recipient hears of just the enrollments and retirements that the message passes on.
  claim if succeeds and result is :arrived and (old @in_flight).get(id) is some(message) {
    every peer: DeviceId {
      @devices[message.to].has_heard_of(peer)
          == ((old @devices)[message.to].has_heard_of(peer) or peer < message.acks.size)
        and @devices[message.to].retired.has(peer)
          == ((old @devices)[message.to].retired.has(peer) or message.retired.has(peer))
    }
  }

  message = @in_flight.get(id) else fail Refusal.not_in_flight(id)
  if not @statuses[message.to].is_reachable() { return :lost }
  if @devices[message.to].refuses(message) { return :refused }

  // Passing the message to `hand_over` would copy it, since it's a part of the network.
  spec before = @devices
  @devices[message.to].receive(message)
  proof one_device_steps(@history, @history, message.to, before, @devices)
  :arrived
}

pub fn Network.drop(edit self, id: MessageId) {
  claim identical(@devices, old @devices)

  _ = @in_flight.swap_remove(id) else fail Refusal.not_in_flight(id)
}

// Two devices swap their changes and acknowledge them, over a connection that doesn't fail.
pub fn Network.sync(edit self, a: DeviceId, b: DeviceId) {
  require a < @devices.size and b < @devices.size
  claim succeeds
    == (a != b
      and @statuses[a].is_reachable()
      and @statuses[b].is_reachable()
      and not (old @devices)[a].retired.has(b)
      and not (old @devices)[b].retired.has(a))
  claim if fails { identical(self, old self) }
  claim if succeeds { have_seen_the_same(@devices[a], @devices[b]) }
  claim if succeeds {
    @devices[a].has_heard((old @devices)[b]) and @devices[b].has_heard((old @devices)[a])
  }

  // The two hear just what either had seen, and nobody else hears anything.
  spec before = old @devices
  claim if succeeds {
    every tag: Tag {
      @devices[a].ledger.seen.has(tag)
        == (before[a].ledger.seen.has(tag) or before[b].ledger.seen.has(tag))
    }
  }

  claim every id in 0..@devices.size { id == a or id == b or identical(@devices[id], before[id]) }

  if a == b { fail Refusal.to_itself }
  @check_reachable(a)
  @check_reachable(b)
  @check_will_talk(a, b)
  @check_will_talk(b, a)
  @tell(a, b)
  @tell(b, a)
  @tell(a, b)
}

// All the reachable devices catch up with each other, except those that are retired. Messages that
// are in flight stay there.
pub fn Network.settle(edit self) {
  claim every a in 0..@devices.size, b in 0..@devices.size {
    if @is_enrolled(a)
        and @is_enrolled(b)
        and @statuses[a].is_reachable()
        and @statuses[b].is_reachable() {
      have_seen_the_same(@devices[a], @devices[b])
    }
  }

  claim if (old self).is_all_reachable() { @has_no_tombstones() and @is_caught_up() }

  // Retired devices neither tell nor hear anything.
  claim takes_in_nothing(old self, self)
  claim every id in 0..@devices.size {
    @is_enrolled(id) or identical(@devices[id], (old @devices)[id])
  }

  hub = @statuses.find_where(status => status.can_settle()) else return

  // The first round spreads the changes, and the second spreads their acknowledgments.
  spec start = self
  @relay_through(hub)
  spec middle = self
  @relay_through(hub)
  prove if start.is_all_reachable() { @has_no_tombstones() and @is_caught_up() } by {
    two_rounds_clear_the_tombstones(start, middle, self)
  }
}

pub fn Network.set_online(edit self, id: DeviceId, is_online: Bool) {
  require id < @devices.size
  claim @statuses == (old @statuses).with_item_at(id, Status { ..(old @statuses)[id], is_online })
  claim identical(@devices, old @devices)

  @statuses[id].is_online = is_online
}

pub fn Network.crash(edit self, id: DeviceId) {
  require id < @devices.size
  claim @statuses
    == (old @statuses).with_item_at(id, Status { ..(old @statuses)[id], is_running: false })

  // All that a device knows is on its disk, which survives.
  claim identical(@devices, old @devices)

  @statuses[id].is_running = false
}

pub fn Network.restart(edit self, id: DeviceId) {
  require id < @devices.size
  claim @statuses
    == (old @statuses).with_item_at(id, Status { ..(old @statuses)[id], is_running: true })
  claim identical(@devices, old @devices)

  @statuses[id].is_running = true
}

fn Network.relay_through(edit self, hub: DeviceId) {
  require hub < @devices.size and @statuses[hub].can_settle()
  claim every id in 0..@devices.size {
    if @statuses[id].can_settle() {
      have_seen_the_same(@devices[id], @devices[hub])
    } else {
      identical(@devices[id], (old @devices)[id])
    }
  }

  claim if (old self).is_all_reachable() { has_spread(old self, self) }
  claim takes_in_nothing(old self, self)

  spec start = @devices
  for id in 0..@devices.size {
    invariant @devices[hub].has_heard(start[hub]) and only_changes(hub, start, @devices)
    invariant every tag: Tag {
      if @devices[hub].ledger.seen.has(tag) { (old self).counts(tag) }
    }

    invariant every done in 0..id {
      if @statuses[done].can_settle() { @devices[hub].has_heard(start[done]) }
    }

    if id != hub and @statuses[id].can_settle() { @tell(id, hub) }
  }

  spec gathered = @devices[hub]
  for id in 0..@devices.size {
    invariant identical(@devices[hub], gathered)
    invariant every other in 0..@devices.size {
      @statuses[other].can_settle() or identical(@devices[other], start[other])
    }

    // The hub passes on all that it gathered.
    invariant every done in 0..id {
      if @statuses[done].can_settle() { @devices[done].has_heard(gathered) }
    }

    invariant every other in 0..@devices.size {
      if @statuses[other].can_settle() {
        is_within(@devices[other].ledger.seen, @devices[hub].ledger.seen)
          and (other >= id or is_within(@devices[hub].ledger.seen, @devices[other].ledger.seen))
      }
    }

    if id != hub and @statuses[id].can_settle() { @tell(hub, id) }
  }
}

fn Network.tell(edit self, from: DeviceId, to: DeviceId) {
  require from < @devices.size and to < @devices.size
  proved require not @devices[from].retired.has(to) and not @devices[to].retired.has(from)
  claim not @devices[to].retired.has(from)
  claim only_changes(to, old @devices, @devices)
  claim @devices[to].has_heard((old @devices)[from])
  claim every tag: Tag {
    @devices[to].ledger.seen.has(tag)
      == ((old @devices)[to].ledger.seen.has(tag) or (old @devices)[from].ledger.seen.has(tag))
  }

  @hand_over(@message_between(from, to))
}

fn Network.message_between(self, from: DeviceId, to: DeviceId) -> Message {
  require to < @devices.size
  claim @history.fits_message(result, @devices) and are_retired(result.retired, @statuses)

  @devices[from].message_for(to)
}

fn Network.hand_over(edit self, message: Message) {
  proved require @history.fits_message(message, @devices)
    and are_retired(message.retired, @statuses)

  spec before = @devices
  @devices[message.to].receive(message)
  proof one_device_steps(@history, @history, message.to, before, @devices)
}

fn Network.check_running(self, id: DeviceId) {
  if not @statuses[id].is_running { fail Refusal.crashed(id) }
}

fn Network.check_reachable(self, id: DeviceId) {
  @check_running(id)
  if not @statuses[id].is_online { fail Refusal.offline(id) }
}

fn Network.check_will_talk(self, id: DeviceId, peer: DeviceId) {
  if @devices[id].retired.has(peer) { fail Refusal.heard_retired(id, peer) }
}
