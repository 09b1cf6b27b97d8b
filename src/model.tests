// Compares the devices with a plain reading of the spec, in which nothing is ever thrown away and
// every message holds all that its sender knows.
import random
import ./network { Network }
import ./version { Tag }

const most_devices = 8

// An event that names a device beyond those enrolled counts round to the first again.
type Id = Int where 0 <= it < most_devices
type DeviceCount = Int where 1 <= it <= most_devices
type FirstCount = DeviceCount where it <= 6
type Shot = veil | cake

// A message is chosen by its position among those in flight.
type Event =
  | enroll
  | retire(Id)
  | pick(Id, Shot)
  | unpick(Id, Shot)
  | send(Id, Id)
  | arrive(u8)
  | lose(u8)
  | redirect(u8, Id)
  | set_online(Id, Bool)
  | crash(Id)
  | restart(Id)
  | sync(Id, Id)
  | settle

// Changes are known by their positions in `Model.changes`.
type Change = picked(Shot) | removed(Shot, seen: Set<Int>)

// What someone can tell: for each device, the changes that it has seen, and who has been enrolled
// or retired.
data View { seen: List<Set<Int>>, enrolled: Set<Id>, retired: Set<Id> = Set() }

data Letter { id: Int, from: Id, to: Id, view: View }

type Model {
  size: DeviceCount,
  views: List<View>,

  // For each device, the changes that it has at some time known every device to have seen.
  acknowledged: List<Set<Int>>,
  changes: List<Change> = [],
  tags: List<Tag> = [],
  offline: Set<Id> = Set(),
  crashed: Set<Id> = Set(),
  retired: Set<Id> = Set(),
  letters: List<Letter> = [],
}

fn Model.new(size: DeviceCount) -> Model {
  nothing = List.filled(most_devices, Set<Int>())
  everyone: List<Id> = List.filled_by(size, id => id)
  view = View { seen: nothing, enrolled: Set.of(everyone) }
  Model { size, views: List.filled(size, view), acknowledged: nothing }
}

fn Model.enroll(edit self) {
  id = @size
  @size += 1
  @views[0].enrolled.add(id)
  @views[0].seen[id] = @known(0)
  @views.push(@views[0])
  @acknowledged[id] = @acknowledged[0]
}

fn Model.retire(edit self, id: Id) {
  @retired.add(id)
  @views[0].retired.add(id)
  @note_acknowledgments(0)
}

fn Model.enrolled(self) -> List<Id> {
  everyone: List<Id> = List.filled_by(@size, id => id)
  everyone.filter(id => not @retired.has(id))
}

fn Model.shuns(self, id: Id, peer: Id) -> Bool { @views[id].retired.has(peer) }

fn Model.known(self, id: Id) -> read Set<Int> { @views[id].seen[id] }

fn Model.picks_of(self, id: Id, shot: Shot) -> List<Int> {
  @known(id).keys().filter(at => @changes[at] == :picked(shot) and not @is_removed(id, at, shot))
}

fn Model.is_removed(self, id: Id, pick: Int, shot: Shot) -> Bool {
  @known(id).any(at => @changes[at] is :removed(which, seen) and which == shot and seen.has(pick))
}

fn Model.is_away(self, id: Id) -> Bool { @offline.has(id) or @crashed.has(id) }

fn Model.record(edit self, id: Id, take change: Change, tag: Tag) {
  expect not @tags.has(tag)
  @views[id].seen[id].add(@changes.size)
  @changes.push(change)
  @tags.push(tag)
  @note_acknowledgments(id)
}

fn Model.hear(edit self, id: Id, view: View) {
  @views[id].enrolled.add_all(view.enrolled)
  @views[id].retired.add_all(view.retired)
  for peer, seen in view.seen {
    @views[id].seen[peer].add_all(seen)
    @views[id].seen[id].add_all(seen)
  }

  @note_acknowledgments(id)
}

fn Model.note_acknowledgments(edit self, id: Id) {
  view = @views[id]
  for at in 0..@changes.size {
    if view.enrolled.all(peer => view.retired.has(peer) or view.seen[peer].has(at)) {
      @acknowledged[id].add(at)
    }
  }
}

// They talk until none has anything to add.
fn Model.catch_up(edit self, group: [Id]) {
  loop {
    before = @views
    for from in group {
      for to in group { @hear(to, before[from]) }
    }

    if @views == before { return }
  }
}

fn Event.among(self, size: DeviceCount) -> Event {
  match self {
    :retire(id) => :retire(id % size)
    :pick(id, shot) => :pick(id % size, shot)
    :unpick(id, shot) => :unpick(id % size, shot)
    :send(from, to) => :send(from % size, to % size)
    :redirect(at, to) => :redirect(at, to % size)
    :set_online(id, is_online) => :set_online(id % size, is_online)
    :crash(id) => :crash(id % size)
    :restart(id) => :restart(id % size)
    :sync(a, b) => :sync(a % size, b % size)
    :enroll | :arrive(_) | :lose(_) | :settle => self
  }
}

fn run_both(edit model: Model, edit network: Network, event: Event) {
  match event.among(model.size) {
    :enroll => if model.size < most_devices and not model.is_away(0) {
      model.enroll()
      network.enroll()
    }
    :retire(id) => if id != 0 and not model.retired.has(id) and not model.crashed.has(0) {
      model.retire(id)
      network.retire(id)
    }
    :pick(id, shot) => if not model.crashed.has(id) {
      model.record(id, :picked(shot), network.pick(id, shot.name))
    }
    :unpick(id, shot) => if not model.crashed.has(id) {
      removal = network.unpick(id, shot.name)
      expect (removal is none) == model.picks_of(id, shot).is_empty()
      if removal is some(tag) { model.record(id, :removed(shot, model.known(id)), tag) }
    }
    :send(from, to) => if from != to and not model.is_away(from) and not model.shuns(from, to) {
      model.letters.push(Letter { id: network.send(from, to), from, to, view: model.views[from] })
    }
    :arrive(at) => if model.letters.size > 0 {
      letter = model.letters[Int(at) % model.letters.size]
      if not model.is_away(letter.to) and not model.shuns(letter.to, letter.from) {
        model.hear(letter.to, letter.view)
      }

      _ = network.deliver_copy(letter.id)
    }
    :lose(at) => if model.letters.size > 0 {
      network.drop(model.letters.remove(Int(at) % model.letters.size).id)
    }
    :redirect(at, to) => if model.letters.size > 0 {
      edit letter = model.letters[Int(at) % model.letters.size]
      if model.retired.has(to) {
        expect network.redirect(letter.id, to) fails :redirecting_to_retired(_)
      } else if to == letter.from {
        expect network.redirect(letter.id, to) fails :redirecting_to_sender(_)
      } else {
        letter.to = to
        network.redirect(letter.id, to)
      }
    }
    :set_online(id, is_online) => {
      if is_online { model.offline.swap_remove(id) } else { model.offline.add(id) }
      network.set_online(id, is_online)
    }
    :crash(id) => {
      model.crashed.add(id)
      network.crash(id)
    }
    :restart(id) => {
      model.crashed.swap_remove(id)
      network.restart(id)
    }
    :sync(a, b) => if a != b and not model.is_away(a) and not model.is_away(b) {
      if model.shuns(a, b) or model.shuns(b, a) {
        expect network.sync(a, b) fails :heard_retired(_, _)
      } else {
        model.catch_up([a, b])
        network.sync(a, b)
      }
    }
    :settle => {
      model.catch_up(model.enrolled().filter(id => not model.is_away(id)))
      network.settle()
    }
  }

  for id in 0..model.size { expect_alike(model, network, id) }
}

fn expect_alike(model: Model, network: Network, id: Id) {
  var picks = Map<Tag, Text>(), tombstones = Map<Tag, Text>()
  for shot in Shot.all {
    for at in model.picks_of(id, shot) { picks[model.tags[at]] = shot.name }
  }

  device = network.devices[id]
  expect device.ledger.picks.to_map() == picks
  expect not device.retired.has(id)
  for peer in 0..model.size {
    expect device.has_heard_of(peer) == model.views[id].enrolled.has(peer)
    expect device.retired.has(peer) == model.shuns(id, peer)
  }

  expect device.favorites() == Set.of(picks.values()).keys().sorted()

  for at in model.known(id) {
    :removed(shot, _) = model.changes[at] else continue
    if not model.acknowledged[id].has(at) { tombstones[model.tags[at]] = shot.name }

    // Whatever was acknowledged, there's a tombstone while an enrolled device hasn't heard of the
    // removal.
    for peer in model.enrolled() {
      expect model.known(peer).has(at) or device.ledger.tombstones.has(model.tags[at])
    }
  }

  expect Map.of_pairs(device.ledger.tombstones.to_map().map((tag, held) => (tag, held.photo)))
    == tombstones
}

// Everyone comes back, and messages pass up and down a chain of the enrolled devices, in which only
// neighbors meet. Then every old message turns up.
fn expect_recovery(edit model: Model, edit network: Network) {
  for id in 0..model.size {
    run_both(edit model, edit network, :restart(id))
    run_both(edit model, edit network, :set_online(id, true))
  }

  stale = replace(edit model.letters, [])
  chain = model.enrolled()
  up = List.filled_by(chain.size - 1, at => Event.send(chain[at], chain[at + 1]))
  down = List.filled_by(chain.size - 1, at => Event.send(chain[at + 1], chain[at])).reversed()
  for send in up + down + up + down {
    for event in [send, :arrive(0), :lose(0)] { run_both(edit model, edit network, event) }
  }

  agreed = network.devices[0].favorites()
  model.letters = stale
  loop {
    for id in chain {
      device = network.devices[id]
      expect device.favorites() == agreed and device.ledger.tombstones.is_empty()
    }

    if model.letters.is_empty() { return }
    run_both(edit model, edit network, :arrive(0))
    run_both(edit model, edit network, :lose(0))
  }
}

test "any events leave the devices as the model has them" (size: FirstCount, events: List<Event>) {
  var model = Model.new(size), network = Network.new(size)
  for event in events { run_both(edit model, edit network, event) }
  expect_recovery(edit model, edit network)
}

// Generated lists are short, and their devices are mostly away. These runs are long and talkative
// enough for tombstones to be thrown away while old messages are still in flight.
test "so do long runs" (size: FirstCount, seed: u32) {
  var rng = random.new(seed), model = Model.new(size), network = Network.new(size)
  for _ in 0..230 {
    id = rng.below(model.size)
    shot = Shot.all[rng.below(Shot.all.size)]
    event: Event = match rng.below(26) {
      0..=1 => :pick(id, shot)
      2..=3 => :unpick(id, shot)
      4..=8 => :send(id, rng.below(model.size))
      9..=13 => :arrive(u8(rng.below(256)))
      14..=16 => :lose(u8(rng.below(256)))
      17 => :set_online(id, rng.chance(0.8))
      18 => if rng.chance(0.2) { :settle } else { :sync(id, rng.below(model.size)) }
      19 => if rng.chance(0.2) { :enroll } else { :send(0, id) }
      20 => if rng.chance(0.2) { :retire(id) } else { :send(id, 0) }
      21..=23 => :redirect(u8(rng.below(256)), id)
      else => if rng.chance(0.2) { :crash(id) } else { :restart(id) }
    }

    run_both(edit model, edit network, event)
  }

  expect_recovery(edit model, edit network)
}
