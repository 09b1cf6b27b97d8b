// Compares the devices with a plain reading of the spec, in which nothing is ever thrown away and
// every message holds all that its sender knows.
import random
import ./network { Network }

const device_count = 3

type Id = Int where 0 <= it < device_count
type Shot = veil | cake

// A message is chosen by its position among those in flight.
type Event =
  | pick(Id, Shot)
  | unpick(Id, Shot)
  | send(Id, Id)
  | arrive(u8)
  | lose(u8)
  | set_online(Id, Bool)
  | crash(Id)
  | restart(Id)

// Changes are known by their positions in `Model.changes`.
type Change = picked(Shot) | removed(Shot, seen: Set<Int>)

data Letter { id: Int, to: Id, known: Set<Int> }

type Model {
  changes: List<Change> = [],
  known: List<Set<Int>> = List.filled(device_count, Set<Int>()),
  offline: Set<Id> = Set(),
  crashed: Set<Id> = Set(),
  letters: List<Letter> = [],
}

fn Model.is_favorite(self, id: Id, shot: Shot) -> Bool {
  @known[id].any(pick => @changes[pick] == :picked(shot) and not @is_removed(id, pick, shot))
}

fn Model.is_removed(self, id: Id, pick: Int, shot: Shot) -> Bool {
  @known[id].any(at => @changes[at] is :removed(which, seen) and which == shot and seen.has(pick))
}

fn Model.is_away(self, id: Id) -> Bool { @offline.has(id) or @crashed.has(id) }

fn Model.record(edit self, id: Id, take change: Change) {
  @known[id].add(@changes.size)
  @changes.push(change)
}

fn run_both(edit model: Model, edit network: Network, event: Event) {
  match event {
    :pick(id, shot) => if not model.crashed.has(id) {
      model.record(id, :picked(shot))
      _ = network.pick(id, shot.name)
    }
    :unpick(id, shot) => if not model.crashed.has(id) {
      if model.is_favorite(id, shot) { model.record(id, :removed(shot, model.known[id])) }
      _ = network.unpick(id, shot.name)
    }
    :send(from, to) => if from != to and not model.is_away(from) {
      model.letters.push(Letter { id: network.send(from, to), to, known: model.known[from] })
    }
    :arrive(at) => if model.letters.size > 0 {
      letter = model.letters[Int(at) % model.letters.size]
      if not model.is_away(letter.to) { model.known[letter.to].add_all(letter.known) }
      _ = network.deliver_copy(letter.id)
    }
    :lose(at) => if model.letters.size > 0 {
      network.drop(model.letters.remove(Int(at) % model.letters.size).id)
    }
    :set_online(id, is_online) => {
      if is_online { model.offline.swap_remove(id) } else { model.offline.add(id) }
      network.set_online(id, is_online)
    }
    :crash(id) => {
      model.crashed.add(id)
      network.crash(id)
    }
    :restart(id) => {
      model.crashed.swap_remove(id)
      network.restart(id)
    }
  }

  expect_alike(model, network)
}

fn expect_alike(model: Model, network: Network) {
  for id in 0..device_count {
    device = network.devices[id]
    favorites = Shot.all.filter(shot => model.is_favorite(id, shot))
    expect device.favorites() == favorites.map(shot => "{shot.name}").sorted()

    // There's a tombstone for each removal that some device hasn't heard of.
    for shot in Shot.all {
      needed = model.known[id].count(at => {
        model.changes[at] is :removed(which, _)
          and which == shot
          and model.known.any(known => not known.has(at))
      })

      expect device.ledger.tombstones.count((_, tombstone) => tombstone.photo == shot.name)
        >= needed
    }
  }
}

// Everyone comes back, and messages pass up and down a chain, whose two ends never meet. Then every
// old message turns up.
fn expect_recovery(edit model: Model, edit network: Network) {
  for id in 0..device_count {
    run_both(edit model, edit network, :restart(id))
    run_both(edit model, edit network, :set_online(id, true))
  }

  stale = replace(edit model.letters, [])
  for _ in 0..2 {
    for (from, to) in [(0, 1), (1, 2), (2, 1), (1, 0)] {
      for event in [Event.send(from, to), :arrive(0), :lose(0)] {
        run_both(edit model, edit network, event)
      }
    }
  }

  agreed = network.devices[0].favorites()
  model.letters = stale
  loop {
    for device in network.devices {
      expect device.favorites() == agreed and device.ledger.tombstones.is_empty()
    }

    if model.letters.is_empty() { return }
    run_both(edit model, edit network, :arrive(0))
    run_both(edit model, edit network, :lose(0))
  }
}

test "any events leave the devices as the model has them" (events: List<Event>) {
  var model = Model {}, network = Network.new(device_count)
  for event in events { run_both(edit model, edit network, event) }
  expect_recovery(edit model, edit network)
}

// Generated lists are short, and their devices are mostly away. These runs are long and talkative
// enough for tombstones to be thrown away while old messages are still in flight.
test "so do long runs" (seed: u32) {
  var rng = random.new(seed), model = Model {}, network = Network.new(device_count)
  for _ in 0..200 {
    id = rng.below(device_count)
    shot = Shot.all[rng.below(Shot.all.size)]
    event: Event = match rng.below(20) {
      0..=1 => :pick(id, shot)
      2..=3 => :unpick(id, shot)
      4..=8 => :send(id, rng.below(device_count))
      9..=13 => :arrive(u8(rng.below(256)))
      14..=16 => :lose(u8(rng.below(256)))
      17 => :set_online(id, rng.chance(0.8))
      else => if rng.chance(0.2) { :crash(id) } else { :restart(id) }
    }

    run_both(edit model, edit network, event)
  }

  expect_recovery(edit model, edit network)
}
