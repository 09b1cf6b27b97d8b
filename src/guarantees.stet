// The rules in NOTES.md that can be read off the network's state. Each is proved for every Network,
// and so after any run of steps, with any number of devices. The rules about a single step are
// claims on Network and its methods.
import ./history { have_seen_the_same }
import ./network { Network }
import ./picks { Photo }
import ./version { DeviceId, Tag }

// A device that has heard of a pick holds it, unless it has also heard of a removal by someone who
// held that very pick. It holds nothing else.
pub proof fn only_a_removal_that_saw_it_ends_a_pick(network: Network, id: DeviceId, pick: Tag) {
  require id < network.devices.size

  spec ledger = network.devices[id].ledger
  claim ledger.picks.get(pick)
    == if ledger.seen.has(pick) and not network.history.is_removed(ledger.seen, pick) {
      network.history.picks.get(pick)
    } else {
      none
    }
}

// A pick that nobody has removed is on the device that made it, and on each that has heard of it.
pub proof fn no_pick_is_lost(network: Network, pick: Tag, photo: Photo) {
  require network.history.photo_if_never_removed(pick) == photo
  claim network.devices.get(pick.device) is some(maker) and maker.ledger.picks.get(pick) == photo
  claim every device in network.devices {
    if device.ledger.seen.has(pick) { device.ledger.picks.get(pick) == photo }
  }
}

// Retiring others takes nothing from an enrolled device: its own changes always count, and it loses
// no pick to a removal that doesn't.
pub proof fn only_a_removal_that_counts_ends_a_pick(network: Network, id: DeviceId, tag: Tag) {
  require network.is_enrolled(id)
  claim if network.history.has(tag) and tag.device == id { network.counts(tag) }

  spec ledger = network.devices[id].ledger
  claim if ledger.seen.has(tag) and network.photo_if_right(tag) is some(photo) {
    ledger.picks.get(tag) == photo
  }
}

// Once they've caught up, the enrolled devices hold just the picks that count, less those that a
// removal that counts applies to.
pub proof fn catching_up_gives_the_right_picks(network: Network, id: DeviceId) {
  require network.is_enrolled(id)

  spec ledger = network.devices[id].ledger
  claim if every tag: Tag { not network.counts(tag) or ledger.seen.has(tag) } {
    every pick: Tag { ledger.picks.get(pick) == network.photo_if_right(pick) }
  }
}

pub proof fn devices_that_have_caught_up_agree(network: Network, a: DeviceId, b: DeviceId) {
  require a < network.devices.size and b < network.devices.size
  require have_seen_the_same(network.devices[a], network.devices[b])
  claim every pick: Tag {
    network.devices[a].ledger.picks.get(pick) == network.devices[b].ledger.picks.get(pick)
  }
}

// Once any device has thrown a tombstone away, every enrolled device has seen the removal, whoever
// has heard of that device, and none holds a pick that it removed.
pub proof fn a_tombstone_outlives_its_picks(network: Network, id: DeviceId, removal: Tag) {
  require id < network.devices.size and network.history.removals.has(removal)
  require network.devices[id].ledger.seen.has(removal)
  require not network.devices[id].ledger.tombstones.has(removal)
  claim every device in network.devices {
    if network.is_enrolled(device.id) { device.ledger.seen.has(removal) }
  }

  claim every device in network.devices {
    every pick: Tag {
      if network.is_enrolled(device.id) and network.history.removes(removal, pick) {
        not device.ledger.picks.has(pick)
      }
    }
  }
}

// A device only keeps a tombstone for the sake of a peer that it has heard is enrolled, and hasn't
// heard is retired.
pub proof fn a_retired_device_holds_nothing_up(network: Network, id: DeviceId, removal: Tag) {
  require id < network.devices.size

  spec device = network.devices[id]
  claim if device.ledger.tombstones.has(removal) {
    any peer in 0..device.acks.size {
      not device.retired.has(peer) and not device.knows(peer, removal)
    }
  }
}
