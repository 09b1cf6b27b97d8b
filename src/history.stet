// Only proofs use this module. It has a record of all that people have done, which no device holds,
// and says when a device or a message is true to that record.
import ./device { Device, Message, Snapshot }
import ./picks { Photo }
import ./tag_map { TagMap }
import ./version { Tag, Version, studio_id }

// Someone unpicked `photo`, on a device that held these picks.
pub data Removal { photo: Photo, held: TagMap<Photo> }

pub spec data History { picks: SpecMap<Tag, Photo>, removals: SpecMap<Tag, Removal> }

pub spec fn empty_history() -> History {
  History { picks: SpecMap<Tag, Photo>(), removals: SpecMap<Tag, Removal>() }
}

pub spec fn History.with_pick(self, tag: Tag, photo: Photo) -> History {
  History { ..self, picks: @picks.with_entry(tag, photo) }
}

pub spec fn History.with_removal(self, tag: Tag, removal: Removal) -> History {
  History { ..self, removals: @removals.with_entry(tag, removal) }
}

pub spec fn History.has(self, tag: Tag) -> Bool { @picks.has(tag) or @removals.has(tag) }

// A removal applies to the picks of its photo that its device held, and to no others.
pub spec fn History.removes(self, removal: Tag, pick: Tag) -> Bool {
  @removals.get(removal) is some(made) and made.held.get(pick) == made.photo
}

pub spec fn History.is_removed(self, seen: Version, pick: Tag) -> Bool {
  any removal: Tag { seen.has(removal) and @removes(removal, pick) }
}

// The photo of a pick that was made, unless anyone at all has removed that pick.
pub spec fn History.photo_if_never_removed(self, pick: Tag) -> Photo? {
  if any removal: Tag { @removes(removal, pick) } { none } else { @picks.get(pick) }
}

// The ledger has nothing that didn't happen, and no pick whose removal it has seen.
pub spec fn History.backs(self, ledger: Snapshot) -> Bool {
  (every tag: Tag {
    if ledger.seen.has(tag) { @has(tag) }
  })
    and (every tag: Tag {
      if ledger.picks.has(tag) {
        ledger.seen.has(tag) and ledger.picks.get(tag) == @picks.get(tag)
      }
    })
    and (every removal: Tag, pick: Tag {
      if ledger.seen.has(removal) and @removes(removal, pick) {
        ledger.seen.has(pick) and not ledger.picks.has(pick)
      }
    })
    and (every removal: Tag {
      if ledger.tombstones.has(removal) { ledger.seen.has(removal) }
    })
    and (every removal: Tag, pick: Tag {
      if ledger.tombstones.has(removal) { ledger.buries(removal, pick) == @removes(removal, pick) }
    })
}

// If the ledger has seen that pick, it holds it, unless it has also seen it removed.
pub spec fn History.accounts_for(self, ledger: Snapshot, pick: Tag) -> Bool {
  not (ledger.seen.has(pick) and @picks.has(pick))
    or ledger.picks.has(pick)
    or @is_removed(ledger.seen, pick)
}

// The ledger has a tombstone for each removal that it has seen and the peer hasn't.
pub spec fn History.keeps_tombstones(self, ledger: Snapshot, peer: Version) -> Bool {
  every removal: Tag {
    if @removals.has(removal) and ledger.seen.has(removal) and not peer.has(removal) {
      ledger.tombstones.has(removal)
    }
  }
}

pub spec fn is_within(part: Version, whole: Version) -> Bool {
  every tag: Tag {
    if part.has(tag) { whole.has(tag) }
  }
}

pub spec fn have_seen_the_same(a: Device, b: Device) -> Bool {
  every tag: Tag { a.ledger.seen.has(tag) == b.ledger.seen.has(tag) }
}

// No device is believed to have seen a change that it hasn't. The studio's acknowledgment also
// stands for each newcomer that these leave out.
pub spec fn are_true(acks: [Version], devices: [Device]) -> Bool {
  studio_id < acks.size <= devices.size
    and (every id in 0..acks.size { is_within(acks[id], devices[id].ledger.seen) })
    and every id in acks.size..devices.size { is_within(acks[studio_id], devices[id].ledger.seen) }
}

pub spec fn History.fits_device(self, device: Device, devices: [Device]) -> Bool {
  @backs(device.ledger.snapshot())
    and (every pick: Tag { @accounts_for(device.ledger.snapshot(), pick) })
    and (every peer in 0..devices.size {
      peer == device.id
        or device.retired.has(peer)
        or @keeps_tombstones(device.ledger.snapshot(), devices[peer].ledger.seen)
    })
    and are_true(device.acks, devices)
    and device.id < device.acks.size
    and not device.retired.has(studio_id)
    and not device.retired.has(device.id)
    and (device.id != studio_id or device.acks.size == devices.size)
}

// What was sent leaves out only what the peer has seen. That stays true however late it arrives,
// because a device never forgets what it has seen.
spec fn History.leaves_no_gaps(self, sent: Snapshot, peer: Version) -> Bool {
  (every pick: Tag { peer.has(pick) or @accounts_for(sent, pick) })
    and @keeps_tombstones(sent, peer)
}

// A message has to suit every device that it could be redirected to.
pub spec fn History.fits_message(self, message: Message, devices: [Device]) -> Bool {
  message.from < message.acks.size <= devices.size
    and message.to < devices.size
    and @backs(message.snapshot)
    and (every id in 0..devices.size {
      message.retired.has(id) or @leaves_no_gaps(message.snapshot, devices[id].ledger.seen)
    })
    and is_within(message.snapshot.seen, devices[message.from].ledger.seen)
    and are_true(message.acks, devices)
    and not message.retired.has(studio_id)
    and not message.retired.has(message.to)
    and every id in message.acks.size..devices.size {
      message.from != studio_id or is_within(message.snapshot.seen, devices[id].ledger.seen)
    }
}

// Each device remembers the tags that it gave out, which is why its next one is new.
pub spec fn History.is_remembered(self, devices: [Device]) -> Bool {
  every tag: Tag {
    if @has(tag) {
      tag.device < devices.size and devices[tag.device].ledger.seen.has(tag)
    }
  }
}

pub spec fn History.fits(self, devices: [Device]) -> Bool {
  @is_remembered(devices)
    and every id in 0..devices.size { devices[id].id == id and @fits_device(devices[id], devices) }
}

// The later history has only added changes.
pub spec fn History.leads_to(self, later: History) -> Bool {
  (every tag: Tag {
    if @has(tag) {
      later.picks.get(tag) == @picks.get(tag) and later.removals.has(tag) == @removals.has(tag)
    }
  })
    and (every removal: Tag, pick: Tag {
      if @has(removal) { later.removes(removal, pick) == @removes(removal, pick) }
    })
}

// One device has moved on, and has forgotten nothing that it had seen.
pub spec fn only_advances(id: Int, before: [Device], after: [Device]) -> Bool {
  0 <= id < before.size
    and after.size == before.size
    and after[id].id == id
    and is_within(before[id].ledger.seen, after[id].ledger.seen)
    and every other in 0..before.size { other == id or identical(after[other], before[other]) }
}

// To show that a step keeps everything true to the history, it's enough to look at the one device
// that took it.
pub proof fn one_device_steps(
  history: History,
  later: History,
  id: Int,
  before: [Device],
  after: [Device],
) {
  require history.fits(before), history.leads_to(later), only_advances(id, before, after)
  require later.fits_device(after[id], before), later.is_remembered(after)
  claim later.fits(after)
  claim every message: Message {
    if history.fits_message(message, before) { later.fits_message(message, after) }
  }

  prove every other in 0..before.size { later.fits_device(after[other], after) } by {
    if other != id {
      ledger_still_fits(history, later, before[other].ledger.snapshot())
    }
  }

  prove every message: Message {
    if history.fits_message(message, before) { later.fits_message(message, after) }
  } by {
    ledger_still_fits(history, later, message.snapshot)
  }
}

proof fn ledger_still_fits(history: History, later: History, ledger: Snapshot) {
  require history.leads_to(later), history.backs(ledger)
  claim later.backs(ledger)
  claim every pick: Tag {
    if history.accounts_for(ledger, pick) { later.accounts_for(ledger, pick) }
  }

  claim every removal: Tag {
    if ledger.seen.has(removal) { later.removals.has(removal) == history.removals.has(removal) }
  }
}
