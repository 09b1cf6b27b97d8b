// The sync rules that each device follows. Nothing here knows about the simulated network.
import ./picks { Photo, Picks }
import ./tag_map { TagMap }
import ./version { DeviceId, Tag, Version, studio_id }

// The record of one removal. It names the picks that its device held at the time, so it can't
// touch a pick that was made elsewhere meanwhile.
pub data Tombstone { photo: Photo, tags: Set<Tag> }

// What a device has heard of people's choices.
pub data Ledger {
  // Every pick and removal that the device has heard of, including those it no longer stores.
  seen: Version,

  // The picks that haven't been removed. A photo is a favorite while it has at least one.
  picks: Picks,

  // Each is under the tag of its removal. They're told in the order that they were stored, so one's
  // place is the count of all that came before it.
  tombstones: TagMap<Tombstone>,
  tombstones_ever_stored: Size = 0,
}

// A ledger as it was at one moment. It shares its picks and tombstones with the ledger, so it's
// cheap to make and to keep.
pub data Snapshot { seen: Version, picks: TagMap<Photo>, tombstones: TagMap<Tombstone> }

// A message stands alone, so it can be lost, repeated, redirected or overtaken by a later one.
pub data Message {
  from: DeviceId,
  to: DeviceId,

  // The sender's ledger, which may lack picks that are `acked_by_all`. Its `seen` is whole, and is
  // the sender's own acknowledgment. Whoever gets it takes on all of `seen`, so leaving out what
  // only `to` has acknowledged would give any other device gaps that nothing ever fills.
  snapshot: Snapshot,

  // The changes that every device has acknowledged, which the message offers to nobody. There are
  // none if it was sent to a newcomer that the sender hadn't heard of.
  acked_by_all: Version,

  // Acknowledgments are passed on, so two devices needn't ever meet to get each other's. There is
  // one for each device that the sender has heard of, so this is also the news of enrollments.
  acks: List<Version>,

  // The devices that the sender has heard are retired.
  retired: Set<DeviceId>,
}

// All of this is on disk. A change is saved whole before the device shows it or sends anything, so
// a crash can't take back a tag, an acknowledgment that the device gave or got, or any news.
pub type Device {
  pub readonly id: DeviceId,
  pub readonly ledger: Ledger,

  // For each device that this one has heard of, the changes that it's known to have seen. The
  // studio gives out ids in order, so those devices are always the first so many.
  pub readonly acks: List<Version>,

  // The devices that this one has heard are retired.
  pub readonly retired: Set<DeviceId> = Set(),
}

pub fn Ledger.new() -> Ledger {
  Ledger { seen: Version.new(), picks: Picks.new(), tombstones: TagMap.new() }
}

pub fn Ledger.snapshot(self) -> Snapshot {
  Snapshot { seen: @seen, picks: @picks.by_tag, tombstones: @tombstones }
}

// The changes that the sender knew the recipient had seen, and so only included in case the message
// is redirected. They aren't counted as sent, or told as ignored.
//
// The sender has no acknowledgment from a newcomer that it hadn't heard of. But that newcomer began
// as a copy of the studio, after the studio gave the acknowledgment that the sender has. So it has
// seen at least `acked_by_all`, which stands in.
pub fn Message.acked_by_recipient(self) -> Version { @acks.get(@to) else @acked_by_all }

pub fn Device.new(id: DeviceId, device_count: Size) -> Device {
  require id < device_count
  claim result.id == id and result.acks.size == device_count and result.retired.is_empty()
  claim result.ledger.picks.is_empty() and result.ledger.tombstones.is_empty()
  claim every tag: Tag { not result.ledger.seen.has(tag) }
  claim every acked in result.acks {
    every tag: Tag { not acked.has(tag) }
  }

  Device { id, ledger: Ledger.new(), acks: List.filled(device_count, Version.new()) }
}

// In order of name.
pub fn Device.favorites(self) -> List<Photo> {
  claim every tag: Tag {
    if @ledger.picks.get(tag) is some(photo) { result.has(photo) }
  }

  claim every photo in result { @ledger.holds(photo) }

  Set.of(@ledger.picks.to_map().values()).into_list().sorted()
}

// Picking a photo that is a favorite already still makes a new tag. That tag is what survives if
// someone else is removing the photo at the same time.
pub fn Device.pick(edit self, photo: Str) -> Tag {
  claim result.device == @id and not (old @ledger).seen.has(result)
  claim every tag: Tag {
    @ledger.seen.has(tag) == ((old @ledger).seen.has(tag) or tag == result)
  }

  claim @ledger.picks.get(result) == photo
  claim every tag: Tag {
    tag == result or @ledger.picks.get(tag) == (old @ledger).picks.get(tag)
  }

  claim identical(@ledger.tombstones, old @ledger.tombstones)
  claim @id == old @id and identical(@acks, old @acks) and identical(@retired, old @retired)

  tag = @ledger.seen.add_next(@id)
  @ledger.picks.add(tag, Frozen.of(photo))
  tag
}

// Returns the tombstone's tag, or none if the photo isn't a favorite here.
pub fn Device.unpick(edit self, photo: Str) -> Tag? {
  spec before = old @ledger

  // All of the photo's picks go, and no others.
  claim every tag: Tag {
    @ledger.picks.get(tag)
      == if before.picks.get(tag) == photo { none } else { before.picks.get(tag) }
  }

  claim (result is not none) == before.holds(photo)
  claim if result is none { identical(self, old self) }
  claim if result is some(removal) {
    removal.device == @id and not before.seen.has(removal) and every tag: Tag {
      @ledger.seen.has(tag) == (before.seen.has(tag) or tag == removal)
    }
  }

  // The new tombstone names just those picks.
  claim if result is some(removal) {
    every tag: Tag {
      @ledger.tombstones.has(tag)
        == ((before.tombstones.has(tag) or tag == removal) and not @is_acked_by_all(tag))
    }
  }

  claim every tag: Tag, pick: Tag {
    if @ledger.tombstones.has(tag) {
      @ledger.buries(tag, pick)
        == if result == tag { before.picks.get(pick) == photo } else { before.buries(tag, pick) }
    }
  }

  claim @id == old @id and identical(@acks, old @acks) and identical(@retired, old @retired)

  tags = @ledger.picks.tags_of(photo)
  if tags.is_empty() { return none }

  removal = @ledger.seen.add_next(@id)
  @ledger.bury(removal, Frozen.of(Tombstone { photo, tags }))
  @discard_tombstones()  // A device that is enrolled alone has nobody to wait for.
  removal
}

// Returns the newcomer, which is a copy of the studio. So whatever the studio acknowledged before
// it had heard of a newcomer, the newcomer has seen too, and nobody needs to hear of it in time.
pub fn Device.enroll(edit self) -> Device {
  require @id == studio_id and studio_id < @acks.size
  claim @id == old @id and identical(@ledger, old @ledger) and identical(@retired, old @retired)
  claim result.id == old @acks.size and @acks.size == result.id + 1
  claim identical(result, Device { ..self, id: result.id })
  claim every peer in 0..@acks.size {
    identical(
      @acks[peer],
      if peer == studio_id or peer == result.id { @ledger.seen } else { (old @acks)[peer] },
    )
  }

  id = @acks.size
  @acks[studio_id] = @ledger.seen
  @acks.push(@ledger.seen)
  Device { ..self, id }
}

pub fn Device.retire(edit self, peer: DeviceId) {
  spec before = old @ledger
  claim every other: DeviceId {
    @retired.has(other) == ((old @retired).has(other) or other == peer)
  }

  claim @id == old @id and identical(@acks, old @acks)
  claim identical(@ledger.seen, before.seen) and identical(@ledger.picks, before.picks)
  claim every tag: Tag {
    @ledger.tombstones.has(tag) == (before.tombstones.has(tag) and not @is_acked_by_all(tag))
  }

  claim every removal: Tag, pick: Tag {
    @ledger.buries(removal, pick)
      == (before.buries(removal, pick) and @ledger.tombstones.has(removal))
  }

  @retired.add(peer)
  @discard_tombstones()
}

// The peer may be a newcomer that this device hasn't heard of, which then gets everything.
pub fn Device.message_for(self, peer: DeviceId) -> Message {
  // A retired device may need tombstones that are gone, and would keep their picks for good.
  require not @retired.has(peer)
  claim result.from == @id and result.to == peer and identical(result.retired, @retired)
  claim identical(result.snapshot.seen, @ledger.seen) and identical(result.acks, @acks)
  claim identical(result.snapshot.tombstones, @ledger.tombstones)
  claim every tag: Tag {
    result.acked_by_all.has(tag) == (@has_heard_of(peer) and @is_acked_by_all(tag))
  }

  claim every tag: Tag {
    result.snapshot.picks.get(tag) == @ledger.picks.get(tag)
      or (result.acked_by_all.has(tag) and not result.snapshot.picks.has(tag))
  }

  acked_by_all = if @has_heard_of(peer) { @acked_by_all() } else { Version.new() }
  picks = @ledger.picks.by_tag.pages_beyond(acked_by_all)
  snapshot = Snapshot { seen: @ledger.seen, picks, tombstones: @ledger.tombstones }
  Message { from: @id, to: peer, snapshot, acked_by_all, acks: @acks, retired: @retired }
}

pub fn Device.refuses(self, message: Message) -> Bool { @retired.has(message.from) }

pub fn Device.receive(edit self, message: Message) {
  require not @refuses(message)
  require message.to == @id and message.from < message.acks.size
  spec before = old @ledger
  spec sent = message.snapshot
  claim @ledger.has_merged_picks(before, sent)

  // A tombstone goes when the last acknowledgment is in, and not before.
  claim every tag: Tag {
    @ledger.tombstones.has(tag)
      == ((before.tombstones.has(tag) or before.gets_tombstone(sent, tag))
        and not @is_acked_by_all(tag))
  }

  claim @ledger.has_tombstones_from(before, sent)

  claim @id == old @id and @acks.size == max(old @acks.size, message.acks.size)
  claim every peer in 0..@acks.size {
    every tag: Tag {
      @acks[peer].has(tag)
        == ((old self).has_ack(peer, tag)
          or (peer < message.acks.size and message.acks[peer].has(tag))
          or (peer == message.from and sent.seen.has(tag)))
    }
  }

  claim every peer: DeviceId {
    @retired.has(peer) == ((old @retired).has(peer) or message.retired.has(peer))
  }

  @retired.add_all(message.retired)
  @ledger.merge(message.snapshot)
  @acks.grow_to(message.acks.size, Version.new())
  for peer, acked in message.acks { @acks[peer].add_all(acked) }
  @acks[message.from].add_all(message.snapshot.seen)
  @discard_tombstones()
}

// The picks that a message offers this device, and that it knows to have been removed.
pub fn Device.stale_picks(self, message: Message) -> Map<Tag, Frozen<Photo>> {
  message.snapshot.picks.filter_beyond(message.acked_by_recipient(), tag => {
    @ledger.seen.has(tag) and not @ledger.picks.has(tag)
  })
}

pub fn Device.has_heard_of(self, peer: DeviceId) -> Bool { peer < @acks.size }

// Whether this device still needs that peer's acknowledgment of a change.
pub fn Device.is_waiting_for(self, peer: DeviceId, tag: Tag) -> Bool {
  peer != @id and @has_heard_of(peer) and not @acks[peer].has(tag) and not @retired.has(peer)
}

fn Device.acked_by_all(self) -> Version {
  claim every tag: Tag { result.has(tag) == @is_acked_by_all(tag) }

  var common = @ledger.seen
  for peer, acked in @acks {
    if peer != @id and not @retired.has(peer) { common.keep_only(acked) }
  }

  common
}

fn Device.discard_tombstones(edit self) {
  claim every tag: Tag {
    @ledger.tombstones.has(tag) == ((old @ledger).tombstones.has(tag) and not @is_acked_by_all(tag))
  }

  claim every removal: Tag, pick: Tag {
    @ledger.buries(removal, pick)
      == ((old @ledger).buries(removal, pick) and @ledger.tombstones.has(removal))
  }

  if not @ledger.tombstones.is_empty() { @ledger.tombstones.remove_all(@acked_by_all()) }
}

// Only takes the changes that this ledger has never seen. A pick that it has seen and no longer
// holds was removed, so an old message can't bring it back, with or without its tombstone.
fn Ledger.merge(edit self, sent: Snapshot) {
  claim @has_merged_picks(old self, sent) and @has_tombstones_from(old self, sent)
  claim every tag: Tag {
    @tombstones.has(tag) == ((old self).tombstones.has(tag) or (old self).gets_tombstone(sent, tag))
  }

  @take_new_picks(sent)
  @take_new_tombstones(sent)
  @seen.add_all(sent.seen)
}

fn Ledger.take_new_picks(edit self, sent: Snapshot) {
  claim every tag: Tag {
    @picks.get(tag)
      == if sent.picks.has(tag) and not @seen.has(tag) {
        sent.picks.get(tag)
      } else {
        (old @picks).get(tag)
      }
  }

  unseen = sent.picks.beyond(@seen)
  for tag, photo in unseen {
    invariant every done: Tag {
      @picks.get(done)
        == if unseen.has(done) and not _rest.has(done) {
          sent.picks.get(done)
        } else {
          (old @picks).get(done)
        }
    }

    @picks.add(tag, photo)
  }
}

fn Ledger.take_new_tombstones(edit self, sent: Snapshot) {
  spec before = old self
  claim every tag: Tag {
    @picks.get(tag)
      == if before.learns_of_removal(sent, tag) { none } else { before.picks.get(tag) }
  }

  claim every tag: Tag {
    @tombstones.has(tag) == (before.tombstones.has(tag) or before.gets_tombstone(sent, tag))
  }

  claim @has_tombstones_from(before, sent)

  unseen = sent.tombstones.beyond(@seen)
  for removal, tombstone in unseen {
    invariant identical(@seen, before.seen)
    invariant every tag: Tag {
      @picks.get(tag) == before.picks.get(tag)
        or (not @picks.has(tag) and before.learns_of_removal(sent, tag))
    }

    invariant every done: Tag, tag: Tag {
      if not _rest.has(done) and not @seen.has(done) and sent.buries(done, tag) {
        not @picks.has(tag)
      }
    }

    invariant every tag: Tag {
      @tombstones.has(tag)
        == (before.tombstones.has(tag) or (before.gets_tombstone(sent, tag) and not _rest.has(tag)))
    }

    invariant every tag: Tag, pick: Tag {
      @buries(tag, pick)
        == if before.gets_tombstone(sent, tag) and not _rest.has(tag) {
          sent.buries(tag, pick)
        } else {
          before.buries(tag, pick)
        }
    }

    @bury(removal, tombstone)
  }
}

fn Ledger.bury(edit self, removal: Tag, take tombstone: Frozen<Tombstone>) {
  claim every tag: Tag {
    @picks.get(tag) == if (old tombstone).tags.has(tag) { none } else { (old @picks).get(tag) }
  }

  claim every tag: Tag {
    @tombstones.has(tag) == ((old @tombstones).has(tag) or tag == removal)
  }

  claim every tag: Tag, pick: Tag {
    @buries(tag, pick)
      == if tag == removal { (old tombstone).tags.has(pick) } else { (old self).buries(tag, pick) }
  }

  tags = tombstone.tags
  for tag in tags {
    invariant every done: Tag {
      @picks.get(done)
        == if tags.has(done) and not _rest.has(done) { none } else { (old @picks).get(done) }
    }

    @picks.remove(tag)
  }

  @tombstones.put(removal, tombstone, @tombstones_ever_stored)
  @tombstones_ever_stored += 1
}

// The rest of this file defines the terms that the claims above use.

pub spec fn Device.has_ack(self, peer: Int, tag: Tag) -> Bool {
  0 <= peer < @acks.size and @acks[peer].has(tag)
}

// Whether every other device is known to have seen that change, of those that this one has heard
// are enrolled and hasn't heard are retired.
pub spec fn Device.has_every_ack(self, tag: Tag) -> Bool {
  every peer in 0..@acks.size { peer == @id or @retired.has(peer) or @acks[peer].has(tag) }
}

// Whether this device has seen that change, and knows that the others have.
pub spec fn Device.is_acked_by_all(self, tag: Tag) -> Bool {
  @ledger.seen.has(tag) and @has_every_ack(tag)
}

// Whether this device can tell that a device, which may be itself, has seen that change.
pub spec fn Device.knows(self, peer: Int, tag: Tag) -> Bool {
  if peer == @id { @ledger.seen.has(tag) } else { @has_ack(peer, tag) }
}

// This device has all the changes, acknowledgments and news that the other has.
pub spec fn Device.has_heard(self, other: Device) -> Bool {
  @acks.size >= other.acks.size
    and (every peer: DeviceId {
      if other.retired.has(peer) { @retired.has(peer) }
    })
    and (every tag: Tag {
      if other.ledger.seen.has(tag) { @ledger.seen.has(tag) }
    })
    and every peer: DeviceId, tag: Tag {
      if other.knows(peer, tag) { @knows(peer, tag) }
    }
}

// Whether the ledger has a pick of that photo.
pub spec fn Ledger.holds(self, photo: Str) -> Bool {
  any tag: Tag { @picks.get(tag) == photo }
}

// Whether the snapshot has that removal's tombstone, and it names that pick.
pub spec fn Snapshot.buries(self, removal: Tag, pick: Tag) -> Bool {
  @tombstones.get(removal) is some(tombstone) and tombstone.tags.has(pick)
}

pub spec fn Ledger.buries(self, removal: Tag, pick: Tag) -> Bool {
  @snapshot().buries(removal, pick)
}

// Whether `sent` has a tombstone for that pick that is new to this ledger.
pub spec fn Ledger.learns_of_removal(self, sent: Snapshot, pick: Tag) -> Bool {
  any removal: Tag { not @seen.has(removal) and sent.buries(removal, pick) }
}

// This ledger has seen all that both had. It has gained the new picks, and lost those that a new
// tombstone names.
pub spec fn Ledger.has_merged_picks(self, before: Ledger, sent: Snapshot) -> Bool {
  every tag: Tag {
    @seen.has(tag) == (before.seen.has(tag) or sent.seen.has(tag))
      and @picks.get(tag)
        == if before.learns_of_removal(sent, tag) {
          none
        } else if sent.picks.has(tag) and not before.seen.has(tag) {
          sent.picks.get(tag)
        } else {
          before.picks.get(tag)
        }
  }
}

pub spec fn Ledger.gets_tombstone(self, sent: Snapshot, removal: Tag) -> Bool {
  sent.tombstones.has(removal) and not @seen.has(removal)
}

// Each tombstone here names the same picks as the one that it came from.
pub spec fn Ledger.has_tombstones_from(self, before: Ledger, sent: Snapshot) -> Bool {
  every removal: Tag, pick: Tag {
    if @tombstones.has(removal) {
      @buries(removal, pick)
        == if before.gets_tombstone(sent, removal) {
          sent.buries(removal, pick)
        } else {
          before.buries(removal, pick)
        }
    }
  }
}
