// `simulate`'s own record of the picks and removals, from which it works out the right picks. It's
// there to check the devices, so it goes by the steps and by what each device has seen, and never
// by the picks or tombstones that a device holds.
import ./history { Removal, is_within }
import ./network { Network }
import ./picks { Photo }
import ./version { DeviceId, Tag, Version, studio_id }

// A removal stops counting if all who have seen it are retired, so a pick stays in the log until
// the studio has seen it removed. That may be the whole run, so the picks are grouped by photo, and
// a removal only goes through its own photo's.
pub type PickLog { by_photo: Map<Photo, Map<Tag, RemovalsOfPick>> = Map() }

// Several devices may each remove the same pick before they hear from each other.
data RemovalsOfPick { tags: List<Tag> = [] }

fn RemovalsOfPick.has_any_in(self, seen: Version) -> Bool {
  claim result == any removal: Tag { @tags.has(removal) and seen.has(removal) }

  @tags.any(removal => seen.has(removal))
}

pub fn PickLog.new() -> PickLog { PickLog {} }

pub fn PickLog.note_pick(edit self, photo: Str, pick: Tag) {
  @by_photo.get_or_insert(photo, Map())[pick] = RemovalsOfPick {}
}

// `seen` is what the device that made the removal has seen.
pub fn PickLog.note_removal(edit self, photo: Photo, removal: Tag, seen: Version) {
  claim @has_noted_removal(old self, photo, removal, seen)

  add_removal(edit @by_photo.get_or_insert(photo, Map()), removal, seen)
}

// A removal applies to the picks of its photo that its device had seen, and hadn't seen removed.
fn add_removal(edit picks: Map<Tag, RemovalsOfPick>, removal: Tag, seen: Version) {
  spec before = old picks
  claim every pick: Tag { picks.has(pick) == before.has(pick) }
  claim every other: Tag, pick: Tag {
    if before.has(pick) and picks.has(pick) {
      picks[pick].tags.has(other)
        == (before[pick].tags.has(other)
          or (other == removal
            and seen.has(pick)
            and not any earlier: Tag { before[pick].tags.has(earlier) and seen.has(earlier) }))
    }
  }

  for pick, edit removals in picks {
    if seen.has(pick) and not removals.has_any_in(seen) { removals.tags.push(removal) }
  }
}

// The studio is never retired, so a pick that it has seen removed can never be right again.
pub fn PickLog.forget_removed(edit self, photo: Photo, network: Network) {
  proved require @fits(network)
  claim @fits(network)

  seen = network.devices[studio_id].ledger.seen
  @by_photo[photo].retain((_, removals) => not removals.has_any_in(seen))
}

// An enrolled device's change always counts, even if that device has somehow lost it.
fn counts(network: Network, tag: Tag) -> Bool {
  claim if network.history.has(tag) { result == network.counts(tag) }

  not network.statuses[tag.device].is_retired
    or network.enrolled().any(id => network.devices[id].ledger.seen.has(tag))
}

fn PickLog.is_right(self, network: Network, photo: Str, tag: Tag) -> Bool {
  proved require @fits(network)
  require @by_photo.has(photo) and @by_photo[photo].has(tag)
  claim result == (network.photo_if_right(tag) is not none)

  for removal in @by_photo[photo][tag].tags {
    if counts(network, removal) { return false }
  }

  counts(network, tag)
}

// The picks that every enrolled device should end up with.
pub fn PickLog.right_picks(self, network: Network) -> Map<Tag, Photo> {
  proved require @fits(network)
  claim every tag: Tag { result.get(tag) == network.photo_if_right(tag) }

  var right = Map<Tag, Photo>()
  for photo, picks in @by_photo {
    invariant every tag: Tag {
      right.get(tag)
        == if network.photo_if_right(tag) is some(of) and not _rest.has(of) {
          network.photo_if_right(tag)
        } else {
          none
        }
    }

    spec earlier = right
    for tag, _ in picks {
      invariant every done: Tag {
        right.get(done)
          == if picks.has(done) and not _rest.has(done) {
            network.photo_if_right(done)
          } else {
            earlier.get(done)
          }
      }

      if @is_right(network, photo, tag) { right[tag] = photo }
    }
  }

  right
}

// The rest of this file is only for proofs.

spec fn PickLog.has_pick(self, photo: Photo, pick: Tag) -> Bool {
  @by_photo.get(photo) is some(picks) and picks.has(pick)
}

// Whether the log has that pick, and says that this removal applies to it.
spec fn PickLog.has_removal(self, photo: Photo, removal: Tag, pick: Tag) -> Bool {
  @has_pick(photo, pick) and @by_photo[photo][pick].tags.has(removal)
}

spec fn PickLog.has_removal_in(self, photo: Photo, seen: Version, pick: Tag) -> Bool {
  any removal: Tag { seen.has(removal) and @has_removal(photo, removal, pick) }
}

// The log has the picks that were made, each with just the removals that apply to it. It only lacks
// picks that the studio has seen removed.
pub spec fn PickLog.fits(self, network: Network) -> Bool {
  (every photo: Photo, pick: Tag {
    if @has_pick(photo, pick) {
      network.history.picks.get(pick) == photo
    } else {
      network.history.picks.get(pick) != photo
        or network.history.is_removed(network.devices[studio_id].ledger.seen, pick)
    }
  })
    and every photo: Photo, removal: Tag, pick: Tag {
      if @has_pick(photo, pick) {
        @has_removal(photo, removal, pick) == network.history.removes(removal, pick)
      }
    }
}

// The removal now applies to the picks of its photo that its device had seen, and hadn't seen
// removed. Nothing else has changed.
pub spec fn PickLog.has_noted_removal(
  self,
  before: PickLog,
  photo: Photo,
  removal: Tag,
  seen: Version,
) -> Bool {
  (every of: Photo, pick: Tag { @has_pick(of, pick) == before.has_pick(of, pick) })
    and every of: Photo, other: Tag, pick: Tag {
      @has_removal(of, other, pick)
        == (before.has_removal(of, other, pick)
          or (of == photo
            and other == removal
            and before.has_pick(photo, pick)
            and seen.has(pick)
            and not before.has_removal_in(photo, seen, pick)))
    }
}

// The history says that a removal applies to the picks that its device held. The log comes to the
// same picks without looking at those.
pub proof fn log_fits_after_unpick(
  log: PickLog,
  later: PickLog,
  before: Network,
  after: Network,
  id: DeviceId,
  photo: Photo,
  removal: Tag,
) {
  require id < before.devices.size and id < after.devices.size

  spec ledger = before.devices[id].ledger
  spec seen = after.devices[id].ledger.seen
  spec studio_had_seen = before.devices[studio_id].ledger.seen
  spec studio_has_seen = after.devices[studio_id].ledger.seen

  require log.fits(before), later.has_noted_removal(log, photo, removal, seen)
  require not before.history.has(removal), is_within(studio_had_seen, studio_has_seen)
  require every tag: Tag { seen.has(tag) == (ledger.seen.has(tag) or tag == removal) }
  require identical(after.history, before.history.with_removal(removal, Removal {
    photo,
    held: ledger.picks.by_tag,
  }))

  claim later.fits(after)

  // The log and the history agree on what the device had seen removed.
  prove every pick: Tag {
    if log.has_pick(photo, pick) {
      log.has_removal_in(photo, seen, pick) == before.history.is_removed(ledger.seen, pick)
    }
  }

  // A device holds the picks that it has seen and hasn't seen removed, so they agree on this
  // removal.
  prove every pick: Tag {
    if log.has_pick(photo, pick) {
      after.history.removes(removal, pick)
        == (seen.has(pick) and not log.has_removal_in(photo, seen, pick))
    }
  }

  // The picks that the log had forgotten can stay forgotten.
  prove every pick: Tag {
    if before.history.is_removed(studio_had_seen, pick) {
      after.history.is_removed(studio_has_seen, pick)
    }
  }
}
