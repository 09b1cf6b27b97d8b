// Runs a made-up script without telling each step, and checks how it ends.
import ./chaos { Plan }
import ./network { Network }
import ./picks { Photo }
import ./script { Step }
import ./tally { Tally }
import ./version { DeviceId, Tag, Version, studio_id }

pub type Simulation {
  pub readonly plan: Plan,
  pub readonly network: Network,

  // The picks that were made. They and their removals are worked out from the steps, and never from
  // the picks or tombstones that a device holds. A removal stops counting if all who have seen it
  // are retired, so a pick is kept here until the studio has seen it removed. That may be the whole
  // run, so they're grouped by photo, and a removal only goes through its own photo's.
  picks: Map<Photo, Map<Tag, Pick>> = Map(),
  pub readonly tally: Tally = Tally {},
}
  claim every photo: Photo, tag: Tag {
    if keeps(@picks, photo, tag) {
      @network.history.picks.get(tag) == photo
    } else {
      @network.history.picks.get(tag) != photo
        or @network.history.is_removed(@network.devices[studio_id].ledger.seen, tag)
    }
  }

  claim every photo: Photo, removal: Tag, tag: Tag {
    if keeps(@picks, photo, tag) {
      lists(@picks[photo], removal, tag) == @network.history.removes(removal, tag)
    }
  }

data Pick { removals: List<Tag> = [] }

spec fn keeps(picks: Map<Photo, Map<Tag, Pick>>, photo: Photo, tag: Tag) -> Bool {
  picks.get(photo) is some(group) and group.has(tag)
}

fn Pick.is_removed(self, seen: Version) -> Bool {
  claim result == any removal: Tag { @removals.has(removal) and seen.has(removal) }

  @removals.any(removal => seen.has(removal))
}

// Whether `picks` has that pick, and that removal of it.
spec fn lists(picks: Map<Tag, Pick>, removal: Tag, tag: Tag) -> Bool {
  picks.get(tag) is some(pick) and pick.removals.has(removal)
}

spec fn is_listed_in(picks: Map<Tag, Pick>, seen: Version, tag: Tag) -> Bool {
  any removal: Tag { seen.has(removal) and lists(picks, removal, tag) }
}

pub fn Simulation.run(plan: Plan) -> Simulation {
  var simulation = Simulation { plan, network: Network.new(plan.devices) }
  plan.for_each_step(step => {
    simulation.take_step(step) catch _ { panic("a made-up script only has steps that can happen") }
  })

  simulation
}

fn Simulation.take_step(edit self, step: Step) {
  spec before = self
  outcome = step.run(edit @network)
  match (step, outcome) {
    (:pick(_, photo), :tagged(tag)) => { @picks.get_or_insert(photo, Map())[tag] = Pick {} }
    (:unpick(id, photo), :tagged(removal)) => {
      spec ledger = before.network.devices[id].ledger
      seen = @network.devices[id].ledger.seen
      edit picks = @picks.get_or_insert(photo, Map())
      prove every tag: Tag { seen.has(tag) == (ledger.seen.has(tag) or tag == removal) }
      prove not before.network.history.has(removal)
      prove every tag: Tag {
        if picks.has(tag) {
          is_listed_in(picks, seen, tag) == before.network.history.is_removed(ledger.seen, tag)
        }
      }

      prove every tag: Tag {
        if picks.has(tag) {
          @network.history.removes(removal, tag)
            == (seen.has(tag) and not is_listed_in(picks, seen, tag))
        }
      }

      note_removal(edit picks, removal, seen)
      prove every other: Tag, tag: Tag {
        if picks.has(tag) {
          lists(picks, other, tag) == @network.history.removes(other, tag)
        }
      }

      spec studio = @network.devices[studio_id].ledger
      prove every tag: Tag {
        if picks.has(tag) {
          is_listed_in(picks, studio.seen, tag) == @network.history.is_removed(studio.seen, tag)
        }
      }

      prove every tag: Tag {
        if before.network.history.is_removed(before.network.devices[studio_id].ledger.seen, tag) {
          @network.history.is_removed(studio.seen, tag)
        }
      }

      forget_removed(edit picks, @network.devices[studio_id].ledger.seen)
    }
    else => {}
  }

  @tally.count_step(step, outcome, @network)
}

// A removal applies to the picks of its photo that its device had seen, and hadn't seen removed.
fn note_removal(edit picks: Map<Tag, Pick>, removal: Tag, seen: Version) {
  spec before = old picks
  claim every tag: Tag { picks.has(tag) == before.has(tag) }

  claim every other: Tag, tag: Tag {
    lists(picks, other, tag)
      == (lists(before, other, tag)
        or (other == removal
          and before.has(tag)
          and seen.has(tag)
          and not is_listed_in(before, seen, tag)))
  }

  for tag, edit pick in picks {
    if seen.has(tag) and not pick.is_removed(seen) { pick.removals.push(removal) }
  }
}

fn forget_removed(edit picks: Map<Tag, Pick>, seen: Version) {
  claim every tag: Tag {
    picks.get(tag) == if is_listed_in(old picks, seen, tag) { none } else { (old picks).get(tag) }
  }

  picks.retain((_, pick) => not pick.is_removed(seen))
}

pub fn Simulation.enrolled(self) -> List<DeviceId> {
  claim every id: DeviceId { result.has(id) == @network.is_enrolled(id) }

  ids: List<DeviceId> = List.filled_by(@network.devices.size, id => id)
  ids.filter(id => not @network.statuses[id].is_retired)
}

// An enrolled device's change always counts, even if that device has somehow lost it.
fn Simulation.counts(self, tag: Tag) -> Bool {
  claim if @network.history.has(tag) { result == @network.counts(tag) }

  not @network.statuses[tag.device].is_retired
    or @enrolled().any(id => @network.devices[id].ledger.seen.has(tag))
}

fn Simulation.stands(self, photo: Str, tag: Tag) -> Bool {
  require @picks.has(photo) and @picks[photo].has(tag)
  claim result == (@network.standing_photo(tag) is not none)

  for removal in @picks[photo][tag].removals {
    if @counts(removal) { return false }
  }

  @counts(tag)
}

// The picks that every enrolled device should end up with.
pub fn Simulation.standing(self) -> Map<Tag, Photo> {
  claim every tag: Tag { result.get(tag) == @network.standing_photo(tag) }

  var standing = Map<Tag, Photo>()
  for photo, picks in @picks {
    invariant every tag: Tag {
      standing.get(tag)
        == if @network.standing_photo(tag) is some(of) and not _rest.has(of) {
          @network.standing_photo(tag)
        } else {
          none
        }
    }

    spec earlier = standing
    for tag, _ in picks {
      invariant every done: Tag {
        standing.get(done)
          == if picks.has(done) and not _rest.has(done) {
            @network.standing_photo(done)
          } else {
            earlier.get(done)
          }
      }

      if @stands(photo, tag) { standing[tag] = photo }
    }
  }

  standing
}

// Whether every enrolled device holds just the picks that should stand, and no tombstones.
pub fn Simulation.has_converged(self) -> Bool {
  claim if result {
    @network.has_no_tombstones() and every id in 0..@network.devices.size, pick: Tag {
      if @network.is_enrolled(id) {
        @network.devices[id].ledger.picks.get(pick) == @network.standing_photo(pick)
      }
    }
  }

  standing = @standing()
  @enrolled().all(id => {
    ledger = @network.devices[id].ledger
    ledger.picks.to_map() == standing and ledger.tombstones.is_empty()
  })
}
