// A map from tags, whose copies share what they have in common. Each message in flight keeps such a
// copy of what its sender held. Its owner gives each entry a place, and it lists them in that
// order.
import ./version { DeviceId, Tag, Version }

// A copy costs a pointer for each page, and a change to a page that is shared costs a copy of it.
const page_size = 32

// A page has a slot for each of a run of one device's tags. So a Version has most pages whole or
// not at all, and they can be passed over. `skipped` is how many of the device's tags come earlier.
data PageId { device: DeviceId, skipped: Size }

type Slot = Int where 0 <= it < page_size

// `size` is how many slots have a value.
data Page<V: Owned> { values: [Frozen<V>?; page_size], places: [Size; page_size], size: Size = 0 }

pub type TagMap<V: Copy + Owned> {
  pages: Map<PageId, Frozen<Page<V>>> = Map(),
  pub readonly size: Size = 0,
}
  claim every id, page in @pages {
    id.skipped % page_size == 0
      and id.skipped + page_size <= Size.largest()
      and any slot in 0..page_size { page.values[slot] is not none }
  }

fn page_of(tag: Tag) -> PageId {
  PageId { device: tag.device, skipped: tag.number - 1 - slot_of(tag) }
}

fn slot_of(tag: Tag) -> Slot { (tag.number - 1) % page_size }

fn PageId.tag_at(self, slot: Slot) -> Tag { Tag { device: @device, number: @skipped + slot + 1 } }

// The version has the tags of this many of the page's slots, from the first on.
fn PageId.slots_in(self, version: Version) -> Int {
  (version.count(@device) - @skipped).clamp(0, page_size)
}

fn Page.count_from(self, first: Int) -> Int {
  if first == 0 { @size } else { @values[first..].count(value => value is not none) }
}

pub fn TagMap.new<V: Copy + Owned>() -> TagMap<V> {
  claim every tag: Tag { not result.has(tag) }

  TagMap {}
}

pub fn TagMap.get(self, tag: Tag) -> read V? {
  page = try @pages.get(page_of(tag))
  (try page.values[slot_of(tag)]).value
}

pub fn TagMap.has(self, tag: Tag) -> Bool { @get(tag) is not none }

pub fn TagMap.place_of(self, tag: Tag) -> Size { @pages[page_of(tag)].places[slot_of(tag)] }

pub spec fn TagMap.has_at(self, tag: Tag, place: Int) -> Bool {
  @has(tag) and @place_of(tag) == place
}

pub fn TagMap.is_empty(self) -> Bool {
  claim result == every tag: Tag { not @has(tag) }

  prove every id, page in @pages {
    every slot in 0..page_size { @has(id.tag_at(slot)) == (page.values[slot] is not none) }
  }

  @pages.is_empty()
}

pub fn TagMap.put(edit self, tag: Tag, take value: Frozen<V>, place: Size) {
  claim identical(@get(tag), (old value).value)
  claim every other: Tag {
    other == tag or identical(@get(other), (old self).get(other))
  }

  claim every other: Tag, at: Int {
    @has_at(other, at) == if other == tag { at == place } else { (old self).has_at(other, at) }
  }

  edit shared = @pages.get_or_insert_by(page_of(tag), () => {
    Frozen.of(Page { values: [none; page_size], places: [0; page_size] })
  })

  slot = slot_of(tag)
  added = Int(shared.values[slot] is none)
  @size += added
  shared.edit_value(page => {
    page.size += added
    page.values[slot] = value
    page.places[slot] = place
  })
}

pub fn TagMap.move_to(edit self, tag: Tag, place: Size) {
  claim every other: Tag { identical(@get(other), (old self).get(other)) }
  claim every other: Tag, at: Int {
    @has_at(other, at)
      == if other == tag { @has(tag) and at == place } else { (old self).has_at(other, at) }
  }

  @pages[page_of(tag)].edit_value(page => { page.places[slot_of(tag)] = place })
}

pub fn TagMap.remove(edit self, tag: Tag) {
  require @has(tag)
  claim not @has(tag)
  claim every other: Tag {
    other == tag or identical(@get(other), (old self).get(other))
  }

  claim every other: Tag, at: Int {
    @has_at(other, at) == (other != tag and (old self).has_at(other, at))
  }

  edit shared = @pages[page_of(tag)]
  shared.edit_value(page => {
    page.values[slot_of(tag)] = none
    page.size -= 1
  })

  if shared.values.all(value => value is none) { @pages.swap_remove(page_of(tag)) }
  @size -= 1
}

// The rest keep their order.
pub fn TagMap.remove_all(edit self, tags: Version) {
  claim every tag: Tag {
    identical(@get(tag), if tags.has(tag) { none } else { (old self).get(tag) })
  }

  var doomed = List<Tag>()
  for id, page in @pages {
    invariant every tag: Tag {
      doomed.has(tag) == (@has(tag) and tags.has(tag) and not _rest.has(page_of(tag)))
    }

    spec earlier = doomed
    for slot in 0..id.slots_in(tags) {
      invariant every tag: Tag {
        doomed.has(tag)
          == (earlier.has(tag) or (@has(tag) and page_of(tag) == id and slot_of(tag) < slot))
      }

      if page.values[slot] is not none { doomed.push(id.tag_at(slot)) }
    }
  }

  for at, tag in doomed {
    invariant every other: Tag {
      identical(@get(other), if doomed[..at].has(other) { none } else { (old self).get(other) })
    }

    @remove(tag)
  }
}

// The entries whose tags `seen` lacks and that pass the test, in order.
pub fn TagMap.filter_beyond(self, seen: Version, keep: fn(Tag) -> Bool) -> Map<Tag, Frozen<V>> {
  claim every tag: Tag {
    result.has(tag) == (@has(tag) and not seen.has(tag) and keep(tag))
      and (not result.has(tag) or identical(@get(tag), result[tag].value))
  }

  var tags = List<Tag>()
  for id, page in @pages {
    invariant every tag: Tag {
      tags.has(tag)
        == (@has(tag) and not seen.has(tag) and keep(tag) and not _rest.has(page_of(tag)))
    }

    spec earlier = tags
    for slot in id.slots_in(seen)..page_size {
      invariant every tag: Tag {
        tags.has(tag)
          == (earlier.has(tag)
            or (@has(tag)
              and not seen.has(tag)
              and keep(tag)
              and page_of(tag) == id
              and slot_of(tag) < slot))
      }

      if page.values[slot] is not none and keep(id.tag_at(slot)) { tags.push(id.tag_at(slot)) }
    }
  }

  @in_order(tags)
}

fn TagMap.in_order(self, tags: [Tag]) -> Map<Tag, Frozen<V>> {
  claim every tag: Tag {
    result.has(tag) == tags.has(tag)
      and (not result.has(tag) or identical(@get(tag), result[tag].value))
  }

  var entries = Map<Tag, Frozen<V>>()
  sorted = tags.sorted_by(tag => @place_of(tag))
  for at, tag in sorted {
    invariant every done: Tag {
      entries.has(done) == sorted[..at].has(done)
        and (not entries.has(done) or identical(@get(done), entries[done].value))
    }

    entries[tag] = @pages[page_of(tag)].values[slot_of(tag)] else panic("the map has those tags")
  }

  entries
}

pub fn TagMap.beyond(self, seen: Version) -> Map<Tag, Frozen<V>> { @filter_beyond(seen, _ => true) }

pub fn TagMap.count_beyond(self, seen: Version) -> Int {
  var count = 0
  for id, page in @pages { count += page.count_from(id.slots_in(seen)) }
  count
}

// The entries that a later state of this map no longer has, in order. It mustn't have gained any
// tag that `seen` has, so a page of those is unchanged if its size is.
pub fn TagMap.lost_by(self, later: TagMap<V>, seen: Version) -> Map<Tag, Frozen<V>> {
  var lost = List<Tag>()
  for id, page in @pages {
    kept = later.pages.get(id)
    if id.slots_in(seen) == page_size and kept?.size == page.size { continue }
    for slot in 0..page_size {
      if kept is some(same) and same.values[slot] is not none { continue }
      if page.values[slot] is not none { lost.push(id.tag_at(slot)) }
    }
  }

  @in_order(lost)
}

// A copy that has every entry whose tag `seen` lacks. It also has the others on those entries'
// pages, since a page can only be shared whole.
pub fn TagMap.pages_beyond(self, seen: Version) -> TagMap<V> {
  claim every tag: Tag {
    identical(result.get(tag), @get(tag)) or (seen.has(tag) and not result.has(tag))
  }

  pages =
    @pages.filter((id, page) => page.values[id.slots_in(seen)..].any(value => value is not none))
  var size = 0
  for _, page in pages { size += page.size }
  TagMap { pages, size }
}

pub fn TagMap.to_map(self) -> Map<Tag, V> {
  claim every tag: Tag { identical(result.get(tag), @get(tag)) }

  var map = Map<Tag, V>()
  for tag, value in @beyond(Version.new()) { map[tag] = value.value }
  map
}
