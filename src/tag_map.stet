// A map from tags, whose copies share what they have in common. Each message in flight keeps such a
// copy of what its sender held.
import ./version { Tag, Version }

// A copy costs a pointer for each page, and a change to a page that is shared costs a copy of it.
const page_size = 32

// Entries are listed in order of place.
data Entry<V> { value: V, place: Size }

pub type TagMap<V: Copy + Owned> {
  // A page is for a run of one device's tags, and is kept under the last of them. So a Version that
  // has that tag has the whole page, which can then be passed over.
  pages: Map<Tag, Frozen<Map<Tag, Entry<V>>>> = Map(),
  pub readonly size: Size = 0,
  next_place: Size = 0,
}
  claim every last, page in @pages {
    not page.is_empty() and every tag, _ in page { page_of(tag) == last }
  }

fn page_of(tag: Tag) -> Tag { Tag { ..tag, number: tag.number.round_up(page_size) } }

// Whether the version has none of the tags that the page is for.
fn lacks_page(version: Version, last: Tag) -> Bool {
  version.count(last.device) <= last.number - page_size
}

pub fn TagMap.new<V: Copy + Owned>() -> TagMap<V> {
  claim result.is_empty()

  TagMap {}
}

pub fn TagMap.get(self, tag: Tag) -> read V? {
  page = try @pages.get(page_of(tag))
  (try page.get(tag)).value
}

pub fn TagMap.has(self, tag: Tag) -> Bool { @get(tag) is not none }

pub fn TagMap.is_empty(self) -> Bool {
  claim result == every tag: Tag { not @has(tag) }

  @pages.is_empty()
}

// The entry comes last in the order.
pub fn TagMap.put(edit self, tag: Tag, take value: V) {
  claim identical(@get(tag), old value)
  claim every other: Tag {
    other == tag or identical(@get(other), (old self).get(other))
  }

  entry = Entry { value, place: @next_place }
  @next_place += 1
  edit page = @pages.get_or_insert_by(page_of(tag), () => Frozen.of(Map()))
  if page.edit_value(entries => entries.put(tag, entry)) is none { @size += 1 }
}

// The entry under `heir` takes the removed one's place in the order.
pub fn TagMap.remove(edit self, tag: Tag, heir: Tag) -> V {
  require @has(tag) and @has(heir)
  claim not @has(tag)
  claim every other: Tag {
    other == tag or identical(@get(other), (old self).get(other))
  }

  place = @pages[page_of(tag)][tag].place
  @pages[page_of(heir)].edit_value(entries => { entries[heir].place = place })
  edit page = @pages[page_of(tag)]
  entry = page.edit_value(entries => entries.swap_remove(tag)) else panic("the map has the tag")
  if page.is_empty() { @pages.swap_remove(page_of(tag)) }
  @size -= 1
  entry.value
}

// The rest keep their order.
pub fn TagMap.remove_all(edit self, tags: Version) {
  claim every tag: Tag {
    identical(@get(tag), if tags.has(tag) { none } else { (old self).get(tag) })
  }

  var doomed = List<Tag>()
  for last, page in @pages {
    if lacks_page(tags, last) { continue }
    for tag, _ in page {
      if tags.has(tag) { doomed.push(tag) }
    }
  }

  for tag in doomed { _ = @remove(tag, tag) }
}

// The entries whose tags `seen` lacks and that pass the test, in order.
pub fn TagMap.filter_beyond(self, seen: Version, keep: fn(Tag) -> Bool) -> Map<Tag, V> {
  claim every tag: Tag {
    identical(result.get(tag), if not seen.has(tag) and keep(tag) { @get(tag) } else { none })
  }

  var found = List<(Size, Tag)>()
  for last, page in @pages {
    if seen.has(last) { continue }
    for tag, entry in page {
      if not seen.has(tag) and keep(tag) { found.push((entry.place, tag)) }
    }
  }

  found.sort_by(((place, _)) => place)
  Map.of(found, ((_, tag)) => (tag, copy @pages[page_of(tag)][tag].value))
}

pub fn TagMap.beyond(self, seen: Version) -> Map<Tag, V> { @filter_beyond(seen, _ => true) }

pub fn TagMap.count_beyond(self, seen: Version) -> Int {
  var count = 0
  for last, page in @pages {
    if seen.has(last) { continue }
    count += if lacks_page(seen, last) {
      page.size
    } else {
      page.count((tag, _) => not seen.has(tag))
    }
  }

  count
}

pub fn TagMap.to_map(self) -> Map<Tag, V> { @beyond(Version.new()) }
