// The picks that one device holds.
import ./tag_map { TagMap }
import ./version { Tag }

pub type Photo = Text

pub type Picks {
  // The picks themselves, which are all that a message needs. The other fields only find them.
  pub readonly by_tag: TagMap<Photo> = TagMap.new(),
  by_photo: Map<Photo, Set<Tag>> = Map(),

  // The same order as the picks have. When one is removed, the last takes its place.
  order: Set<Tag> = Set(),
}
  claim finds_by_photo(@by_photo, @by_tag)

// Each pick is listed under its photo, and nothing else is.
spec fn finds_by_photo(by_photo: Map<Photo, Set<Tag>>, picks: TagMap<Photo>) -> Bool {
  opaque
  every photo: Photo, tag: Tag {
    (by_photo.get(photo) is some(tags) and tags.has(tag)) == (picks.get(tag) == photo)
  }
}

pub fn Picks.new() -> Picks {
  claim every tag: Tag { not result.has(tag) }

  Picks {}
}

pub fn Picks.get(self, tag: Tag) -> Str? { @by_tag.get(tag) }

pub fn Picks.has(self, tag: Tag) -> Bool { @by_tag.has(tag) }

pub fn Picks.is_empty(self) -> Bool { @by_tag.is_empty() }

pub fn Picks.to_map(self) -> Map<Tag, Photo> { @by_tag.to_map() }

pub fn Picks.count_of(self, photo: Str) -> Size { @by_photo.get(photo)?.size else 0 }

// In the picks' order.
pub fn Picks.tags_of(self, photo: Str) -> Set<Tag> {
  claim every tag: Tag { result.has(tag) == (@get(tag) == photo) }

  tags = @by_photo.get(photo) else return Set()
  Set.of(
    tags.keys().sorted_by(tag => @order.position(tag) else panic("every pick is in the order"))
  )
}

pub fn Picks.add(edit self, tag: Tag, take photo: Frozen<Photo>) {
  require not @has(tag)
  claim @get(tag) == (old photo).value
  claim every other: Tag { other == tag or @get(other) == (old self).get(other) }

  @by_photo.get_or_insert(photo.value, Set()).add(tag)
  @order.add(tag)
  @by_tag.put(tag, photo)
}

// Does nothing if the pick has gone already.
pub fn Picks.remove(edit self, tag: Tag) {
  claim not @has(tag)
  claim every other: Tag { other == tag or @get(other) == (old self).get(other) }

  photo = @by_tag.get(tag) else return
  edit tags = @by_photo[photo]
  tags.swap_remove(tag)
  if tags.is_empty() { @by_photo.swap_remove(photo) }
  @by_tag.swap_remove(tag, heir: @order.key_at(@order.size - 1))
  @order.swap_remove(tag)
}
