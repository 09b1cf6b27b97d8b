// The picks that one device holds, and their order.
//
// A new pick comes last, and when one is removed, the last takes its place. No sync rule depends on
// that order. But `play` tells the picks that a device ignores in the order that their sender had
// them, and people compare what their scripts print, so it mustn't change.
import ./tag_map { TagMap }
import ./version { Tag }

pub type Photo = Text

pub type Picks {
  // Each pick's photo and place, which is all that a message needs.
  pub readonly by_tag: TagMap<Photo> = TagMap.new(),

  // These only save a search of `by_tag`, for a photo's picks and for the last pick.
  by_photo: Map<Photo, Set<Tag>> = Map(),
  by_place: List<Tag> = [],
}
  claim finds_by_photo(@by_photo, @by_tag)
  claim finds_by_place(@by_place, @by_tag)

// Each pick is listed under its photo, and nothing else is.
spec fn finds_by_photo(by_photo: Map<Photo, Set<Tag>>, picks: TagMap<Photo>) -> Bool {
  opaque
  every photo: Photo, tag: Tag {
    (by_photo.get(photo) is some(tags) and tags.has(tag)) == (picks.get(tag) == photo)
  }
}

// Each pick is listed at its place, and nothing else is. So no place is shared or skipped.
spec fn finds_by_place(by_place: [Tag], picks: TagMap<Photo>) -> Bool {
  opaque
  every place: Int, tag: Tag { (by_place.get(place) == tag) == picks.has_at(tag, place) }
}

pub fn Picks.new() -> Picks {
  claim every tag: Tag { not result.has(tag) }

  Picks {}
}

pub fn Picks.get(self, tag: Tag) -> Str? { @by_tag.get(tag) }

pub fn Picks.has(self, tag: Tag) -> Bool { @by_tag.has(tag) }

pub fn Picks.is_empty(self) -> Bool { @by_tag.is_empty() }

pub fn Picks.to_map(self) -> Map<Tag, Photo> { @by_tag.to_map() }

pub fn Picks.count_of(self, photo: Str) -> Size { @by_photo.get(photo)?.size else 0 }

// In the picks' order.
pub fn Picks.tags_of(self, photo: Str) -> Set<Tag> {
  claim every tag: Tag { result.has(tag) == (@get(tag) == photo) }

  tags = @by_photo.get(photo) else return Set()
  Set.of(tags.keys().sorted_by(tag => @by_tag.place_of(tag)))
}

pub fn Picks.add(edit self, tag: Tag, take photo: Frozen<Photo>) {
  require not @has(tag)
  claim @get(tag) == (old photo).value
  claim every other: Tag { other == tag or @get(other) == (old self).get(other) }

  @by_photo.get_or_insert(photo.value, Set()).add(tag)
  @by_tag.put(tag, photo, @by_place.size)
  @by_place.push(tag)
}

// Does nothing if the pick has gone already.
pub fn Picks.remove(edit self, tag: Tag) {
  claim not @has(tag)
  claim every other: Tag { other == tag or @get(other) == (old self).get(other) }

  photo = @by_tag.get(tag) else return
  edit tags = @by_photo[photo]
  tags.swap_remove(tag)
  if tags.is_empty() { @by_photo.swap_remove(photo) }

  place = @by_tag.place_of(tag)
  @by_tag.remove(tag)
  _ = @by_place.swap_remove(place)
  if @by_place.get(place) is some(moved) { @by_tag.move_to(moved, place) }
}
