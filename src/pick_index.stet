// What a device keeps beside its picks, and needn't send with them.
import ./device { Photo }
import ./tag_map { TagMap }
import ./version { Tag }

pub type PickIndex {
  by_photo: Map<Photo, Set<Tag>> = Map(),

  // The same order as the picks have. When one is removed, the last takes its place.
  order: Set<Tag> = Set(),
}

spec fn PickIndex.lists(self, photo: Str, tag: Tag) -> Bool {
  @by_photo.get(photo) is some(tags) and tags.has(tag)
}

// Each pick is listed under its photo, and nothing else is.
pub spec fn PickIndex.fits(self, picks: TagMap<Photo>) -> Bool {
  opaque
  every photo: Photo, tag: Tag { @lists(photo, tag) == (picks.get(tag) == photo) }
}

pub fn PickIndex.new() -> PickIndex {
  claim result.fits(TagMap.new())

  PickIndex {}
}

pub fn PickIndex.add(edit self, edit picks: TagMap<Photo>, tag: Tag, take photo: Frozen<Photo>) {
  require not picks.has(tag)
  claim if (old self).fits(old picks) { @fits(picks) }
  claim picks.get(tag) == (old photo).value
  claim every other: Tag { other == tag or picks.get(other) == (old picks).get(other) }

  @by_photo.get_or_insert(photo.value, Set()).add(tag)
  @order.add(tag)
  picks.put(tag, photo)
}

pub fn PickIndex.remove(edit self, edit picks: TagMap<Photo>, tag: Tag) {
  claim if (old self).fits(old picks) { @fits(picks) }
  claim not picks.has(tag)
  claim every other: Tag { other == tag or picks.get(other) == (old picks).get(other) }

  photo = picks.get(tag) else return
  edit tags = @by_photo[photo]
  tags.swap_remove(tag)
  if tags.is_empty() { @by_photo.swap_remove(photo) }
  picks.swap_remove(tag, heir: @order.key_at(@order.size - 1))
  @order.swap_remove(tag)
}

pub fn PickIndex.count(self, photo: Str) -> Size { @by_photo.get(photo)?.size else 0 }

// In the picks' order.
pub fn PickIndex.tags_of(self, photo: Str) -> Set<Tag> {
  claim every picks: TagMap<Photo>, tag: Tag {
    if @fits(picks) { result.has(tag) == (picks.get(tag) == photo) }
  }

  tags = @by_photo.get(photo) else return Set()
  Set.of(
    tags.keys().sorted_by(tag => @order.position(tag) else panic("every pick is in the order"))
  )
}
