// These numbers lie on both sides of the pages' edges.
const numbers: List<Int> = [1, 2, 31, 32, 33, 64, 65, 200]

type SmallId = Int where 0 <= it < 2
type Position = Int where 0 <= it < 8

data Name { device: SmallId, at: Position }

fn Name.tag(self) -> Tag { Tag { device: @device, number: numbers[@at] } }

// Has each of those tags, and all that their devices made before.
fn version_through(names: [Name]) -> Version {
  var version = Version.new()
  for name in names {
    while not version.has(name.tag()) { _ = version.add_next(name.device) }
  }

  version
}

type Edit = put(List<Name>, u8) | swap_remove(u8) | remove_through(Name)

fn edit_both(edit map: TagMap<u8>, edit plain: Map<Tag, u8>, change: Edit) {
  match change {
    :put(names, value) => for name in names {
      if plain.has(name.tag()) { continue }
      place = if plain.keys().last() is some(last) { map.place_of(last) + 1 } else { 0 }
      map.put(name.tag(), Frozen.of(value), place)
      plain[name.tag()] = value
    }
    :swap_remove(at) => if plain.size > 0 {
      tag = plain.key_at(Int(at) % plain.size)
      map.move_to(plain.key_at(plain.size - 1), map.place_of(tag))
      map.remove(tag)
      plain.swap_remove(tag)
    }
    :remove_through(name) => {
      tags = version_through([name])
      map.remove_all(tags)
      plain.retain((tag, _) => not tags.has(tag))
    }
  }
}

test "a TagMap and its earlier copies hold what plain maps do, in the same order" (
  changes: List<Edit>,
  names: List<Name>,
) {
  var map = TagMap.new<u8>(), plain = Map<Tag, u8>(), copies = List<(TagMap<u8>, Map<Tag, u8>)>()
  for change in changes {
    edit_both(edit map, edit plain, change)
    copies.push((map, plain))
  }

  seen = version_through(names.first_items(2))
  for (kept, expected) in copies {
    expect kept.to_map().entry_list() == expected.entry_list()
    expect kept.size == expected.size and kept.is_empty() == expected.is_empty()
    for name in names { expect kept.get(name.tag()) == expected.get(name.tag()) }

    unseen = expected.filter((tag, _) => not seen.has(tag))
    expect kept.beyond(seen).map((tag, value) => (tag, value.value)) == unseen.into_list()
    expect kept.count_beyond(seen) == unseen.size
    expect kept.filter_beyond(seen, tag => tag.number % 2 == 0).keys()
      == unseen.keys().filter(tag => tag.number % 2 == 0)

    // Say that the map has only lost entries since, and gained ones that `seen` lacks.
    var later = copy kept
    for tag, _ in expected {
      if names.any(name => name.tag() == tag) { later.remove(tag) }
    }

    gained = Tag { device: 0, number: seen.count(0) + 1 }
    if not kept.has(gained) { later.put(gained, Frozen.of(0), place: 0) }
    expect kept.lost_by(later, seen).keys() == expected.keys().filter(tag => not later.has(tag))

    part = kept.pages_beyond(seen)
    expect part.beyond(seen).entry_list() == kept.beyond(seen).entry_list()
    expect part.size == part.to_map().size and part.is_empty() == unseen.is_empty()
  }
}
