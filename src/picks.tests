// Each device's tags lie on three pages.
type SmallId = Int where 0 <= it < 2
type Position = Int where 0 <= it < 6
type Shot = veil | cake

// Adds that pick, or removes it if there's no photo.
data Edit { device: SmallId, at: Position, shot: Shot? }

test "a new pick comes last, and the last takes a removed one's place" (edits: List<Edit>) {
  var picks = Picks.new(), plain = Map<Tag, Photo>()
  for change in edits {
    tag = Tag { device: change.device, number: 16 * change.at + 1 }
    if change.shot is some(shot) {
      if plain.has(tag) { continue }
      picks.add(tag, Frozen.of(shot.name))
      plain[tag] = shot.name
    } else {
      picks.remove(tag)
      plain.swap_remove(tag)
    }

    expect picks.to_map().entry_list() == plain.entry_list()
    veils = plain.filter((_, photo) => photo == "veil").keys()
    expect picks.tags_of("veil").keys() == veils and picks.count_of("veil") == veils.size
  }
}
