// People keep scripts and compare what they print, down to the order of the lines. The slow model
// doesn't know that order, so these tests hold hashes of what long scripts have always printed.
import fnv
import random
import ./player { Player }

// Any of these may be a mistake, which changes nothing, and is passed over.
fn any_line(edit rng: random.Rng, device_count: Int, photo_count: Int, sent_count: Int) -> Text {
  device = "d{rng.below(device_count)}"
  photo = "p{rng.below(photo_count)}"
  message = sent_count - rng.below(if rng.chance(0.5) { 5 } else { sent_count + 1 })
  match rng.below(100) {
    0..=29 => "pick {device} {photo}"
    30..=44 => "unpick {device} {photo}"
    45..=59 => "send {device} d{rng.below(device_count)}"
    60..=74 => "repeat {message}"
    75..=77 => "deliver {message}"
    78..=86 => "redirect {message} {device}"
    87..=90 => "sync {device} d{rng.below(device_count)}"
    91 => "offline {device}"
    92..=94 => "online {device}"
    95 => "settle"
    96 => "show"
    97 if rng.chance(0.3) => "enroll d{device_count}"
    98 if rng.chance(0.15) => "retire {device}"
    else => "lose {message}"
  }
}

fn hash_of_transcript(seed: u64, photo_count: Int) -> u64 {
  var rng = random.new(seed), player = Player.new(), device_count = 3, sent_count = 0
  var hash = fnv.hash_64("")
  _ = player.play("devices d0 d1 d2")
  for _ in 0..1500 {
    line = any_line(edit rng, device_count, photo_count, sent_count)
    told = player.play(line) catch _ { continue }
    if line.starts_with("enroll") { device_count += 1 }
    if line.starts_with("send") { sent_count += 1 }
    for text in told { hash = fnv.hash_64("{text}\n", hash) }
  }

  hash
}

test "long scripts with every kind of step print what they always have" {
  hashes = [2, 5, 12, 30, 60, 200].map(photos => hash_of_transcript(u64(photos), photos).hex(16))
  expect hashes == [
    "3d2b3c77488e87a7", "02ecd032f038b4a1", "3403115e8cf381f0", "475078ec2bc8299f",
    "8efa514a8519e575", "41bd14ab27d6b59f",
  ]
}
