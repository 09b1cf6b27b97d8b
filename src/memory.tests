// A message in flight has to be ready for any device that it may be redirected to. These tests
// check what that costs while a device stays away.
import tasks
import ./player { Player }

const megabyte = 1_000_000

// Plays a script in that much memory, and returns what its last line printed.
fn play_within(memory: Int, script: [Text]) -> List<Text> {
  tasks.isolated(limits: tasks.Limits { memory }, () => {
    var player = Player.new(), told = List<Text>()
    for line in script { told = player.play(line) }
    told
  })
}

fn gains(told: [Text]) -> Int { told.count(line => line.starts_with("  ben gains ")) }

test "6,000 messages between 3,000 picks fit in 100 MB, and each can still go to ben" {
  set_time_limit(120s)
  var script: List<Text> = ["devices studio ann ben", "offline ben"]
  for n in 1..=3000 {
    script += ["pick ann IMG_{n}", "send ann studio", "repeat {2 * n - 1}"]
    script += ["send studio ann", "repeat {2 * n}"]
  }

  script += ["online ben", "redirect 4000 ben", "deliver 4000"]
  expect gains(play_within(100 * megabyte, script)) == 2000
}

test "so do 2,000 messages after 3,000 picks" {
  set_time_limit(120s)
  var script: List<Text> = ["devices studio ann ben", "offline ben"]
  for n in 1..=3000 { script.push("pick ann IMG_{n}") }
  script.push("sync ann studio")
  script.grow_by(2000, "send ann studio")
  script += ["online ben", "redirect 1000 ben", "deliver 1000"]
  expect gains(play_within(100 * megabyte, script)) == 3000
}

// What each client in turn does to the next of 2,000 photos, which all the devices start with.
table Change | steps: Str {
  pick_again | "pick CLIENT PHOTO"
  remove     | "unpick CLIENT PHOTO"
  replace    | "unpick CLIENT PHOTO,pick CLIENT PHOTO_edited"
}

test "a message in flight takes under 20 KB, whatever has changed and whoever lacks it" {
  set_time_limit(120s)
  change = each(Change.all)
  clients = List.filled_by(each(1, 8), at => "client{at}")
  var script: List<Text> = ["devices studio ben {clients.join(" ")}"]
  for n in 0..2000 { script.push("pick studio IMG_{n}") }
  script += ["settle", "offline ben"]
  for n in 0..2000 {
    client = clients[n % clients.size]
    for step in change.steps.split(',') {
      script.push(step.replace("CLIENT", client).replace("PHOTO", "IMG_{n}"))
    }

    script += ["sync {client} studio", "send {client} studio"]
  }

  script += ["online ben", "redirect 1000 ben", "deliver 1000"]

  // The 10 MB are for what the devices themselves hold.
  told = play_within(10 * megabyte + 2000 * 20_000, script)
  expect gains(told) == if change is :replace { 1000 } else { 0 }
  expect told.count(line => line.starts_with("  ben loses "))
    == if change is :pick_again { 0 } else { 1000 }
}
