// These tests run the real main on a simulated machine. Mistakes in scripts are in mistakes.tests.
import server/scenarios { CommandResult, run_command }

const train: [u8] = embed "../examples/train.txt"
const wedding: [u8] = embed "../examples/wedding.txt"

fn with_tool(scene: fn()) { scenarios.run(main, autostart: false, scene) }

test "the wedding ends with Ben's pick on every device, and no tombstones" with scenarios {
  with_tool(() => {
    scenarios.write_file("wedding.txt", wedding)
    result = run_command("play wedding.txt")
    expect result.exit_code == 0 and result.stderr == ""
    expect result.stdout.ends_with("the state is now:\n  studio: veil\n  ann: veil\n  ben: veil\n")
  })
}

test "an empty script does nothing, and a missing one is an error" with scenarios {
  with_tool(() => {
    expect run_command("play", input: "") == CommandResult {}
    expect run_command("play missing.txt") == CommandResult {
      exit_code: 2,
      stderr: "proofsync: \"missing.txt\": no such file or folder\n",
    }
  })
}

test "a script that was made up can be played" with scenarios {
  with_tool(() => {
    script = run_command("script --seed 3 --devices 3 --ticks 200").stdout
    expect script.starts_with("devices studio client1 client2\n")
    played = run_command("play", input: script)
    expect played.exit_code == 0 and played.stdout.contains("the state is now:")
  })
}

test "a run can retire every client that it ever has, and no more" with scenarios {
  with_tool(() => {
    script = run_command("script --devices 3 --enroll 1 --retire 3 --ticks 200").stdout
    expect script.starts_with("devices studio client1 client2\n")
      and script.count("\nenroll client3\n") == 1
    played = run_command("play", input: script)
    expect played.exit_code == 0 and played.stdout.count(" (retired): ") == 3

    result = run_command("simulate --devices 3 --enroll 1 --retire 4")
    expect result.exit_code == 2
      and result.stdout == ""
      and result.stderr.contains("--retire is more")
  })
}

test "options are checked" with scenarios {
  with_tool(() => {
    for option in [
      "--devices 0",
      "--devices 9000000000000000000",
      "--photos 0",
      "--delay 0",
      "--loss 101",
      "--ticks -1",
      "--enroll -1",
      "--retire -1",
      "--retire 4",
    ] {
      result = run_command("script {option}")
      expect result.exit_code == 2 and result.stdout == ""
    }
  })
}

test "a simulation sums up the script that has the same options" with scenarios {
  with_tool(() => {
    options = "--seed 5 --ticks 600 --crashes 5"
    story = run_command("play", input: run_command("script {options}").stdout).stdout
    told = story.lines()
    arrivals = told.filter(line => line.contains(" reaches "))
    arrived = Set.of(arrivals.map(line => "{line.trim_prefix("a copy of ")}"))
    lost = story.count(" sends ") - arrived.size
    repeated = arrivals.size - arrived.size
    favorites = told[told.size - 1].trim_prefix("  client3: ").split_text(", ").list()

    result = run_command("simulate {options}")
    expect result.exit_code == 0
    summary = result.stdout.lines()
    expect summary[..4] == [
      "changes:     {story.count(" picks IMG")} picked, {story.count(" unpicks ")} removed",
      "messages:    {story.count(" sends ")} sent, {lost} lost, {repeated} repeated",
      "devices:     {story.count(" crashes")} crashed, {story.count(" goes offline")} went offline",
      "stale picks: {story.count(" ignores ")} ignored",
    ]
    expect summary[5]
      == "All devices agree on {favorites.size} favorites, and no tombstones are left."
    expect summary[6..].map(line => line.trim()) == favorites
  })
}

// People keep seeds to repeat a run, so a new option mustn't change what an old command line gives.
test "a seed gives the run that it always has" with scenarios {
  with_tool(() => {
    expect run_command("simulate --seed 7").stdout.lines()[..6] == [
      "changes:     388 picked, 220 removed",
      "messages:    1319 sent, 601 lost, 43 repeated",
      "devices:     22 crashed, 52 went offline",
      "stale picks: 400 ignored",
      "tombstones:  at most 31 on one device",
      "All devices agree on 9 favorites, and no tombstones are left.",
    ]
  })
}

test "a run that retired a device only speaks for the enrolled ones" with scenarios {
  with_tool(() => {
    expect run_command("simulate --retire 1").stdout.lines()[..6] == [
      "changes:     381 picked, 212 removed",
      "messages:    1238 sent, 660 lost, 38 repeated",
      "devices:     13 crashed, 50 went offline",
      "stale picks: 358 ignored",
      "tombstones:  at most 49 on one device",
      "All enrolled devices agree on 10 favorites, and have no tombstones left.",
    ]
    expect run_command("simulate --enroll 2 --ticks 300 --photos 3").stdout.lines() == [
      "changes:     58 picked, 39 removed",
      "messages:    271 sent, 68 lost, 15 repeated",
      "devices:     2 crashed, 4 went offline",
      "stale picks: 114 ignored",
      "tombstones:  at most 14 on one device",
      "All devices agree on 3 favorites, and no tombstones are left.",
      "  IMG_0001",
      "  IMG_0002",
      "  IMG_0003",
    ]
  })
}

test "README.md's script prints what README.md shows" with scenarios {
  told = """
    studio picks veil (studio:1)
    studio and ann sync
      ann gains veil
    ann goes offline
    ann picks veil (ann:1)
    studio unpicks veil (studio:2)
    the state is now:
      studio: no favorites
        tombstone studio:2 for veil waits for ann
      ann (offline): veil
    ann comes online
    ann and studio sync
      studio gains veil
      studio discards tombstone studio:2
    the state is now:
      studio: veil
      ann: veil

    """
  with_tool(() => {
    scenarios.write_file("scripts/train.txt", train)
    expect run_command("play scripts/train.txt") == CommandResult { stdout: told }
  })
}

test "a short run that enrolls and retires has the script and the summary that it always has"
    with scenarios {
  options = "--seed 3 --devices 2 --photos 1 --ticks 16 --enroll 1 --retire 1"
  script = """
    devices studio client1
    send client1 studio
    send client1 studio
    lose 2
    send studio client1
    pick client1 IMG_0001
    unpick client1 IMG_0001
    send client1 studio
    deliver 1
    send client1 studio
    send studio client1
    enroll client2
    pick studio IMG_0001
    send studio client2
    pick client2 IMG_0001
    send client2 client1
    deliver 4
    deliver 5
    deliver 6
    deliver 8
    send client1 client2
    send client2 studio
    deliver 7
    send studio client2
    retire client2
    deliver 9
    send client1 studio
    pick studio IMG_0001
    send client1 client2
    repeat 10
    unpick client2 IMG_0001
    send client2 studio
    deliver 11
    send client2 client1
    settle
    deliver 3
    deliver 10
    deliver 12
    deliver 13
    deliver 14
    deliver 15
    show

    """
  summary = """
    changes:     4 picked, 2 removed
    messages:    15 sent, 4 lost, 0 repeated
    devices:     0 crashed, 0 went offline
    stale picks: 1 ignored
    tombstones:  at most 2 on one device
    All enrolled devices agree on 1 favorite, and have no tombstones left.
      IMG_0001

    """
  with_tool(() => {
    expect run_command("script {options}") == CommandResult { stdout: script }
    expect run_command("simulate {options}") == CommandResult { stdout: summary }
  })
}
