// Every mistake that a script can have, and how `play` stops at one.
import server/scenarios { CommandResult, run_command }
import ./main as command
import ./playing { transcript }
import ./script { Mistake }

fn mistake_in(line: Str) -> Text {
  _ = transcript("devices studio ann ben\n{line}") catch e { return e.message }
  "none"
}

test "a roster needs at least one name, and none twice" {
  expect transcript(each("devices", "pick ann veil")) fails Mistake {
    message: "expected devices NAME... first",
  }

  expect transcript("devices ann ben ann") fails Mistake { message: "ann is enrolled twice" }
}

test "a line that can't be read as a step says what's wrong" {
  expect mistake_in("pick ann") == "expected pick DEVICE PHOTO"
  expect mistake_in("settle now") == "expected settle"
  expect mistake_in("pick zoe veil") == "zoe isn't enrolled"
  expect mistake_in("dance") == "dance isn't a step"
  expect mistake_in("devices zoe") == "devices can't enroll partway through, but enroll NAME can"
  expect mistake_in("enroll") == "expected enroll NAME"
  expect mistake_in("enroll ann") == "the name ann has been used already"
  number = each("-1", "one", "9000000000000000000", "99999999999999999999")
  expect mistake_in("deliver {number}") == "{number} isn't a message number"
}

test "a step that can't happen is a mistake in the script" {
  (steps, message) = each(
    ("crash ann\npick ann veil", "ann has crashed, and hasn't restarted"),
    ("offline ben\nsync ann ben", "ben is offline"),
    ("crash ann\nenroll cy", "ann has crashed, and hasn't restarted"),
    ("offline ann\nenroll cy", "ann is offline"),
    ("enroll cy\nenroll cy", "the name cy has been used already"),
    ("enroll cy\nretire cy\nenroll cy", "the name cy has been used already"),
    ("retire ann", "ann is the studio, which can't be retired"),
    ("retire zoe", "zoe isn't enrolled"),
    ("retire ben\nretire ben", "ben is retired already"),
    ("crash ann\nretire ben", "ann has crashed, and hasn't restarted"),
    ("retire ben\nsend ann ben", "ann has heard that ben is retired"),
    ("retire ben\nsync ann ben", "ann has heard that ben is retired"),
    ("retire ben\nsync ben ann", "ann has heard that ben is retired"),
    ("retire ben\nenroll cy\nsend cy ben", "cy has heard that ben is retired"),
    ("send ann ann", "a device can't send to itself"),
    ("send ann ben\ndeliver 1\ndeliver 1", "message 1 isn't in flight"),
    ("redirect 1 ben", "message 1 isn't in flight"),
    ("send ann ben\nredirect 1 zoe", "zoe isn't enrolled"),
    ("send ann ben\nretire ben\nredirect 1 ben", "ben is retired"),
    ("enroll cy\nsend ben ann\nretire cy\nredirect 1 cy", "cy is retired"),
  )
  expect transcript("devices ann ben\n{steps}") fails Mistake { message }
}

// Runs the real main, which should tell the steps before the mistake, and then stop.
fn expect_stop(script: Str, told: Str, mistake: Str) {
  scenarios.run(command.main, autostart: false, () => {
    expect run_command("play", input: script)
      == CommandResult { exit_code: 1, stdout: told, stderr: "proofsync: {mistake}\n" }
  })
}

test "a mistake stops the script, and names its line" with scenarios {
  script = "devices ann\npick ann veil\n\npick ben veil\nshow\n"
  expect_stop(script, "ann picks veil (ann:1)\n", "line 4: ben isn't enrolled")
}

test "a line that isn't UTF-8 is a mistake" with scenarios {
  scenarios.run(command.main, autostart: false, () => {
    scenarios.write_file("binary", [u8(0xff)])
    expect run_command("play binary")
      == CommandResult { exit_code: 1, stderr: "proofsync: line 1: the line isn't UTF-8\n" }
  })
}

test "a retired device's name can't be used again" with scenarios {
  script = """
    devices studio phone
    pick phone veil
    sync phone studio
    retire phone
    enroll phone2
    pick phone2 cake
    enroll phone
    """
  told = """
    phone picks veil (phone:1)
    phone and studio sync
      studio gains veil
    studio retires phone
    studio enrolls phone2
      phone2 gains veil
    phone2 picks cake (phone2:1)

    """
  expect_stop(script, told, "line 7: the name phone has been used already")
}

test "a sync with a retired device is a mistake once the other has heard" with scenarios {
  script = """
    devices studio ann tablet
    retire tablet
    pick tablet veil
    sync tablet ann
    sync ann studio
    sync tablet ann
    """
  told = """
    studio retires tablet
    tablet picks veil (tablet:1)
    tablet and ann sync
      ann gains veil
    ann and studio sync
      ann hears that tablet is retired
      studio gains veil

    """
  expect_stop(script, told, "line 6: ann has heard that tablet is retired")
}

test "steps that come to nothing are told, but a crashed device can't pick" with scenarios {
  script = """
    devices studio ann
    unpick ann veil
    pick studio veil
    send studio ann
    offline ann
    crash ann
    restart ann
    repeat 1
    online ann
    crash ann
    deliver 1
    show
    pick ann cake

    """
  told = """
    ann has no pick of veil to remove
    studio picks veil (studio:1)
    studio sends message 1 to ann, with 1 pick and 0 tombstones
    ann goes offline
    ann crashes
    ann restarts
    a copy of message 1 is lost, since ann is away
    ann comes online
    ann crashes
    message 1 is lost, since ann is away
    the state is now:
      studio: veil
      ann (crashed): no favorites

    """
  expect_stop(script, told, "line 13: ann has crashed, and hasn't restarted")
}

test "a redirect to the sender, to a retired device or too late is a mistake" with scenarios {
  (steps, told, mistake) = each(
    (
      "send ann ben\nredirect 1 ann\n",
      "ann sends message 1 to ben, with 0 picks and 0 tombstones\n",
      "line 3: a message can't go back to its sender, ann",
    ),
    (
      "send ann studio\nretire ben\nredirect 1 ben\n",
      "ann sends message 1 to studio, with 0 picks and 0 tombstones\nstudio retires ben\n",
      "line 4: ben is retired",
    ),
    (
      "send ann ben\nredirect 1 studio\nlose 1\nredirect 1 ben\n",
      "ann sends message 1 to ben, with 0 picks and 0 tombstones\n"
        + "message 1 from ann now goes to studio\nmessage 1 is lost\n",
      "line 5: message 1 isn't in flight",
    ),
  )
  expect_stop("devices studio ann ben\n{steps}", told, mistake)
}

test "a proof's number that stands apart from its name is a mistake" with scenarios {
  (steps, told, mistake) = each(
    (
      "pick ann veil\npick ann IMG #12\npick ann IMG #13\nshow\n",
      "ann picks veil (ann:1)\n",
      "line 3: a photo's name is one word, so #12 can't follow IMG",
    ),
    (
      "pick ann IMG\nunpick ann IMG\t#7b # the blurred one\nshow\n",
      "ann picks IMG (ann:1)\n",
      "line 3: a photo's name is one word, so #7b can't follow IMG",
    ),
  )
  expect_stop("devices studio ann\n{steps}", told, mistake)
}
