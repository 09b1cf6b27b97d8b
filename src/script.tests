fn roster() -> Roster { Roster.parse(words_of("devices studio ann ben")) }

fn mistake_in(line: Str) -> Text {
  _ = Step.parse(words_of(line), roster()) catch e { return e.message }
  "none"
}

expect words_of("  pick\tann  IMG#4  # the veil") == ["pick", "ann", "IMG#4"]
expect words_of("# nothing but a comment") == []

test "devices get their ids in the order that they're named" {
  expect roster().line() == "devices studio ann ben"
  expect Step.parse(words_of("send ben studio"), roster()) == :send(2, 0)
}

test "a roster needs at least one name, and none twice" {
  expect Roster.parse(words_of(each("devices", "pick ann veil"))) fails Mistake {
    message: "expected devices NAME... first",
  }

  expect Roster.parse(words_of("devices ann ben ann")) fails Mistake {
    message: "ann is enrolled twice",
  }
}

test "every kind of step is written as it was read" {
  usage = each(Usage.all)
  operands = usage.operands.replace("DEVICE DEVICE", "FROM TO").replace("DEVICE", "ann")
  line = "{usage.name}{operands}".replace("FROM TO", "ben ann").replace("MESSAGE", "12")
  expect Step.parse(words_of(line), roster()).line(roster()) == line
}

test "a mistake says what's wrong" {
  expect mistake_in("pick ann") == "expected pick DEVICE PHOTO"
  expect mistake_in("settle now") == "expected settle"
  expect mistake_in("pick zoe veil") == "zoe isn't enrolled"
  expect mistake_in("dance") == "dance isn't a step"
  expect mistake_in("devices zoe") == "devices can't enroll partway through, but enroll NAME can"
  expect mistake_in("enroll") == "expected enroll NAME"
  expect mistake_in("enroll ann") == "the name ann has been used already"
  number = each("-1", "one", "9000000000000000000", "99999999999999999999")
  expect mistake_in("deliver {number}") == "{number} isn't a message number"
}

test "after any other step, a number starts a comment" {
  usage = each(Usage.all.filter(usage => usage is not :pick | :unpick))
  expect words_of("{usage.name}{usage.operands} #12") == words_of("{usage.name}{usage.operands}")
  expect words_of("devices ann ben #12") == ["devices", "ann", "ben"]
}
