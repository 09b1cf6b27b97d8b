fn roster() -> Roster { Roster.parse(words_of("devices studio ann ben")) }

test "devices get their ids in the order that they're named" {
  expect roster().line() == "devices studio ann ben"
  expect Step.parse(words_of("send ben studio"), roster()) == :send(2, 0)
}

test "every kind of step is written as it was read" {
  usage = each(Usage.all)
  operands = usage.operands.replace("DEVICE DEVICE", "FROM TO").replace("DEVICE", "ann")
  line = "{usage.name}{operands}".replace("FROM TO", "ben ann").replace("MESSAGE", "12")
  expect Step.parse(words_of(line), roster()).line(roster()) == line
}

test "after any other step, a number starts a comment" {
  usage = each(Usage.all.filter(usage => usage is not :pick | :unpick))
  expect words_of("{usage.name}{usage.operands} #12") == words_of("{usage.name}{usage.operands}")
  expect words_of("devices ann ben #12") == ["devices", "ann", "ben"]
}
