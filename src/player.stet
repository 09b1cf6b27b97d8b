// Plays a script a line at a time, and says what each step did.
import ./narration { describe_refusal, describe_step }
import ./network { Network }
import ./script { Mistake, Outcome, Roster, Step, words_of }
import ./version { DeviceId, studio_id }
import ./watch { Notice, Watch }

// There's no stage until a line has enrolled the devices.
pub type Player { stage: Stage? }

type Stage {
  roster: Roster,
  network: Network,

  // In the order that they happened.
  notices: List<Notice> = [],
}

pub fn Player.new() -> Player { Player { stage: none } }

// Returns the lines to print.
pub fn Player.play(edit self, line: [u8]) -> List<Text> {
  text = line.utf8() else fail Mistake { message: "the line isn't UTF-8" }
  words = words_of(text)
  if words.is_empty() { return [] }
  if edit @stage is some(stage) {
    step = Step.parse(words, stage.roster)
    return stage.play(step) catch refusal {
      fail Mistake { message: describe_refusal(refusal, stage.roster) }
    }
  }

  roster = Roster.parse(words)
  @stage = Stage { network: Network.new(roster.size()), roster }
  []
}

fn Stage.play(edit self, step: Step) -> List<Text> {
  watches = @watches_for(step)
  outcome = @run(step)
  var lines = describe_step(step, outcome, @network, @roster)

  // A message that didn't arrive changed nothing, and it takes time for a watch to find that out.
  if outcome is :carried(receipt) and receipt.delivery is not :arrived { return lines }

  for watch in watches { lines.append(watch.describe_changes(@network, @roster)) }
  lines
}

// Runs the step, and keeps the roster and the notices true to the network.
fn Stage.run(edit self, step: Step) -> Outcome {
  outcome = step.run(edit @network)
  match step {
    :enroll(name) => {
      @notices.push(:enrolled(@roster.size()))
      @roster.add(name)
    }
    :retire(id) => @notices.push(:retired(id))
    else => {}
  }

  outcome
}

// The devices whose changes are told, in order. A pick or a removal speaks for itself.
fn Stage.watches_for(self, step: Step) -> List<Watch> {
  match step {
    :deliver(id) | :repeat(id) if @network.in_flight.get(id) is some(message) => [
      @watch(message.to),
    ]
    :enroll(_) => [Watch.for_newcomer(@roster.size())]
    :retire(_) => [@watch(studio_id)]
    :sync(a, b) => [@watch(a), @watch(b)]
    :settle => List.filled_by(@roster.size(), id => @watch(id))
    else => []
  }
}

fn Stage.watch(self, id: DeviceId) -> Watch { Watch.new(@network.devices[id], @notices) }
