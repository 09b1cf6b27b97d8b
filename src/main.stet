import cli
import io
import system
import ./chaos { Plan }
import ./player { Player }
import ./script { Mistake }
import ./simulation { Simulation }
import ./summary { summarize }

// Runs the sync rules for favorite photos on a simulated network.
type Command =
  | play(file: cli.File?)  // play a script from FILE or standard input, and tell what happens
  | script(Plan)           // make up a script that is full of faults, and print it
  | simulate(Plan)         // run the same script, and sum it up

Command is cli.Cli

fn play(file: cli.File?) {
  var player = Player.new(), line_number = 0
  input = io.reader_or_stdin(file?.path())
  input.each_line(line => {
    line_number += 1
    told = player.play(line) catch e { fail Mistake { message: "line {line_number}: {e.message}" } }
    for text in told { Console.print(text) }
  })
}

fn print_script(plan: Plan) {
  roster = plan.roster()
  Console.print(plan.first_line())
  plan.for_each_step(step => Console.print(step.line(roster)))
}

pub fn main() -> u8 {
  // No test can reach this case, since the devices always converge.
  claim every Simulation.run(_) returned simulation { simulation.has_converged() or result == 1 }

  command = cli.read<Command>("proofsync") catch e { return cli.report(e) }
  match command {
    :play(file) => play(file) catch e {
      return match e {
        Mistake(mistake) => io.report(1, "proofsync: {system.unquoted_line(mistake.message)}")
        io.Error(reason) => io.report(2, "proofsync: {reason}")
      }
    }
    :script(plan) => print_script(plan)
    :simulate(plan) => {
      simulation = Simulation.run(plan)
      for line in summarize(simulation) { Console.print(line) }
      if not simulation.has_converged() { return 1 }
    }
  }

  0
}
