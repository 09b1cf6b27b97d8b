// Runs a made-up script without telling each step, and checks how it ends.
import ./chaos { Plan }
import ./network { Network }
import ./pick_log { PickLog, log_fits_after_unpick }
import ./script { Step }
import ./tally { Tally }
import ./version { Tag }

pub type Simulation {
  pub readonly plan: Plan,
  pub readonly network: Network,
  pub readonly log: PickLog = PickLog.new(),
  pub readonly tally: Tally = Tally {},
}
  claim @log.fits(@network)

fn Simulation.new(plan: Plan) -> Simulation {
  Simulation { plan, network: Network.new(plan.devices) }
}

pub fn Simulation.run(plan: Plan) -> Simulation {
  var simulation = Simulation.new(plan)
  plan.for_each_step(step => {
    simulation.take_step(step) catch _ { panic("a made-up script only has steps that can happen") }
  })

  simulation
}

fn Simulation.take_step(edit self, step: Step) {
  outcome = step.run(edit @network)
  @tally.count_step(step, outcome, @network)
  match (step, outcome) {
    (:pick(_, photo), :tagged(pick)) => @log.note_pick(photo, pick)
    (:unpick(id, photo), :tagged(removal)) => {
      @log.note_removal(photo, removal, @network.devices[id].ledger.seen)
      proof log_fits_after_unpick(old @log, @log, old @network, @network, id, photo, removal)
      @log.forget_removed(photo, @network)
    }
    else => {}
  }
}

// Whether every enrolled device holds just the right picks, and no tombstones.
pub fn Simulation.has_converged(self) -> Bool {
  claim if result {
    @network.has_no_tombstones() and every id in 0..@network.devices.size, pick: Tag {
      if @network.is_enrolled(id) {
        @network.devices[id].ledger.picks.get(pick) == @network.photo_if_right(pick)
      }
    }
  }

  right_picks = @log.right_picks(@network)
  @network.enrolled().all(id => {
    ledger = @network.devices[id].ledger
    ledger.picks.to_map() == right_picks and ledger.tombstones.is_empty()
  })
}
