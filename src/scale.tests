// Cuts a generated plan down to a size that a test can run.
import ./chaos { Plan }

// These bounds only keep the tests quick.
type FewDevices = Int where 1 <= it <= 8
type FewNewcomers = Size where it <= 3
type FewTicks = Size where it <= 400

pub data Scale { devices: FewDevices, enroll: FewNewcomers, retire: u8, ticks: FewTicks }

// Any number of the clients may be retired, from none to all.
pub fn Scale.apply_to(self, plan: Plan) -> Plan {
  retire = Int(@retire) % (@devices + @enroll)
  Plan { ..plan, devices: @devices, enroll: @enroll, retire, ticks: @ticks }
}
