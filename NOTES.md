# Notes

## Open questions
- SPEC.md doesn't say what to do about a device that is lost for good. It says that a tombstone
  waits for every enrolled device "however long one stays away", so there is no way to retire one,
  and the others keep their tombstones from then on. Each removal is then slower than the last, and
  20,000 take about 15 seconds. Should someone be able to retire a device?
- Can a device be wiped, or restored from a backup? SPEC.md only has crashes, so no step does that.
  The rules wouldn't survive it: the device would use a tag again, and the others would ignore that
  pick and never resend what it had acknowledged. They'd disagree for good, with no warning. It would
  have to enroll as a new device, which needs late enrollment and a way to retire the old one.
- Are two spellings of a name the same photo? Names are compared byte for byte, so `Veil` isn't
  `veil`, and an `é` that is one character isn't an `e` with an accent added. They're also printed as
  they are, so control characters in someone else's script reach the terminal.
- Should the number of devices have a limit? SPEC.md gives none, so a run with thousands is accepted,
  though it needs more memory than most machines have (README.md has figures).

## Rules that must always hold
1. **No two picks share a tag,** whichever devices made them, and however often those crashed.
2. **Unpicking removes only what I had seen.** If someone picks a photo while I remove it, their
   pick wins. A pick is never lost in any other way.
3. **What was removed stays removed,** unless someone picks it again, even if an old message turns
   up after its tombstone is gone.
4. **Devices that have caught up show the same favorites.**
5. **A tombstone is kept until every enrolled device has acknowledged it,** however long one stays
   away. Then it is thrown away, however often the devices have crashed meanwhile.

## Other rules
- Picking a photo that is already a favorite is a new pick, and beats a simultaneous removal.
- Unpicking a photo that isn't a favorite on that device does nothing, and leaves no tombstone.
- A device that crashes while it's offline is still offline when it restarts.
- Taking a device offline or online, or crashing or restarting it, is allowed when it's in that
  state already, and changes nothing.
- `simulate` counts a message as lost if it never arrived, even because its recipient was away, and
  counts each arrival after a message's first as a repeat.
- `play` stops at a script's first mistake, after it has told the steps before it.
