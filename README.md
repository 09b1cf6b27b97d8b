# proofsync

Sync rules for devices that pick favorite photos offline, with a simulated network to run them on.
A pick beats a simultaneous removal, and a removed choice never comes back.

## Running it

    stet build                              # writes tmp/main
    tmp/main play examples/wedding.txt      # play a script, and tell what each step did
    tmp/main simulate --seed 7 --loss 40    # make up a run full of faults, and sum it up
    tmp/main script --seed 7 --loss 40 | tmp/main play    # the same run, step by step

`tmp/main simulate --help` lists the options. A made-up run ends with every device coming back and
catching up, and only then do the last delayed messages arrive. `simulate` then checks that every
device holds just the picks that nobody removed, and no tombstones. If not, the run hasn't converged,
and it names each pick that a device lacks or shouldn't have.

A script has one step on each line. Names are single words, and a word that begins with `#` starts a
comment. With no file, `play` reads standard input, so you can type the steps.

| Step | What happens |
|-|-|
| `devices NAME...` | Enrolls the devices. It comes first, and nobody can enroll later. |
| `pick DEVICE PHOTO`, `unpick DEVICE PHOTO` | Someone changes their favorites, online or not. |
| `send FROM TO` | Puts a message in flight, where it stays until a step names it. The first is number 1. |
| `deliver N`, `lose N` | The message arrives, or never does. It's also lost if it finds its recipient offline or crashed. |
| `repeat N` | A copy arrives, and the message stays in flight. |
| `offline DEVICE`, `online DEVICE` | The device leaves the network, or comes back. |
| `crash DEVICE`, `restart DEVICE` | The device stops, so nobody can pick on it, or starts again from its disk. |
| `sync A B` | Two devices catch up with each other, with no faults. |
| `settle` | So do all the devices that are running and online. |
| `show` | Prints the favorites, the tombstones and the messages in flight. |

The exit code is 1 for a mistake in a script, such as a pick on a crashed device, or for a simulation
that doesn't converge. It's 2 for a wrong option or a file that can't be read.

## How it works

The rules are in src/device.stet, which knows nothing of the simulation.

- Each device numbers its own picks and removals, which gives tags such as `ann:3`. A photo is a
  favorite while it has a pick that hasn't been removed. A tombstone names the picks of that photo
  that its device held.
- A device keeps one count for each device, which says how many of that one's changes it has seen.
  It ignores any pick that it has seen before. That is what stops an old message once the tombstone
  is gone.
- Those counts are also the acknowledgments. Every message has its sender's, and passes on all that
  the sender has heard from others, so clients who only ever meet the studio still lose their
  tombstones. A message leaves out the picks and tombstones that its recipient has acknowledged.
- Picks, tombstones and acknowledgments are all on a device's disk, so a crash loses none of them.
  The simulation assumes that a save is all or nothing, and that a disk is never lost or rolled back.

It's made for tens of devices. With 30 devices and 5,000 photos, `simulate` takes up to a minute for a
million ticks, and `play` takes about seven times as long to tell them. Memory grows with the cube of
the number of devices: 500 take over 1 GB, and 800 over 5 GB.

## What's proved

These hold for any number of devices, after any run of picks, removals, outages, crashes, and lost,
late or repeated messages. They're in src/network.stet and src/guarantees.stet, unless another file
is named.

- No tag is used twice.
- Only a `pick` step makes a pick, and only an `unpick` step makes a removal. No crash, outage or
  message does. On a running device both always take effect, and an `unpick` makes a removal just when
  the photo is a favorite there. For a script's steps, see `Step.run` in src/script.stet.
- A device holds exactly the picks that it has heard of, less those that it has heard were removed.
  A removal applies only to the picks of that photo that its device held, so a simultaneous pick wins.
  A pick that nobody has removed is always on the device that made it.
- A device hears of no change while it's offline or crashed, and a crash leaves its disk as it was.
- Once a device has heard that a pick was removed, no step brings that pick back on that device.
  Nor does a tombstone come back once it has been thrown away.
- Devices that have seen the same changes hold the same picks. After `sync` or `settle`, the devices
  that took part have seen the same changes. A `sync` passes on only what its two devices had seen,
  and to no other device.
- No device throws a tombstone away until every device has seen that removal, and none keeps one for
  which it has every acknowledgment. No device loses an acknowledgment, even in a crash.
- If every device is running and online, `settle` leaves each with just the picks that nobody has
  removed, and no tombstones. So do single messages along any route that takes in every device, there
  and back twice with nothing else in between, even if some devices never meet (src/recovery.stet).
- `simulate` only finds that a run has converged if it ended with just those picks and no tombstones
  on every device, and otherwise it exits with 1 (src/simulation.stet and src/main.stet).

The proofs cover steps that return. That device numbers are in range, and that counts don't overflow,
is checked at run time. That a save is all or nothing, and that no disk is lost, is assumed.

## What's only tested

- Just when a tombstone goes, if messages travel in some other order or faults keep happening. Tests
  compare one to six devices with a plain model that never forgets a change, and expect exactly its
  picks and tombstones after every step.
- That a made-up run has the delays and the rates of faults that its options ask for, and that its
  last messages arrive after every tombstone is gone. That it converges is checked on every run of
  `simulate`, but only at the end, and that check trusts each device's counts of what it has seen.
- Reading scripts, that each of their other steps calls the right rule, and all that is printed.
