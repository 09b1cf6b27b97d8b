# proofsync

A photographer and her clients choose their favorites from a session's proofs, the preview shots. They
do it on several devices, which are often offline. This program has the rules by which those devices
come to agree. If one person picks a photo while another removes it, the pick wins, and a removed
choice never comes back unless someone picks it again.

The program doesn't connect real devices. It runs their rules on a simulated network, which loses,
delays and repeats messages while devices crash and restart. It's for whoever builds such an app for
the photographer, or wants to see what would become of her clients' choices.

Every pick and removal gets a unique *tag*, such as `ann:1`. Unpicking a photo leaves a *tombstone*,
which is a record of the removal that names just the picks of that photo that the device held. A device
keeps a tombstone until every other device has *acknowledged* it, by letting it be known that it has
seen the removal.

## Playing a script

The main job is `play`, which runs a script and tells what each step did. In examples/train.txt, Ann
picks the veil while she is offline, and meanwhile the photographer removes it at the studio:

    devices studio ann
    pick studio veil
    sync studio ann
    offline ann
    pick ann veil
    unpick studio veil
    show
    online ann
    sync ann studio
    show

Build the program, and play that script:

    stet build
    tmp/main play examples/train.txt

Ann's pick wins, and the tombstone goes once she has acknowledged it:

    studio picks veil (studio:1)
    studio and ann sync
      ann gains veil
    ann goes offline
    ann picks veil (ann:1)
    studio unpicks veil (studio:2)
    the state is now:
      studio: no favorites
        tombstone studio:2 for veil waits for ann
      ann (offline): veil
    ann comes online
    ann and studio sync
      studio gains veil
      studio discards tombstone studio:2
    the state is now:
      studio: veil
      ann: veil

A longer story is in examples/wedding.txt.

## Writing a script

A script has one step on each line. Names are single words, and a word that begins with `#` starts a
comment. But on a `pick` or `unpick` line, it's a mistake if the word right after the photo begins with
`#` and a digit from 0 to 9, as in `pick ann IMG #12`. Write `IMG#12` for a name, or `IMG # 12` for a
comment. With no file, `play` reads standard input, so you can type the steps. It stops at a script's
first mistake, after it has told the steps before it.

| Step | What happens |
|-|-|
| `devices NAME...` | Enrolls the first devices. It comes first, and its first name is the photographer's device, the *studio*. |
| `enroll NAME` | The studio, running and online, enrolls a newcomer, which starts with all that the studio holds and has heard. A name can never be used again. |
| `retire DEVICE` | The studio, running but online or not, retires another device. |
| `pick DEVICE PHOTO`, `unpick DEVICE PHOTO` | Someone changes their favorites, online or not. Unpicking a photo that isn't a favorite on that device does nothing, and leaves no tombstone. |
| `send FROM TO` | Puts a message in flight, where it stays until a step names it. The first is number 1. |
| `deliver N`, `lose N` | The message arrives, or never does. It's also lost if it finds its recipient offline or crashed, and refused if the recipient has heard that its sender is retired. |
| `repeat N` | A copy arrives, and the message stays in flight. |
| `redirect N DEVICE` | The message now goes to DEVICE, and keeps its number and its sender. No device needs to be running or online. DEVICE can't be the sender. Nor can it be retired, even if the sender hasn't heard so, or it's the present recipient. |
| `offline DEVICE`, `online DEVICE` | The device leaves the network, or comes back. |
| `crash DEVICE`, `restart DEVICE` | The device stops, so nobody can pick on it, or starts again from its disk. |
| `sync A B` | Two devices catch up with each other, with no faults. |
| `settle` | So do all the enrolled devices that are running and online. |
| `show` | Prints the favorites, the tombstones and the messages in flight. |

## Making up a run

    tmp/main simulate --seed 7 --loss 40                  # make up a run full of faults, and sum it up
    tmp/main script --seed 7 --loss 40 | tmp/main play    # tell the same run step by step

`tmp/main simulate --help` lists the options. `--enroll N` and `--retire N` spread that many of each
step over the run. A made-up run ends with every device coming back and the enrolled ones catching
up, and only then do the last delayed messages arrive. `simulate` then checks that every enrolled
device holds just the picks that it should, and no tombstones. If not, the run hasn't *converged*, and
it names each pick that a device lacks or shouldn't have. A retired device may end with other
favorites, and with tombstones.

**Warning:** `--repeats 100 --loss 0` repeats every message until the run ends, so even 20,000 ticks
take about ten seconds.

## Exit codes

The exit code is 1 for a mistake in a script, such as a pick on a crashed device, or for a simulation
that doesn't converge. It's 2 for a wrong option or a file that can't be read. Retiring more clients
than a run ever has is a wrong option.

## Joining, and losing a device

The studio can enroll a newcomer partway through, and can retire a device that is lost or replaced.
Word of either is called *news*. Others hear it from any message whose sender had heard it. They can
send to a newcomer before that. A retired device doesn't know, and carries on. A device that hasn't
heard treats it as usual. One that has heard refuses its messages, and it's a mistake for it to `send`
to that device or `sync` with it. So a retired device's pick or removal *counts* just if it has reached
a device that is still enrolled. An enrolled device's always counts.

**Warning:** retiring a phone drops the choices that it hasn't passed on. So a phone that still works
should `sync` before it's retired.

- A device that is wiped, or restored from a backup, must be retired, and enrolled under a new name.
- The studio can't be retired or replaced.
- Names are compared and printed byte for byte, so `Veil` isn't `veil`.
- The number of devices has no limit but memory.

## How it works

The rules are in src/device.stet, which knows nothing of the simulation. AGENTS.md says where the rest
of the code and the tests are.

- Each device numbers its own picks and removals, which gives tags such as `ann:3`. A photo is a
  favorite while it has a pick that hasn't been removed. A tombstone names the picks of that photo
  that its device held.
- A device keeps one count for each device, which says how many of that one's changes it has seen.
  It ignores any pick that it has seen before. That is what stops an old message once the tombstone
  is gone.
- Those counts are also the acknowledgments. Every message has its sender's, and passes on all that
  the sender has heard from others, so clients who only ever meet the studio still lose their
  tombstones.
- A message offers all that its sender holds, but for the picks that every device has acknowledged, so
  it can be redirected to any enrolled device. `send` only counts the picks and tombstones that the
  recipient hasn't acknowledged, so a redirected message may bring more than `send` said.
- Picks and tombstones are kept in pages, each for 32 of one device's tags (src/tag_map.stet). A message
  shares its sender's pages until they change, and its recipient passes over those that it has seen.
- A tombstone waits for the devices that its holder has heard are enrolled, and hasn't heard are
  retired. That's safe for a newcomer, which starts as a copy of the studio: the studio either
  acknowledged the removal before it made the copy, or its acknowledgment comes with the news.
- Picks, tombstones, acknowledgments and news are all on a device's disk, so a crash loses none of them.
  The simulation assumes that a save is all or nothing, and that a disk is never lost or rolled back.

## Time and memory

The program is made for tens of devices. These are rough times and sizes:

| Job | Time | Memory |
|-|-|-|
| `simulate --devices 30 --photos 5000 --ticks 1000000` | 20 s | 60 MB |
| `play` of that run's script | 45 s | 60 MB |
| The same `simulate` with `--loss 100` | 10 s | 760 MB |
| `simulate --loss 100 --ticks 400000` | 2 s | 30 MB |
| `simulate --enroll 3 --retire 3 --ticks 400000` | 1 s | 5 MB |
| 30 devices `settle` after each of 5,000 picks | 1 s | 40 MB |
| The same for 5,000 removals, with one device away | 2 s | 50 MB |
| 6,000 messages stay in flight, sent during 3,000 picks that one device lacks | 0.1 s | 30 MB |
| 2,000 do, sent after those picks | 0.1 s | 16 MB |

Some costs grow faster than the job:
- Twice as long a blackout takes about four times as long, and longer if it's over very few photos: with
  `--photos 1`, those 400,000 ticks take 12 seconds.
- A message in flight takes 2 or 3 bytes for each change that some device lacks. So twice as many
  messages, during twice as many such picks, take up to four times the memory.
- Memory grows with the cube of the number of devices: 500 take over 1 GB, and 800 over 5 GB.

## What's proved

`stet prove` checks the statements below for every possible run, and not just for some examples.

They hold for any number of devices, after any run of picks, removals, enrollments, retirements,
outages, crashes, and lost, late, repeated or redirected messages. They're in src/network.stet and
src/guarantees.stet, unless another file is named. A *change* is a pick or a removal.

- No tag is used twice.
- Only a `pick` step makes a pick, and only an `unpick` step makes a removal. No crash, outage or
  message does. On a running device both always take effect, and an `unpick` makes a removal just when
  the photo is a favorite there. For a script's steps, see `Step.run` in src/script.stet.
- A device holds exactly the picks that it has heard of, less those that it has heard were removed.
  A removal applies only to the picks of that photo that its device held, so a simultaneous pick wins.
  A pick that nobody has removed is always on the device that made it.
- A device hears of no change while it's offline or crashed, and a crash leaves its disk as it was.
- Once a device has heard that a pick was removed, no step brings that pick back on that device.
  Nor does a tombstone come back once it has been thrown away.
- Devices that have seen the same changes hold the same picks. After `sync` or `settle`, the devices
  that took part have seen the same changes. A `sync` passes on only what its two devices had seen,
  and to no other device.
- No device throws a tombstone away until every enrolled device has seen that removal, even a newcomer
  that it hasn't heard of. It only keeps one while it lacks the acknowledgment of a device that it has
  heard is enrolled and hasn't heard is retired.
- A newcomer starts with the studio's picks, tombstones, acknowledgments and news, and each of the two
  has the other's acknowledgment of all that. So it brings back no pick that the studio saw removed.
- A message that arrives passes on just the enrollments and retirements that its sender had heard of.
  No device loses that news or an acknowledgment, even in a crash.
- A `redirect` succeeds just if the message is in flight, and the device is enrolled and isn't its
  sender. It changes that message's recipient, and nothing else.
- While a message is in flight, only `redirect` alters it.
- A message that arrives affects only its present recipient, which hears of just the changes that the
  sender had seen when it sent the message.
- Once a device has heard of a retirement, a message from the retired device changes nothing on it, and
  the two can't `sync`. `settle` neither changes a retired device nor takes a change from one. But a
  retired device can still pass changes, even new removals, to a device that hasn't heard. Any that
  reach an enrolled device count.
- If every enrolled device is running and online, `settle` leaves each with no tombstones, and just the
  *right picks*: those that count, less those that a removal that counts applies to.
- Single messages do the same, even if some devices never meet. They have to pass along a route through
  all the enrolled devices and no others, there and back twice, with no other step in between
  (src/recovery.stet).
- `simulate` only finds that a run has converged if it ended with the right picks and no tombstones
  on every enrolled device, and otherwise it exits with 1 (src/pick_log.stet, src/simulation.stet and
  src/main.stet).

The proofs cover steps that return. That device numbers are in range, and that counts don't overflow,
is checked at run time. That a save is all or nothing, and that no disk is lost, is assumed.

## What's only tested

`stet test --scripts` checks these on examples and on generated runs. No proof covers them.

- A tombstone goes at just the right step, even if messages travel in some other order or faults keep
  happening. Tests compare one to eight devices with a plain model that never forgets a change, and
  expect exactly its picks, tombstones and news after every step.
- A made-up run has the delays, rates of faults, enrollments and retirements that its options ask for,
  and its last messages arrive after the enrolled devices' tombstones are gone. Every run of `simulate`
  checks that it converged, but only at the end, and that check trusts each device's counts of what it
  has seen.
- A message stays in flight until `deliver` or `lose` names it, and is gone after that.
- Each step of a script, other than `pick` and `unpick`, calls the right one of the proved rules.
- Scripts are read as described above. In particular, a photo's name is never cut short before a `#`
  and a digit, and no device's name is used twice.
- What is printed is right, including the order of the news, of tombstones and of ignored picks.
- Large jobs stay within limits on time and memory, which are looser than the figures above.
