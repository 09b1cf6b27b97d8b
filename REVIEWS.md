# Reviews

## 2027-01-06, at 85d6e73 (after `redirect`)
One minor bug, of speed. No wrong answer, lost pick or panic was found.

### Bug: `simulate` takes minutes over a long blackout
- **Input:** `simulate --loss 100 --ticks 400000`, which has just 4 devices and 12 photos.
- **Right:** the summary within seconds. A long time out of touch is the spec's main case, and the
  run has only 110,000 changes and a dozen arrivals. It takes 0.6 s at the default loss. README.md
  gives a minute for a million ticks, and doesn't name loss among the things that slow a run down.
- **Seen:** it converges, but after 127 s. A quarter as many ticks take 5 s. README.md's own size,
  `--devices 30 --photos 5000 --ticks 1000000`, takes 213 s with `--loss 100`, and 49 s without.

### For the owner to decide
Each of these follows from README.md or NOTES.md, and was tried.

1. **A stolen phone can still remove everyone's favorites after it's retired,** through any device
   that hasn't heard. `devices studio ann phone`, `pick ann veil`, `settle`, `retire phone`,
   `unpick phone veil`, `sync phone ann`, `settle` leaves veil on no device.
2. **What a phone sent just before it was retired may never count.** After `pick phone veil`,
   `send phone studio`, `retire phone`, `enroll tablet`, `redirect 1 tablet`, the tablet refuses the
   message. Redirected to a client that hasn't heard, the same message gives veil to everyone.
3. **A redirected message can bring more than `send` said** (NOTES.md's first question). After
   `pick ann veil`, `sync ann ben`, `send ann ben` prints "0 picks", but redirected to the studio it
   brings veil.
4. **Messages in flight cost far more memory since `redirect`, even in scripts without it.** With ben
   offline, ann makes 3,000 picks. After each, she and the studio send each other a message, which
   arrives by `repeat` and so stays in flight. That takes 950 MB, and took under 20 MB before.
5. **Names that look alike can be different photos, and the reverse.** `é` as one character isn't `e`
   with an accent after it. And `pick ann IMG #12` and `pick ann IMG #13` both pick `IMG`, since `#`
   starts a comment.
6. **The studio can't be retired or replaced.** If the photographer loses her device, nobody can be
   enrolled or retired again, and every later tombstone stays.

### What was tried, and held
- The 16 given cases.
- 4,000 random scripts with up to 9 devices and every kind of step, against a separately written model
  whose messages carry everything. Favorites, tombstones, whom they wait for, and messages in flight
  matched after every step, on retired devices too. The 1,000 made with no `redirect` print just what
  the build before that ticket does.
- 2,000 made-up runs with options at their edges, such as one device, no ticks, rates of 0 and 100, and
  every client retired. All converged. Their favorites and their counts of changes, messages, faults
  and stale picks matched `script | play`.
- Empty input, CR LF, a byte-order mark, bad UTF-8, control characters, a 50 MB line, devices named
  like steps, and bad message numbers. A link, a folder, a named pipe, steps that arrive slowly, and
  `play` piped into itself.
- README.md's times for `simulate` at the default faults, with and without retirements.

### What's called proved
- No claim says which messages stay in flight. In a scratch copy where `deliver` and `lose` dropped
  every message, src/network.stet still proved, though the model tests failed. README.md now lists this
  as only tested.
- "An enrolled device never loses a pick to a removal that doesn't count" read as protection from a
  retired device. But a removal counts as soon as it reaches an enrolled device, as in 1 above.
  README.md now says so.

## 2027-01-06, at d385bb3 (the same code, where the review above didn't look)
One more minor bug, of speed. No wrong answer, lost pick or panic was found.

### Bug: `play` takes minutes if the devices catch up after each change
- **Input:** README.md's size, 30 devices and 5,000 photos. One client is away, another removes the
  photos, and the rest catch up after each removal. The script has 15,003 lines:

      { echo devices studio $(seq -f c%g 29); seq -f 'pick studio IMG_%g' 0 4999
        printf 'settle\noffline c2\n'; seq 0 4999 | sed 's/.*/unpick c1 IMG_&\nsettle/'
      } | tmp/main play

- **Right:** the output within seconds. Each `settle` has just one removal to pass on, and one device
  staying away is the spec's main case. With a single `settle` after all the removals, the same devices
  lose the same photos in 0.3 s.
- **Seen:** it finishes after 279 s. With nobody away and no removals, 5,000 picks with a `settle` after
  each take 90 s.

### For the owner to decide
Each of these was tried. They're in addition to the six above.

7. **Replacing a phone drops its unsent choices, with no warning and no way back.** After
   `devices studio phone`, `pick phone veil`, `settle`, `unpick phone veil`, `pick phone cake`,
   `retire phone`, `enroll tablet`, the tablet has veil and lacks cake, and `sync phone tablet` is a
   mistake. That follows NOTES.md's rule 7, but to the client a removed choice has come back. README.md
   doesn't advise a `sync` before retiring a phone that still works.
8. **`simulate` says "no tombstones are left" while a retired device holds some.** It says so for
   `--retire 1`, but `script --retire 1 | play` ends by showing 24. The summary doesn't say that it means
   only the enrolled devices, and its line above, "at most 49 on one device", takes in the retired ones.
9. **With `--repeats 100 --loss 0`, every message repeats until the run ends.** 100,000 ticks then make
   138 million arrivals and take 338 s, against 0.3 s at the default loss. It converges, and it's what
   the options ask for, but README.md's times don't warn of it.
10. **Hundreds of devices need gigabytes,** as README.md says, though the enrollment ticket says that
    their number has no limit. 800 devices that each pick once and then `settle` take 5 GB.

### What was tried, and held
- 20,000 random scripts against a new model, this time comparing every printed line: the counts of
  `send`, the `ignores`, `hears`, `gains`, `loses`, `stores` and `discards` lines, and `show`. Only the
  order among one device's tombstones or ignored picks wasn't compared. 11,471 of the scripts ended in a
  step that isn't allowed, and each exited with 1 and named the right line.
- A script cut short at each of its 2,386 bytes always exits with 0 or 1. A last line that is cut inside
  a name is played as it stands. A file that is replaced or deleted during `play` is played as it was,
  and one that is emptied exits with 2. A script with a second `devices` line is refused there, and
  `play FILE >> FILE` ends.
- A full disk or a closed standard output gives a message and exit code 101.
- Malformed, negative and 64-bit option values work or exit with 2. An absurd one,
  `script --enroll 5000000000000`, stops at once for lack of memory, with 102.
- 500 made-up scripts had just the enrollments and retirements asked for, all before the `settle`.
- These take under 10 s each: 200,000 picks of one photo, picking and unpicking it 50,000 times, 300,000
  messages delivered in reverse, a phone replaced 300 times, and 100,000 ticks with `--crashes 100`,
  `--offline 100`, `--loss 99`, `--delay 100000` or `--photos 100000`.
