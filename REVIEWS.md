# Reviews

## 2027-01-06, at 85d6e73 (after `redirect`)
One minor bug, of speed. No wrong answer, lost pick or panic was found.

### Bug: `simulate` takes minutes over a long blackout
- **Input:** `simulate --loss 100 --ticks 400000`, which has just 4 devices and 12 photos.
- **Right:** the summary within seconds. A long time out of touch is the spec's main case, and the
  run has only 110,000 changes and a dozen arrivals. It takes 0.6 s at the default loss. README.md
  gives a minute for a million ticks, and doesn't name loss among the things that slow a run down.
- **Seen:** it converges, but after 127 s. A quarter as many ticks take 5 s. README.md's own size,
  `--devices 30 --photos 5000 --ticks 1000000`, takes 213 s with `--loss 100`, and 49 s without.

### For the owner to decide
Each of these follows from README.md or NOTES.md, and was tried.

1. **A stolen phone can still remove everyone's favorites after it's retired,** through any device
   that hasn't heard. `devices studio ann phone`, `pick ann veil`, `settle`, `retire phone`,
   `unpick phone veil`, `sync phone ann`, `settle` leaves veil on no device.
2. **What a phone sent just before it was retired may never count.** After `pick phone veil`,
   `send phone studio`, `retire phone`, `enroll tablet`, `redirect 1 tablet`, the tablet refuses the
   message. Redirected to a client that hasn't heard, the same message gives veil to everyone.
3. **A redirected message can bring more than `send` said** (NOTES.md's first question). After
   `pick ann veil`, `sync ann ben`, `send ann ben` prints "0 picks", but redirected to the studio it
   brings veil.
4. **Messages in flight cost far more memory since `redirect`, even in scripts without it.** With ben
   offline, ann makes 3,000 picks. After each, she and the studio send each other a message, which
   arrives by `repeat` and so stays in flight. That takes 950 MB, and took under 20 MB before.
5. **Names that look alike can be different photos, and the reverse.** `é` as one character isn't `e`
   with an accent after it. And `pick ann IMG #12` and `pick ann IMG #13` both pick `IMG`, since `#`
   starts a comment.
6. **The studio can't be retired or replaced.** If the photographer loses her device, nobody can be
   enrolled or retired again, and every later tombstone stays.

### What was tried, and held
- The 16 given cases.
- 4,000 random scripts with up to 9 devices and every kind of step, against a separately written model
  whose messages carry everything. Favorites, tombstones, whom they wait for, and messages in flight
  matched after every step, on retired devices too. The 1,000 made with no `redirect` print just what
  the build before that ticket does.
- 2,000 made-up runs with options at their edges, such as one device, no ticks, rates of 0 and 100, and
  every client retired. All converged. Their favorites and their counts of changes, messages, faults
  and stale picks matched `script | play`.
- Empty input, CR LF, a byte-order mark, bad UTF-8, control characters, a 50 MB line, devices named
  like steps, and bad message numbers. A link, a folder, a named pipe, steps that arrive slowly, and
  `play` piped into itself.
- README.md's times for `simulate` at the default faults, with and without retirements.

### What's called proved
- No claim says which messages stay in flight. In a scratch copy where `deliver` and `lose` dropped
  every message, src/network.stet still proved, though the model tests failed. README.md now lists this
  as only tested.
- "An enrolled device never loses a pick to a removal that doesn't count" read as protection from a
  retired device. But a removal counts as soon as it reaches an enrolled device, as in 1 above.
  README.md now says so.
