# Notes

## Open questions
None.

## Rules that must always hold
A device is *enrolled* from the `devices` line or its `enroll` step, until its `retire` step.

1. **No two picks share a tag,** whichever devices made them, and however often those crashed.
2. **Unpicking removes only what I had seen.** If someone picks a photo while I remove it, their
   pick wins. A pick that counts is never lost in any other way.
3. **What was removed stays removed,** unless someone picks it again, even if an old message turns
   up after its tombstone is gone. Neither a newcomer nor a retired device brings it back.
4. **Enrolled devices that have caught up show the same favorites.**
5. **A tombstone is kept until every enrolled device has seen its removal,** however long one stays
   away, and even if it's a newcomer that others haven't heard of. A device throws it away once it
   has the acknowledgments of all that it has heard are enrolled and hasn't heard are retired,
   however often the devices have crashed meanwhile.
6. **Once a device has heard of a retirement, no message that the retired device sent can change
   it,** even one that was sent before the retirement.
7. **A retired device's pick or removal counts, everywhere, just if it has reached a device that is
   still enrolled.** An enrolled device's always counts.
8. **A `redirect` changes no device, and no other message.**
9. **After a `redirect`, the message can arrive only at its new recipient.**
10. **A redirected message brings nothing that its sender did or heard after sending it.**
11. **A pick or a removal is never applied to a name that was cut short before a `#` and a digit.**

## Other rules
- Picking a photo that is already a favorite is a new pick, and beats a simultaneous removal.
- Unpicking a photo that isn't a favorite on that device does nothing, and leaves no tombstone.
- A device that crashes while it's offline is still offline when it restarts.
- Taking a device offline or online, or crashing or restarting it, is allowed when it's in that
  state already, and changes nothing.
- A message can't be redirected to a retired device, even if its sender hasn't heard of the retirement,
  or it's the present recipient.
- A device is only said to ignore a removed pick if the sender lacked its acknowledgment of that pick.
  A newcomer that the sender hadn't heard of, and that gets the message by a `redirect`, isn't said to
  ignore those that every other device had acknowledged.
- `simulate` counts a message as lost if it never arrived, even because its recipient was away or
  refused it, and counts each arrival after a message's first as a repeat.
- `simulate`'s counts of changes, messages, faults and tombstones take in the retired devices too.
  If it has retired any, its verdict says that it's about the enrolled ones.
- A made-up run spaces its enrollments evenly, and its retirements too. If the studio is away when
  one is due, it comes back for it. A retirement waits while there is no client to retire.
- Newcomers in a made-up run carry on the numbering: `client4`, `client5` and so on.
- A `#` and a digit after the photo is the mistake that's told, even if the line's device is wrong too.
  With no photo, as in `pick ann #12`, it's a comment, and the mistake is that the photo is missing.
- `play` stops at a script's first mistake, after it has told the steps before it.
