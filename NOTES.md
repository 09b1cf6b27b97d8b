# Notes

## Rules that must always hold
A device is *enrolled* from the `devices` line or its `enroll` step, until its `retire` step.

1. **No two picks share a tag,** whichever devices made them, and however often those crashed.
2. **Unpicking removes only what I had seen.** If someone picks a photo while I remove it, their
   pick wins, even if the photo was their favorite already. A pick that counts is never lost in any
   other way.
3. **What was removed stays removed,** unless someone picks it again, even if an old message turns
   up after its tombstone is gone. Neither a newcomer nor a retired device brings it back.
4. **Enrolled devices that have caught up show the same favorites.**
5. **A tombstone is kept until every enrolled device has seen its removal,** however long one stays
   away, and even if it's a newcomer that others haven't heard of. A device throws it away once it
   has the acknowledgments of all that it has heard are enrolled and hasn't heard are retired,
   however often the devices have crashed meanwhile.
6. **Once a device has heard of a retirement, no message that the retired device sent can change
   it,** even one that was sent before the retirement.
7. **A retired device's pick or removal counts, everywhere, just if it has reached a device that is
   still enrolled.** An enrolled device's always counts.
8. **A `redirect` changes only where one message goes.** It changes no device and no other message.
   The message can then arrive only at its new recipient, and brings nothing that its sender did or
   heard after sending it.
9. **A pick or a removal is never applied to a name that was cut short before a `#` and a digit.**
   That mistake is the one that's told, even if the line's device is wrong too. With no name to cut
   short, as in `pick ann #12`, the `#` starts a comment, and the mistake is that the photo is missing.

## Other rules
- Being offline and being crashed are independent, so a device that crashes while it's offline is
  still offline when it restarts. A step that puts a device in the state that it's in already is
  allowed, and changes nothing. That goes for `offline`, `online`, `crash` and `restart`.
- A device is only said to ignore a removed pick if the sender lacked its acknowledgment of that pick.
  A newcomer that the sender hadn't heard of, and that gets the message by a `redirect`, isn't said to
  ignore those that every other device had acknowledged.
- `simulate`'s counts of changes, messages, faults and tombstones take in the retired devices too. A
  message is counted as lost if it never arrived, even because its recipient was away or refused it,
  and each arrival after a message's first is counted as a repeat.
- If `simulate` has retired any device, its verdict says that it's about the enrolled ones.
- A made-up run spaces its enrollments evenly, and its retirements too. If the studio is away when
  one is due, it comes back for it. A retirement waits while there is no client to retire. Newcomers
  carry on the numbering: `client4`, `client5` and so on.
