# Notes

## Open questions
- Should the warning about timeouts be stricter, so that rule 15 holds with room to spare? It follows the owner's count, which has none at its edge. A real timeout runs about a millisecond over its second, so three in the later walk of `traffic 30` make a rate 10.01% too high, with exit 0. And three in a row make a walk ask for less, which on a slow device adds time that isn't counted. Both are taken to be within README.md's limit on slow replies.

## Rules that must always hold
1. Values share a row only when their complete keys match, even if columns have gaps.
2. No value that a walk accepted is lost, and a cell is only called missing once the device has passed over it.
3. Identifiers are compared number by number, and one that fails to advance ends the walk with an error, except as rule 9 says.
4. Large counters keep every digit.
5. A row's key is exactly what its identifier spells, with nothing dropped or guessed.
6. A late, repeated, foreign or malformed packet never changes a table, as long as no other walk uses this walk's ids.
7. No packet can crash the daemon, and nor can any polls, roles or times.
8. Whatever ids the daemon gives, a reply to one of a walk's requests is never taken for the answer to a different one.
9. The order of identifiers beyond a column's end never changes the table or how the walk ends. This is the owner's reading of SPEC.md's rule on advancing, and the only exception to it.
10. An increase is exactly what that row's counter gained between its two readings, provided it kept to its ceiling, wasn't cleared and didn't pass 64 bits.
11. No increase is given across a restart, or a change of marker.
12. Two polls' rows pair only when their whole keys match, and comparing changes neither poll.
13. Asking for less never changes what the table has, and never fails a walk.
14. A sound device's finished table is the same, whenever and however often the daemon asks for less.
15. When `traffic` exits with 0, timeouts haven't skewed a steady rate by more than a tenth.
16. rackpoll sends a device nothing but requests, and exits with 0 only if its whole table was written.
17. No device can keep rackpoll running forever.

## Other rules
- A value of an unknown type, or one that doesn't fit its type, is returned as `unreadable` with its raw bytes, and the walk goes on. So is a no-such-object, no-such-instance or end of view that has content.
- An index that doesn't fit the key fields ends the walk with `bad_key`.
- After an error, the table has all that came before the offending identifier, even in the same reply. If the device was out of order, a cell that it skipped shows as missing.
- A row exists only if some column has a value for it. A NULL is a value, while no-such-object and no-such-instance leave a gap.
- An end of view ends its column whatever identifier it carries.
- Rows are in the order of their indexes, so a shorter `string` key comes before a longer one.
- A reply with no values ends the walk with an error. So does a reply to a get-next that hasn't exactly one for each column asked. A batch may be cut short anywhere after its first value.
- On "too big", a walk halves its batch down to 1, then halves the columns in a request down to 1, and then fails. Asking for less takes the same steps, and each goes on from the size that the other left. The columns that are halved are those in the request, so ones that have ended don't count.
- Version 1, and a batch size of 1, ask with get-next, where "no such name" ends the column that it blames. Any other error status ends the walk.
- Padded lengths and numbers are accepted, as is any unsigned number without its leading zero. Bytes left over in a packet make it damaged.
- The library only reads: it has no set requests or traps.
- A comparison that's wrong in several ways is refused for the first of these: layouts, the number of roles, a ceiling, times. The two walks' versions and communities may differ.
- Markers are compared by type and value, so the integer 1 differs from the gauge 1.
- rackpoll exits with 0 only if the table is complete and all of it was written, and for `traffic` that takes both walks. It refuses a port number outside 1 to 65535.
- A table with nowhere to go gives "the table couldn't be written" and exit 1, whether standard output is closed or is a pipe whose reader has gone, as `head` may. With only standard error or input closed, the table and the exit are as usual.
- rackpoll counts "too big" as an answer, so the request after it gets three tries. A stray or damaged packet isn't one.
- `traffic` takes its seconds as plain digits, and a port's name from ifDescr, as `ports` does. It goes on after a walk that fails, but stops at once if it can't read an uptime. An uptime has to be the time ticks of sysUpTime.0.
- The warning about timeouts comes with any table of rates that earns it, even after a walk that failed, and never without a table. A try that gets only stray or damaged packets has timed out.
