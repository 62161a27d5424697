# Notes

## Rules that must always hold
1. Values share a row only when their complete keys match, even if columns have gaps.
2. No value that a walk accepted is lost, and a cell is only called missing once the device has passed over it.
3. Identifiers are compared number by number, and one that fails to advance ends the walk with an error. The only exception, which is the owner's reading of SPEC.md, is that the order of identifiers beyond a column's end never changes the table or how the walk ends.
4. Large counters keep every digit.
5. A row's key is exactly what its identifier spells, with nothing dropped or guessed.
6. A late, repeated, foreign or malformed packet never changes a table, as long as no other walk uses this walk's ids. Whatever ids the daemon gives, a reply to one of a walk's requests is never taken for the answer to a different one.
7. No packet can crash the daemon, and nor can any polls, roles or times.
8. An increase is exactly what that row's counter gained between its two readings, provided it kept to its ceiling, wasn't cleared and didn't pass 64 bits.
9. No increase is given across a restart, or a change of marker.
10. Two polls' rows pair only when their whole keys match, and comparing changes neither poll.
11. Asking for less never changes what the table has, and never fails a walk. A sound device's finished table is the same, whenever and however often the daemon asks.
12. When `traffic` exits with 0, timeouts haven't skewed a steady rate by more than a tenth, counting each timeout as exactly one second. Any overrun, and the extra replies after asking for less, fall under README.md's limit on slow replies.
13. rackpoll sends a device nothing but requests.
14. rackpoll exits with 0 only if its table is complete and all of it was written, and for `traffic` that takes both walks. A table with nowhere to go gives "the table couldn't be written" and exit 1, whether standard output is closed or is a pipe whose reader has gone, as `head` may. With only standard error or input closed, the table and the exit are as usual.
15. No device can keep rackpoll running forever.

## Other rules of the library
- A value of an unknown type, or one that doesn't fit its type, is returned as `unreadable` with its raw bytes, and the walk goes on. So is a no-such-object, no-such-instance or end of view that has content.
- An index that doesn't fit the key fields ends the walk with `bad_key`.
- After an error, the table has all that came before the offending identifier, even in the same reply.
- A NULL is a value, while no-such-object and no-such-instance leave a gap.
- An end of view ends its column whatever identifier it carries.
- Rows are in the order of their indexes, so a shorter `string` key comes before a longer one.
- A reply with no values ends the walk with an error. So does a reply to a get-next that hasn't exactly one for each column asked. A batch may be cut short anywhere after its first value.
- "Too big" and asking for less each go on from the size that the other left. The columns that are halved are those in the request, so ones that have ended don't count.
- Padded lengths and numbers are accepted, as is any unsigned number without its leading zero. Bytes left over in a packet make it damaged.
- A comparison that's wrong in several ways is refused for the first of these: layouts, the number of roles, a ceiling, times. The two walks' versions and communities may differ.
- Markers are compared by type and value, so the integer 1 differs from the gauge 1.

## Other rules of rackpoll
- It refuses a port number outside 1 to 65535.
- It counts "too big" as an answer, so the request after it gets three tries. A stray or damaged packet isn't one, and a try that gets only those has timed out.
- `traffic` takes its seconds as plain digits, and a port's name from ifDescr, as `ports` does. It goes on after a walk that fails, but stops at once if it can't read an uptime. An uptime has to be the time ticks of sysUpTime.0.
- The warning about timeouts comes with any table of rates that earns it, even after a walk that failed, and never without a table.
