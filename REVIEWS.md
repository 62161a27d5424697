# Reviews

## 2027-01-09, at 9287e55
No bug was found.

### What was tried
All of it ran against the released C library, with pretend devices. No real device was at hand.

- 5,000 pairs of generated polls, checked against a separate model written from README.md: each request, table and comparison. They had every kind of key, gaps, repeated columns, extreme numbers and times, batches up to 2^31 − 1, cut and "too big" replies, stale and cut packets, and asking for less at random. Some ran under Valgrind, and some with each call on a new thread. Every input buffer was wiped and freed after its call.
- About 24,000 replies, most with bytes changed at random. Odd text for `parse_oid`, odd address families, one column inside another, and a walk compared with itself.
- Time, which stayed about linear up to 100,000 rows with three kinds of key, and up to 1,000 columns read one value at a time. `traffic 1` on 50,000 ports took 6 s.
- rackpoll over UDP, with replies lost above 1,472, 484 and 100 bytes, and with slow, late, repeated and junk replies. Also a device that's silent, dies in mid-walk or restarts, counters that move, and stopping and resuming the process.

### For the owner to decide
Each of these follows a ticket, README.md or NOTES.md, but could hurt a user. The first five give a wrong answer with no warning.

1. **One lost packet can double a rate.** A port carries a steady 1,000,000 bytes a second. If the later poll's first request is lost, `traffic 1` prints about 2,000,000, and exits with 0. Three lost give 4,000,000, and three lost in the earlier poll give 250,000. README.md's example of 40% is the mild end of this.
2. **A 32-bit counter can give a false rate.** At `traffic`'s v1 ceiling, one that's cleared from 3,000,000,000 to 1,000 between polls 10 s apart shows `129496829.600`. A 10-gigabit port that gains 5,000,000,000 in 5 s breaks that ceiling, and shows `141006540.800`, not 1,000,000,000. And a device that writes 4294967295 as `41 01 ff`, and then 1000, is shown to gain 745, not 1001.
3. **A marker that changes in mid-walk is missed.** After stepping down to one column, the later walk reads the name "nas". The port is then reused, and its counter is read. The row shows "nas" with a rate, not `replaced`.
4. **Asking for less can hide a device's disorder.** A device gives 2.1, 3.1, 2.2 for column 2. At a batch of 4 the walk fails to advance. After a step down to 2, the table is complete, without row 2.
5. **Two walks that share an id can lose a whole table.** A reply to column 3's walk was accepted by column 2's, which was then complete with no rows.
6. **A slow device gains nothing from asking for less.** If replies take 1.2 s, `ports` reads all 52 ports. If those over 1,472 bytes are also lost, it reads none, though the device answered every smaller request. Each gets one try of a second, and then its id is spent.
7. **One value that can't arrive ends the whole walk, even if it's outside the table.** With replies over 1,472 bytes lost, a check with 2,000 bytes of full output, in the column after the one that `checks` reads, makes it say "no reply" and exit with 1, though it has every row. A 1,600-byte name on port 3 of 12 costs every later row, in all three columns.
8. **An empty reply to a get-bulk fails the walk for good,** and asking for less is then a no. A device that cuts its batches to whole rows would send one when a row doesn't fit, where fewer columns might do.
9. **Bytes are printed as text or hex by their look.** `neighbors` prints the hardware address 3c:52:28:41:42:43 as `"<R(ABC"`. A name with an accent, or a closing zero byte, is printed in hex.
