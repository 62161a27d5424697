# Reviews

## 2027-01-09, at 9287e55
No bug was found.

### What was tried
All of it ran against the released C library, with pretend devices. No real device was at hand.

- 5,000 pairs of generated polls, checked against a separate model written from README.md: each request, table and comparison. They had every kind of key, gaps, repeated columns, extreme numbers and times, batches up to 2^31 − 1, cut and "too big" replies, stale and cut packets, and asking for less at random. Some ran under Valgrind, and some with each call on a new thread. Every input buffer was wiped and freed after its call.
- About 24,000 replies, most with bytes changed at random. Odd text for `parse_oid`, odd address families, one column inside another, and a walk compared with itself.
- Time, which stayed about linear up to 100,000 rows with three kinds of key, and up to 1,000 columns read one value at a time. `traffic 1` on 50,000 ports took 6 s.
- rackpoll over UDP, with replies lost above 1,472, 484 and 100 bytes, and with slow, late, repeated and junk replies. Also a device that's silent, dies in mid-walk or restarts, counters that move, and stopping and resuming the process.

### For the owner to decide
Each of these follows a ticket, README.md or NOTES.md, but could hurt a user. The first five give a wrong answer with no warning.

1. **One lost packet can double a rate.** A port carries a steady 1,000,000 bytes a second. If the later poll's first request is lost, `traffic 1` prints about 2,000,000, and exits with 0. Three lost give 4,000,000, and three lost in the earlier poll give 250,000. README.md's example of 40% is the mild end of this.
2. **A 32-bit counter can give a false rate.** At `traffic`'s v1 ceiling, one that's cleared from 3,000,000,000 to 1,000 between polls 10 s apart shows `129496829.600`. A 10-gigabit port that gains 5,000,000,000 in 5 s breaks that ceiling, and shows `141006540.800`, not 1,000,000,000. And a device that writes 4294967295 as `41 01 ff`, and then 1000, is shown to gain 745, not 1001.
3. **A marker that changes in mid-walk is missed.** After stepping down to one column, the later walk reads the name "nas". The port is then reused, and its counter is read. The row shows "nas" with a rate, not `replaced`.
4. **Asking for less can hide a device's disorder.** A device gives 2.1, 3.1, 2.2 for column 2. At a batch of 4 the walk fails to advance. After a step down to 2, the table is complete, without row 2.
5. **Two walks that share an id can lose a whole table.** A reply to column 3's walk was accepted by column 2's, which was then complete with no rows.
6. **A slow device gains nothing from asking for less.** If replies take 1.2 s, `ports` reads all 52 ports. If those over 1,472 bytes are also lost, it reads none, though the device answered every smaller request. Each gets one try of a second, and then its id is spent.
7. **One value that can't arrive ends the whole walk, even if it's outside the table.** With replies over 1,472 bytes lost, a check with 2,000 bytes of full output, in the column after the one that `checks` reads, makes it say "no reply" and exit with 1, though it has every row. A 1,600-byte name on port 3 of 12 costs every later row, in all three columns.
8. **An empty reply to a get-bulk fails the walk for good,** and asking for less is then a no. A device that cuts its batches to whole rows would send one when a row doesn't fit, where fewer columns might do.
9. **Bytes are printed as text or hex by their look.** `neighbors` prints the hardware address 3c:52:28:41:42:43 as `"<R(ABC"`. A name with an accent, or a closing zero byte, is printed in hex.

## 2027-01-09, at 4d01d1a
This one looked where the review above didn't. It found one small bug in rackpoll, and none in the library.

### Bug: with standard output closed, rackpoll sends its table to the device, and can exit with 0
- **Input.** Build rackpoll and start the pretend rack, as README.md's "Try it" does. Then run its `ports` command with `stdbuf -oL` before it and `>&-` after it.
- **Right answer.** "the table couldn't be written", and exit 1. NOTES.md says that rackpoll "exits with 0 only if the table is complete and all of it was written". The device should get nothing but requests.
- **What it did.** It said nothing and exited with 0. Each line of the table went to the device as a datagram, and the first crashed the pretend rack. `traffic 1` does the same.
- **Also.** Without `stdbuf` it rightly exits with 1, but a 500-port table still goes to the device, in three datagrams. With `2>&-`, error messages go there.

It takes an unusual way of starting rackpoll. With standard input closed too, it rightly exits with 1 and sends only requests.

### What was tried
All of it ran against the released C library, with pretend devices. No real device was at hand.

- Eight threads walking and comparing at the same time, on 128 KB stacks, with a short run under Helgrind. A `fork`, and 200,000 pairs of polls in one process, whose memory stayed level.
- Running out of memory inside `racktables_TRY`, at 25,000 limits, some under Valgrind, and a bad `kind`. The header as C99, C11, C2x and C++, and the archive in a shared object.
- Printing and parsing, against Python: 6,561 IPv6 addresses, and 200,000 each of strings, hardware addresses, numbers, rates and texts for `parse_oid`. Also 20,000 requests, byte for byte against another encoder's shortest form.
- Nine shapes of index that might upset hashing or sorting, each arriving in four orders. 320,000 rows took 3.4 s at most.
- rackpoll over IPv6, against an echo of its own requests and with its outputs closed, and the limits in README.md and NOTES.md that are listed below.

### For the owner to decide
These go on from the list above. Each follows a ticket, README.md or NOTES.md, but could hurt a user. The first five give a wrong or misleading answer, and exit with 0.

10. **A device that refreshes its counters only now and then gives false rates.** A port carries a steady 1,000,000 bytes a second, and its counters are refreshed every 5 s. `traffic 1` printed `0.000` in one run, and `4995004.995` in another. README.md doesn't give this limit.
11. **Time that the caller's clock misses makes a spike, and can hide a restart.** The same port's uptime and counters gain an hour during `traffic 1`, and it prints `3597402597.402`, though the two uptimes show the hour. A device that restarts in that hour gets a rate too, if its uptime ends up higher than before. README.md asks for a clock that never stops, but rackpoll's own, `CLOCK_MONOTONIC`, stops while Linux is suspended. The device imitated this, and no machine was suspended.
12. **A restart in the middle of a walk gives a "complete" table that the device never had.** A 40-port switch restarts after the first reply, and numbers its ports the other way round. `ports` lists 20 names twice, and the other 20 not at all.
13. **One wrong identifier can blank the rest of a column.** Over v1, one flipped bit turns port 3's name from 2.3 into 3.3. The table is complete, with the names of ports 3 to 12 missing.
14. **"Can't be read" looks like "isn't there".** Over v1, `ports` shows `-` for every port's bytes, though the device has the 32-bit counters that `traffic` reads. `power` on a device with no such table prints just the heading.
15. **One odd row costs every row after it.** A device writes its first neighbor's address with a length before it, as `1.4.10.0.0.1`. `neighbors` reports that, and prints none of the 49 good rows.
16. **An odd value outside the table fails the walk.** The value just after the names has a tag of several bytes, or a number over 32 bits in its identifier. `ports` reads all 12 rows, but takes 12 s, and then says "no reply" and exits with 1, though every request was answered.
17. **rackpoll has no deadline for a walk,** though README.md tells a caller to have one. Against a device whose rows never end, it had used 230 MB after 10 s and printed nothing, and had to be stopped.
18. **A v1 "no such name" that blames no column fails the walk,** even when only one was asked for. `neighbors` has every row, but exits with 1.
