# racktables

racktables is a library for C programs that poll switches, power supplies and other devices over SNMP v1 or v2c. A device gives a table as a stream of values, each under a long dotted identifier such as 1.3.6.1.2.1.2.2.1.2.10. The start of the identifier names a column, and the rest, its *index*, spells the row's key.

You describe a table's columns and key. The library tells you what to send next, reads each reply, and returns rows with their keys recovered and their gaps marked. That's called a *walk*. It can also compare two walks, to turn counters into rates. Your program keeps the sockets and timers.

## Try it
These commands build the library and `rackpoll`, a small program that calls it. They then start a pretend rack, and read its table of ports. Run them in this folder, with `stet`, a C compiler and Python 3 installed.

```sh
stet release racktables.stet --lib c -o dist/c
cc -O2 -iquote dist/c hosts/c/rackpoll.c dist/c/libracktables.a -pthread -o dist/rackpoll
python3 hosts/fake_rack.py 16100 &    # It stops after a minute without a request.
sleep 1
dist/rackpoll 127.0.0.1 16100 v2c public ports
```
```text
port	name	status	bytes in
1	"uplink"	1	18446744073709551615
2	"nas"	2	-
9	-	2	-
10	"camera"	1	9007199254740993
```
A `-` is a cell that the device doesn't have. For a real device, give its address, port 161 and its community. [rackpoll's own section](#rackpoll) says what else it does.

## Walk a table
dist/c/racktables.h documents every type and call, and [rackpoll.c](hosts/c/rackpoll.c) is a whole program to copy from, starting at its `show_table`. Each name below begins with `racktables_`.

1. `Walk_new(&settings, &layout)` starts a walk. The layout has each column's identifier, and the [key fields](#key-fields). The settings have the version, the community and the size of a *batch*, which is how many values a request asks for from each column. Version 1 always asks for one. A request for one is a *get-next*, in either version.
2. `Walk_next_request(&walk, id)` returns `send` with a datagram for you to send. Once the walk is over, it returns `complete`, or `failed` with an error. Take each [id](#request-ids) from one counter for all of your walks, so that a late reply can't pass for another's.
3. `Walk_receive(&walk, packet)` reads a datagram. If it returns `accepted`, go back to step 2. Otherwise keep waiting. After a timeout, send the same datagram again, or [ask for less](#ask-for-less-after-a-timeout).
4. `Walk_table(&walk)` returns the rows so far, at any time, and whether they're complete. A cell is `present`, or `missing` if the device has no value there, or `unread` if the walk hasn't got that far.

Free each step, table, text and walk with its `drop_` function. Set `capacity` to 0 in lists of your own. A walk is for one thread at a time, and separate walks share nothing. A call aborts the process if memory runs out or a `kind` isn't one of its constants, unless you make it inside `racktables_TRY`.

For single values such as uptime, use `encode_request` and `decode_reply`, and match the reply's id yourself. `parse_oid`, `format_oid`, `format_value`, `format_key_part` and each error's `_message` convert from and to text.

### Key fields
A table's key fields are listed in the INDEX clause of its MIB, the document that defines it.

| Key field | In the identifier | Key |
|-|-|-|
| `number` | `7` | 7 |
| `ipv4` | `10.0.0.1` | 10.0.0.1 |
| `mac` | `0.27.33.171.205.239` | 00:1b:21:ab:cd:ef |
| `inet_address`, for an address type and its address | `1.4.10.0.0.1` | 10.0.0.1, and likewise IPv6 |
| `string` | `2.117.112` | "up" |
| `fixed_string` of 2, `implied_string` | `117.112` | "up" |
| `oid` | `3.1.3.6` | 1.3.6 |
| `implied_oid` | `1.3.6` | 1.3.6 |

### Request ids
Accepting a reply, even one that reports an error, *spends* every id that the walk has sent, including those that got no answer. So does a step down by asking for less. Given a spent id, `Walk_next_request` returns `used_id`, with nothing to send. The walk is unchanged, so an awaited reply is still awaited, and a fresh id goes on. Until an id is spent, you can ask again with the same id or any other unspent one, and only the latest is awaited. Ids may come in any order. A walk that's complete or has failed says so, whatever the id.

### Where a column ends
A column ends when the device gives an identifier beyond it, or an *end of view*, which says that nothing follows. Version 1 says that by answering a get-next with the error "no such name". "Beyond" means after every identifier that the column could hold. Until its column ends, each identifier has to come after the one before it. One that doesn't has failed to advance, and that ends the walk with an error.

A batch often runs on after a column's end. Whatever the reply gives later in that column's place is ignored if it lies beyond the column, in any order. A later identifier that's in the column, or before it, fails to advance, and a later end of view is harmless.

## Ask for less after a timeout
A device that can't fit its reply in a datagram may answer with the error "too big". The walk then takes one step down by itself. It halves the batch, rounding down. Once the batch is 1, as it always is in version 1, it halves the number of columns in the request. If one value of one column is still too big, the walk fails.

But sometimes a large reply just never arrives, as on a network that loses those over 1,472 bytes. So when a request has gone unanswered a few times, call `Walk_ask_for_less(&walk)` before you give up. One lost packet is no reason to, since the smaller size lasts for the rest of that walk.

It takes the same step down as "too big" does. You can call it at any time, even before the first request. It never changes the table or fails the walk.

- If it returns true, it took a step. Call `Walk_next_request` with a fresh id, and the walk goes on from the same place. The ids sent so far are spent, and a late reply to one is `unexpected`, so it can't pass for the smaller request's answer.
- If it returns false, the request is already one value of one column, or the walk is complete or has failed. Nothing has changed, so an awaited reply is still awaited, and you can try again or give up.

## Turn two polls into rates
A poll is a walk, complete or not, and its `Timing`. Note the time, walk the table, read the device's uptime, and then note the time again. Times are in milliseconds, on a clock that never jumps or stops, and the uptime is in hundredths of a second. Give each column a role:

- A `counter` has a ceiling, the most that it can gain in a second.
- A `marker`, such as a port's name, changes when its row comes to mean something else.
- A `plain` column is neither.

```c
// The walks `earlier` and `later` have read a column of names and a column of bytes.
racktables_Timing first = {.began_ms = 0, .ended_ms = 500, .uptime = 100000};
racktables_Timing second = {.began_ms = 10000, .ended_ms = 10500, .uptime = 101000};
racktables_Role roles[] = {{.kind = racktables_Role_marker}, {.kind = racktables_Role_counter, .counter = 1000000}};

racktables_ComparisonOrCompareError result =
  racktables_compare_polls(&earlier, &first, &later, &second, (racktables_RoleSlice){roles, 2});
if (result.kind == racktables_ComparisonOrCompareError_ok) {
  for (size_t r = 0; r < result.ok.rows.size; r++) {
    racktables_Change bytes = result.ok.rows.data[r].cells.data[1].change;
    racktables_Text rate = racktables_format_change(&bytes, result.ok.interval_ms).value;
    printf("%.*s\n", (int)rate.size, rate.data);  // From 100 to 1100, this is 100.000.
    racktables_drop_Text(&rate);
  }
  racktables_drop_Comparison(&result.ok);
}
```

You get the interval, whether both walks were complete, and just the later poll's rows, in order. Neither walk is changed, so the later one can be the next comparison's earlier. Rows pair only when their whole keys match. Where the earlier poll lacks a row, each of its cells counts as missing if that walk had passed it, and otherwise as unread.

The *interval* runs from the earlier poll's beginning to the later's beginning, and the *span* to the later's end. A counter's *allowance* is its ceiling times the span in seconds, unrounded. A marker or plain cell is `later`, with the later poll's cell. A counter's cell is a `change`, the first of these that applies:

1. `restarted`: the later uptime is below the earlier, or is shorter than the span.
2. `unread`: this cell, or a marker in its row, is unread in either poll.
3. `missing`: this cell is missing in either poll.
4. `replaced`: a marker in its row differs between the polls. Missing in both is no difference.
5. `not_a_counter`: the two values aren't both 32-bit counters or both 64-bit counters.
6. `reset`: a 64-bit counter fell, or the increase exceeds the allowance. A 32-bit counter that fell has wrapped, so 2^32 is added.
7. `ambiguous`: it's 32-bit, and the increase plus 2^32 would also fit the allowance.
8. `increase`, with the exact number.

`format_change` writes a reason as its name, and an increase as its rate per second over the interval, rounded down to three decimals, with every digit. It only gives no text for an increase over an interval of 0, which no comparison has.

| `compare_polls` refuses | With |
|-|-|
| Walks whose key fields or columns differ | `different_layouts` |
| More or fewer roles than columns | `wrong_role_count` |
| A ceiling of 0 | `zero_ceiling` |
| Times that break "earlier began ≤ earlier ended < later began ≤ later ended" | `times_out_of_order` |

## The library's limits
These are about walks.

- Only v1 and v2c are spoken, and the library only reads, so it has no set requests or traps.
- Version 1 can't carry 64-bit counters, so devices skip them, and those cells are missing even in a complete table.
- A short counter is unsigned, so `41 01 ff` is 255, even from a device that meant 4294967295.
- A walk has no limit on rows, and remembers every id that it has sent. Your program has to end an endless one, by a deadline or, as rackpoll does, by counting replies.
- A tag of several bytes, or a number over 32 bits in the identifier that names a value, makes the whole packet damaged, even past a column's end. The walk goes on waiting.
- One walk can't know another's ids, which is why they should share a counter. If two walks use the same id, a late or repeated reply to one can pass for the answer to the other. It can end a column early, so that a "complete" table lacks values.
- One value that's too large to arrive ends the walk, even if it lies just past the table. A walk only learns that a column has ended by reading what follows it.
- A restart in the middle of one walk isn't seen in its table. The table can be "complete", with some rows from before the restart and some from after it.

These are about rates.

- Time lost in only one of two polls, such as in timeouts before asking for less, skews their rates. The interval runs between the polls' beginnings, and not between a counter's two readings. So if polls begin 10 seconds apart, and the later one loses 4 before its first reply, its rates are 40% too high. Time lost in the earlier one makes them too low. The increases are still exact. The library doesn't see timeouts, so your program has to count them, as rackpoll does.
- A device that refreshes its counters only every few seconds gives false rates over a short wait. If it does so every 5 seconds, two polls a second apart show either no traffic or five times too much.
- A cleared counter can pass for a gain or a wrap that fits the allowance.
- An uptime's wrap, at 497 days, looks like a restart.
- Only a marker's two readings are compared. If it changes and changes back, that isn't seen. Nor is a change in the middle of a walk, between the readings of a row's marker and its counter. Those are further apart once a walk has halved its columns, since it then reads some columns to their end before it starts others.
- Once the allowance reaches 2^32, a 32-bit counter's small gains are `ambiguous`, and at twice that, all are.

## rackpoll
The rules and limits in this section are rackpoll's own, and your program can choose others.

```text
rackpoll HOST PORT v1|v2c COMMUNITY ports|neighbors|power|checks
rackpoll HOST PORT v1|v2c COMMUNITY traffic SECONDS
```
The first form walks one table, and prints it with tabs between its columns. Messages go to standard error. A `-` is a missing cell, and a `?` is one that a failed walk never reached. In the hardware column of `neighbors`, a string of six bytes is printed as an address, such as `3c:52:28:41:42:43`.

Each walk starts with a batch of 20, and a request gets three tries of a second each. If none is answered, rackpoll asks for less and tries the smaller request once, and so on down. Once one is answered, the next gets three tries again. When there's nothing smaller, or at once on a socket's error, it says "no reply" and gives up.

If a walk isn't over once it has accepted 10,000 replies, counting "too big", rackpoll sends it no further request, and says "the walk is too long". As after any walk that fails, the rows so far are printed and the exit is 1. Each walk has its own count.

### Traffic
`traffic SECONDS` polls twice, waiting 1 to 3600 seconds between, and prints each port's rates. The pretend rack's counters stand still.

```sh
dist/rackpoll 127.0.0.1 16100 v2c public traffic 1
```
```text
port	name	bytes in/s	bytes out/s
1	"uplink"	0.000	0.000
2	"nas"	missing	missing
10	"camera"	0.000	0.000
```
The name is a marker. Version 2c reads the 64-bit byte counters, with a ceiling of 50,000,000,000 a second, and version 1 the 32-bit ones, with 150,000,000. It exits with 0 only if both walks were complete. If it can't read an uptime, it says so, prints no table and exits with 1.

Timeouts skew rates, so `traffic` counts each walk's tries that time out, even if a late reply then comes. Tries for the uptime don't count. If ten times either walk's count exceeds SECONDS, it prints the table, says "timeouts may have skewed the rates: try a longer wait", and exits with 1. So one timeout in each walk passes at a wait of 10, and not at 9.

rackpoll's clock can miss time, as when the computer sleeps. If the uptime gained more than the [span](#turn-two-polls-into-rates), plus a tenth of the span, plus 2 seconds, `traffic` says "the device's clock and mine disagree", prints no table, and exits with 1. There's then no warning about timeouts. An uptime that falls is a restart.

### rackpoll's limits
The library's limits apply to rackpoll, and so do these.

- rackpoll's limit is on replies, and not on time or memory. An endless `ports` takes about 190 MB with full batches of small values, but a device that fills every datagram can make that gigabytes. One that only answers each third try can stretch a walk to 8 hours.
- A smaller request's one try is too short for a device that takes over a second to answer. So asking for less doesn't help with such a device.
- A slow reply that doesn't time out can still skew a rate, and `traffic` gives no warning. Slow replies add up, and a walk that has asked for less needs more of them. The warning counts a timeout as exactly one second, though a real one can run a millisecond or so over.
- A gap in rackpoll's clock that fits the margin isn't seen, so 2 missed seconds can triple the rates of `traffic 1`. Nor is a longer gap, if the device restarted in it and its uptime happens to fit.
- Over v1, `traffic` shows small gains as `ambiguous` once the span reaches about 29 seconds, and all gains at about 57.

## What's proved
The compiler proves these of the library, for every input. Nothing about rackpoll is proved, since it's written in C.

- **Replies.** A packet decodes exactly when it's one whole v1 or v2c reply, with an id that fits in 32 bits and an error status and index that fit in 64. Its id, community, error, identifiers and values are then the ones that its bytes spell, in order, with none left out. A value is `unreadable` only if its type is unknown or it doesn't fit it.
- **Requests.** Every valid request is encoded, and its bytes say exactly what was asked. A walk asks for what follows the last identifier in each of its first unfinished columns, as many as the request may have. Version 1 always asks with get-next. A walk always has a request to send for an unspent id, until it's complete or a reply has ended it with an error.
- **Ids.** Accepting a reply, or taking a step down when asked for less, spends every id that the walk has sent, for good, and nothing else spends one. A walk that isn't over refuses exactly the spent ids, and a refusal changes nothing. A spent id is never awaited, and what a walk asks can't change while an id that it sent is unspent. So a reply to one of its requests can't pass for the answer to a different one.
- **Rows.** A row's key spells its whole index, with nothing dropped. Each cell holds only a value that came under exactly that column and index, and in that column's place in the reply. Rows are in order, no index has two, and each has a value.
- **Gaps.** Unless a reply reports an error or ends the walk with one, every value that it gives in a column's place for that column's cells reaches the table. A cell is only missing once the walk has passed it or its column has ended, and a present or missing cell never changes. A complete table has no unread cells.
- **Ends.** A column only moves to an identifier that the device gave for it. It only ends when the device gives one beyond it or an end of view, or answers a get-next with a "no such name" that blames it. A table is complete exactly when every column has ended with no error.
- **Order.** Identifiers are compared number by number. An accepted reply of values that fails to advance ends the walk with an error, for good. Two things never count as failing to advance, wherever they come: an identifier beyond its column, and an end of view, whatever identifier it carries.
- **Errors.** An error status never fills a cell. "Too big" halves the batch, then the columns, and then fails the walk. Apart from that and the "no such name" above, every error status fails the walk, and is reported. A reply with no error status only fails the walk if it has the wrong number of values, fails to advance or has an index that the key reader refuses. The last two errors name the identifier and its column, and the values before it in the reply are kept.
- **Asking for less.** It never changes the table, moves a column or fails a walk. It takes a step exactly when the walk isn't over and its request is for more than one value, and that step halves the batch, or else the request's columns. Otherwise it changes nothing. Only this and "too big" change the batch, or how many columns a request may have.
- **Counters.** A 32-bit or 64-bit counter is decoded whenever it fits its type, and is exactly the number that its bytes spell.
- **Stray packets.** A packet is accepted exactly when it decodes and has the awaited id, version and community. Any other changes nothing.
- **Comparing.** Two polls are compared unless one of the four refusals applies, and an error is true of them. The interval, whether it's complete, the rows and each cell are as described above. A row is paired with what the earlier walk has under the same whole index.
- **Increases.** An increase is the one amount that takes that row's counter from its earlier reading to its later within the allowance, with any number of wraps at 32 bits and none at 64. So it's exactly what the counter gained, if that kept to its ceiling, wasn't cleared and didn't pass 64 bits.
- **Restarts and markers.** No increase is given if the later uptime could be that of a device that started after the earlier poll began. None is given unless both walks have read each of the row's markers, and found the same.
- **Crashes.** No packet, and no polls, roles or times, make the library panic, unless memory runs out. Reading a packet, asking for less and comparing never loop forever.

The header from `stet release` lists the claims on each call. One from `stet build` calls them all "not proved", only because that command skips the proofs.

## Where the proofs stop
- What bytes spell is defined in [src/wire.stet](src/wire.stet), and by each `is_spelled_by`. That those match the RFCs is only tested, with samples from another encoder.
- Each claim is about one call. That a whole walk finishes is only tested, and so is that asking for less leads to the same finished table.
- "Missing" and "complete" take the device at its word. A value that it skips shows as missing. So does one that it would give out of order after its column's end, unless a batch runs on far enough to see it and fail the walk.
- The claims on increases and restarts take your times and uptimes as true, and the device's clock as running at the rate of yours.
- Damage that leaves a packet well formed can't be seen. Nor can who sent a packet, so your program has to check that.
- They're about the Stet source, and not the C that's generated around it. A `kind` from C is checked at run time.

## What's only tested
These are tested of the library.

- That a sound device's walk finishes with the right table. Generated devices are compared with a direct lookup, whatever they give beyond a column, whatever ids they're asked with, and whenever and however often the walk asks for less.
- That a long walk's time is about linear in its requests, with a million ids in each of four orders.
- That comparing takes time about linear in the rows, with half a million of them.
- Which error `compare_polls` gives when several apply.
- That the key reader accepts every well-formed index, and splits it into parts of the right types and lengths.
- Which settings and layouts `Walk_new` accepts, and which error it, `encode_request` or `decode_reply` gives for what it refuses.
- That a request's lengths and numbers are in their shortest form.
- That `parse_oid` and printing are right, which includes working out a rate from an increase.
- That the C interface works, with Valgrind where it's installed.

These are tested of rackpoll. Neither it nor the library has met a real device yet.

- That it reads and prints each table, over UDP with lost, repeated and damaged packets.
- That when `traffic` exits with 0, timeouts haven't skewed a steady rate by more than a tenth. Generated losses are tried on a pretend clock, where a timeout is exactly a second.
- That `traffic` refuses just the uptimes that gain more than the margin, with generated uptimes and gaps.
- That rackpoll sends a device only requests, and reports a table that it couldn't write, whichever standard streams are closed.
- That no device keeps rackpoll running forever, with endless rows, gaps and stray packets.

## Working on it
Run `stet prove --thorough` to prove the claims, and `stet test --thorough --scripts` to run every test. [NOTES.md](NOTES.md) has the rules that must always hold.

| Where | What's there |
|-|-|
| racktables.stet | The walk and its claims |
| src/walk_rules.stet, src/delivery.stet, src/wire.stet | The terms that claims are written in, which never run |
| The rest of src/ | Packets, keys, rows and comparing |
| racktables.tests, src/*.tests, tests/ | The Stet tests. src/helpers.tests builds packets, and tests/walks.tests drives a walk. |
| hosts/c/ | rackpoll, two builds of it for tests, and the tests of the C interface |
| hosts/test_*.py | rackpoll's tests, which test/hosts.sh runs |
| The rest of hosts/ | Their helpers. packets.py reads requests and writes replies, switches.py holds values, and fake_rack.py, devices.py and fake_time.py serve them. running.py runs rackpoll, and output.py has what it prints. |
