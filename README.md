# racktables

A library for C that writes SNMP v1 and v2c polling requests, and reads batches of replies into tables. You describe a table's columns and key. It tells you what to send next, and returns rows with their keys recovered and their gaps marked. Your program keeps the sockets and timers.

## Try it
This builds the library and `rackpoll`, a small caller, and polls a pretend rack. For a real device, give its address, port 161 and its community.

```sh
stet release racktables.stet --lib c -o dist/c
cc -O2 -iquote dist/c hosts/c/rackpoll.c dist/c/libracktables.a -pthread -o dist/rackpoll
python3 hosts/fake_rack.py 16100 &    # It stops after a minute without a request.
sleep 1
dist/rackpoll 127.0.0.1 16100 v2c public ports
```
```text
port	name	status	bytes in
1	"uplink"	1	18446744073709551615
2	"nas"	2	-
9	-	2	-
10	"camera"	1	9007199254740993
```
A `-` is a missing cell, and a `?` is one that a failed walk never reached. It also knows the tables `neighbors`, `power` and `checks`.

## Walk a table
dist/c/racktables.h documents every type and call, and [rackpoll.c](hosts/c/rackpoll.c) is a whole program. Each name below begins with `racktables_`.

1. `Walk_new(&settings, &layout)` starts a walk. The layout has each column's identifier, and the key fields from the MIB's INDEX clause.
2. `Walk_next_request(&walk, id)` returns `send` with a datagram, or `complete`, or `failed` with an error. Take each id from one counter for all of your walks, so that a late reply can't pass for another's. After a timeout, send the same datagram again.
3. `Walk_receive(&walk, packet)` reads a datagram. If it returns `accepted`, go back to step 2. Otherwise keep waiting.
4. `Walk_table(&walk)` returns the rows so far, at any time, and whether they're complete. A cell is `present`, `missing` or `unread`.

Free each step, table, text and walk with its `drop_` function. Set `capacity` to 0 in lists of your own. A walk is for one thread at a time, and separate walks share nothing. A call aborts the process if memory runs out or a `kind` isn't one of its constants, unless you make it inside `racktables_TRY`.

| Key field | In the identifier | Key |
|-|-|-|
| `number` | `7` | 7 |
| `ipv4` | `10.0.0.1` | 10.0.0.1 |
| `mac` | `0.27.33.171.205.239` | 00:1b:21:ab:cd:ef |
| `inet_address`, for an address type and its address | `1.4.10.0.0.1` | 10.0.0.1, and likewise IPv6 |
| `string` | `2.117.112` | "up" |
| `fixed_string` of 2, `implied_string` | `117.112` | "up" |
| `oid` | `3.1.3.6` | 1.3.6 |
| `implied_oid` | `1.3.6` | 1.3.6 |

For single values such as uptime, use `encode_request` and `decode_reply`, and match the reply's id yourself. `parse_oid`, `format_oid`, `format_value`, `format_key_part` and each error's `_message` convert from and to text.

## What's proved
- **Rows.** A row's key spells its whole index, with nothing dropped. Each cell holds only a value that came under exactly that column and index. Rows are in order, and no index has two.
- **Gaps.** Unless a reply reports an error or ends the walk with one, every value that it gives for a column's cells reaches the table. A cell is only missing once the walk has passed it or its column has ended, and a present or missing cell never changes. A complete table has no unread cells.
- **Order.** Identifiers are compared number by number. An accepted reply of values that fails to advance ends the walk with an error, for good.
- **Counters.** A 32-bit or 64-bit counter is decoded whenever it fits its type, and is exactly the number that its bytes spell.
- **Stray packets.** A packet is accepted exactly when it decodes and has the awaited id, version and community. Any other changes nothing.
- **Crashes.** No packet makes the library panic or loop forever.

## What's only tested
- The packet format: what a request's bytes say, and how a reply is split into identifiers and values. Samples from another encoder check both.
- That a sound device's walk finishes with the right table: every well-formed key is accepted, the right requests are made, each column ends where it should, and the device's error statuses are handled. Generated devices are compared with a direct lookup.
- Printing, the C interface (with Valgrind, where it's installed) and rackpoll, over UDP with lost, repeated and damaged packets. None of it has met a real device yet.
