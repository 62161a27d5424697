// Writes SNMP polling requests, and reads batches of replies into tables. The caller keeps the
// sockets and the timers.
//
// C gets each `export fn` in these modules and in those that they import. Start with src/walk.stet.

must not panic

import ./src/oid
import ./src/reply
import ./src/request
import ./src/value
import ./src/walk
