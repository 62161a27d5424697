// Writes SNMP polling requests, and reads batches of replies into tables. The caller keeps the
// sockets and the timers.

import ./src/oid
import ./src/reply
import ./src/request
import ./src/value
import ./src/walk
