// Writes SNMP polling requests, and reads batches of replies into tables. The caller keeps the
// sockets and the timers.
//
// This file walks a table: it says what to ask for next, and reads each reply into the grid. Its
// two parts compare walks, and define the terms in its claims. C gets each `export fn` here and in
// src/.

must not panic

part src/compare_polls, src/walk_rules

import ./src/delivery { Delivery }
import ./src/failure { Refusal, WalkError }
import ./src/grid { Grid, Row }
import ./src/layout { Layout, SetupError }
import ./src/oid { lies_beyond }
import ./src/protocol { Version }
import ./src/reply { Binding, Reply, ReplyError, decode_reply }
import ./src/request { Bulk, Operation, Request }

pub data Settings {
  version: Version,
  community: List<u8>,
  // How many values to ask for from each column at once. Version 1 always asks for one.
  batch_size: i32,
}

pub type Step =
  | send(List<u8>)
  | complete
  | failed(WalkError)
  | used_id  // The walk has spent this id, and is unchanged. Ask again with a fresh one.

// Only an accepted packet changes a walk. After any other, go on waiting.
pub type Receipt =
  | accepted
  | unexpected  // It's a reply, but not the one that the walk is waiting for.
  | undecodable(ReplyError)

// A table is complete once every column has been read to its end with no error.
pub data Table { rows: List<Row>, is_complete: Bool }

type BatchSize = i32 where it >= 1
type Width = Size where it >= 1

// The error statuses that a walk can recover from (RFC 3416, section 3).
const too_big = 1
const no_such_name = 2

// Reads one table from one device. At each point it has one question: what follows where it stands
// in some of its columns, and how many values it wants from each. A request is a question sent with
// an id, so after a timeout several requests may ask the same question.
pub type Walk {
  version: Version,
  community: List<u8>,
  // These two shrink when the device says "too big", or the caller asks for less.
  batch_size: BatchSize,
  max_columns: Width,
  grid: Grid,
  awaited_id: i32? = none,
  // The ids that the current question has been sent with, and those of the questions before it.
  current_ids: Set<i32> = Set(),
  spent_ids: Set<i32> = Set(),
  failure: WalkError? = none,
}
  claim if @awaited_id is not none {
    @failure is none and @grid.scans.any(scan => not scan.is_finished())
  }
  claim if @version is :v1 { @batch_size == 1 }
  claim if @awaited_id is some(id) { @current_ids.has(id) and not @spent_ids.has(id) }
  // A walk never ends in an error because of an identifier that lies beyond its column.
  claim if @failure is some(:not_advancing(offender) | :bad_key(offender)) {
    offender.column < @grid.scans.size
      and not lies_beyond(offender.oid, @grid.scans[offender.column].column)
  }

export fn Walk.new(settings: Settings, layout: Layout) -> Walk fails SetupError {
  claim if succeeds {
    result.version == settings.version and result.community == settings.community
  }

  claim if succeeds {
    result.grid.fields == layout.key
      and result.grid.scans.map(scan => scan.column) == layout.columns
  }

  claim if succeeds {
    every scan in result.grid.scans {
      scan.values.is_empty() and scan.last == scan.column and not scan.is_at_end_of_view
    }
  }

  claim if succeeds {
    result.batch_size == (if settings.version is :v1 { 1 } else { settings.batch_size })
      and result.max_columns == layout.columns.size
      and result.awaited_id is none
      and result.failure is none
  }

  claim if succeeds {
    result.current_ids.is_empty() and result.spent_ids.is_empty()
  }

  layout.check()
  if settings.batch_size < 1 { fail :bad_batch_size }

  Walk {
    version: settings.version,
    community: settings.community,
    batch_size: if settings.version == :v1 { 1 } else { settings.batch_size },
    max_columns: layout.columns.size,
    grid: Grid.new(layout.key, layout.columns),
  }
}

// Returns the datagram to send, or else how the walk ended. From then on, only a reply with this id
// is accepted.
//
// Accepting a reply spends every id that the walk has sent, as does a step down by `ask_for_less`.
// A spent id gets `used_id`. One walk can't know another's ids, so take them from one counter for
// all of your walks. After a timeout, send the same datagram again, or ask again with any unspent
// id.
export fn Walk.next_request(edit self, id: i32) -> Step {
  // An error is final, the version, the community and each present or missing cell stay, and an id
  // never comes to stand for another question.
  claim @continues(old self)

  claim identical(@grid, old @grid) and @failure == old @failure
  claim if @failure is some(failure) { result == :failed(failure) }
  claim (result is :complete) == (@failure is none and @grid.scans.all(scan => scan.is_finished()))
  claim (result is :failed(_)) == (@failure is not none)
  claim if result is :send(_) { @awaited_id == id }
  claim @batch_size == old @batch_size and @max_columns == old @max_columns

  // A walk that isn't over refuses exactly the ids that it has spent, and asking spends none.
  claim if result is :send(_) | :used_id { (result is :used_id) == @spent_ids.has(id) }
  claim result is :send(_) or identical(self, old self)
  claim identical(@spent_ids, old @spent_ids)
  claim every other in @current_ids { other == id or (old @current_ids).has(other) }

  // The datagram asks for what follows the last identifier in each of the asked columns.
  claim if result is :send(packet) and @asked_columns() returns columns {
    Request {
      version: @version,
      community: @community,
      id,
      operation: if @batch_size == 1 {
        :get_next
      } else {
        :get_bulk(Bulk { non_repeaters: 0, max_repetitions: @batch_size })
      },
      oids: columns.map(column => @grid.scans[column].last),
    }.is_spelled_by(packet)
  }

  if @failure is some(failure) { return :failed(failure) }
  if @is_complete() { return :complete }
  if @spent_ids.has(id) { return :used_id }

  @awaited_id = id
  @current_ids.add(id)
  oids = @asked_columns().map(column => @grid.scans[column].last)
  :send(request.encode_valid(Request {
    version: @version,
    community: @community,
    id,
    operation: @operation(),
    oids,
  }))
}

// Reads one datagram from the device. If it's accepted, call `next_request`.
export fn Walk.receive(edit self, packet: [u8]) -> Receipt {
  // An error is final, the version, the community and each present or missing cell stay, and an id
  // never comes to stand for another question.
  claim @continues(old self)

  claim terminates
  claim result is :accepted or identical(self, old self)
  claim if result is :accepted { old @awaited_id is not none and @awaited_id is none }

  // Any accepted reply spends every id that has been sent, answered or not, and no other.
  claim if result is :accepted {
    @current_ids.is_empty() and every id: i32 {
      @spent_ids.has(id) == ((old @spent_ids).has(id) or (old @current_ids).has(id))
    }
  }

  claim if decode_reply(packet) fails _ { result is :undecodable(_) }
  claim if decode_reply(packet) returns reply {
    (result is :accepted)
      == (old @awaited_id == reply.id
        and reply.version == old @version
        and reply.community == old @community)
  }

  // A cell only gains a value that came in its own column's place. A reply of values is kept, up to
  // any fault that ends the walk, and one with an error status is obeyed.
  claim if decode_reply(packet) returns reply and (old self).asked_columns() returns columns {
    if result is :accepted {
      delivery = Delivery { earlier: old @grid, columns, bindings: reply.bindings }
      delivery.explains_values_in(@grid)
        and if reply.error_status == 0 {
          @takes_values(old self, delivery)
        } else {
          @obeys_status(old self, columns, reply)
        }
    }
  }

  claim if decode_reply(packet) returns reply and reply.error_status != 1 {
    @batch_size == old @batch_size and @max_columns == old @max_columns
  }

  reply = decode_reply(packet) catch problem { return :undecodable(problem) }
  if @awaited_id != reply.id or reply.version != @version or reply.community != @community {
    return :unexpected
  }

  @spend_ids()
  @read_reply(reply) catch failure { @failure = failure }
  :accepted
}

// Makes the rest of the walk's requests one step smaller, for when a large reply never arrives. It
// halves the batch, or once that's 1, the columns in the request.
//
// Returns true if it took a step. That spends every id that the walk has sent, so call
// `next_request` with a fresh one. Returns false, and changes nothing, if the request is already
// one value of one column, or the walk is complete or has failed.
export fn Walk.ask_for_less(edit self) -> Bool {
  // An error is final, the version, the community and each present or missing cell stay, and an id
  // never comes to stand for another question.
  claim @continues(old self)

  // The table stays as it is, each column stays where it is, and the walk doesn't fail.
  claim @table() == (old self).table()
  claim identical(@grid, old @grid) and @failure == old @failure

  claim terminates
  claim result or identical(self, old self)

  spec column_count = (old self).asked_columns().size
  claim result
    == (@failure is none and not @is_complete() and (old @batch_size > 1 or column_count > 1))
  claim if result {
    if old @batch_size > 1 {
      @batch_size == old @batch_size / 2 and @max_columns == old @max_columns
    } else {
      @batch_size == 1 and @max_columns == column_count / 2
    }
  }

  // A reply to the larger request can't pass for the smaller one's, and no other id is spent.
  claim if result {
    @awaited_id is none and @current_ids.is_empty() and every id: i32 {
      @spent_ids.has(id) == ((old @spent_ids).has(id) or (old @current_ids).has(id))
    }
  }

  if @failure is not none or @is_complete() { return false }
  if not @step_down(@asked_columns().size) { return false }

  @spend_ids()
  true
}

// Returns a copy of what has been read so far. After an error, that's all that came before it.
export fn Walk.table(self) -> Table {
  claim result.rows == @grid.rows()
  claim result.is_complete == (@failure is none and @grid.scans.all(scan => scan.is_finished()))
  claim if result.is_complete {
    every row in result.rows {
      every cell in row.cells { cell is not :unread }
    }
  }

  Table { rows: @grid.rows(), is_complete: @is_complete() }
}

fn Walk.is_complete(self) -> Bool {
  @failure is none and @grid.scans.all(scan => scan.is_finished())
}

// Ends the current question, so that no reply to it is accepted from now on.
fn Walk.spend_ids(edit self) {
  @awaited_id = none
  @spent_ids.add_all(@current_ids)
  @current_ids = Set()
}

// Returns the columns that the current question is about, in order. They only change when its ids
// are spent, so they're also the ones that the awaited reply is about.
fn Walk.asked_columns(self) -> List<Size> {
  // They're the first unfinished columns, as many as a request may have.
  claim result
    == range_list(0, @grid.scans.size)
      .filter(column => not @grid.scans[column].is_finished())
      .first_items(@max_columns)

  // That covers this, but only a short claim spares `next_request` a bounds check at run time.
  claim every column in result { column < @grid.scans.size }

  var columns = List<Size>()
  for column, scan in @grid.scans {
    if not scan.is_finished() { columns.push(column) }
  }

  columns.truncate(@max_columns)
  columns
}

fn Walk.operation(self) -> Operation {
  if @batch_size == 1 { return :get_next }
  :get_bulk(Bulk { non_repeaters: 0, max_repetitions: @batch_size })
}

fn Walk.read_reply(edit self, reply: Reply) fails WalkError {
  proved require @awaited_id is none and @grid.scans.any(scan => not scan.is_finished())

  columns = @asked_columns()
  if reply.error_status == too_big {
    if not @step_down(columns.size) { fail :too_big }
    return
  }

  if reply.error_status != 0 {
    blamed = blamed_column(columns, reply)

    // This is how version 1 says that nothing follows. In answer to a batch, it wouldn't say how
    // many values came first, so ending the column there could lose some.
    if reply.error_status == no_such_name and @operation() is :get_next and blamed is some(column) {
      return @grid.add(column, Binding { oid: [], answer: :end_of_view })
    }

    fail :refused(Refusal { status: reply.error_status, column: blamed })
  }

  // A batch may be cut short anywhere after its first value, to fit in a datagram.
  count = reply.bindings.size
  if count == 0 or (@operation() is :get_next and count != columns.size) {
    fail :wrong_count(count)
  }

  deal(edit @grid, columns, reply.bindings)
}

// Halves the batch, or else the columns. Returns false if there's nothing smaller.
fn Walk.step_down(edit self, asked_count: Size) -> Bool {
  if @batch_size > 1 {
    @batch_size /= 2
  } else if asked_count > 1 {
    @max_columns = asked_count / 2
  } else {
    return false
  }

  true
}

fn blamed_column(columns: [Size], reply: Reply) -> Size? {
  if reply.error_index >= 1 { columns.get(reply.error_index - 1) } else { none }
}

// A reply has a binding for each of the request's columns in turn, and then starts over.
fn deal(edit grid: Grid, columns: [Size], bindings: [Binding]) fails WalkError {
  proved require columns.size > 0, every column in columns { column < grid.scans.size }
  proved require every a, column in columns {
    every b in 0..a { columns[b] < column }
  }

  spec delivery = Delivery { earlier: old grid, columns, bindings }
  claim grid.keeps_cells_of(old grid)
  claim delivery.explains_moves_in(grid) and delivery.explains_values_in(grid)
  claim if succeeds { delivery.advances_throughout() }
  claim if succeeds { delivery.is_kept_in(grid) and delivery.is_resumed_by(grid) }
  claim if fails failure { delivery.explains_failure(failure, grid) }
  claim if fails :not_advancing(offender) | :bad_key(offender) {
    offender.column < grid.scans.size
      and not lies_beyond(offender.oid, grid.scans[offender.column].column)
  }

  for at, binding in bindings {
    invariant grid.keeps_cells_of(old grid)
    invariant delivery.up_to(at).advances_throughout()
    invariant delivery.up_to(at).is_kept_in(grid) and delivery.up_to(at).is_resumed_by(grid)

    // The column is where the round before left it, so the grid judges this binding as the rule
    // does.
    spec scan = grid.scans[columns[at % columns.size]]
    prove scan.is_finished() == delivery.column_has_ended_before(at)
    prove scan.is_finished() or scan.last == delivery.oid_before(at)

    grid.add(columns[at % columns.size], binding)
  }
}
