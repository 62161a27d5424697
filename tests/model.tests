// Walks a simulated device, and compares the table with one that's looked up directly in the
// device's data.

import ../src/ber { Reader }
import ../src/grid { Row }
import ../src/helpers { Response, end_of_view_at, number_at }
import ../src/layout { Layout }
import ../src/oid { Oid }
import ../src/protocol { Version }
import ../src/scan { Cell }
import ./walks { start_walk }

// With so few numbers, columns often share keys, or parts of keys. As text, they sort differently.
table Arc | number: u32 {
  nine    | 9
  ten     | 10
  huge    | 4294967295
}

data Entry { column: Arc, first: Arc, second: Arc, value: i32 }

type Columns = List<Arc> where 1 <= it.size <= 4
type Count = i32 where 1 <= it <= 7

data Device {
  entries: List<Entry>,
  is_v1: Bool,
  capacity: Count,  // How many values fit in a reply.
  truncates: Bool,  // Whether it cuts a batch short, or says that it's too big.
  // What it gives in turn once it's past a column, in any order. A none leaves the true answer.
  strays: List<Entry?>,
}

fn Entry.name(self) -> Oid { [1, 3, @column.number, @first.number, @second.number] }

// The first of several entries with the same name is the one that counts.
fn Device.after(self, name: Oid) -> Entry? {
  @entries.filter(entry => entry.name() > name).min_by(entry => entry.name())
}

// A binding that lies beyond this column, and may look like a cell of another.
fn Device.stray(self, column: u32, position: Size) -> List<u8>? {
  if @strays.is_empty() { return none }
  entry = try @strays[position % @strays.size]
  name = if entry.column.number > column { entry.name() } else { [1, 4] + entry.name() }
  number_at(name, entry.value)
}

data Request { is_bulk: Bool, id: i32, rounds: Int, names: List<Oid> }

fn read_request(packet: [u8]) -> Request? {
  var datagram = Reader { rest: packet }
  var message = Reader { rest: try datagram.content(0x30) }
  _ = try message.integer()
  _ = try message.content(0x04)
  body = try message.element()

  var fields = Reader { rest: body.content }
  id = i32(try fields.integer())
  _ = try fields.integer()
  repetitions = try fields.integer()

  var list = Reader { rest: try fields.content(0x30) }, names = List<Oid>()
  while list.content(0x30) is some(content) {
    var binding = Reader { rest: content }
    names.push(try ber.read_oid(try binding.content(0x06)))
  }

  is_bulk = body.tag == 0xa5
  Request { is_bulk, id, rounds: if is_bulk { repetitions } else { 1 }, names }
}

// Follows RFC 1157, section 4.1.3, and RFC 3416, sections 4.2.2 and 4.2.3.
fn Device.answer(self, packet: [u8]) -> List<u8> {
  request = read_request(packet) else panic("the request is malformed")
  empty = Response { version: if @is_v1 { 0 } else { 1 }, id: request.id }

  var names = copy request.names, bindings = List<List<u8>>()
  for _ in 0..request.rounds {
    for at in 0..names.size {
      next = @after(names[at])
      if next is some(entry) {
        names[at] = entry.name()
      } else if @is_v1 {
        return Response { ..empty, status: 2, index: i32(at + 1) }.bytes()
      }

      column = request.names[at][2]
      is_past = next is none or names[at][2] != column
      if is_past and @stray(column, bindings.size) is some(stray) {
        bindings.push(stray)
      } else if next is some(entry) {
        bindings.push(number_at(entry.name(), entry.value))
      } else {
        bindings.push(end_of_view_at(names[at]))
      }
    }
  }

  if request.is_bulk and @truncates { bindings.truncate(Int(@capacity)) }
  if bindings.size > @capacity { return Response { ..empty, status: 1 }.bytes() }
  Response { ..empty, bindings }.bytes()
}

fn Device.expected_rows(self, columns: [Arc]) -> List<Row> {
  var rows = List<Row>()
  for first in Arc.all {
    for second in Arc.all {
      here = @entries.filter(entry => entry.first == first and entry.second == second)
      cells: List<Cell> = columns.map(column => {
        entry = here.first_where(each => each.column == column) else return Cell.missing
        Cell.present(:integer(Int(entry.value)))
      })

      if cells.all(cell => cell is :missing) { continue }
      (a, b) = (first.number, second.number)
      rows.push(Row { index: [a, b], key: [:number(a), :number(b)], cells })
    }
  }

  rows
}

fn Device.version(self) -> Version {
  if @is_v1 { :v1 } else { :v2c }
}

fn layout_of(columns: [Arc]) -> Layout {
  Layout { key: [:number, :number], columns: columns.map(column => [1, 3, column.number]) }
}

// The most replies that a walk needs. Each of 4 columns has at most 9 cells and an end, and a
// request can shrink 4 times.
const max_replies = 4 * (9 + 1) + 4

test "a walk gives the device's table, however its replies are cut up, repeated or run on" (
  device: Device,
  columns: Columns,
  batch_size: Count,
) {
  expected = device.expected_rows(columns)
  var walk = start_walk(layout_of(columns), batch_size, device.version())

  var earlier = List<List<u8>>()
  for id in 0..=max_replies {
    :send(packet) = walk.next_request(i32(id)) else break
    for stale in earlier { expect walk.receive(stale) == :unexpected }
    earlier.push(device.answer(packet))
    expect walk.receive(earlier[id]) == :accepted

    // Whatever a partial table says is already the truth.
    for row in walk.table().rows {
      truth = expected.first_where(each => each.key == row.key) else panic("an invented row")
      for at, cell in row.cells { expect cell is :unread or cell == truth.cells[at] }
    }
  }

  expect walk.next_request(-1) == :complete
  expect walk.table().is_complete and walk.table().rows == expected
}

// What becomes of a request. Unless it's answered in time, the caller asks for less. The reply may
// then arrive before the next request is sent, or after it, or never.
type Fate = answered | late | later | lost

test "a walk gives the device's table, whenever and however often it asks for less" (
  device: Device,
  columns: Columns,
  batch_size: Count,
  fates: List<Fate>,
) {
  var walk = start_walk(layout_of(columns), batch_size, device.version())
  var delayed = List<List<u8>>()
  for id in 0..=fates.size + max_replies {
    :send(packet) = walk.next_request(i32(id)) else break
    if delayed.pop() is some(stale) { expect walk.receive(stale) == :unexpected }

    reply = device.answer(packet)
    fate = fates.get(id) else :answered
    if fate is :answered {
      expect walk.receive(reply) == :accepted
      continue
    }

    before = walk.table()
    took_step = walk.ask_for_less()
    expect walk.table() == before
    if fate is :late { expect (walk.receive(reply) is :accepted) == not took_step }
    if fate is :later { delayed.push(reply) }
  }

  expect walk.table().is_complete and walk.table().rows == device.expected_rows(columns)
}

// With so few ids, the caller often gives one again.
type Id = i32 where -3 <= it <= 3

// The network can deliver the reply to any request so far, counting back from the latest.
type Event = ask(Id) | deliver(u8) | ask_for_less

// A walk's question only changes when it accepts a reply or steps down, which begins a new round.
data Sent { id: Id, round: Int, reply: List<u8> }

test "whatever ids are given, a reply is never taken for the answer to another request" (
  device: Device,
  columns: Columns,
  batch_size: Count,
  events: List<Event>,
) {
  var walk = start_walk(layout_of(columns), batch_size, device.version())
  var history = List<Sent>(), round = 0
  for event in events {
    match event {
      :ask(id) => {
        is_spent = history.any(sent => sent.id == id and sent.round < round)
        step = walk.next_request(id)
        expect (step is :used_id) == (is_spent and not walk.table().is_complete)
        if step is :send(packet) {
          history.push(Sent { id, round, reply: device.answer(packet) })
        }
      }
      :deliver(age) => {
        if history.is_empty() { continue }
        sent = history[history.size - 1 - age % history.size]
        latest = history[history.size - 1]
        is_accepted = walk.receive(sent.reply) is :accepted
        expect is_accepted == (sent.id == latest.id and latest.round == round)
        if is_accepted {
          expect sent.round == round
          round += 1
        }
      }
      :ask_for_less => {
        if walk.ask_for_less() { round += 1 }
      }
    }
  }

  // Fresh ids then finish the walk, with nothing lost.
  for id in 100..=100 + max_replies {
    :send(packet) = walk.next_request(i32(id)) else break
    expect walk.receive(device.answer(packet)) == :accepted
  }

  expect walk.table().is_complete and walk.table().rows == device.expected_rows(columns)
}
