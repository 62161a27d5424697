// Starts real walks and gives them replies, for every test that needs one.

import ../racktables { Settings, Walk }
import ../src/helpers { Response }
import ../src/layout { Layout }
import ../src/protocol { Version }

pub fn start_walk(layout: Layout, batch_size: i32 = 50, version: Version = :v2c) -> Walk {
  Walk.new(Settings { version, community: "public".bytes, batch_size }, layout)
}

// Has the walk make a request, and accept this reply to it.
pub fn exchange(edit walk: Walk, response: Response) {
  expect walk.next_request(response.id) is :send(_)
  expect walk.receive(response.bytes()) == :accepted
}
