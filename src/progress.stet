// Tracks how far each server's events have been read. A click can come from any server, so a view's
// waiting period is over only when the slowest of them has been read past its end.

pub data Server { reached: Moment = Moment.epoch(), is_stuck: Bool = false, silence: Duration = 0s }

pub type Progress { pub readonly patience: Duration, pub readonly servers: List<Server> }
  // There's always a server that no silence is held against, so they're never all left out.
  claim every server in @servers { server.is_stuck or server.silence == 0s }
  claim @servers.is_empty() or any server in @servers { server.silence == 0s }

pub fn Progress.new(server_count: Size, patience: Duration) -> Progress {
  Progress { patience, servers: List.filled(server_count, Server {}) }
}

// Notes that all of a server's events before `reached` are in. If it had been left out, it's waited
// for again, so that its old views aren't counted ahead of their clicks.
pub fn Progress.advance(edit self, index: Size, reached: Moment) {
  claim @servers == (old @servers).with_item_at(index, Server { reached })

  @servers[index] = Server { reached }
}

// Notes that this much time was spent on a server in vain. That's held against it only while
// another is answering, so an outage of the worker's own network leaves nobody out.
pub fn Progress.stall(edit self, index: Size, time: Duration) {
  claim @servers.size == old @servers.size
  claim every other, server in @servers {
    server.reached == (old @servers)[other].reached
      and (other == index or server == (old @servers)[other])
  }

  @servers[index].is_stuck = true
  if @servers.any(server => not server.is_stuck) { @servers[index].silence += time }
}

pub fn Progress.is_left_out(self, index: Size) -> Bool { @servers[index].silence > @patience }

// Returns the numbers of the servers that are left out, counting from 1 as the log does.
pub fn Progress.left_out(self) -> List<Int> {
  claim every index, server in @servers { result.has(index + 1) == (server.silence > @patience) }

  var numbers = List<Int>()
  for index in 0..@servers.size {
    if @is_left_out(index) { numbers.push(index + 1) }
  }

  numbers
}

// Every server that's still waited for has been read up to that time.
pub spec fn Progress.is_read_to(self, time: Moment) -> Bool {
  every server in @servers { server.silence > @patience or time <= server.reached }
}

// Returns the time before which every event is in, apart from those of servers that are left out.
pub fn Progress.horizon(self, now: Moment) -> Moment {
  claim result <= now
  claim @is_read_to(result)
  claim if @patience >= 0s and not @servers.is_empty() {
    any server in @servers { result <= server.reached }
  }

  claim result == now
    or any server in @servers { server.silence <= @patience and result == server.reached }

  var earliest = now
  for server in @servers {
    if server.silence <= @patience { earliest = min(earliest, server.reached) }
  }

  earliest
}
