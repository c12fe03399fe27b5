// Tracks how far each server's events have been read. A click can come from any server, so a view's
// waiting period is over only when the slowest of them has been read past its end.
//
// The uptime is how long some server has been moving forward. Only that is held against a silent
// one, so an outage of every server leaves nobody out. A pause between two steps looks just like
// the start of an outage, so it's added to the uptime only when the next step comes.

// What the uptime was at some time.
pub data Mark { at: MonotonicTime, uptime: Duration }

pub data Server {
  reached: Moment = Moment.epoch(),
  step_start: Mark,
  uptime_at_report: Duration = 0s,
  stalled: Duration = 0s,  // The time that was spent on it in vain since it last moved forward.
  silence: Duration = 0s,  // The part of that which is held against it.
}

pub type Progress {
  pub readonly patience: Duration,
  pub readonly servers: List<Server>,
  uptime: Duration = 0s,
}
  // No silence is held against the server that moved last, so they're never all left out.
  claim @servers.is_empty()
    or any server in @servers { server.silence == 0s and server.uptime_at_report == @uptime }

pub fn Progress.new(server_count: Size, patience: Duration, now: MonotonicTime) -> Progress {
  server = Server { step_start: Mark { at: now, uptime: 0s } }
  Progress { patience, servers: List.filled(server_count, server) }
}

// Notes that all of a server's events before `reached` are in. If it had been left out, it's waited
// for again, so that its old views aren't counted ahead of their clicks.
pub fn Progress.advance(edit self, index: Size, reached: Moment, now: MonotonicTime) {
  claim @servers == (old @servers).with_item_at(index, @servers[index])
  claim @servers[index].reached == reached and @servers[index].silence == 0s

  // Other servers' steps may have covered some of the same time.
  start = @servers[index].step_start
  uptime = max(@uptime, start.uptime + (now - start.at))
  @servers[index] = Server {
    reached,
    step_start: Mark { at: now, uptime },
    uptime_at_report: uptime,
  }

  @uptime = uptime
}

// Notes that this much time was spent on a server in vain. Its silence grows only here, so a server
// is asked once more before the uptime leaves it out.
pub fn Progress.stall(edit self, index: Size, time: Duration, now: MonotonicTime) {
  claim @servers.size == old @servers.size
  claim every other, server in @servers {
    server.reached == (old @servers)[other].reached
      and (other == index or server == (old @servers)[other])
  }

  edit server = @servers[index]
  server.stalled += time
  if @uptime > server.uptime_at_report {
    server.silence = min(server.stalled, server.silence + (@uptime - server.uptime_at_report))
    server.uptime_at_report = @uptime
  }

  // A pause this long isn't part of a step.
  if server.stalled >= @patience { server.step_start = Mark { at: now, uptime: @uptime } }
}

pub fn Progress.is_left_out(self, index: Size) -> Bool { @servers[index].silence > @patience }

// Returns the numbers of the servers that are left out, counting from 1 as the log does.
pub fn Progress.left_out(self) -> List<Int> {
  claim every index, server in @servers { result.has(index + 1) == (server.silence > @patience) }

  var numbers = List<Int>()
  for index in 0..@servers.size {
    if @is_left_out(index) { numbers.push(index + 1) }
  }

  numbers
}

// Every server that's still waited for has been read up to that time.
pub spec fn Progress.is_read_to(self, time: Moment) -> Bool {
  every server in @servers { server.silence > @patience or time <= server.reached }
}

// Returns the time before which every event is in, apart from those of servers that are left out.
pub fn Progress.horizon(self, now: Moment) -> Moment {
  claim result <= now
  claim @is_read_to(result)
  claim if @patience >= 0s and not @servers.is_empty() {
    any server in @servers { result <= server.reached }
  }

  claim result == now
    or any server in @servers { server.silence <= @patience and result == server.reached }

  var earliest = now
  for server in @servers {
    if server.silence <= @patience { earliest = min(earliest, server.reached) }
  }

  earliest
}
