// Tracks how far each server's events have been read. A click can come from any server, so a view's
// waiting period is over only when the slowest of them has been read past its end.
//
// A silent server is left out once its counted silence is over the patience. That's only the time
// in which some other server was moving forward, so an outage of every server leaves nobody out.
//
// The moving time measures that, like a clock that runs only while some server is moving. A pause
// between two steps looks just like the start of an outage, so it's added when the next step comes.
// Say that one server moves every 10 s, and another is dead. After 25 s, the dead one's time in
// vain is 25 s, but the moving time is 20 s, and so is its counted silence.

// What the moving time was at some time.
pub data Mark { at: MonotonicTime, moving_time: Duration }

pub data Server {
  reached: Moment = Moment.epoch(),
  // Where its next step will be measured from, to add that to the moving time.
  step_start: Mark,
  // How long its polls have brought nothing, since it last moved forward.
  time_in_vain: Duration = 0s,
  // The part of `time_in_vain` in which the moving time went up.
  counted_silence: Duration = 0s,
  // The moving time as of its last poll. What's added after that is yet to be counted as silence.
  counted_up_to: Duration = 0s,
}

pub type Progress {
  pub readonly patience: Duration,
  pub readonly servers: List<Server>,
  moving_time: Duration = 0s,
}
  // No silence is counted against the server that moved last, so they're never all left out.
  claim @servers.is_empty() or any server in @servers {
    server.counted_silence == 0s and server.counted_up_to == @moving_time
  }

pub fn Progress.new(server_count: Size, patience: Duration, now: MonotonicTime) -> Progress {
  server = Server { step_start: Mark { at: now, moving_time: 0s } }
  Progress { patience, servers: List.filled(server_count, server) }
}

// Notes that all of a server's events before `reached` are in. If it had been left out, it's waited
// for again, so that its old views aren't counted ahead of their clicks.
pub fn Progress.advance(edit self, index: Size, reached: Moment, now: MonotonicTime) {
  claim @servers == (old @servers).with_item_at(index, @servers[index])
  claim @servers[index].reached == reached and @servers[index].counted_silence == 0s

  // Other servers' steps may have covered some of the same time.
  start = @servers[index].step_start
  moving_time = max(@moving_time, start.moving_time + (now - start.at))
  @servers[index] = Server {
    reached,
    step_start: Mark { at: now, moving_time },
    counted_up_to: moving_time,
  }

  @moving_time = moving_time
}

// Notes that this much time was spent on a server in vain. Its silence is counted only here, so a
// server is asked once more before it's left out.
pub fn Progress.stall(edit self, index: Size, time: Duration, now: MonotonicTime) {
  claim @servers.size == old @servers.size
  claim every other, server in @servers {
    server.reached == (old @servers)[other].reached
      and (other == index or server == (old @servers)[other])
  }

  edit server = @servers[index]
  server.time_in_vain += time
  if @moving_time > server.counted_up_to {
    uncounted = @moving_time - server.counted_up_to
    server.counted_silence = min(server.time_in_vain, server.counted_silence + uncounted)
    server.counted_up_to = @moving_time
  }

  // A pause this long isn't part of a step.
  if server.time_in_vain >= @patience {
    server.step_start = Mark { at: now, moving_time: @moving_time }
  }
}

pub fn Progress.is_left_out(self, index: Size) -> Bool {
  @servers[index].counted_silence > @patience
}

// Returns the numbers of the servers that are left out, counting from 1 as the log does.
pub fn Progress.left_out(self) -> List<Int> {
  claim every index, server in @servers {
    result.has(index + 1) == (server.counted_silence > @patience)
  }

  var numbers = List<Int>()
  for index in 0..@servers.size {
    if @is_left_out(index) { numbers.push(index + 1) }
  }

  numbers
}

// Every server that's still waited for has been read up to that time.
pub spec fn Progress.is_read_to(self, time: Moment) -> Bool {
  every server in @servers { server.counted_silence > @patience or time <= server.reached }
}

// Returns the time before which every event is in, apart from those of servers that are left out.
pub fn Progress.horizon(self, now: Moment) -> Moment {
  claim result <= now
  claim @is_read_to(result)
  claim if @patience >= 0s and not @servers.is_empty() {
    any server in @servers { result <= server.reached }
  }

  claim result == now or any server in @servers {
    server.counted_silence <= @patience and result == server.reached
  }

  var earliest = now
  for server in @servers {
    if server.counted_silence <= @patience { earliest = min(earliest, server.reached) }
  }

  earliest
}
