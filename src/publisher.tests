// These tests run the real worker against the fake publisher in site.tests.
import shlex
import system
import server/scenarios {
  Behavior, Peers, checkpoint, main_host, read_file, run_command, set_peer, set_peer_behavior, wait,
}
import ./publisher
import ./site { Site, editor, start_worker, with_site }

with scenarios
with Peers = Site {}

test "stories are published in order and at the pace, and editors' decisions go first" {
  with_site(() => {
    for id in ["a", "b", "c", "d"] { editor("submit {id} A B") }
    editor("override c 2")
    _ = start_worker()
    wait(9s)
    expect Peers.received.map(one => one.update.story) == ["c", "a", "b", "d"]
    expect Peers.on_page("c") == "B"
      and not run_command("status c").stdout.contains("not published")
  })
}

test "without a token, a request has no authorization" {
  with_site(settings: [], () => {
    Peers.authorization = none
    editor("submit storm A B")
    _ = start_worker()
    wait(3s)
    expect Peers.on_page("storm") == "A"
  })
}

test "new words go first if their headline has a share, and otherwise wait until it has one" {
  with_site(() => {
    for id in ["a", "b", "c"] { editor("submit {id} A B") }
    editor("reword b 2 New")
    editor("reword c 1 New")
    _ = start_worker()
    wait(7s)
    expect Peers.received.map(one => one.update.story) == ["c", "a", "b"]
    expect Peers.on_page("b") == "A" and Peers.on_page("c") == "New"
    wait(6s)
    expect Peers.on_page("b") == "A New" and Peers.received.size == 6
  })
}

test "a headline that's withdrawn while it waits to be retried is never sent" {
  with_site(() => {
    set_peer("publisher", :status(503))
    editor("submit storm A B")
    _ = start_worker()
    wait(5s)
    editor("withdraw storm 1")
    Peers.banned.add("A")
    set_peer("publisher", :ok)
    wait(5s)
    expect Peers.on_page("storm") == "B"
    editor("withdraw storm 2")
    wait(5s)
    expect Peers.on_page("storm") == ""
  })
}

test "a withdrawal waits for a request that's under way" {
  with_site(() => {
    set_peer("publisher", :slow(3s))
    editor("submit storm A B")
    _ = start_worker()
    wait(2.5s)
    (command, page) = each(("withdraw storm 1", "B"), ("cancel storm", ""))
    editor(command)
    expect Peers.received.size == 1
    Peers.banned.add("A")
    wait(10s)
    expect Peers.on_page("storm") == page
  })
}

test "a withdrawal that can't tell whether a request has ended says so, and still stands" {
  with_site(() => {
    editor("submit storm A B")
    (command, page) = each(("withdraw storm 1", "B"), ("cancel storm", ""))
    result = main_host().run_function(() => {
      _lock = publisher.lock_sending("trials", 0s) catch e { panic("can't take the lock: {e}") }
      run_command(command)
    })

    expect result.exit_code == 3 and result.stderr.contains("the withdrawal is recorded")
    Peers.banned.add("A")
    _ = start_worker()
    wait(5s)
    expect Peers.on_page("storm") == page
  })
}

test "the publisher's Retry-After is obeyed, whatever the status" {
  with_site(() => {
    status = each(200, 404, 429, 503)
    limited = Behavior { response: :status(status), headers: [("retry-after", "20")] }
    set_peer_behavior("publisher", limited)
    for id in ["storm", "vote"] { editor("submit {id} A B") }
    if each(false, true) { editor("cancel storm") }
    since = checkpoint()
    _ = start_worker()
    wait(21s)
    expect since.outgoing_calls("POST /shares").size == 1
    wait(3s)
    expect since.outgoing_calls("POST /shares").size == 2
  })
}

test "a withdrawal goes first, though the publisher takes only every second request" {
  with_site(() => {
    Peers.rate_limit = 3s
    for id in ["a", "b", "c", "d"] { editor("submit {id} A B") }
    _ = start_worker()
    wait(3s)
    editor("withdraw a 1")
    wait(4s)
    expect Peers.on_page("a") == "B"
  })
}

data Plan { is_edited: Bool, is_rejected: Bool }
type LimitSeconds = Int where 0 <= it <= 7

test "whatever the publisher's limit, each story gets its turn, and editors' decisions go first" (
  plans: [Plan; 4],
  limit: LimitSeconds,
) {
  with_site(() => {
    Peers.rate_limit = 1s * limit
    Peers.busy_until = Clock.now() + 1s * limit
    for id, plan in plans {
      editor("submit {id} A B")
      if plan.is_edited { editor("withdraw {id} 1") }
      if plan.is_rejected { Peers.rejected["{id}"] = 400 }
    }

    // This is time for two turns each, since a rejected decision may take every second turn.
    round = (2s + 1s * limit) * 2 * plans.size
    _ = start_worker()
    wait(round)
    for id, plan in plans {
      expect plan.is_rejected == (Peers.on_page("{id}") == "nothing yet")
    }

    // A story that has been accepted needs another turn for its split.
    wait(round)
    for id, plan in plans {
      if plan.is_rejected { continue }
      expect Peers.on_page("{id}") == if plan.is_edited { "B" } else { "A B" }
    }

    // Only the shares of an edited story begin with B.
    if not plans.any(plan => plan.is_edited and plan.is_rejected) {
      expect Peers.received.map(one => one.update.shares[0].text).reversed().is_sorted()
    }
  })
}

test "a request is sent again unless it's accepted, or clears a story that the site doesn't have" {
  with_site(() => {
    status = each(200, 204, 400, 401, 403, 404, 405, 409, 410, 429, 500, 503)
    is_empty = each(true, false)
    editor("submit storm A B")
    editor("withdraw storm 1")
    if is_empty { editor("withdraw storm 2") }
    set_peer("publisher", :status(status))
    since = checkpoint()
    _ = start_worker()
    wait(5s)
    is_done = status < 300 or (status is 404 | 410 and is_empty)
    expect since.outgoing_calls("POST /shares").size == if is_done { 1 } else { 2 }
    expect run_command("status").stdout.contains("(not published yet)") == not is_done
  })
}

test "if a wrong address swallowed a cancel, the log says so, and canceling again clears the page" {
  with_site(() => {
    editor("submit storm A B")
    first = start_worker()
    wait(5s)
    status = each(404, 410)
    set_peer("publisher", :status(status))
    editor("cancel storm")
    wait(5s)
    first.signal(:kill)
    expect Peers.on_page("storm") == "A B"

    set_peer("publisher", :ok)
    editor("submit vote C D")
    editor("cancel storm")
    second = start_worker()
    wait(3s)
    expect Peers.on_page("storm") == "" and Peers.on_page("vote") == "nothing yet"
    expect first.stderr().count("\"storm\": the publisher's {status} counts as accepting") == 1
    expect not second.stderr().contains("counts as accepting")
  })
}

test "restarts don't get around the pace, and nothing confirmed is sent twice" {
  with_site(() => {
    for id in ["a", "b", "c"] { editor("submit {id} A B") }
    for _ in 0..5 {
      process = start_worker()
      wait(2.5s)
      process.signal(:kill)
    }

    updates = Peers.received.map(one => (one.update.story, one.update.version))
    expect Set.of(updates).size == updates.size and Peers.on_page("c") != "nothing yet"
  })
}

test "a second worker, or one with a bad setting, doesn't start" {
  with_site(() => {
    first = start_worker()
    wait(1s)
    expect start_worker().wait_for_exit(1s) == 1
    expect start_worker("--pace 1ms").wait_for_exit(1s) == 2
    expect start_worker("--publisher nonsense").wait_for_exit(1s) == 2
    expect first.exit_code() is none
  })
}

// A lookalike is a real character, of those that stand for a stray byte in an argument.
type Typed = character(NotNul) | stray(HighByte) | lookalike(HighByte)
type NotNul = Char where Int(it) > 0
type HighByte = u8 where it >= 0x80

fn Typed.bytes(self) -> List<u8> {
  match self {
    :character(character) => copy "{character}".bytes
    :stray(byte) => [byte]
    :lookalike(byte) => copy "{Char.of(0x10_fe00 + u32(byte)) else panic("it's in range")}".bytes
  }
}

type Place = reworded | first | second | id

test "whatever bytes an editor gives, the page gets just those, or else nothing changes" (
  typed: [Typed; 2],
  place: Place,
) {
  with_site(() => {
    bytes = concat(["<", typed.flat_map(one => one.bytes()), ">"])
    argument = shlex.join([system.decode_file_name(bytes)])
    if place is :reworded { editor("submit storm A B") }
    before = read_file("trials/journal.jsonl")
    result = run_command(match place {
      :reworded => "reword storm 1 {argument}"
      :first => "submit storm {argument} B"
      :second => "submit storm A {argument}"
      :id => "submit {argument} A B"
    })

    text = bytes.utf8() else {
      expect result.exit_code == 1 and result.stderr.contains("UTF-8")
      expect read_file("trials/journal.jsonl") == before
      return
    }

    expect result.exit_code == 0
    if place is :id { return }
    _ = start_worker()
    wait(5s)
    expect Peers.on_page("storm") == if place is :second { "A {text}" } else { "{text} B" }
  })
}
