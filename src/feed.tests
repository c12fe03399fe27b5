import system { FakeLog }

fn reports(bodies: [Text]) -> List<Report> { reports_of_bytes(bodies.map(body => copy body.bytes)) }

fn reports_of_bytes(bodies: [List<u8>]) -> List<Report> {
  replies = bodies.map(body => web.SendResult.response(web.Response { status: 200, body }))
  var http = web.FakeHttp { replies }
  var feed = Feed.new(1, web.Client { site: web.site("https://server.example") }, 5m)
  with Http = edit http { bodies.map(_ => feed.poll(Moment.epoch())) }
}

test "a malformed event is skipped, and the rest of its page is kept" {
  bad = each(
    `7`,
    `{"type":"scroll"}`,
    `{"type":"click","story":"s","view":"","at":1}`,
    `{"type":"click","story":"s","view":"v","at":9000000000000000000}`,
    `{"type":"view","story":"s","view":"v","at":1}`,
    `{"type":"click","story":"s","view":"v","at":NaN}`,
  )
  good = `{"type":"click","story":"s","view":"v","at":5,"browser":"any"}`
  expect reports(["\{\"events\":[{bad},{good}],\"until\":9\}"])
    == [:advanced([:click(Click { story: "s", view: "v", at: 5 })], Moment.from_ms(9))]
}

test "a Latin-1 byte in one event doesn't block its page" {
  start = `{"until":9,"events":[{"type":"click","story":"s","view":"v","at":5,"city":"Z`
  expect reports_of_bytes([concat([start, [0xfc], `rich"}]}`])])
    == [:advanced([:click(Click { story: "s", view: "v", at: 5 })], Moment.from_ms(9))]
}

test "a nan or a raw control byte in a field that isn't read does no harm" {
  odd = each("nan", "-nan", "-NaN", "\"a\u{1}b\"", "\"a\tb\"", "\"a\nb\"", "\"a\u{0}b\"")
  start = `{"until":9,"events":[{"type":"click","story":"s","view":"v","at":5,"score":`
  expect reports([start + odd + `}]}`])
    == [:advanced([:click(Click { story: "s", view: "v", at: 5 })], Moment.from_ms(9))]
}

// A letter, a byte beyond ASCII, or half of an emoji.
type Piece = letter | high(HighByte) | half_pair
type HighByte = u8 where it >= 0x80

fn Piece.written(self) -> List<u8> {
  match self {
    :letter => ['x']
    :high(byte) => [byte]
    :half_pair => copy `\ud83d`.bytes
  }
}

test "whatever an event's texts hold, its page is read, and no view gets another id" (
  id: List<Piece>,
  note: List<Piece>,
) {
  written_id = concat(["v", id.flat_map(piece => piece.written())])
  page = concat([
    `{"until":9,"events":[{"type":"click","story":"s","at":5,"view":"`,
    written_id,
    `","note":"`,
    note.flat_map(piece => piece.written()),
    `"},{"type":"click","story":"s","at":5,"view":"next"}]}`,
  ])

  var ids: List<Text> = ["next"]
  if written_id.utf8() is some(text) and not id.has(:half_pair) and not text.contains("\u{fffd}") {
    ids.insert(0, text)
  }

  clicks = ids.map(view => Event.click(Click { story: "s", view, at: 5 }))
  expect reports_of_bytes([page]) == [:advanced(clicks, Moment.from_ms(9))]
}

test "a page that's damaged, stands still, goes back or is from the future is no progress" {
  bad = each(
    `{"events":[`,
    `{"events":[],"until":9,"more":true}`,
    `{"events":[],"until":8}`,
    `{"events":[],"until":200000000000000}`,
  )
  expect reports([`{"events":[],"until":9}`, bad, `{"events":[],"until":10}`])
    is [:advanced(_, _), :stalled(_), :advanced(_, _)]
}

// The patience is five minutes, and a second may pass before the page is read.
table Lag   | time: Duration | is_late: Bool {
  ahead     | 0s - 30s       | false
  nothing   | 0s             | false
  almost    | 298s           | false
  just_over | 301s           | true
  hour      | 1h             | true
}

type Answer = page(lag: Lag, has_more: Bool) | damaged

test "whatever a server answers, the log says once that it's behind, and once that it's caught up" (
  answers: List<Answer>,
) with Log = FakeLog.new() {
  var feed = Feed.new(2, web.Client { site: web.site("https://server.example") }, 5m)
  var expected = List<Text>()
  for answer in answers {
    var body = "nonsense"
    if answer is :page(lag, has_more) {
      body =
        json.encode(RawPage { events: [], until: (Clock.now() - lag.time).ms(), more: has_more })
      was_behind = expected.size % 2 == 1
      if not was_behind and lag.is_late and not has_more { expected.push("server 2 is behind") }
      if was_behind and not lag.is_late { expected.push("server 2 has caught up") }
    }

    var http = web.FakeHttp {
      replies: [:response(web.Response { status: 200, body: copy body.bytes })],
    }

    _ = with Http = edit http { feed.poll(Moment.epoch()) }

    // The lines about failures have a colon.
    expect Log.lines.filter(line => not line.contains(":")) == expected
  }
}
