import system { FakeLog }

fn polls(bodies: [Text]) -> List<PollResult> { polls_of_bytes(bodies.map(body => copy body.bytes)) }

fn polls_of_bytes(bodies: [List<u8>]) -> List<PollResult> {
  replies = bodies.map(body => web.SendResult.response(web.Response { status: 200, body }))
  var http = web.FakeHttp { replies }
  var feed = Feed.new(1, web.Client { site: web.site("https://server.example") }, 5m)
  with Http = edit http { bodies.map(_ => feed.poll(Moment.epoch())) }
}

test "a malformed event is skipped, and the rest of its page is kept" {
  bad = each(
    `7`,
    `{"type":"scroll"}`,
    `{"type":"click","story":"s","view":"","at":1}`,
    `{"type":"click","story":"s","view":"v","at":9000000000000000000}`,
    `{"type":"view","story":"s","view":"v","at":1}`,
    `{"type":"click","story":"s","view":"v","at":NaN}`,
  )
  good = `{"type":"click","story":"s","view":"v","at":5,"browser":"any"}`
  expect polls(["\{\"events\":[{bad},{good}],\"until\":9\}"])
    == [:advanced([:click(Click { story: "s", view: "v", at: 5 })], Moment.from_ms(9))]
}

test "a Latin-1 byte in one event doesn't block its page" {
  start = `{"until":9,"events":[{"type":"click","story":"s","view":"v","at":5,"city":"Z`
  expect polls_of_bytes([concat([start, [0xfc], `rich"}]}`])])
    == [:advanced([:click(Click { story: "s", view: "v", at: 5 })], Moment.from_ms(9))]
}

test "a nan or a raw control byte in a field that isn't read does no harm" {
  odd = each("nan", "-nan", "-NaN", "\"a\u{1}b\"", "\"a\tb\"", "\"a\nb\"", "\"a\u{0}b\"")
  start = `{"until":9,"events":[{"type":"click","story":"s","view":"v","at":5,"score":`
  expect polls([start + odd + `}]}`])
    == [:advanced([:click(Click { story: "s", view: "v", at: 5 })], Moment.from_ms(9))]
}

// A part of a text. A lookalike would mean something outside one.
type Piece = ascii(AsciiByte) | high(HighByte) | half_pair | lookalike(Lookalike)
type AsciiByte = u8 where it < 0x80
type HighByte = u8 where it >= 0x80

table Lookalike | text: Str {
  nan           | " nan,"
  line_comment  | "//"
  block_comment | "/*"
  quote         | `"`
  backslash     | `\`
}

fn Piece.meant(self) -> List<u8> {
  match self {
    :ascii(byte) => [byte]
    :high(byte) => [byte]
    :half_pair => copy "\u{fffd}".bytes
    :lookalike(word) => copy word.text.bytes
  }
}

// This server escapes only quotes and backslashes.
fn Piece.written(self) -> List<u8> {
  if self is :half_pair { return copy `\ud83d`.bytes }
  @meant().replace(`\`, `\\`).replace(`"`, `\"`)
}

fn quoted(pieces: [Piece]) -> List<u8> {
  concat([`"`, pieces.flat_map(piece => piece.written()), `"`])
}

test "whatever an event's texts hold, its page is read, and no view gets another id" (
  id: List<Piece>,
  note: List<Piece>,
) {
  whole_id = [Piece.ascii('v')] + id
  page = concat([
    `{"until":9,"events":[{"type":"click","story":"s","at":5,"view":`,
    quoted(whole_id),
    `,"note":`,
    quoted(note),
    `},{"type":"click","story":"s","at":5,"view":"next"}]}`,
  ])

  var ids: List<Text> = ["next"]
  meant_id = whole_id.flat_map(piece => piece.meant())
  if meant_id.utf8() is some(text) and not text.contains("\u{fffd}") { ids.insert(0, text) }
  clicks = ids.map(view => Event.click(Click { story: "s", view, at: 5 }))
  expect polls_of_bytes([page]) == [:advanced(clicks, Moment.from_ms(9))]
}

table Sign | text: Str {
  unsigned | ""
  plus     | "+"
  minus    | "-"
}

type Word = nan | inf | infinity
data NonNumber { sign: Sign, word: Word, is_capital: [Bool; 8] }

fn NonNumber.written(self) -> List<u8> {
  var letters = copy @word.name.bytes
  for index, edit letter in letters {
    if @is_capital[index] { letter = letter.upper_ascii() }
  }

  concat([@sign.text, letters])
}

// What a server puts in an event, in place of its time or in a field that isn't read.
type Oddity = time(NonNumber) | score(NonNumber) | scores(NonNumber, NonNumber) | note(List<Piece>)

fn Oddity.written(self) -> List<u8> {
  match self {
    :time(value) => concat([`"at":`, value.written()])
    :score(value) => concat([`"score": `, value.written(), ` ,"at":5`])
    :scores(low, high) => concat([`"at":5,"range":[`, low.written(), ",\n", high.written(), "]"])
    :note(pieces) => concat([`"at":5,"note":`, quoted(pieces)])
  }
}

// Each event is a click on the view that has its index as an id.
fn page_with(oddities: [Oddity]) -> List<u8> {
  events = List.filled_by(oddities.size, index => {
    concat([`{"type":"click","story":"s","view":"`, "{index}\",", oddities[index].written(), `}`])
  })

  concat([`{"until":9,"events":[`, events.join([',']), `]}`])
}

test "an event is lost only to a NaN in one of its own fields that's read" (
  oddities: List<Oddity>,
) {
  var clicks = List<Event>()
  for index, oddity in oddities {
    if oddity is not :time(_) {
      clicks.push(:click(Click { story: "s", view: "{index}", at: 5 }))
    }
  }

  expect polls_of_bytes([page_with(oddities)]) == [:advanced(clicks, Moment.from_ms(9))]
}

test "a comment, or a backslash before a control byte, doesn't hide the NaN that follows it" {
  odd = each("/* \" */", "/*/ \" */", "// \"\n", "\"note\":\"\\\t\",")
  start = `{"until":9,"events":[{"type":"click","story":"s","view":"v","at":5,`
  expect polls([start + odd + `"score":nan}]}`])
    == [:advanced([:click(Click { story: "s", view: "v", at: 5 })], Moment.from_ms(9))]
}

test "a page that isn't JSON in another way is refused" {
  bad = each("nano", "1nan", "--inf", "-null", "-", "nan nan", "None", `{nan:1}`, `"\q"`, "\u{1}1")
  expect polls([`{"until":9,"events":[{"score":nan,"other":` + bad + `}]}`]) is [:stalled(_)]
}

test "wherever a page is cut short, it doesn't count" (oddities: [Oddity; 2]) {
  page = page_with(oddities)
  for size in 0..page.size { expect read_page(page[..size], Clock.now()) fails _ }
}

test "a page that's damaged, stands still, goes back or is from the future is no progress" {
  bad = each(
    `{"events":[`,
    `{"events":[],"until":9,"more":true}`,
    `{"events":[],"until":8}`,
    `{"events":[],"until":200000000000000}`,
  )
  expect polls([`{"events":[],"until":9}`, bad, `{"events":[],"until":10}`])
    is [:advanced(_, _), :stalled(_), :advanced(_, _)]
}

// The patience is five minutes, and a second may pass before the page is read.
table Lag   | time: Duration | is_late: Bool {
  ahead     | 0s - 30s       | false
  nothing   | 0s             | false
  almost    | 298s           | false
  just_over | 301s           | true
  hour      | 1h             | true
}

type Answer = page(lag: Lag, has_more: Bool) | damaged

test "whatever a server answers, the log says once that it's behind, and once that it's caught up" (
  answers: List<Answer>,
) with Log = FakeLog.new() {
  var feed = Feed.new(2, web.Client { site: web.site("https://server.example") }, 5m)
  var expected = List<Text>()
  for answer in answers {
    var body = "nonsense"
    if answer is :page(lag, has_more) {
      body =
        json.encode(RawPage { events: [], until: (Clock.now() - lag.time).ms(), more: has_more })
      was_behind = expected.size % 2 == 1
      if not was_behind and lag.is_late and not has_more { expected.push("server 2 is behind") }
      if was_behind and not lag.is_late { expected.push("server 2 has caught up") }
    }

    var http = web.FakeHttp {
      replies: [:response(web.Response { status: 200, body: copy body.bytes })],
    }

    _ = with Http = edit http { feed.poll(Moment.epoch()) }

    // The lines about failures have a colon.
    expect Log.lines.filter(line => not line.contains(":")) == expected
  }
}
