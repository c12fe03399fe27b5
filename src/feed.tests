fn reports(bodies: [Text]) -> List<Report> { reports_of_bytes(bodies.map(body => copy body.bytes)) }

fn reports_of_bytes(bodies: [List<u8>]) -> List<Report> {
  replies = bodies.map(body => web.SendResult.response(web.Response { status: 200, body }))
  var http = web.FakeHttp { replies }
  var feed = Feed.new(1, web.Client { site: web.site("https://server.example") })
  with Http = edit http { bodies.map(_ => feed.poll(Moment.epoch())) }
}

test "a malformed event is skipped, and the rest of its page is kept" {
  bad = each(
    `7`,
    `{"type":"scroll"}`,
    `{"type":"click","story":"s","view":"","at":1}`,
    `{"type":"click","story":"s","view":"v","at":9000000000000000000}`,
    `{"type":"view","story":"s","view":"v","at":1}`,
    `{"type":"click","story":"s","view":"v","at":NaN}`,
  )
  good = `{"type":"click","story":"s","view":"v","at":5,"browser":"any"}`
  expect reports(["\{\"events\":[{bad},{good}],\"until\":9\}"])
    == [:advanced([:click(Click { story: "s", view: "v", at: 5 })], Moment.from_ms(9))]
}

test "a Latin-1 byte in one event doesn't block its page" {
  start = `{"until":9,"events":[{"type":"click","story":"s","view":"v","at":5,"city":"Z`
  expect reports_of_bytes([concat([start, [0xfc], `rich"}]}`])])
    == [:advanced([:click(Click { story: "s", view: "v", at: 5 })], Moment.from_ms(9))]
}

test "a page that's damaged, stands still, goes back or is from the future is no progress" {
  bad = each(
    `{"events":[`,
    `{"events":[],"until":9,"more":true}`,
    `{"events":[],"until":8}`,
    `{"events":[],"until":200000000000000}`,
  )
  expect reports([`{"events":[],"until":9}`, bad, `{"events":[],"until":10}`])
    is [:advanced(_, _), :stalled(_), :advanced(_, _)]
}
