// Reads one server's views and clicks. README.md describes what a server has to send.
import error
import json { Json }
import tasks
import web
import ./lenient

pub const request_timeout = 10s
const poll_interval = 1s

// A server's clock may be this far ahead of ours. Trusting a time far in the future would skip all
// of its events until then.
pub const max_skew = 1m

// Milliseconds since 1970, up to the end of the year 9999.
pub type Millis = Int where 0 <= it < 253_402_300_800_000

// Whatever isn't valid text is read as U+FFFD, so ids that have it may really be different.
pub type ViewId = Text where not it.is_empty() and not it.contains("\u{fffd}")

pub type Event = view(View) | click(Click)
pub data View { story: Text, view: ViewId, at: Millis, headline: Int, position: Int }
pub data Click { story: Text, view: ViewId, at: Millis }

pub Event is Json { tag = :member("type") }

pub fn Event.story(self) -> Str {
  match self {
    :view(view) => view.story
    :click(click) => click.story
  }
}

// Events are decoded one by one, so that a bad one doesn't block the server's feed forever.
data RawPage is Json { events: List<json.RawJson>, until: Millis, more: Bool = false }
data Page { events: List<Event>, malformed: Size, until: Moment, has_more: Bool }

// What one request brought: every event before a time, or else nothing for a while.
pub type PollResult = advanced(List<Event>, until: Moment) | stalled(Duration)

fn read_page(body: [u8], now: Moment) -> Page {
  raw = json.decode<RawPage>(body) catch _ { json.decode<RawPage>(lenient.mend(body)) }
  until = Moment.from_ms(raw.until)
  if until > now + max_skew { fail error.other("its clock is too far ahead") }
  events = raw.events.filter_map(event => event.decode<Event>() catch _ { none })
  Page { events, malformed: raw.events.size - events.size, until, has_more: raw.more }
}

pub type Feed {
  number: Int,  // Which --server this is, counting from 1.
  api: web.Client,
  patience: Duration,
  reached: Moment = Moment.epoch(),
  is_failing: Bool = false,
  is_behind: Bool = false,
  has_backlog: Bool = true,
}

pub fn Feed.new(number: Int, api: web.Client, patience: Duration) -> Feed {
  Feed { number, api, patience }
}

// Waits until it's time to ask again, and reads on, skipping anything before `needed_from`.
pub fn Feed.poll(edit self, needed_from: Moment) -> PollResult {
  began = Clock.monotonic()
  if not replace(edit @has_backlog, false) { _ = tasks.sleep(poll_interval) }
  if take @fetch(max(@reached, needed_from)) is some(page) and page.until > @reached {
    if page.malformed > 0 {
      Log.line("server {@number}: skipped {page.malformed} malformed events")
    }

    (@reached, @has_backlog) = (page.until, page.has_more)
    return :advanced(page.events, @reached)
  }

  // A server can't take longer than this. Any more time passed while the worker was held up.
  :stalled(min(Clock.monotonic() - began, poll_interval + request_timeout))
}

// Logs only the first of a run of failures.
fn Feed.fetch(edit self, from: Moment) -> Page? {
  request = web.Request {
    headers: [("accept", "application/json")],
    decompress: true,
    allow_close_delimited: true,  // A page that's cut short isn't JSON, so it's still refused.
  }

  page = read_page(@api.request("/events?from={from.ms()}", request).body, Clock.now()) catch e {
    if not @is_failing and not tasks.is_canceled() {
      Log.line("server {@number}: can't read events: {e}")
    }

    @is_failing = true
    return none
  }

  if replace(edit @is_failing, false) { Log.line("server {@number}: answering again") }
  @log_lateness(page)
  page
}

// A late server holds up every verdict. One that has more to send is only working off a backlog.
fn Feed.log_lateness(edit self, page: Page) {
  if Clock.now() - page.until <= @patience {
    if replace(edit @is_behind, false) { Log.line("server {@number} has caught up") }
  } else if not page.has_more and not replace(edit @is_behind, true) {
    Log.line("server {@number} is behind")
  }
}
