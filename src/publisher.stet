// Sends each story's shares to the front page's publisher, one request at a time.
import io
import json { Json }
import system
import tasks
import web
import ./journal { Entry, Journal }
import ./outbox { Outbox }
import ./story { Story }

pub const request_timeout = 5s
const idle_pause = 250ms

// The publisher keeps a story's highest version, so a request that arrives late undoes nothing.
pub data Update { story: Text, version: Int, shares: List<Share> }
pub data Share { headline: Int, text: Text, share: F64 }

pub Update is Json

fn update_for(id: Str, item: Story) -> Update {
  claim result.shares.map(share => share.headline) == item.shown()
  claim every share in result.shares {
    not item.withdrawn.has(share.headline) and item.texts.get(share.headline - 1) == share.text
  }

  shown = item.shown()
  shares = shown.map(number => {
    Share { headline: number, text: item.texts[number - 1], share: 1.0 / F64(shown.size) }
  })

  Update { story: id, version: item.version, shares }
}

// The worker holds this lock from reading the journal until its request has ended. So once a
// withdrawal is recorded and the lock has been free, no request has that headline any more.
pub fn lock_sending(folder: Path, wait: Duration) -> io.Lock { io.lock("{folder}/", wait) }

type Sender { folder: Path, api: web.Client, pace: Duration, log: Journal, line: Outbox }

// Leaves at least `pace` between the end of one request and the start of the next. It also waits
// before the first, since an earlier run may have just sent one.
pub fn run(folder: Path, api: web.Client, pace: Duration) {
  var sender = Sender { folder, api, pace, log: Journal.new(folder), line: Outbox.new() }
  var pause = pace
  while tasks.sleep(pause) is :woke { pause = sender.take_turn() }
}

// Returns how long to wait before the next turn.
fn Sender.take_turn(edit self) -> Duration {
  _lock = lock_sending(@folder, forever)
  @log.refresh()
  id = @line.next(@log.stories) else return idle_pause
  update = update_for(id, @log.stories[id])
  result = @api.send("/shares", web.Request { method: "POST", body: :json(json.encode(update)) })
  if result is :response(response) and response.ok() {
    // This may start a trial, so the time is read while the journal is locked. With an earlier
    // time, the judge could already have dropped some of the trial's events.
    _ = @log.record(_ => {
      now = Clock.now()
      Entry { at: now, story: id, action: :change(:confirm(update.version, now)) }
    })

    return @pace
  }

  Log.line("{id}: not published, and will be sent again: {system.unquoted_line(result.describe())}")
  requested = if result is :response(response) { response.retry_after(Clock.now()) } else { none }
  max(@pace, requested else 0s)
}
