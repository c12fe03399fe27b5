// Sends each story's shares to the front page's publisher, one request at a time.
import io
import json { Json }
import system
import tasks
import web
import ./journal { Entry, Journal }
import ./outbox { Answer, Outbox }
import ./story { Story }

pub const request_timeout = 5s
const idle_pause = 250ms

// The publisher keeps a story's highest version, so a request that arrives late undoes nothing.
pub data Update { story: Text, version: Int, shares: List<Share> }
pub data Share { headline: Int, text: Text, share: F64 }

pub Update is Json

fn update_for(id: Str, item: Story) -> Update {
  claim result.story == id and result.version == item.version
  claim result.shares.map(share => share.headline) == item.shown()
  claim every share in result.shares {
    not item.withdrawn.has(share.headline) and item.texts.get(share.headline - 1) == share.text
  }

  claim every share in result.shares { not item.withdrawn_texts.has(share.text) }

  shown = item.shown()
  shares = shown.map(number => {
    Share { headline: number, text: item.texts[number - 1], share: 1.0 / F64(shown.size) }
  })

  Update { story: id, version: item.version, shares }
}

// The worker holds this lock from reading the journal until its request has ended. So once a
// withdrawal is recorded and the lock has been free, no request has that headline any more.
pub fn lock_sending(folder: Path, wait: Duration) -> io.Lock { io.lock("{folder}/", wait) }

type Sender { folder: Path, api: web.Client, pace: Duration, journal: Journal, line: Outbox }

// Returns false if the task was stopped first. A claim can name this, but not `tasks.sleep`.
fn rest(time: Duration) -> Bool { tasks.sleep(time) is :woke }

spec fn has_rested(pace: Duration) -> Bool {
  any rest(time) returned true { time >= pace }
}

// There has been a rest since this run began, and since each of its requests ended.
spec fn may_post(pace: Duration) -> Bool {
  has_rested(pace) and after post returned _ { has_rested(pace) }
}

// Leaves at least `pace` between the end of one request and the start of the next. It also waits
// before the first, since an earlier run may have just sent one.
pub fn run(folder: Path, api: web.Client, pace: Duration) {
  claim before post(_, _, _) { may_post(pace) }

  var sender = Sender { folder, api, pace, journal: Journal.new(folder), line: Outbox.new() }
  var pause = pace
  while rest(pause) {
    invariant sender.pace == pace and (pause >= pace or may_post(pace))

    pause = sender.take_turn()
  }
}

// The page has these shares. A story that isn't on the site has none.
spec fn is_acceptance(response: web.Response, update: Update) -> Bool {
  response.ok() or (update.shares.is_empty() and response.status is 404 | 410)
}

// Returns how long to wait before the next turn.
fn Sender.take_turn(edit self) -> Duration {
  claim post.calls.size <= 1
  claim if succeeds and post called { result >= @pace }

  // Whatever an answer's status, the next request waits for its Retry-After.
  claim if succeeds {
    after post(_, _, _) returned :response(response) {
      any web.Response.retry_after(answer, _) returned requested {
        answer == response and result >= (requested else @pace)
      }
    }
  }

  // What's sent is a story's newest shares, as read from the journal under the sending lock.
  claim before Journal.refresh(_) { lock_sending(old @folder) returned _ }
  claim before post(_, update, _) {
    any Journal.refresh(journal) returned _ {
      journal.stories.get(update.story) is some(item)
        and update.version == item.version
        and update.shares.map(share => share.headline) == item.shown()
        and every share in update.shares {
          not item.withdrawn.has(share.headline)
            and not item.withdrawn_texts.has(share.text)
            and item.texts.get(share.headline - 1) == share.text
        }
    }
  }

  // Only the version that the publisher accepted is confirmed, and not one that has come since.
  claim before Journal.append(_, _, entry) {
    any post(_, update, _) returned :response(response) {
      is_acceptance(response, update)
        and entry.story == update.story
        and entry.action is :change(:confirm(version, _))
        and version == update.version
    }
  }

  // And every version that it accepted is confirmed.
  claim if succeeds {
    after post(_, update, _) returned sent {
      if sent is :response(response) and is_acceptance(response, update) {
        Journal.append returned _
      }
    }
  }

  lock = lock_sending(@folder, forever)
  update = @next_update() else return idle_pause
  sent = post(@api, update, lock)
  @act_on_answer(update, sent)
  pause_after(sent, @pace)
}

// Returns the newest shares of the story whose turn it is.
fn Sender.next_update(edit self) -> Update? {
  @journal.refresh()
  id = try @line.next(@journal.stories)
  update_for(id, @journal.stories[id])
}

fn Sender.act_on_answer(edit self, update: Update, sent: web.SendResult) {
  id = update.story
  answer = answer_of(update, sent)
  @line.end_turn(id, @journal.stories[id].is_urgent(), answer)
  match answer {
    :accepted => @confirm(update)
    :not_on_site(status) => {
      advice: LogLine = "If the story is on the site, check --publisher and cancel it again"
      Log.line("{id}: the publisher's {status} counts as accepting the empty list. {advice}")
      @confirm(update)
    }
    :too_soon | :failed => {
      reason = system.unquoted_line(sent.describe())
      Log.line("{id}: not published, and will be sent again: {reason}")
    }
  }
}

// This may start a trial, so the time is read while the journal is locked. With an earlier time,
// the judge could already have dropped some of the trial's events.
fn Sender.confirm(edit self, update: Update) {
  _ = @journal.record(_ => {
    now = Clock.now()
    Entry { at: now, story: update.story, action: :change(:confirm(update.version, now)) }
  })
}

fn pause_after(sent: web.SendResult, pace: Duration) -> Duration {
  :response(response) = sent else return pace
  max(pace, response.retry_after(Clock.now()) else 0s)
}

fn answer_of(update: Update, sent: web.SendResult) -> Answer {
  :response(response) = sent else return :failed
  if response.ok() { return :accepted }
  match response.status {
    404 | 410 if update.shares.is_empty() => :not_on_site(response.status)
    429 => :too_soon
    else => :failed
  }
}

// This takes the sending lock so that it can't be called without it.
fn post(api: web.Client, update: Update, _lock: io.Lock) -> web.SendResult {
  claim web.Client.send.calls.size == 1

  // This waits for all of the headers and none of the body. With `status_only` alone, a Retry-After
  // that came over 100 ms after the status would be lost.
  headers_only = web.Request { status_only: true, truncate_body: true, max_body: 0 }
  api.send("/shares", web.Request {
    ..headers_only,
    method: "POST",
    body: :json(json.encode(update)),
  })
}
