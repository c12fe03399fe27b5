// The `run` command: its settings, and the tasks that it runs side by side.
import cli
import client
import error
import io
import queue
import settings
import tasks
import web
import ./feed { Feed, PollResult }
import ./judge { Judge, Policy }
import ./publisher

// The judge looks for new stories this often, even if no poll ends.
const review_interval = 1s

// Editors have to get the counts within 10 s, and a busy review can take some of that.
const save_interval = 2s

pub data Options {
  publisher: cli.Setting,      // the address of the front page's publisher
  servers: Servers,            // the address of a server that has views and clicks
  max_trials: TrialLimit = 4,  // how many trials may run at once
  wait: Period = 2m,           // how long after a view its click still counts
  duration: Period = 30m,      // how long a trial takes views before it gives up
  patience: Period = 5m,       // how long a silent server holds up the counting
  pace: Pace = 2s,             // the least time between two requests to the publisher
}

type Servers = List<cli.Setting> where it.size > 0, "is needed at least once"
type TrialLimit = Int where it >= 1
type Period = Duration where it > 0s, "must be more than 0s"

// An editor's withdrawal has to be able to take the sending lock between two requests.
type Pace = Duration where it >= 100ms, "must be at least 100ms"

pub Options is cli.Cli {
  publisher as "--publisher URL"
  servers as "--server URL"
  wait as "--wait DURATION"
  duration as "--duration DURATION"
  patience as "--patience DURATION"
  pace as "--pace DURATION"
}

pub data BadSetting { message: LogLine }
pub data AlreadyRunning {}

// The judge tells the feeds here how far back it needs events.
shared port Needed = NeededFrom { get, set }

type NeededFrom { time: Moment }

fn NeededFrom.get(self) -> Moment { @time }
fn NeededFrom.set(edit self, time: Moment) { @time = time }

fn parse_address(address: cli.Setting) -> Url {
  settings.parse_url(address.setting()) else fail error.other("it isn't an http or https URL")
}

fn server_client(address: cli.Setting) -> web.Client {
  web.Client { site: web.site(parse_address(address)), timeout: feed.request_timeout }
}

fn publisher_client(address: cli.Setting) -> web.Client {
  url = parse_address(address)
  auth = if settings.has("PUBLISHER_TOKEN") {
    web.bearer_from_env("PUBLISHER_TOKEN", url)
  } else {
    none
  }

  web.Client { site: web.site(url), auth, timeout: publisher.request_timeout }
}

// Runs until it's killed or the journal fails. Everything that matters is saved as it happens, so
// there's nothing to do at shutdown.
pub fn run(folder: Path, options: Options) {
  api = publisher_client(options.publisher) catch e {
    fail BadSetting { message: "--publisher: {e}" }
  }

  servers = options.servers.map(address => server_client(address)) catch e {
    fail BadSetting { message: "--server: {e}" }
  }

  io.make_folders(folder)
  _lock = io.lock("{folder}/worker.lock", 0s) catch io.Error { reason: :busy, .. } {
    fail AlreadyRunning {}
  }

  with Http = client.new_pool(quiet: true) { run_tasks(folder, options, api, servers) }
}

// Each server has a task, and so do the judge and the publisher, so a slow server or publisher
// holds up nothing else. If one task fails, the others are canceled.
fn run_tasks(folder: Path, options: Options, api: web.Client, servers: [web.Client]) {
  Options { max_trials, wait, duration, patience, .. } = options
  var decider = Judge.new(folder, Policy { max_trials, wait, duration, patience }, servers.size)

  // The feeds can't start until it's known which trials were running before.
  decider.review([])
  var saved_at = Clock.monotonic()
  with Needed = NeededFrom { time: decider.needed_from() } {
    // The queue is short, so that a backlog stays on the servers and not in memory.
    _ = queue.Queue<(Size, PollResult)>.new(servers.size).with_handle(
      polls => tasks.all(
        () => while not tasks.is_canceled() {
          batch = tasks.limit_waits(review_interval, () => queue.pop_many(polls, servers.size))
          decider.review(if take batch is :ok(heard) { heard } else { [] })
          Needed.set(decider.needed_from())
          if Clock.monotonic() - saved_at >= save_interval {
            decider.save_counts()
            saved_at = Clock.monotonic()
          }
        },
        () => tasks.each_index(servers.size, index => {
          var reader = Feed.new(index + 1, servers[index], patience)
          while queue.put(polls, (Size(index), reader.poll(Needed.get()))) {}
        }),
        () => publisher.run(folder, api, options.pace),
      )
    )
  }
}
