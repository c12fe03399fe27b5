// The `run` command: its settings, and the tasks that it runs side by side.
import cli
import client
import error
import io
import settings
import web
import ./publisher

pub data Options {
  publisher: cli.Setting,  // the address of the front page's publisher
  pace: Pace = 2s,         // the least time between two requests to the publisher
}

// An editor's withdrawal has to be able to take the sending lock between two requests.
type Pace = Duration where it >= 100ms, "must be at least 100ms"

pub Options is cli.Cli { publisher as "--publisher URL", pace as "--pace DURATION" }

pub data BadSetting { message: LogLine }
pub data AlreadyRunning {}

fn publisher_client(address: cli.Setting) -> web.Client {
  url = settings.parse_url(address.setting()) else fail error.other("it isn't an http or https URL")
  auth = if settings.has("PUBLISHER_TOKEN") {
    web.bearer_from_env("PUBLISHER_TOKEN", url)
  } else {
    none
  }

  web.Client { site: web.site(url), auth, timeout: publisher.request_timeout }
}

// Runs until it's killed or the journal fails. Everything that matters is saved as it happens, so
// there's nothing to do at shutdown.
pub fn run(folder: Path, options: Options) {
  api = publisher_client(options.publisher) catch e {
    fail BadSetting { message: "--publisher: {e}" }
  }

  io.make_folders(folder)
  _lock = io.lock("{folder}/worker.lock", 0s) catch io.Error { reason: :busy, .. } {
    fail AlreadyRunning {}
  }

  with Http = client.new_pool(quiet: true) { publisher.run(folder, api, options.pace) }
}
