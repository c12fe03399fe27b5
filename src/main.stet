// The command line. README.md describes each command.
import cli
import io
import ./desk
import ./story

// Compares the headlines of news stories on live traffic.
data Options {
  dir: cli.File?,  // the folder that has the journal (default: trials)
  command: Command,
}

type Command =
  | submit(story: StoryId, headlines: List<Text>)  // queue a trial of these headlines
  | withdraw(story: StoryId, number: Int)          // never send this headline out again
  | override(story: StoryId, number: Int)          // end the trial with this headline
  | status(story: StoryId?)                        // show one story, or all of them

type StoryId = Text where not it.is_blank(), "can't be blank"

Options is cli.Cli { dir as "--dir FOLDER", command as "COMMAND" }

fn run(folder: Path, command: Command) {
  match command {
    :submit(id, headlines) => desk.submit(folder, id, headlines)
    :withdraw(id, number) => desk.amend(folder, id, :withdraw(number))
    :override(id, number) => desk.amend(folder, id, :override(number))
    :status(id) => io.write_stdout(desk.status(folder, id))
  }
}

fn main() -> u8 {
  options = cli.read<Options>("headlines") catch e { return cli.report(e) }
  run(options.dir?.path() else "trials", options.command) catch e {
    return match e {
      story.Refusal(refusal) => io.report(1, "headlines: {refusal.message}")
      else => io.report(3, "headlines: {e}")
    }
  }

  0
}
