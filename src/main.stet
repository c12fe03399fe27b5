// The command line. README.md describes each command.
import cli
import io
import system
import web
import ./desk
import ./feed
import ./journal
import ./leader
import ./publisher
import ./story
import ./worker

// Compares the headlines of news stories on live traffic.
data Options {
  dir: cli.File?,  // the folder that has the journal (default: trials)
  command: Command,
}

type Command =
  | run(worker.Options)                              // run the trials, until stopped
  | submit(story: StoryId, headlines: List<Text>)    // queue a trial of these headlines
  | withdraw(story: StoryId, number: Int)            // never send this headline out again
  | cancel(story: StoryId)                           // withdraw all of a story's headlines
  | override(story: StoryId, number: Int)            // end the trial with this headline
  | reword(story: StoryId, number: Int, text: Text)  // give this headline new words
  | status(story: StoryId?)                          // show one story, or all of them
  | report(story: StoryId)                           // show which of a story's headlines leads

type StoryId = Text where not it.is_blank(), "can't be blank"

Options is cli.Cli { dir as "--dir FOLDER", command as "COMMAND" }

// Nothing gets into the journal in a way that the rule on `run` doesn't see.
claim never uses io.Appender.add except [journal.Journal.append, journal.end_line]
claim never uses journal.Journal.append except [run]

// The only requests are the feeds' and those that the publisher's task makes at its pace.
claim never uses web.Client.send except [publisher.post, feed.Feed.fetch]
claim never uses publisher.post except [publisher.Sender.take_turn]
claim never uses publisher.Sender.take_turn except [publisher.run]

// An argument comes with a private-use character in place of each byte that isn't UTF-8.
fn as_typed(argument: Text) -> Text {
  system.raw_name_bytes(argument).into_text() else fail story.Refusal.not_utf8
}

fn run(folder: Path, command: Command) {
  // Only the worker admits a story, and only to a free slot. No other entry takes one.
  claim before journal.Journal.append(recorded, _, entry) {
    if entry.is_admission() {
      command is :run(options) and journal.slots_taken(recorded.stories) < options.max_trials
    }
  }

  // A story that the publisher has never accepted is never given a slot.
  claim before journal.Journal.append(recorded, _, entry) {
    if entry.is_admission() {
      recorded.stories.get(entry.story) is some(item) and item.confirmed_version > 0
    }
  }

  // The worker never records an editor's decision, so it can't replace one.
  claim before journal.Journal.append(_, _, entry) {
    if command is :run(_) {
      entry.action is not :change(:override(_) | :withdraw(_) | :cancel | :reword(_, _))
    }
  }

  // A rewording has no counts, and chooses no headline.
  claim before journal.Journal.append(_, _, entry) {
    if entry.action is :change(:reword(_, _)) {
      entry.counts is none and entry.fresh is none and entry.leader is none
    }
  }

  // A verdict keeps its own counts, and never others that may not bear it out.
  claim before journal.Journal.append(_, _, entry) {
    if entry.action is :change(:retire(_) | :expire) {
      entry.counts is not none and entry.fresh is none
    }
  }

  // With no clear difference, the entry names the leader by the counts that it keeps.
  claim before journal.Journal.append(recorded, _, entry) {
    if entry.action is :change(:expire) {
      entry.fresh is none
        and entry.counts is some(counts)
        and recorded.stories.get(entry.story) is some(item)
        and entry.leader == leader.leader_of(counts, item.candidates())
    }
  }

  // Withdrawing the headline that stays leaves the counts alone, and names the leader of the rest.
  claim before journal.Journal.append(recorded, _, entry) {
    if entry.action is :change(:withdraw(number))
        and recorded.stories.get(entry.story) is some(item)
        and item.keeps(number)
        and recorded.snapshots.get(entry.story) is some(kept) {
      entry.fresh is none
        and entry.leader == leader.leader_of(kept.counts, item.candidates_without(number))
    }
  }

  match command {
    :run(options) => worker.run(folder, options)
    :submit(id, headlines) => {
      _ = as_typed(id)  // The other commands take any id, since an older journal may have it.
      desk.submit(folder, id, headlines.map(as_typed))
    }
    :withdraw(id, number) => desk.withdraw(folder, id, number)
    :cancel(id) => desk.cancel(folder, id)
    :override(id, number) => desk.override(folder, id, number)
    :reword(id, number, text) => desk.reword(folder, id, number, as_typed(text))
    :status(id) => io.write_stdout(desk.status(folder, id))
    :report(id) => io.write_stdout(desk.report(folder, id))
  }
}

fn main() -> u8 {
  options = cli.read<Options>("headlines") catch e { return cli.report(e) }
  run(options.dir?.path() else "trials", options.command) catch e {
    return match e {
      story.Refusal(refusal) => io.report(1, "headlines: {refusal.message}")
      worker.AlreadyRunning(_) => io.report(1, "headlines: another worker is using that folder")
      worker.BadSetting(setting) => io.report(2, "headlines: {setting.message}")
      else => io.report(3, "headlines: {e}")
    }
  }

  0
}
