// The journal has a line of JSON for each thing that an editor or the worker did. It has every
// decision, and it's how they hear from each other. Each reader replays it into its own stories.
import io
import json { Json }
import ./story { Change, Refusal, Story }

pub type Action = submit(List<Text>) | change(Change)

// A verdict's entry has the counts that it rests on, how far the servers had been read, and the
// numbers of those that were left out. Older journals may have just the counts.
pub data Entry {
  at: Moment,
  story: Text,
  action: Action,
  counts: List<Count>? = none,
  horizon: Moment? = none,
  judged_without: List<Int>? = none,
  // The leader that this entry keeps on the page. It isn't worked out again in a replay, so that
  // the choices in older journals stand.
  leader: Int? = none,
  // The fresh counts that an editor's ending keeps. In older journals, a retirement may have them.
  fresh: Snapshot? = none,
}

pub data Count { headline: Int, position: Int, views: Int, clicks: Int }

// A trial's counts, with when the worker took them, how far it had read the servers, and those that
// were left out then.
pub data Snapshot { at: Moment, horizon: Moment, counts: List<Count>, left_out: List<Int> }

pub Entry is Json { is_saved = true }

pub type Damage = bad_line(Int) | rewritten

pub Damage is Shown {
  fn text(self) -> LogLine {
    match self {
      :bad_line(number) => "line {number} of the journal is damaged"
      :rewritten => "the journal was replaced or edited while it was in use"
    }
  }
}

// The stories by their ids, in the order that they were submitted.
pub type Stories = Map<Text, Story>

pub type Journal {
  path: Path,
  pub readonly stories: Stories = Map(),
  pub readonly snapshots: Map<Text, Snapshot> = Map(),  // As of each story's last verdict.
  // The servers that were left out of any of a story's verdicts.
  pub readonly judged_without: Map<Text, Set<Int>> = Map(),
  line_count: Int = 0,
  end: Size = 0,  // Where the last line that was read ends.
  bookmark: io.Bookmark? = none,
}
  // No line that's read or written loses a story, or undoes what was decided about it. `record`
  // only changes the stories through the other methods, and a claim on it would have to hold for
  // any `decide`.
  claim every method except [record] {
    every id, earlier in old @stories { @stories.get(id) is some(item) and item.follows(earlier) }
  }

  // Nor does any line take back that a story was judged without a server.
  claim every method except [record] {
    every id, earlier in old @judged_without {
      @judged_without.get(id) is some(servers) and every number in earlier { servers.has(number) }
    }
  }

pub spec fn slots_taken(stories: Stories) -> Int { stories.count((_, item) => item.holds_slot) }

pub spec fn Entry.is_admission(self) -> Bool { @action is :change(:admit) }

// The horizon comes first, since a restarted worker goes over old ground at a later time.
pub fn Snapshot.is_newer_than(self, other: Snapshot) -> Bool {
  @horizon > other.horizon or (@horizon == other.horizon and @at > other.at)
}

fn Entry.snapshot(self) -> Snapshot? {
  if @fresh is some(kept) { return kept }
  horizon = @horizon else @at  // An older verdict can't have read any further than its own time.
  Snapshot { at: @at, horizon, counts: try @counts, left_out: @judged_without else [] }
}

// Nothing is read until the first `refresh`, `inspect` or `record`.
pub fn Journal.new(folder: Path) -> Journal { Journal { path: "{folder}/journal.jsonl" } }

// Takes in what others have recorded.
pub fn Journal.refresh(edit self) { @bookmark = @lock_and_read().into_bookmark() }

// Takes in what others have recorded, and calls `look` before anyone can record more.
pub fn Journal.inspect<T: Owned>(edit self, look: fn(Journal) -> T) -> T {
  appender = @lock_and_read()
  seen = look(self)
  @bookmark = appender.into_bookmark()
  seen
}

// Takes in what others have recorded, and then records the entry that `decide` returns, if any.
// Nobody else can record in between. Returns the entry once it's on the disk.
pub fn Journal.record(edit self, decide: fn(Journal) -> Entry?) -> Entry? {
  var appender = @lock_and_read()
  decision = decide(self)
  if decision is some(entry) { @append(edit appender, entry) }
  @bookmark = appender.into_bookmark()
  decision
}

// Reads the lines that are new. The journal is locked for as long as the result is kept.
fn Journal.lock_and_read(edit self) -> io.Appender {
  var appender = io.open_appender(@path, @bookmark.take())
  if appender.change is :other and @end > 0 { fail Damage.rewritten }
  if appender.change is not :same { @catch_up(edit appender) }
  appender
}

// Every entry is written here, so a rule about this function's calls covers all that's recorded.
fn Journal.append(edit self, edit appender: io.Appender, entry: Entry) {
  claim slots_taken(@stories)
    <= slots_taken(old @stories) + if entry.is_admission() { 1 } else { 0 }

  // An entry that was recorded is on the disk.
  claim if succeeds {
    io.Appender.add returned _ and after io.Appender.add returned _ { io.Appender.sync returned _ }
  }

  next = story_after(@stories, entry)
  appender.add("{json.encode(entry)}\n")
  appender.sync()
  @keep(entry, next)
  (@line_count, @end) = (@line_count + 1, appender.size)
}

fn Journal.catch_up(edit self, edit appender: io.Appender) {
  var unread = List<u8>()
  appender.file.read_with(at: @end, piece => unread.extend(piece))
  var rest = unread[..]
  while rest.cut('\n') is (line, some(after)) {
    // A power cut can leave zeros in the line that was being written, which nobody has acted on.
    if after.is_empty() and line.has(0) { break }
    @replay(line)
    rest = after
  }

  // Part of an entry is never JSON. So a last line that is has only lost its newline, perhaps to
  // someone's text editor, and may be a withdrawal that was acted on.
  unended = rest.trim_end_chars("\u{0}")
  if unended.utf8() is some(text) and json.RawJson.read_json(text) is not none {
    @replay(unended)
    appender.cut_to(@end - 1)
    end_line(edit appender)
  }

  appender.cut_to(@end)

  // A writer may have been killed before its sync. Acting on a line that a power cut then took back
  // would give one version number to two different sets of shares.
  appender.sync()
}

fn end_line(edit appender: io.Appender) {
  claim before io.Appender.add(_, added) { added == "\n".bytes }

  appender.add("\n")
}

fn Journal.replay(edit self, line: [u8]) {
  damage = Damage.bad_line(@line_count + 1)
  entry = json.decode_saved<Entry>(line) catch _ { fail damage }
  @keep(entry, story_after(@stories, entry) catch _ { fail damage })
  (@line_count, @end) = (@line_count + 1, @end + line.size + 1)
}

fn Journal.keep(edit self, entry: Entry, take next: Story) {
  proved require if @stories.get(entry.story) is some(earlier) { next.follows(earlier) }
  claim if entry.judged_without is some(numbers) {
    @judged_without.get(entry.story) is some(servers)
      and every number in numbers { servers.has(number) }
  }

  @stories[entry.story] = next
  if entry.snapshot() is some(snapshot) { @snapshots[entry.story] = snapshot }
  if entry.judged_without is some(numbers) {
    @judged_without.get_or_insert(entry.story, Set()).extend(numbers)
  }
}

fn story_after(stories: Stories, entry: Entry) -> Story fails Refusal {
  match entry.action {
    :submit(_) if stories.has(entry.story) => fail Refusal.story_exists
    :submit(headlines) => Story.new(headlines)
    :change(change) => {
      item = stories.get(entry.story) else fail Refusal.no_such_story
      next = item.after(change, entry.leader)
      if entry.leader is some(number) and not next.keeps(number) { fail Refusal.out_of_turn }
      next
    }
  }
}
