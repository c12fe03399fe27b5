const noon = Moment.from_ms(1_800_000_000_000)

fn story_after(changes: [Change]) -> Story {
  var story = Story.new(["A", "B", "C"])
  for change in changes { story = story.after(change) }
  story
}

fn trial_after(changes: List<Change>) -> Story {
  start: List<Change> = [:admit, :confirm(2, noon)]
  story_after(start + changes)
}

test "a story needs two or more different headlines" {
  expect Story.new(["A"]) fails :too_few_headlines
  expect Story.new(["A", " "]) fails :blank_headline
  expect Story.new(["A", "B", " A "]) fails :repeated_headline
}

test "a queued story shows its first headline, and a trial shows all of them" {
  expect story_after([]).shown() == [1]
  expect story_after([:withdraw(1)]).shown() == [2]
  expect story_after([:admit]).shown() == [1, 2, 3]
}

test "a trial starts only when the publisher has its split" {
  expect story_after([:admit, :confirm(1, noon)]).stage == :starting
  expect story_after([:admit, :confirm(2, noon)]).stage == :running(noon)
  expect trial_after([:retire(1), :confirm(3, noon + 1m)]).stage == :running(noon)
}

test "a trial frees its slot when the publisher has its ending" {
  expect trial_after([:expire, :confirm(2, noon)]).holds_slot
  expect not trial_after([:expire, :confirm(3, noon)]).holds_slot
}

test "the last headline that isn't retired wins" {
  expect trial_after([:retire(1)]).shown() == [2, 3]
  expect trial_after([:retire(1), :retire(3)]).stage == :ended(:winner(2))
  expect trial_after([:withdraw(1), :retire(3)]).stage == :ended(:winner(2))
}

test "when time is up, the leader stays, or else the editor's first contender" {
  expect trial_after([:retire(1)]).after(:expire, leader: 3).stage
    == :ended(:no_clear_difference(3))
  expect trial_after([:retire(1), :expire]).stage == :ended(:no_clear_difference(2))
}

test "retired headlines are candidates only when no contender is left" {
  expect trial_after([:retire(1), :override(1)]).candidates() == [2, 3]
  won = trial_after([:retire(1), :retire(2)])
  expect won.candidates() == [3] and won.candidates_without(3) == [1, 2]
  number = each(1..=3)
  expect won.after(:withdraw(number)).candidates() == won.candidates_without(number)
}

test "an editor can choose any headline that wasn't withdrawn, at any time" {
  expect story_after([:override(3)]).stage == :ended(:overridden(3))
  expect trial_after([:retire(1), :retire(2), :override(1)]).shown() == [1]
  expect trial_after([:withdraw(1), :override(1)]) fails :was_withdrawn
  expect trial_after([:override(4)]) fails :no_such_headline
  expect trial_after([:withdraw(0)]) fails :no_such_headline
}

test "a headline that's left by withdrawals isn't called a winner" {
  expect trial_after([:retire(1), :withdraw(2)]).stage == :ended(:overridden(3))
  expect trial_after([:retire(1), :retire(2), :withdraw(3)]).stage == :ended(:overridden(1))
  expect trial_after([:retire(1), :retire(2), :withdraw(1)]).stage == :ended(:winner(3))
  expect trial_after([:withdraw(1), :withdraw(2), :withdraw(3)]).shown().is_empty()
}

test "withdrawing a retired headline is urgent only if it may still be on the page" {
  expect not trial_after([:retire(1)]).is_urgent()
  expect trial_after([:retire(1), :withdraw(1)]).is_urgent()
  expect not trial_after([:retire(1), :confirm(3, noon), :withdraw(1)]).is_urgent()
}

test "at any stage, canceling is like withdrawing every headline, but makes just one version" {
  story = each(
    story_after([]),
    story_after([:admit]),
    trial_after([:retire(1)]),
    trial_after([:retire(1), :retire(2), :confirm(4, noon)]),
    trial_after([:withdraw(2), :expire]),
  )
  canceled = story.after(:cancel)
  one_by_one = story.after(:withdraw(1)).after(:withdraw(2)).after(:withdraw(3))
  version = story.version + 1
  expect canceled
    == Story { ..one_by_one, version, shares_version: version, edited_version: version }
  expect canceled.after(:cancel)
    == Story { ..canceled, version: version + 1, edited_version: version + 1 }
}

test "canceling again while the empty list is being sent frees the slot, and sends it once more" {
  story = trial_after([:cancel, :cancel, :confirm(3, noon)])
  expect not story.holds_slot and story.needs_publishing() and story.is_urgent()
}

test "an older request that's accepted late leaves the newer shares to be sent" {
  late = trial_after([:retire(1), :withdraw(2), :confirm(3, noon)])
  expect late.needs_publishing() and late.is_urgent() and late.holds_slot
  expect not late.after(:confirm(4, noon)).after(:confirm(3, noon)).needs_publishing()
  expect late.after(:confirm(5, noon)) fails :out_of_turn
}

test "at any stage, rewording changes just the words, and is urgent if the headline has a share" {
  unsent = each(
    story_after([]),
    trial_after([:retire(1)]),
    trial_after([:withdraw(1)]),
    trial_after([:retire(1), :retire(2)]),
    trial_after([:expire]),
    trial_after([:cancel]),
  )
  story = unsent.after(:confirm(unsent.version, noon))
  number = each(1..=3)
  reworded = story.after(:reword(number, "\u{a0}New \n"))
  expect reworded.texts == story.texts[..number - 1] + ["New"] + story.texts[number..]
  expect reworded.stage == story.stage and reworded.shown() == story.shown()
  expect reworded.withdrawn == story.withdrawn and reworded.retired == story.retired
  expect reworded.needs_publishing() == story.shown().has(number)
  expect reworded.is_urgent() == story.shown().has(number)
  expect story.after(:reword(number, " {story.texts[number - 1]} ")) == story
}

test "rewording doesn't hurry shares that are waiting, unless it gives them new words" {
  expect not trial_after([:retire(1), :reword(1, "New"), :reword(2, "B")]).is_urgent()
}

test "rewording while a request is under way holds up neither a trial's start nor its slot" {
  started = story_after([:admit, :reword(1, "New"), :confirm(each(2, 3), noon)])
  expect started.stage == :running(noon) and started.is_urgent() == (started.confirmed_version == 2)
  ended = trial_after([:expire, :reword(1, "New"), :confirm(3, noon)])
  expect not ended.holds_slot and ended.is_urgent()
  expect story_after([:reword(1, "New"), :admit, :confirm(2, noon)]).stage == :starting
}

test "new words can't be blank, or those of a headline that could still go on the page" {
  expect trial_after([:reword(each(Int.min_value(), 0, 4), "New")]) fails :no_such_headline
  expect trial_after([:reword(1, each("", " \u{a0}"))]) fails :blank_headline
  expect trial_after([:retire(3), :reword(1, each(" B", "C"))]) fails :repeated_headline
  expect trial_after([:withdraw(1), :reword(1, "B")]) fails :repeated_headline
  expect trial_after([:cancel, :reword(1, "B")]).texts == ["B", "B", "C"]
}

test "a withdrawn headline's words can't come back under another number" {
  expect trial_after([:withdraw(1), :reword(2, "A")]) fails :was_withdrawn
  expect trial_after([
    :withdraw(1),
    :reword(1, "New"),
    :reword(2, each("A", "New")),
  ]) fails :was_withdrawn

  // These words were never withdrawn.
  expect trial_after([:reword(1, "New"), :withdraw(1), :reword(2, "A")]).texts == ["New", "A", "C"]
}

type Number = Int where 0 <= it <= 4

type Step =
  | withdraw(Number)
  | cancel
  | override(Number)
  | reword(Number, Words)
  | retire(Number)
  | admit
  | confirm(Lag)
  | expire

table Words | text: Str {
  a         | "A"
  b         | " B "
  c         | "C"
  d         | "D"
  e         | "E"
  blank     | " "
}

fn Story.page(self) -> List<(Int, Text)> { @shown().map(number => (number, @texts[number - 1])) }

// How many versions behind the newest one a request is, by the time that it's accepted.
type Lag = Int where 0 <= it <= 2

test "whatever happens, the page has a headline to show, and each version means one thing" (
  steps: List<Step>,
  has_started: Bool,
) {
  var story = if has_started { trial_after([]) } else { story_after([]) }
  var versions = Map.of_pairs([(story.version, story.page())]), banned = Set<Text>()
  var page_version = if has_started { 2 } else { 0 }
  for step in steps {
    change: Change = match step {
      :withdraw(number) => :withdraw(number)
      :cancel => :cancel
      :override(number) => :override(number)
      :reword(number, words) => :reword(number, words.text)
      :retire(number) => :retire(number)
      :admit => :admit
      :confirm(lag) => :confirm(max(story.version - lag, 1), noon)
      :expire => :expire
    }

    had_ended = story.stage is :ended(_)
    was_running = story.stage is :running(_)
    story = story.after(change) catch _ { continue }
    expect story.shown().is_empty() == (story.withdrawn.size == 3)
    expect versions.get_or_insert(story.version, story.page()) == story.page()
    for number in story.withdrawn { banned.add(story.texts[number - 1]) }
    expect not story.page().any(((_, text)) => banned.has(text))
    expect story.stage is :ended(_) or (not had_ended and story.contenders().size >= 2)

    // The publisher keeps the highest version that it's sent.
    if change is :confirm(version, _) { page_version = max(page_version, version) }
    page = versions.get(page_version) else []
    expect story.needs_publishing() or page == story.page()
    expect story.needs_publishing() == (page_version != story.version)
    expect page.size <= 1 or story.holds_slot
    if story.stage is :running(_) and not was_running {
      expect page.map(((number, _)) => number) == story.contenders()
    }

    // A trial that's waiting for the publisher is never forgotten, or it would keep its slot.
    if story.holds_slot and story.stage is not :running(_) { expect story.needs_publishing() }
  }
}
