// One story's headlines, how far its trial has come, and what the front page should show for it.
// Headlines are numbered from 1, in the order that the editor gave them.
import json { Json }
import unicode

part story_claims

pub type Stage = queued | starting | running(since: Moment) | ended(Outcome)

// Each outcome holds the headline that stays on the page. There's none if all were withdrawn.
pub type Outcome = winner(Int) | overridden(Int?) | no_clear_difference(Int)

pub type Change =
  | withdraw(Int)
  | cancel  // Every headline is withdrawn at once.
  | override(Int)
  | reword(Int, Text)
  | admit                              // The trial gets a slot.
  | confirm(version: Int, at: Moment)  // The publisher has accepted this version of the shares.
  | retire(Int)
  | expire  // The trial's time is up.

pub Change is Json

pub table Refusal   | message: LogLine {
  no_such_story     | "there's no such story"
  story_exists      | "that story was already submitted"
  too_few_headlines | "a trial needs at least two headlines"
  blank_headline    | "a headline can't be blank"
  not_utf8          | "a headline or a new story's id has to be UTF-8"
  repeated_headline | "two of the headlines are the same"
  no_such_headline  | "the story has no headline with that number"
  was_withdrawn     | "that headline was withdrawn"
  out_of_turn       | "the trial isn't at the stage for that"
}

pub type Story {
  pub readonly texts: List<Text>,
  pub readonly withdrawn: Set<Int> = Set(),
  // The words that each withdrawn headline had when it was withdrawn, or has had since.
  pub readonly withdrawn_texts: Set<Text> = Set(),
  pub readonly retired: Set<Int> = Set(),
  pub readonly stage: Stage = :queued,
  // A trial keeps its slot until its split has left the page, which is a little after it ends.
  pub readonly holds_slot: Bool = false,
  // This goes up whenever the headlines to show change, or their words do, and at every cancel.
  pub readonly version: Int = 1,
  pub readonly confirmed_version: Int = 0,
  // The first version that has the present shares. Any later ones reword or repeat them.
  pub readonly shares_version: Int = 1,
  // The version as of an editor's last decision.
  edited_version: Int = 0,
}
  claim if @stage is :starting | :running(_) { @holds_slot }
  claim if @stage is :ended(outcome) and outcome.headline() is some(kept) {
    1 <= kept <= @texts.size and not @withdrawn.has(kept)
  }
  claim @confirmed_version <= @version and @shares_version <= @version

  // Words that were withdrawn belong to no headline that could go on the page, and no two of those
  // have the same words.
  claim every index, text in @texts { @withdrawn_texts.has(text) == @withdrawn.has(index + 1) }
  claim every index, text in @texts {
    @withdrawn.has(index + 1)
      or every other in 0..@texts.size { other == index or @texts[other] != text }
  }

  // A trial that hasn't ended has two headlines to compare.
  claim @stage is :ended(_) or any first: Int {
    @is_contender(first) and any second: Int { second != first and @is_contender(second) }
  }

pub fn Stage.describe(self) -> Text {
  match self {
    :queued => "queued"
    :starting => "starting"
    :running(since) => "running since {since}"
    :ended(:winner(number)) => "headline {number} won"
    :ended(:overridden(some(number))) => "editor's override, headline {number} stays"
    :ended(:overridden(none)) => "editor's override, no headline is left"
    :ended(:no_clear_difference(number)) => "no clear difference, headline {number} stays"
  }
}

pub fn Outcome.headline(self) -> Int? {
  match self {
    :winner(number) | :no_clear_difference(number) => number
    :overridden(number) => number
  }
}

// Two headlines can't have the same text, or withdrawing one would leave its words on the page.
pub fn Story.new(headlines: [Text]) -> Story {
  claim if succeeds { result.confirmed_version == 0 }

  texts: List<Text> = headlines.map(text => copy unicode.trim(text))
  if texts.size < 2 { fail Refusal.too_few_headlines }
  if texts.any(text => text.is_empty()) { fail Refusal.blank_headline }
  if Set.of(texts).size < texts.size { fail Refusal.repeated_headline }
  Story { texts }
}

pub fn Story.has_headline(self, number: Int) -> Bool { 1 <= number <= @texts.size }

// Returns true if the headline already has those words, once they're trimmed.
pub fn Story.has_words(self, number: Int, words: Str) -> Bool {
  @has_headline(number) and @texts[number - 1] == unicode.trim(words)
}

pub spec fn Story.is_contender(self, number: Int) -> Bool {
  1 <= number <= @texts.size and not @withdrawn.has(number) and not @retired.has(number)
}

// It's a contender, or else there are none and it isn't withdrawn.
pub spec fn Story.is_candidate(self, number: Int) -> Bool {
  @is_contender(number)
    or (1 <= number <= @texts.size
      and not @withdrawn.has(number)
      and every other: Int { not @is_contender(other) })
}

// Nothing that had been decided about the story has been undone.
pub spec fn Story.follows(self, earlier: Story) -> Bool {
  @texts.size == earlier.texts.size
    and @version >= earlier.version
    and (every number in earlier.withdrawn { @withdrawn.has(number) })
    and (every text in earlier.withdrawn_texts { @withdrawn_texts.has(text) })
    and (every number in earlier.retired { @retired.has(number) })
    and (earlier.stage is not :ended(_) or @stage is :ended(_))
    and (earlier.stage is not :ended(:overridden(_)) or @stage is :ended(:overridden(_)))
}

fn Story.not_withdrawn(self) -> List<Int> {
  claim every number: Int {
    result.has(number) == (@has_headline(number) and not @withdrawn.has(number))
  }

  claim result.all_distinct(number => number)

  numbers_except(@texts.size, @withdrawn)
}

// This is given no texts, so the prover can tell that rewording doesn't change its result.
fn numbers_except(count: Size, left_out: Set<Int>) -> List<Int> {
  claim every number: Int {
    result.has(number) == (1 <= number <= count and not left_out.has(number))
  }

  claim result.all_distinct(number => number)

  var numbers = List<Int>()
  for index in 0..count {
    if not left_out.has(index + 1) { numbers.push(index + 1) }
  }

  numbers
}

// Returns the headlines that are neither withdrawn nor retired.
pub fn Story.contenders(self) -> List<Int> {
  claim every number: Int { result.has(number) == @is_contender(number) }
  claim result.all_distinct(number => number)

  @not_withdrawn().filter(number => not @retired.has(number))
}

// Returns the headlines that the program may choose to keep, lowest number first.
pub fn Story.candidates(self) -> List<Int> {
  claim every number: Int { result.has(number) == @is_candidate(number) }

  @candidates_among(@not_withdrawn())
}

// Returns the candidates that would remain if that headline were withdrawn.
pub fn Story.candidates_without(self, number: Int) -> List<Int> {
  @candidates_among(@not_withdrawn().filter(other => other != number))
}

// Retired headlines are candidates only if no others are left.
fn Story.candidates_among(self, take numbers: List<Int>) -> List<Int> {
  contenders = numbers.filter(number => not @retired.has(number))
  if contenders.is_empty() { numbers } else { contenders }
}

fn Story.rivals_of(self, number: Int) -> List<Int> {
  claim every other: Int {
    result.has(other) == (other != number and @is_contender(other))
  }

  claim if result is [first, second, ..] {
    first != second and result.has(first) and result.has(second)
  }

  @contenders().filter(other => other != number)
}

// Returns the headlines that should be on the page. They share the story's traffic equally.
pub fn Story.shown(self) -> List<Int> {
  claim every number in result { @has_headline(number) and not @withdrawn.has(number) }
  claim if result.size > 1 { @holds_slot }

  // A split has every contender, and no headline that was retired.
  claim if @stage is :starting | :running(_) {
    every number: Int { result.has(number) == @is_contender(number) }
  }

  claim if @stage is :ended(outcome) { result.size <= 1 and result.first() == outcome.headline() }

  match @stage {
    :queued => copy @contenders().first_items(1)
    :starting | :running(_) => @contenders()
    :ended(outcome) => if outcome.headline() is some(kept) { [kept] } else { [] }
  }
}

// Returns true if the trial has ended, and that headline is the one that stays.
pub fn Story.keeps(self, number: Int) -> Bool {
  @stage is :ended(outcome) and outcome.headline() == number
}

// A story that the publisher has never accepted may not be on the site, and could never start.
pub fn Story.is_ready_for_slot(self) -> Bool { @stage is :queued and @confirmed_version > 0 }

pub fn Story.needs_publishing(self) -> Bool { @confirmed_version < @version }

// Returns true if the page may still show something that an editor has ruled out.
pub fn Story.is_urgent(self) -> Bool { @confirmed_version < @edited_version }

// Returns the story as it is after the change. If that calls for a headline to be chosen, it's
// `leader`, or the first candidate if `leader` isn't one.
pub fn Story.after(self, change: Change, leader: Int? = none) -> Story fails Refusal {
  // The journal relies on these two. The rest are in story_claims.stet, by topic.
  claim if succeeds { result.follows(self) }
  claim if succeeds and result.holds_slot { @holds_slot or change is :admit }

  match change {
    :withdraw(number) => @after_withdrawal(number, leader)
    :cancel => @after_cancellation()
    :override(number) => @after_override(number)
    :reword(number, words) => @after_rewording(number, words)
    :admit => @after_admission()
    :confirm(version, at) => @after_confirmation(version, at)
    :retire(number) => @after_retirement(number)
    :expire => @after_expiry(leader)
  }
}

// Gives the story a new version if its shares differ from the earlier story's.
fn Story.versioned(take self, earlier: Story) -> Story {
  if @shown() == earlier.shown() { return self }
  version = @version + 1
  Story { ..self, version, shares_version: version }
}

// Marks the present version as an editor's decision, which goes first until it's confirmed.
fn Story.made_urgent(take self) -> Story {
  edited_version = @version
  Story { ..self, edited_version }
}

fn choose(candidates: [Int], leader: Int?) -> Int? {
  if leader is some(number) and candidates.has(number) { number } else { candidates.first() }
}

fn Story.after_withdrawal(self, number: Int, leader: Int?) -> Story {
  if not @has_headline(number) { fail Refusal.no_such_headline }

  // An editor who leaves nothing to compare, or removes the trial's result, has decided it.
  others = @rivals_of(number)
  is_decided = if @stage is :ended(outcome) {
    outcome.headline() == number
  } else {
    others.size < 2
  }

  fallback = choose(@candidates_without(number), leader)
  stage: Stage = if is_decided { :ended(:overridden(fallback)) } else { @stage }
  withdrawn = @withdrawn.union(Set.of([number]))
  withdrawn_texts = @withdrawn_texts.union(Set.of([@texts[number - 1]]))
  Story { ..self, withdrawn, withdrawn_texts, stage }.versioned(self).made_urgent()
}

fn Story.after_cancellation(self) -> Story {
  withdrawn = @withdrawn.union(Set.of(@not_withdrawn()))
  withdrawn_texts = @withdrawn_texts.union(Set.of(@texts))
  next = Story { ..self, withdrawn, withdrawn_texts, stage: :ended(:overridden(none)) }

  // There's a new version even if no headline was left, since a 404 from the wrong address may have
  // counted as accepting the last one.
  Story { ..next.versioned(self), version: @version + 1 }.made_urgent()
}

fn Story.after_override(self, number: Int) -> Story {
  if not @has_headline(number) { fail Refusal.no_such_headline }
  if @withdrawn.has(number) { fail Refusal.was_withdrawn }
  Story { ..self, stage: :ended(:overridden(number)) }.versioned(self).made_urgent()
}

fn Story.after_rewording(self, number: Int, words: Str) -> Story {
  if not @has_headline(number) { fail Refusal.no_such_headline }
  text: Text = copy unicode.trim(words)
  if text.is_empty() { fail Refusal.blank_headline }
  if @not_withdrawn().any(other => other != number and @texts[other - 1] == text) {
    fail Refusal.repeated_headline
  }

  // A withdrawn headline mustn't get back to the page under another's number.
  var withdrawn_texts = @withdrawn_texts, texts = @texts
  if @withdrawn.has(number) {
    withdrawn_texts.add(text)
  } else if withdrawn_texts.has(text) {
    fail Refusal.was_withdrawn
  }

  changes_page = @shown().has(number) and text != @texts[number - 1]
  texts[number - 1] = text
  next = Story { ..self, texts, withdrawn_texts }
  if changes_page { Story { ..next, version: @version + 1 }.made_urgent() } else { next }
}

// This doesn't ask whether the story is ready, since older journals admit ones that weren't.
fn Story.after_admission(self) -> Story {
  if @stage is not :queued { fail Refusal.out_of_turn }
  Story { ..self, stage: :starting, holds_slot: true }.versioned(self)
}

// The trial's clock starts once its split is on the page. Until then one headline had all the
// traffic, and counting that would compare the headlines over different times.
fn Story.after_confirmation(self, version: Int, at: Moment) -> Story {
  if version > @version { fail Refusal.out_of_turn }
  has_shares = version >= @shares_version
  stage: Stage = if @stage is :starting and has_shares { :running(at) } else { @stage }
  holds_slot = @holds_slot and not (@stage is :ended(_) and has_shares)
  Story { ..self, stage, holds_slot, confirmed_version: max(version, @confirmed_version) }
}

fn Story.after_retirement(self, number: Int) -> Story {
  if @stage is not :running(_) or not @contenders().has(number) { fail Refusal.out_of_turn }
  others = @rivals_of(number)
  stage: Stage = if others is [last] { :ended(:winner(last)) } else { @stage }
  Story { ..self, retired: @retired.union(Set.of([number])), stage }.versioned(self)
}

fn Story.after_expiry(self, leader: Int?) -> Story {
  Story { ..self, stage: :ended(@outcome_at_expiry(leader)) }.versioned(self)
}

fn Story.outcome_at_expiry(self, leader: Int?) -> Outcome {
  claim never panics

  if @stage is not :running(_) { fail Refusal.out_of_turn }
  kept = choose(@contenders(), leader) else panic("a running trial has at least two contenders")
  :no_clear_difference(kept)
}
