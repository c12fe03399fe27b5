// What's proved of `Story.after`, by topic. `next` is the story after a change that it accepted.
part of story

pub proof fn rules_for_refusals(story: Story, change: Change, leader: Int?) {
  // Any headline can be withdrawn, and any story can be canceled.
  claim if change is :withdraw(number) {
    (story.after(change, leader) succeeds) == story.has_headline(number)
  }

  claim if change is :cancel { story.after(change, leader) succeeds }

  // An editor can choose any headline that wasn't withdrawn.
  claim if change is :override(number) {
    (story.after(change, leader) succeeds)
      == (story.has_headline(number) and not story.withdrawn.has(number))
  }

  // Any headline can be given any words, unless they're blank, or could reach the page twice or
  // after their withdrawal.
  claim if change is :reword(number, words) {
    text = unicode.trim(words)
    (story.after(change, leader) succeeds)
      == (story.has_headline(number)
        and not text.is_empty()
        and (story.withdrawn.has(number) or not story.withdrawn_texts.has(text))
        and every index, other in story.texts {
          index + 1 == number or story.withdrawn.has(index + 1) or other != text
        })
  }

  // The worker can give a verdict on any running trial, and on no other.
  claim if change is :retire(number) {
    (story.after(change, leader) succeeds)
      == (story.stage is :running(_) and story.is_contender(number))
  }

  claim if change is :expire {
    (story.after(change, leader) succeeds) == (story.stage is :running(_))
  }
}

pub proof fn rules_for_headlines(story: Story, change: Change, leader: Int?, next: Story) {
  require story.after(change, leader) returns actual and identical(actual, next)

  // A change takes out the headlines that it names.
  claim if change is :withdraw(number) { next.withdrawn.has(number) }
  claim if change is :cancel {
    every number in 1..=story.texts.size { next.withdrawn.has(number) }
  }

  claim if change is :retire(number) { next.retired.has(number) }

  // Only rewording changes any words, and it changes only that headline's words.
  claim change is :reword(_, _) or next.texts == story.texts
  claim if change is :reword(number, words) {
    every index, text in next.texts {
      text == if index + 1 == number { unicode.trim(words) } else { story.texts[index][..] }
    }
  }

  claim if change is :reword(_, _) {
    next.shown() == story.shown()
      and next.stage == story.stage
      and next.holds_slot == story.holds_slot
      and identical(next.withdrawn, story.withdrawn)
      and identical(next.retired, story.retired)
  }
}

pub proof fn rules_for_slots(story: Story, change: Change, leader: Int?, next: Story) {
  require story.after(change, leader) returns actual and identical(actual, next)

  // The trial starts when the publisher accepts its split, whatever was reworded since.
  claim if story.stage is :starting and change is :confirm(version, at) {
    next.stage == if version >= story.shares_version { Stage.running(at) } else { story.stage }
  }

  // A running trial is never started again.
  claim if story.stage is :running(_) { next.stage == story.stage or next.stage is :ended(_) }

  // A slot is freed exactly when the publisher has accepted the trial's ending.
  claim if story.holds_slot {
    next.holds_slot
      != (story.stage is :ended(_)
        and change is :confirm(version, _)
        and version >= story.shares_version)
  }
}

pub proof fn rules_for_endings(story: Story, change: Change, leader: Int?, next: Story) {
  require story.after(change, leader) returns actual and identical(actual, next)

  // These changes always end a trial.
  claim if change is :cancel { next.stage == :ended(:overridden(none)) }
  claim if change is :override(number) { next.stage == :ended(:overridden(number)) }
  claim if change is :expire { next.stage is :ended(:no_clear_difference(_)) }

  // Each ending has its own cause, and a winner is the only contender that's left.
  claim if next.stage != story.stage and next.stage is :ended(outcome) {
    match outcome {
      :winner(kept) => change is :retire(_)
        and every number: Int { next.is_contender(number) == (number == kept) }
      :no_clear_difference(kept) => change is :expire and next.is_contender(kept)
      :overridden(_) => change is :withdraw(_) | :cancel | :override(_)
    }
  }

  // A result stands until an editor overrides it or withdraws its headline.
  claim if story.stage is :ended(outcome) and next.stage != story.stage {
    next.stage is :ended(:overridden(_))
      and (change is :override(_) | :cancel
        or (change is :withdraw(number) and outcome.headline() == number))
  }

  // When a headline has to be chosen, it's a candidate, and it's the leader if that's one.
  claim if change is :expire or (change is :withdraw(gone) and story.keeps(gone)) {
    every number: Int {
      (not next.keeps(number) or next.is_candidate(number))
        and (leader != number or not next.is_candidate(number) or next.keeps(number))
    }
  }
}

pub proof fn rules_for_versions(story: Story, change: Change, leader: Int?, next: Story) {
  require story.after(change, leader) returns actual and identical(actual, next)

  // New shares get a new version, which needs publishing.
  claim if next.shown() != story.shown() {
    next.version > story.version and next.needs_publishing()
  }

  claim next.shares_version
    == if next.shown() == story.shown() { story.shares_version } else { next.version }

  // One version never stands for two wordings.
  claim if next.version == story.version {
    every number in story.shown() { next.texts[number - 1] == story.texts[number - 1] }
  }

  // New words are urgent if the headline has a share. Otherwise there's nothing new to publish.
  claim if change is :reword(number, words) {
    if story.shown().has(number) and story.texts[number - 1] != unicode.trim(words) {
      next.version > story.version and next.needs_publishing() and next.is_urgent()
    } else {
      next.version == story.version and next.is_urgent() == story.is_urgent()
    }
  }

  // Whatever the publisher was thought to have, a cancel leaves an empty list to be sent first.
  claim if change is :cancel {
    next.shown().is_empty()
      and next.version > story.version
      and next.needs_publishing()
      and next.is_urgent()
  }

  // A version counts as accepted only once it's confirmed, and from then on.
  claim next.confirmed_version
    == if change is :confirm(version, _) {
      max(version, story.confirmed_version)
    } else {
      story.confirmed_version
    }

  // A story needs publishing until its newest version is confirmed.
  claim if story.needs_publishing() and not next.needs_publishing() {
    change is :confirm(version, _) and version == next.version
  }
}
