// Chooses which queued story gets a free slot.
import ./journal { Entry, Stories }

// Returns the first story submitted that's ready for a slot, if there's one free.
fn next_to_admit(stories: Stories, max_trials: Int) -> Text? {
  claim (result is not none)
    == (stories.count((_, item) => item.holds_slot) < max_trials
      and stories.any((_, item) => item.stage is :queued and item.confirmed_version > 0))
  claim if result is some(id) {
    stories.get(id) is some(item) and item.stage is :queued and item.confirmed_version > 0
  }

  if stories.count((_, item) => item.holds_slot) >= max_trials { return none }
  for id, item in stories {
    if item.is_ready_for_slot() { return copy id }
  }

  none
}

pub fn admission_entry(stories: Stories, max_trials: Int) -> Entry? {
  Entry { at: Clock.now(), story: try next_to_admit(stories, max_trials), action: :change(:admit) }
}
