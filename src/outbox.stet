// Chooses which story gets the publisher's next turn. Only ids wait here, so several changes to a
// story take one turn, and nothing stale can be sent.
import ./journal { Stories }

pub type Outbox {
  waiting: Set<Text> = Set(),
  // After an urgent turn has failed, the next is an ordinary one, so that stories which the
  // publisher always rejects can't take them all.
  rush_failed: Bool = false,
}

pub type Answer =
  | accepted
  | not_on_site(status: Int)  // A 404 or 410 to an empty list, which counts as accepting it.
  | too_soon                  // The publisher's rate limit, which says nothing about the story.
  | failed

pub fn Outbox.new() -> Outbox { Outbox {} }

// Editors' decisions go first, and otherwise the story that has waited longest.
pub fn Outbox.next(edit self, stories: Stories) -> Text? {
  // The publisher's task is never idle while a story needs publishing.
  claim if stories.any((_, item) => item.needs_publishing()) { result is not none }

  for id, item in stories {
    if item.needs_publishing() { @waiting.add(id) }
  }

  line = @waiting.keys()
  prove every id, item in stories {
    if item.needs_publishing() { @waiting.has(id) and line.has(id) }
  }

  urgent = if @rush_failed { none } else { line.first_where(id => stories[id].is_urgent()) }
  copy try (urgent else line.first())
}

// The story leaves the line, and rejoins at the back if it still needs publishing. A request that
// came too soon isn't a turn, or the line could fall into step with the limit, and the same story
// would miss out every time.
pub fn Outbox.end_turn(edit self, id: Str, was_urgent: Bool, answer: Answer) {
  if answer is :too_soon { return }
  @rush_failed = was_urgent and answer is :failed and not @rush_failed
  @waiting.retain(other => other != id)
}
