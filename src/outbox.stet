// Chooses which story gets the publisher's next turn. Only ids wait here, so several changes to a
// story take one turn, and nothing stale can be sent.
import ./journal { Stories }

// `rushed` is the story that had the last turn because it was urgent, and the version that it had.
pub type Outbox { waiting: Set<Text> = Set(), rushed: (Text, Int)? = none }

pub fn Outbox.new() -> Outbox { Outbox {} }

// Editors' decisions go first, and otherwise the story that has waited longest. The story leaves
// the line, and rejoins at the back if it still needs publishing.
pub fn Outbox.next(edit self, stories: Stories) -> Text? {
  // The publisher's task is never idle while a story needs publishing.
  claim if stories.any((_, item) => item.needs_publishing()) { result is not none }

  for id, item in stories {
    if item.needs_publishing() { @waiting.add(id) }
  }

  // After an urgent turn has failed, the next is an ordinary one, so that stories which the
  // publisher always rejects can't take them all.
  rush_failed = @rushed.take() is some((id, version)) and stories[id].confirmed_version < version
  line = @waiting.keys()
  prove every id, item in stories {
    if item.needs_publishing() { @waiting.has(id) and line.has(id) }
  }

  urgent = if rush_failed { none } else { line.first_where(id => stories[id].is_urgent()) }
  chosen = try (urgent else line.first())
  if urgent is not none { @rushed = (chosen, stories[chosen].version) }
  @waiting.retain(id => id != chosen)
  chosen
}
