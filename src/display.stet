// What `status` and `report` print of a story.
import printf
import ./journal { Count, Journal, Snapshot }
import ./leader { FairRates }
import ./story { Story }

// Each headline is followed by its counts in each position.
pub fn status_text(journal: Journal, id: Str, item: Story, counts: [Count]) -> Text {
  heading(journal, id, item) + headline_lines(item, number => position_lines(counts, number))
}

// Each headline is followed by its totals and its fair rate.
pub fn report_text(journal: Journal, id: Str, item: Story, newest: Snapshot?) -> Text {
  heading(journal, id, item) + report_body(item, newest)
}

fn report_body(item: Story, newest: Snapshot?) -> Text {
  if newest is some(snapshot)
      and snapshot.counts.any(count => count.views > 0 and item.has_headline(count.headline)) {
    without = snapshot.left_out.sorted().map(number => ", without server {number}").join("")
    rates = leader.fair_rates(snapshot.counts, item.candidates())
    lines = headline_lines(item, number => total_line(snapshot.counts, number, rates))
    return "  counted at {snapshot.at}{without}\n{lines}"
  }

  "  nothing counted\n" + headline_lines(item, _ => "")
}

fn heading(journal: Journal, id: Str, item: Story) -> Text {
  note = if item.needs_publishing() { " (not published yet)" } else { "" }
  var lines = "{printf.replace_control_chars(id)}: {item.stage.describe()}{note}\n"
  if journal.judged_without.get(id) is some(servers) {
    for number in servers.keys().sorted() { lines.add("  judged without server {number}\n") }
  }

  lines
}

// Each headline's line is followed by what `details` returns for its number.
fn headline_lines(item: Story, details: fn(Int) -> Text) -> Text {
  var lines = ""
  for index, text in item.texts {
    number = index + 1
    lines.add("  {number}. {standing(item, number).pad_end(9)}  ")
    lines.add("{printf.replace_control_chars(text)}\n{details(number)}")
  }

  lines
}

fn position_lines(counts: [Count], number: Int) -> Text {
  var lines = ""
  for count in counts.filter(count => count.headline == number) {
    lines.add("       position {count.position}: {count.clicks} of {count.views} clicked\n")
  }

  lines
}

fn total_line(counts: [Count], number: Int, rates: FairRates?) -> Text {
  own = counts.filter(count => count.headline == number)
  (clicks, views) = (own.sum(count => i128(count.clicks)), own.sum(count => i128(count.views)))
  var line = "       {clicks} of {views} clicked"
  if rates?.percentage(number) is some(rate) { line.add(", fair rate {rate}") }
  if rates?.leader() == number { line.add(", leads") }
  line + "\n"
}

fn standing(item: Story, number: Int) -> Text {
  shown = item.shown()
  if shown.has(number) { return "{(100.0 / F64(shown.size)).to_fixed(0)}%" }
  if item.withdrawn.has(number) { return "withdrawn" }
  if item.retired.has(number) { "retired" } else { "0%" }
}
