// Writes a choice out for a person to read. A caller's text is escaped, so that it can't pass for a
// line of the report.

import ./choice { Candidate, Choice }
import ./quoting { quote, show_name }
import ./record { Origin }

internal fn report_lines(choice: Choice) -> List<Text> {
  fields = choice.fields.map(field => show_name(field))
  mark = if choice.is_stale { " (stale)" } else { "" }
  var lines: List<Text> = ["{fields.join(", ")}: {choice.reason}{mark}"]
  if choice.winner is some(winner) { lines.push("  chosen     {with_votes(choice, winner)}") }
  for supporter in choice.supporters {
    values = with_origin(choice, supporter.values, supporter.origin, supporter.date)
    lines.push("  agrees     {values}")
  }

  for other in choice.runners_up {
    lines.push("  runner-up  {with_votes(choice, other.candidate)} ({other.reason})")
  }

  for rejection in choice.rejected {
    values = with_origin(choice, rejection.values, rejection.origin, rejection.date)
    cause = rejection.future_field.map(latest => ": {latest}") else ""
    lines.push("  rejected   {values} ({rejection.fault}{cause})")
  }

  for pin in choice.unmet_pins { lines.push("  unmet pin  {pin}") }
  lines
}

fn with_votes(choice: Choice, candidate: Candidate) -> Text {
  votes = candidate.votes.with_noun("vote", "votes")
  "{with_origin(choice, candidate.values, candidate.origin, candidate.date)}, {votes}"
}

fn with_origin(choice: Choice, values: Map<Text, Text>, origin: Origin, date: Moment?) -> Text {
  quoted = choice.fields.map(field => values.get(field).map(value => quote(value)) else "-")
  updated = origin.updated.map(time => " at {time}") else ""
  confirmed = if date != origin.updated and date is some(time) { ", confirmed {time}" } else { "" }
  "{quoted.join(", ")} from {origin}{updated}{confirmed}"
}
