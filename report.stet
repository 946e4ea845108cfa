// Writes a choice out for a person to read. Text from the records is escaped, so that it can't pass
// for a line of the report.

import json
import ./choice { Candidate, Choice }
import ./record { Origin }

internal fn describe(choice: Choice) -> Text {
  var out = "{choice.fields.join(", ")}: {choice.reason}\n"
  if choice.winner is some(winner) { out.add("  chosen     {with_votes(choice, winner)}\n") }
  for supporter in choice.supporters {
    out.add("  agrees     {with_origin(choice, supporter.values, supporter.origin)}\n")
  }

  for other in choice.runners_up {
    out.add("  runner-up  {with_votes(choice, other.candidate)} ({other.reason})\n")
  }

  for rejection in choice.rejected {
    values = with_origin(choice, rejection.values, rejection.origin)
    out.add("  rejected   {values} ({rejection.fault})\n")
  }

  out
}

fn with_votes(choice: Choice, candidate: Candidate) -> Text {
  votes = candidate.votes.with_noun("vote", "votes")
  "{with_origin(choice, candidate.values, candidate.origin)}, {votes}"
}

fn with_origin(choice: Choice, values: Map<Text, Text>, origin: Origin) -> Text {
  quoted = choice.fields.map(field => values.get(field).map(value => json.quote(value)) else "-")
  name = "{origin}"
  "{quoted.join(", ")} from {if name.has_controls() { json.quote(name) } else { name }}"
}
