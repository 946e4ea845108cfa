// Merges four records of one customer, and prints the result and how it was reached.
import survivor { Field, Policy, Record, Rule, merge }
import time
import unicode

fn is_email(value: Str) -> Bool { value.count("@") == 1 }

fn customer_policy() -> Policy {
  Policy.new(sources: [["crm"], ["billing", "shop"]], rules: [
    Rule { fields: [Field { name: "name", key: unicode.name_key }], strategy: :most_votes },
    Rule { fields: [Field { name: "email", is_valid: is_email }], strategy: :newest },
    Rule {
      fields: [
        Field { name: "street", is_required: true },
        Field { name: "flat" },
        Field { name: "city", is_required: true },
      ],
      strategy: :most_trusted,
      preferred_sources: ["shop"],  // Its parcels have to arrive.
    },
    Rule.field("phone", :most_trusted),
  ])
}

fn customer(source: Str, id: Str, day: Str, values: [(Text, Text)]) -> Record {
  updated = time.parse("{day}T00:00:00Z") else panic("the demo's dates are valid")
  Record { source, id, updated, values: Map.of_pairs(values) }
}

fn duplicates() -> List<Record> {
  [
    customer("crm", "17", "2024-03-01", [
      ("name", "A. Okafor"),
      ("email", "ada@old.example"),
      ("street", "4 Mill Lane"),
      ("flat", "2B"),
      ("city", "Leeds"),
    ]),
    customer("billing", "9", "2026-05-12", [
      ("name", "Ada Okafor"),
      ("email", "ada@new.example"),
      ("city", "York"),
    ]),
    customer("shop", "204", "2025-01-20", [
      ("name", "ADA OKAFOR"),
      ("street", "31 Park Road"),
      ("city", "Hull"),
    ]),
    customer("shop", "377", "2026-04-02", [
      ("name", "ada okafor"),
      ("email", "none"),
      ("street", "8 Abbey Walk"),
      ("city", "York"),
    ]),
  ]
}

fn main() {
  merged = merge(customer_policy(), duplicates())
  for field, value in merged.values { Console.print("{field} = {value}") }
  Console.print("")
  Console.print(merged.explain())
}
