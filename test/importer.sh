#!/bin/sh
# Adds the package to a new program that brings its own `is_valid` and `key`, and releases that.
# A guard that only a claim can prove passes the package's own checks, and yet fails there.
set -eu
package=$PWD
program=$(mktemp -d)
trap 'rm -rf "$program"' EXIT
cd "$program"

stet new . tool empty
stet add "$package" data/survivor > added.txt 2>&1 || { cat added.txt; exit 1; }
if grep panic added.txt; then exit 1; fi

cat > src/main.stet <<'END'
import data/survivor { Field, Policy, Record, Rule, merge }
import unicode

fn is_capitalized(value: Str) -> Bool { value[0] is 'A'..='Z' }

fn named(source: Str, name: Str) -> Record {
  Record { source, id: "1", values: Map.of_pairs([("name", copy name)]) }
}

fn main() {
  name = Field { name: "name", is_valid: is_capitalized, key: unicode.name_key }
  rule = Rule { fields: [name], strategy: :most_votes }
  policy = Policy.new([["crm"], ["billing"], ["shop", "web"]], [rule])
  records = [named("crm", "Ann"), named("billing", "ann"), named("shop", "BEA"), named("web", "Bea")]
  Console.print(merge(policy, records).values.get("name") else "no name")
}
END

stet release
test "$(out/main)" = BEA
