#!/bin/sh
# Adds the library to another project, and plans, books and shelves the example from there.
set -eu
project=$(cd "$(dirname "$0")/.." && pwd)

stet new caller tool empty
cd caller
stet add "$project" officina/donors

# The caller is the example in README.md, so that has to compile and be right too.
sed -n '/^```stet$/,/^```$/p' "$project/README.md" | grep -v '^```' > src/main.stet
cat >> src/main.stet <<'END'

const example: [u8] = embed "officina.json"

fn main() {
  print_destinations(example.utf8_lossy())
  book_and_return(example.utf8_lossy())
  make_room(example.utf8_lossy())
}
END
cp "$project/examples/officina.json" src
stet run src/main.stet > destinations
diff - destinations <<'END'
Rossi gets a pump from the spares
Ferri gets a valve from FA-1042
Greco gets a group head from FA-5566
Conti gets a boiler from FA-5566
Back in the spares
  #2 GR-61 (group head): broken
Shelved from FA-1042
  #2 GR-61 (group head): good
END
