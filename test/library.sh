#!/bin/sh
# Adds the library to another project, which then plans from JSON and from figures built in code.
set -eu
library=$(cd "$(dirname "$0")/.." && pwd)
scratch=$(mktemp -d)
trap 'rm -rf "$scratch"' EXIT
cd "$scratch"

stet new caller tool empty > /dev/null
cd caller
stet add "$library" physics/helium

cat > src/main.stet <<'END'
import io
import physics/helium { Delivery, Department }

fn main() {
  var figures = Department.from_json(io.read_stdin())
  cut = helium.plan(figures)
  figures.deliveries.push(Delivery { day: 1, liters: 2000 })
  restored = helium.plan(figures)
  Console.print("{cut.postponed().size} postponed, and then {restored.postponed().size}")
}
END

printed=$(stet run src/main.stet < "$library/examples/cut-delivery.json")
test "$printed" = "2 postponed, and then 0"
