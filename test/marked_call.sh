#!/bin/sh
# Checks that overcommitting needs a clearly marked call. Only an importer can see the mark, so this
# makes a program whose scheduler is a package that imports numa, and has the compiler judge it.
set -eu

project=$(mktemp -d)
trap 'rm -rf "$project"' EXIT
mkdir "$project/numa" "$project/scheduler" "$project/src"
cp -R numa.stet src "$project/numa"
if [ -d proofs ]; then cp -R proofs "$project/numa"; fi
version=$(head -n 1 package.stet)
cd "$project"

cat > src/main.stet <<'END'
import numa { Guest, Host }
import scheduler

fn main() { _ = scheduler.rank(Host.new([], []), Guest { cpus: 1, memory: 1 }) }
END

# Has the scheduler make the call $2, under the `uses` list $1.
write_scheduler() {
  cat > scheduler/scheduler.stet <<END
pub module

import numa { Guest, Host, Ranking }

pub fn rank(host: Host, guest: Guest) -> Ranking? uses $1 { ($2) catch _ { return none } }
END
}

# Expects the verdict $1 when the other arguments follow the scheduler's entry in package.stet.
expect_verdict() {
  verdict=$1
  shift
  printf '%s\n' "$version" 'folder numa restricted' 'folder scheduler restricted' "$@" > package.stet
  stet check > report 2>&1 || true
  if ! tail -n 1 report | grep -q "^check: $verdict"; then
    echo "expected \"$verdict\" with: $*"
    cat scheduler/scheduler.stet report
    exit 1
  fi
}

no_opt_outs='  nobody may use other opt-outs'

# Expects the call $2 to need no grant, and the call $3, of the method $1, to be an opt-out.
expect_marked() {
  grant="  may use numa.Host.$1"
  only_main="  only src/main may use numa.Host.$1"

  write_scheduler nothing "$2"
  expect_verdict passed limits "$no_opt_outs" "$only_main"

  write_scheduler "numa.Host.$1" "$3"
  expect_verdict passed "$grant"
  expect_verdict 'FAILED .*(package-not-granted): 1 error'
  expect_verdict 'FAILED .*(over-limits): 1 error' "$grant" limits "$no_opt_outs"
  expect_verdict 'FAILED .*(over-limits): 1 error' "$grant" limits "$only_main"
}

expect_marked place_overcommitted 'host.place(guest)' 'host.place_overcommitted(guest, 1)'

layout='host.place(guest).placements[0].layout'
expect_marked start_overcommitted "host.start($layout).place(guest)" \
  "host.start_overcommitted($layout, 1).place(guest)"
