#!/bin/sh
# Adds the package to a new project, as a user would, and runs tests/ and the README's examples there.
set -eu

package=$PWD
project=$(mktemp -d)
trap 'rm -rf "$project"' EXIT
cd "$project"

# Prints one of the README's code blocks in the given language, counting from 1.
readme_block() {
  awk -v opening="\`\`\`$1" -v wanted="$2" '
    $0 == "```" { is_inside = 0 }
    is_inside
    $0 == opening && ++seen == wanted { is_inside = 1 }
  ' "$package/README.md"
}

stet new . tool empty
stet add "$package" local/emitter
readme_block stet 1 > src/main.stet
for file in "$package"/tests/*.tests; do
  sed 's|^import emitter |import local/emitter |' "$file" > "src/${file##*/}"
done

stet test
for example in 1 2 3; do
  readme_block stet $example > src/main.stet
  stet run > printed.txt
  readme_block text $example | diff - printed.txt
done

# A listener may hold an emitter of its own type, and the program can still be proved for a release.
cat > src/main.stet <<'END'
import local/emitter { Context, Emitter }

type Plugin = logger | group(Emitter<Int, Plugin>)

fn wants(_plugin: Plugin, _event: Int) -> Bool { true }

fn handle(edit plugin: Plugin, event: Int, edit _context: Context<Int, Plugin>) {
  match edit plugin {
    :logger => Console.print("{event}")
    :group(inner) => {
      inner.emit(event + 1)
      inner.dispatch(handle)
    }
  }
}

fn main() {
  var outer = Emitter<Int, Plugin>.new(wants), inner = Emitter<Int, Plugin>.new(wants)
  inner.subscribe(:logger)
  outer.subscribe(:group(inner))
  outer.subscribe(:logger)
  outer.emit(1)
  outer.dispatch(handle)
}
END
stet run > printed.txt
printf '2\n1\n' | diff - printed.txt
stet prove

# No call leaves an importer anything to prove, so its types and handlers can't fail a proof of ours.
cat > src/main.stet <<'END'
import local/emitter { Context, Emitter }

fn wants(listener: Int, event: Int) -> Bool { listener == event }

fn handle(edit _listener: Int, _event: Int, edit context: Context<Int, Int, Text>) {
  scope = context.open_scope()
  _ = context.subscribe_in(scope, 3) catch _ {}
  _ = (context.is_open(scope), context.is_subscribed(context.subscription))
  context.end_scope(scope)
  context.unsubscribe(context.subscribe(4))
  context.follow(context.subscription, "cellar")
  context.leave(context.subscription, "hall")
  _ = (context.is_following(context.subscription, "hall"), context.follower_count("hall"))
  context.emit(2, topics: ["cellar"])
  context.emit(5, urgent: true)
}

fn main() {
  var bus = Emitter<Int, Int, Text>.new(wants)
  scope = bus.open_scope()
  subscription = bus.subscribe_in(scope, 1, topics: ["attic"])
  bus.follow(subscription, "hall")
  bus.leave(subscription, "attic")
  _ = (bus.is_following(subscription, "hall"), bus.follower_count("hall"))
  bus.emit(1, topics: ["hall"])
  bus.emit(6, urgent: true)
  _ = bus.dispatch_at_most(1, handle)
  bus.dispatch(handle)
  _ = (bus.is_open(scope), bus.is_subscribed(subscription), bus.listener(subscription))
  _ = (bus.subscription_count(), bus.queued_count())
  bus.end_scope(scope)
  bus.unsubscribe(bus.subscribe(2))
}
END
stet prove > report.txt 2>&1
if grep '^Proved' report.txt; then exit 1; fi

# What proved.stet can reach, an importer can't.
for private in 'bus.core' 'bus.bookmarks' 'emitter.lend_core(bus)' \
  'emitter.find_next_delivery(edit bus)'; do
  cat > src/main.stet <<END
import local/emitter { Emitter }

fn wants(listener: Int, event: Int) -> Bool { listener == event }

fn main() {
  var bus = Emitter<Int, Int>.new(wants)
  _ = $private
}
END
  if stet check > report.txt 2>&1; then exit 1; fi
  grep 'error: .*internal' report.txt
done
