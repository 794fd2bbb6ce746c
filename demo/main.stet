// A program that uses the package. A game's rules are listeners, which set each other off.

import emitter { Context, Emitter, Scope }

type Event = stepped | hit(Int) | died | left_dungeon | shouted(Int)
type Rule = narrator | trap | armor(Int) | phoenix_feather | exit(Scope) | echo

// Says which events each rule listens to.
table wants(rule: Rule, event: Event) -> Bool {
  :narrator        | _             => true
  :trap            | :stepped      => true
  :armor(_)        | :hit(_)       => true
  :phoenix_feather | :died         => true
  :exit(_)         | :left_dungeon => true
  :echo            | :shouted(_)   => true
  _                | _             => false
}

fn narration(event: Event) -> Text {
  match event {
    :stepped => "You take a step."
    :hit(damage) => "You're hit for {damage}."
    :died => "You die."
    :left_dungeon => "You leave the dungeon."
    :shouted(count) => "\"Hello!\" ({count})"
  }
}

fn apply(edit rule: Rule, event: Event, edit context: Context<Event, Rule>) {
  match rule {
    :narrator => Console.print(narration(event))
    :trap => {
      // The hit waits until every rule has heard about the step.
      context.emit(:hit(6))
      Console.print("  A trap springs.")
    }
    :armor(strength) => if event is :hit(damage) {
      if damage < strength {
        Console.print("  Your armor holds.")
        rule = :armor(strength - damage)
      } else {
        Console.print("  Your armor shatters.")
        context.unsubscribe(context.subscription)
        context.emit(:died)
      }
    }
    :phoenix_feather => Console.print("  The feather burns, and you rise again.")
    :exit(dungeon) => context.end_scope(dungeon)
    :echo => if event is :shouted(count) { context.emit(:shouted(count + 1)) }
  }
}

fn main() {
  var game = Emitter<Event, Rule>.new(wants)
  game.subscribe(:armor(10))
  game.subscribe(:phoenix_feather, once: true)
  game.subscribe(:narrator, priority: 10)

  dungeon = game.open_scope()
  game.subscribe_in(dungeon, :trap)
  game.subscribe_in(dungeon, :exit(dungeon))

  for event in [Event.stepped, :stepped, :left_dungeon, :stepped] {
    game.emit(event)
    game.dispatch(apply)
  }

  // An echo never ends by itself, so this dispatch has a limit.
  echo = game.subscribe(:echo)
  game.emit(:shouted(1))
  if game.dispatch_at_most(4, apply) is :paused {
    Console.print("  The echo would go on forever, so you walk away.")
    game.unsubscribe(echo)
    game.dispatch(apply)
  }
}
