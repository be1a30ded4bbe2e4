import ./view { Place }

type ImpossibleHistory {}

// The egg is moved `moves` times before each action.
fn egg_after(actions: [Action], moves: Int = 0) -> Egg {
  stamp = Stamp { line: 1, date: none }
  seen_at = Spot { tray: Frozen.of("A"), place: Place { row: 1, position: 1 } }
  var egg = Egg(stamp, seen_at)
  for action in actions {
    for _ in 0..moves {
      if not egg.is_in_tray() { fail ImpossibleHistory {} }
      egg.record_move(stamp, seen_at, seen_at)
    }

    if not may_follow(egg.latest.action, action) { fail ImpossibleHistory {} }
    egg.record(action, stamp, seen_at)
  }

  egg
}

fn allowed_after(last: Action) -> Text {
  Action.all.filter(next => may_follow(last, next)).map(next => next.name).join(" ")
}

test "what may follow each entry" {
  expect allowed_after(:loaded) == "developing infertile dead hatched removed"
  expect allowed_after(:developing) == "developing dead hatched removed"
  expect allowed_after(:infertile) == "infertile removed"
  expect allowed_after(:dead) == "dead removed"
  expect allowed_after(:hatched) == "hatched removed"
  expect allowed_after(:removed) == ""
}

test "an egg with no verdict is incubating until it's removed" {
  expect egg_after([]).outcome() == :incubating
  expect egg_after([:developing]).outcome() == :incubating
  expect egg_after([:removed]).outcome() == :removed
  expect egg_after([:developing, :removed]).outcome() == :removed
}

test "a verdict outlasts the egg's removal" {
  expect egg_after([:infertile, :removed]).outcome() == :infertile
  expect egg_after([:developing, :dead, :dead, :removed]).outcome() == :dead
  expect egg_after([:developing, :hatched, :removed]).outcome() == :hatched
}

test "moves hide neither a verdict nor what it rules out" {
  expect egg_after([:developing, :removed], moves: 2).outcome() == :removed
  expect egg_after([:dead, :removed], moves: 2).outcome() == :dead
  expect egg_after([:dead, :hatched], moves: 2) fails ImpossibleHistory {}
  expect egg_after([:developing, :infertile], moves: 2) fails ImpossibleHistory {}
}
