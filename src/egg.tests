import ./view { Place }

type ImpossibleHistory {}

fn egg_after(actions: [Action]) -> Egg {
  stamp = Stamp { line: 1, date: none }
  seen_at = Spot { tray: Frozen.of("A"), place: Place { row: 1, position: 1 } }
  var egg = Egg(stamp, seen_at)
  for action in actions {
    if not may_follow(egg.latest().action, action) { fail ImpossibleHistory {} }
    egg.record(Event { action, stamp, seen_at })
  }

  egg
}

fn allowed_after(last: Action) -> Text {
  Action.all.filter(next => may_follow(last, next)).map(next => next.name).join(" ")
}

test "what may follow each entry" {
  expect allowed_after(:loaded) == "developing infertile dead hatched removed"
  expect allowed_after(:developing) == "developing dead hatched removed"
  expect allowed_after(:infertile) == "infertile removed"
  expect allowed_after(:dead) == "dead removed"
  expect allowed_after(:hatched) == "hatched removed"
  expect allowed_after(:removed) == ""
}

test "an egg with no verdict is incubating until it's removed" {
  expect egg_after([]).outcome() == :incubating
  expect egg_after([:developing]).outcome() == :incubating
  expect egg_after([:removed]).outcome() == :removed
  expect egg_after([:developing, :removed]).outcome() == :removed
}

test "a verdict outlasts the egg's removal" {
  expect egg_after([:infertile, :removed]).outcome() == :infertile
  expect egg_after([:developing, :dead, :dead, :removed]).outcome() == :dead
  expect egg_after([:developing, :hatched, :removed]).outcome() == :hatched
}
