// One egg: its history, what may happen to it next, and which total it's counted in.
import time
import ./view { Spot }

pub type Action = loaded | developing | infertile | dead | hatched | removed

// Where an entry stands in the log. It has no date if no date line comes before it.
pub data Stamp { line: Int, date: time.Date? }

// The Box keeps every event small, and most of them aren't moves.
pub type Change = marked(Action) | moved(to: Box<Spot>)

// `seen_at` is where the egg was, as its tray faced that day. A move begins there.
pub data Event { change: Change, stamp: Stamp, seen_at: Spot }

pub data Mark { action: Action, line: Int }

pub type Outcome = hatched | infertile | dead | removed | incubating

pub table may_follow(last: Action, next: Action) -> Bool {
  :removed    | _          => false
  _           | :loaded    => false
  _           | :removed   => true
  :loaded     | _          => true
  :developing | :infertile => false
  :developing | _          => true
  :infertile  | :infertile => true
  :dead       | :dead      => true
  :hatched    | :hatched   => true
  _           | _          => false
}

// What no history may hold, however far apart the two entries are.
spec fn contradicts(earlier: Action, later: Action) -> Bool {
  match earlier {
    :loaded => later is :loaded
    :developing => later is :loaded | :infertile
    :infertile | :dead | :hatched => later != earlier and later is not :removed
    :removed => true
  }
}

spec fn rules_out(earlier: Change, later: Change) -> Bool {
  :marked(action) = earlier else return false
  if later is :marked(next) { contradicts(action, next) } else { action is :removed }
}

// `latest` is the last entry that isn't a move, however many moves have come since.
pub type Egg { pub readonly history: List<Event>, pub readonly latest: Mark }
  claim @history.size > 0 and @history[0].change is :marked(:loaded)
  claim every later in 0..@history.size {
    every earlier in 0..later {
      not rules_out(@history[earlier].change, @history[later].change)
    }
  }

  claim @was(@latest.action)
  claim every event in @history {
    if event.change is :marked(action) {
      action == @latest.action or not contradicts(action, @latest.action)
    }
  }

pub fn Egg.new(stamp: Stamp, seen_at: Spot) -> Egg {
  claim result.history == [Event { change: :marked(:loaded), stamp, seen_at }]

  Egg {
    history: [Event { change: :marked(:loaded), stamp, seen_at }],
    latest: Mark { action: :loaded, line: stamp.line },
  }
}

// This gives the egg its name, and the tray that it's counted under.
pub fn Egg.loaded_at(self) -> Spot { @history[0].seen_at }

pub spec fn Egg.was_loaded_in(self, name: Text) -> Bool { @history[0].seen_at.tray.value == name }

// The tray that the egg's history leaves it in.
pub spec fn Egg.last_tray(self) -> Text {
  event = @history[@history.size - 1]
  if event.change is :moved(to) { to.tray.value } else { event.seen_at.tray.value }
}

pub fn Egg.is_in_tray(self) -> Bool {
  claim result == not @was(:removed)

  @latest.action is not :removed
}

// Going by the latest mark alone refuses just what the whole history rules out, and nothing more.
pub proof fn only_contradictions_are_refused(egg: Egg, next: Action) {
  claim may_follow(egg.latest.action, next)
    == every event in egg.history { not rules_out(event.change, :marked(next)) }
}

pub fn Egg.record(edit self, action: Action, stamp: Stamp, seen_at: Spot) {
  proved require may_follow(@latest.action, action)
  claim @history == old @history + [Event { change: :marked(action), stamp, seen_at }]

  @history.push(Event { change: :marked(action), stamp, seen_at })
  @latest = Mark { action, line: stamp.line }
}

pub fn Egg.record_move(edit self, stamp: Stamp, from: Spot, to: Spot) {
  proved require @is_in_tray()
  claim @history == old @history + [Event { change: :moved(Box.of(to)), stamp, seen_at: from }]

  // A move changes neither the egg's outcome nor what may be written about it.
  claim @outcome() == (old self).outcome() and @latest == old @latest

  @history.push(Event { change: :moved(Box.of(to)), stamp, seen_at: from })
}

spec fn Egg.was(self, action: Action) -> Bool {
  any event in @history { event.change == :marked(action) }
}

// An egg that was found infertile, dead or hatched keeps that outcome when it's removed.
pub fn Egg.outcome(self) -> Outcome {
  claim (result is :hatched) == @was(:hatched)
  claim (result is :infertile) == @was(:infertile)
  claim (result is :dead) == @was(:dead)
  claim if result is :removed { @was(:removed) }
  claim if result is :incubating { not @was(:removed) }

  for event in @history {
    match event.change {
      :marked(:hatched) => return :hatched
      :marked(:infertile) => return :infertile
      :marked(:dead) => return :dead
      :marked(:loaded | :developing | :removed) | :moved(_) => {}
    }
  }

  if @is_in_tray() { :incubating } else { :removed }
}

// Says whether `after` is `before` with just this event added to its history.
pub spec fn gained(before: Egg?, after: Egg?, event: Event) -> Bool {
  before is some(was) and after is some(egg) and egg.history == was.history + [event]
}

// Says whether each egg has all of its history, and at most one more entry, with this stamp.
pub spec fn keeps_histories(before: [Egg], after: [Egg], stamp: Stamp) -> Bool {
  every id, was in before {
    after.get(id) is some(egg)
      and (egg == was or gained(was, egg, Event { ..egg.history[egg.history.size - 1], stamp }))
  }
}
