// One egg: its history, what may happen to it next, and which total it's counted in.
import time
import ./view { Spot }

pub type Action = loaded | developing | infertile | dead | hatched | removed

// Where an entry stands in the log. It has no date if no date line comes before it.
pub data Stamp { line: Int, date: time.Date? }

// `seen_at` is where the egg was, as its tray faced that day.
pub data Event { action: Action, stamp: Stamp, seen_at: Spot }

pub type Outcome = hatched | infertile | dead | removed | incubating

pub table may_follow(last: Action, next: Action) -> Bool {
  :removed    | _          => false
  _           | :loaded    => false
  _           | :removed   => true
  :loaded     | _          => true
  :developing | :infertile => false
  :developing | _          => true
  :infertile  | :infertile => true
  :dead       | :dead      => true
  :hatched    | :hatched   => true
  _           | _          => false
}

// What no history may hold, however far apart the two entries are.
spec fn contradicts(earlier: Action, later: Action) -> Bool {
  match earlier {
    :loaded => later is :loaded
    :developing => later is :loaded | :infertile
    :infertile | :dead | :hatched => later != earlier and later is not :removed
    :removed => true
  }
}

pub type Egg { pub readonly history: List<Event> }
  claim @history.size > 0 and @history[0].action is :loaded
  claim every later in 0..@history.size {
    every earlier in 0..later {
      not contradicts(@history[earlier].action, @history[later].action)
    }
  }

pub fn Egg.new(stamp: Stamp, seen_at: Spot) -> Egg {
  claim result.history == [Event { action: :loaded, stamp, seen_at }]

  Egg { history: [Event { action: :loaded, stamp, seen_at }] }
}

// This gives the egg its name, and the tray that it's counted under.
pub fn Egg.loaded_at(self) -> Spot { @history[0].seen_at }

pub fn Egg.latest(self) -> Event { @history[@history.size - 1] }

pub fn Egg.is_in_tray(self) -> Bool {
  claim result == not @was(:removed)

  @latest().action is not :removed
}

// Going by the latest entry alone refuses just what the whole history rules out, and nothing more.
pub proof fn only_contradictions_are_refused(egg: Egg, next: Action) {
  claim may_follow(egg.latest().action, next)
    == every event in egg.history { not contradicts(event.action, next) }
}

pub fn Egg.record(edit self, event: Event) {
  proved require may_follow(@latest().action, event.action)
  claim @history == old @history + [event]

  @history.push(event)
}

spec fn Egg.was(self, action: Action) -> Bool {
  any event in @history { event.action == action }
}

// An egg that was found infertile, dead or hatched keeps that outcome when it's removed.
pub fn Egg.outcome(self) -> Outcome {
  claim (result is :hatched) == @was(:hatched)
  claim (result is :infertile) == @was(:infertile)
  claim (result is :dead) == @was(:dead)
  claim if result is :removed { @was(:removed) }
  claim if result is :incubating { not @was(:removed) }

  last_in_tray = if @is_in_tray() { @latest() } else { @history[@history.size - 2] }
  match last_in_tray.action {
    :hatched => :hatched
    :infertile => :infertile
    :dead => :dead
    :loaded | :developing | :removed => if @is_in_tray() { :incubating } else { :removed }
  }
}
