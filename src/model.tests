// Compares the command with a model that really moves its eggs around, one quarter turn at a time.
// The model shares no code with the program.
import random
import server/scenarios
import ./helpers { run_hatch, single_spaced }

table Mark   | code: Str {
  developing | "d"
  infertile  | "i"
  dead       | "x"
  hatched    | "h"
  removed    | "r"
  moved      | "m"
  unchecked  | "-"
  empty      | "."
}

// There are few names, so that steps often share one. Two of them differ only in case.
table Name | word: Str {
  upper    | "A"
  lower    | "a"
  number   | "7"
  keyword  | "turn"
}

table Direction | quarters: Int {
  cw            | 1
  half          | 2
  ccw           | 3
}

const max_side = 12  // This is enough for rows and positions with two digits.

type Side = Int where 1 <= it <= max_side

// The bits of each row's number in `gaps` say which of its positions have no egg.
type Layout { rows: Side, positions: Side, gaps: [u16; max_side] }

// These are in order, and cross the end of a year, a month and a leap day.
const dates: List<Text> = [
  "0001-01-01", "2026-12-31", "2027-01-01", "2027-02-28", "2027-03-01", "2027-03-02", "2027-10-01",
  "2028-02-29", "9999-12-31",
]

type Day = Int where 0 <= it < dates.size

// These lines are about no egg, but they all count when lines are numbered.
table Noise     | text: Str              | is_possible: Bool {
  blank         | ""                     | true
  spaces        | " \t"                  | true
  comment       | "# A turn cw"          | true
  bad_turn      | "A turn left"          | false
  bad_date      | "2027-02-29"           | false
  date_and_more | "2027-03-01 A turn cw" | false
  uneven_load   | "7 load oo o"          | false
}

// These are ways to spoil a row that's otherwise right.
type Slip = row_zero | row_past_front | code_missing | code_extra

// This replaces one code of a move, which may or may not make it impossible.
type Typo { is_on_left: Bool, position: Side, mark: Mark }

// The bits of `lifts` say which eggs to lift, and `seed` chooses the gaps that they go into.
type Move {
  from: Name,
  from_row: Side,
  marks: [Mark; max_side],
  lifts: u16,
  to: Name,
  to_row: Side,
  seed: u16,
  typo: Typo?,
}

// A row has a mark for each position. With `is_careful`, the keeper only writes the possible ones.
type Step =
  | load(Name, Layout)
  | set_up(Name, rows: Side, positions: Side)
  | turn(Name, Direction)
  | write(Name, row: Side, marks: [Mark; max_side], is_careful: Bool)
  | miswrite(Name, Slip)
  | move(Move)
  | move_all(from: Name, to: Name)
  | date(Day)
  | noise(Noise)

// When a line was written.
type When { date: Text, line: Int }

type ModelEgg { name: Text, loaded_in: Name, marks: List<Mark>, history: List<Text> }

// The grid holds indexes into the keeper's `eggs`.
type ModelTray { grid: List<List<Int?>> }

fn ModelEgg.outcome(self) -> Text {
  outcomes: List<Mark> = [:hatched, :infertile, :dead, :removed]
  if outcomes.first_where(mark => @marks.has(mark)) is some(mark) {
    mark.name
  } else {
    "incubating"
  }
}

// Each new row is an old column, read from front to back.
fn ModelTray.turn_clockwise(edit self) {
  grid = copy @grid
  @grid = List.filled_by(grid[0].size, column => grid.reversed().map(row => row[column]))
}

fn place_text(row: Int, at: Int) -> Text { "row {row + 1}, position {at + 1}" }

fn ModelEgg.note(edit self, action: Str, place: Str, when: When) {
  @history.push("{when.date} {action} {place} (line {when.line})")
}

fn codes(marks: [Mark]) -> Text { marks.map(mark => mark.code).join("") }

fn plain_mark(cell: Int?) -> Mark {
  if cell is none { :empty } else { :unchecked }
}

// An impossible line changes no tray.
type Line { text: Text, is_possible: Bool }

// The keeper handles the trays, and writes a line for each step.
type Keeper {
  trays: Map<Name, ModelTray> = Map(),
  eggs: List<ModelEgg> = [],
  today: Day? = none,
  log: List<Line> = [],
}

fn Keeper.now(self) -> When {
  When { date: if @today is some(day) { dates[day] } else { "no date" }, line: @log.size + 1 }
}

// The keeper carries on with an impossible step, and then puts everything back.
fn Keeper.take_step(edit self, step: Step) {
  (trays, eggs) = (copy @trays, copy @eggs)
  line = match step {
    :load(name, layout) => @load(name, layout)
    :set_up(name, rows, positions) => @set_up(name, rows, positions)
    :turn(name, direction) => @turn(name, direction)
    :write(name, row, marks, is_careful) => @write(name, row, marks, is_careful)
    :miswrite(name, slip) => @miswrite(name, slip)
    :move(move) => @move(move)
    :move_all(from, to) => @move_all(from, to)
    :date(day) => @date(day)
    :noise(noise) => Line { text: noise.text, is_possible: noise.is_possible }
  }

  if not line.is_possible {
    @trays = trays
    @eggs = eggs
  }

  @log.push(line)
}

fn Keeper.load(edit self, name: Name, layout: Layout) -> Line {
  var tray = ModelTray { grid: [] }, has_egg = false
  for row in 0..layout.rows {
    tray.grid.push([])
    for at in 0..layout.positions {
      if (Int(layout.gaps[row]) >> at) % 2 == 1 {
        tray.grid[row].push(none)
        continue
      }

      var egg = ModelEgg { name: "{row + 1}.{at + 1}", loaded_in: name, marks: [], history: [] }
      egg.note("loaded", place_text(row, at), @now())
      tray.grid[row].push(@eggs.size)
      @eggs.push(egg)
      has_egg = true
    }
  }

  rows = tray.grid.map(row => row.map(cell => if cell is none { "." } else { "o" }).join(""))
  is_possible = not @trays.has(name) and has_egg
  @trays[name] = tray
  Line { text: "{name.word} load {rows.join(" ")}", is_possible }
}

fn Keeper.set_up(edit self, name: Name, rows: Side, positions: Side) -> Line {
  is_possible = not @trays.has(name)
  gaps: List<Int?> = List.filled(positions, none)
  @trays[name] = ModelTray { grid: List.filled(rows, gaps) }
  Line { text: "{name.word} empty{" {".".repeat(positions)}".repeat(rows)}", is_possible }
}

fn Keeper.turn(edit self, name: Name, direction: Direction) -> Line {
  if edit @trays.get(name) is some(tray) {
    for _ in 0..direction.quarters { tray.turn_clockwise() }
  }

  Line { text: "{name.word} turn {direction.name}", is_possible: @trays.has(name) }
}

fn Keeper.allows(self, cell: Int?, mark: Mark) -> Bool {
  index = cell else return mark is :empty
  if mark is :empty { return false }
  if mark is :unchecked | :removed | :moved { return true }
  earlier = @eggs[index].marks
  if mark is :infertile and earlier.has(:developing) { return false }
  earlier.all(seen => seen is :developing or seen == mark)
}

// Returns the wanted marks where they're possible, apart from any m.
fn Keeper.careful_marks(self, cells: [Int?], wanted: [Mark]) -> List<Mark> {
  List.filled_by(cells.size, at => {
    is_kept = wanted[at] is not :moved and @allows(cells[at], wanted[at])
    if is_kept { wanted[at] } else { plain_mark(cells[at]) }
  })
}

// Does all that the marks say except lifting, and returns whether they were possible.
fn Keeper.mark(edit self, name: Name, row: Int, marks: [Mark]) -> Bool {
  when = @now()
  for at, mark in marks {
    cell = @trays[name].grid[row][at]
    if not @allows(cell, mark) { return false }
    if mark is not :unchecked | :moved and cell is some(index) {
      edit egg = @eggs[index]
      tray = if egg.loaded_in == name { "" } else { "tray {name.word}, " }
      egg.marks.push(mark)
      egg.note(mark.name, tray + place_text(row, at), when)
      if mark is :removed { @trays[name].grid[row][at] = none }
    }
  }

  true
}

fn Keeper.write(edit self, name: Name, row: Side, wanted: [Mark], is_careful: Bool) -> Line {
  tray = @trays.get(name) else return Line { text: "{name.word} {row} d", is_possible: false }
  index = row % tray.grid.size
  cells = tray.grid[index]
  marks = if is_careful { @careful_marks(cells, wanted) } else { copy wanted[..cells.size] }
  is_possible = not marks.has(:moved) and @mark(name, index, marks)
  Line { text: "{name.word} {index + 1} {codes(marks)}", is_possible }
}

// An egg in the keeper's hand, and where it came from.
type Lifted { index: Int, from: Text }

fn Keeper.lift(edit self, name: Name, row: Int, at: Int) -> Lifted? {
  index = try @trays[name].grid[row][at].take()
  Lifted { index, from: "tray {name.word}, {place_text(row, at)}" }
}

// Returns whether there was room.
fn Keeper.put_down(edit self, egg: Lifted, name: Name, row: Int, at: Int) -> Bool {
  when = @now()
  @eggs[egg.index].note("moved", "{egg.from} to tray {name.word}, {place_text(row, at)}", when)
  replace(edit @trays[name].grid[row][at], egg.index) is none
}

fn with_typo(take marks: List<Mark>, typo: Typo?, is_on_left: Bool) -> List<Mark> {
  if typo is some(made) and made.is_on_left == is_on_left {
    marks[made.position % marks.size] = made.mark
  }

  marks
}

fn Keeper.move(edit self, move: Move) -> Line {
  (from, to) = (move.from, move.to)
  if not (@trays.has(from) and @trays.has(to)) {
    return Line { text: "{from.word} 1 m to {to.word} 1 m", is_possible: false }
  }

  from_row = move.from_row % @trays[from].grid.size
  to_row = move.to_row % @trays[to].grid.size
  cells = @trays[from].grid[from_row]
  var left = @careful_marks(cells, move.marks)

  // The keeper only lifts as many eggs as there will be room for.
  is_same_row = from == to and from_row == to_row
  room = if is_same_row { cells.size } else { @trays[to].grid[to_row].count(cell => cell is none) }
  for at, cell in cells {
    is_wanted = (Int(move.lifts) >> at) % 2 == 1 or move.marks[at] is :moved
    if is_wanted and cell is not none and left.count(mark => mark is :moved) < room {
      left[at] = :moved
    }
  }

  left = with_typo(left, move.typo, true)
  var is_possible = @mark(from, from_row, left), in_hand = Deque<Lifted>()
  for at, mark in left {
    if mark is :moved and @lift(from, from_row, at) is some(egg) { in_hand.push_back(egg) }
  }

  var right = @trays[to].grid[to_row].map(cell => plain_mark(cell)), rng = random.new(move.seed)
  var order = List.filled_by(right.size, at => at)
  rng.shuffle(edit order)
  gaps = order.filter(at => right[at] is :empty)
  for at in gaps.first_items(in_hand.size) { right[at] = :moved }
  right = with_typo(right, move.typo, false)

  is_possible = is_possible and right.has(:moved)
  for at, mark in right {
    is_right = if mark is :moved {
      in_hand.pop_front() is some(egg) and @put_down(egg, to, to_row, at)
    } else {
      mark == plain_mark(@trays[to].grid[to_row][at])
    }

    is_possible = is_possible and is_right
  }

  text = "{from.word} {from_row + 1} {codes(left)} to {to.word} {to_row + 1} {codes(right)}"
  Line { text, is_possible: is_possible and in_hand.is_empty() }
}

fn Keeper.move_all(edit self, from: Name, to: Name) -> Line {
  refused = Line { text: "{from.word} to {to.word}", is_possible: false }
  if from == to or not (@trays.has(from) and @trays.has(to)) { return refused }
  lengths = @trays[from].grid.map(row => row.size)
  if lengths != @trays[to].grid.map(row => row.size) { return refused }
  var has_moved = false
  for row, length in lengths {
    for at in 0..length {
      egg = @lift(from, row, at) else continue
      if not @put_down(egg, to, row, at) { return refused }
      has_moved = true
    }
  }

  Line { ..refused, is_possible: has_moved }
}

fn Keeper.miswrite(self, name: Name, slip: Slip) -> Line {
  tray = @trays.get(name) else return Line { text: "{name.word} 0 d", is_possible: false }
  row = if slip is :row_past_front { tray.grid.size - 1 } else { 0 }
  removals = tray.grid[row].map(cell => if cell is none { "." } else { "r" }).join("")
  rest = match slip {
    :row_zero => "0 {removals}"
    :row_past_front => "{tray.grid.size + 1} {removals}"
    :code_missing => "1 {removals[..removals.size - 1]}"
    :code_extra => "1 {removals}."
  }

  Line { text: "{name.word} {rest}", is_possible: false }
}

fn Keeper.date(edit self, day: Day) -> Line {
  is_possible = day >= (@today else 0)
  if is_possible { @today = day }
  Line { text: dates[day], is_possible }
}

fn totals_line(name: Str, eggs: [ModelEgg]) -> Text {
  counts = ["hatched", "infertile", "dead", "removed", "incubating"].map(
    outcome => eggs.count(egg => egg.outcome() == outcome)
  )
  columns = counts.map(count => "{count}").join(" ")
  "{name} {eggs.size} {columns} {100 * counts[0] / eggs.size}%"
}

// The lines of the report on these trays, with single spaces between their words.
fn Keeper.report(self, names: [Name], sum_label: Str) -> List<Text> {
  var lines = List<Text>(), totals = List<Text>()
  for name in names {
    eggs = @eggs.filter(egg => egg.loaded_in == name)
    if eggs.is_empty() { continue }
    lines.push("Tray {name.word}")
    for egg in eggs { lines += ["Egg {egg.name}: {egg.outcome()}"] + egg.history }
    lines.push("")
    totals.push(totals_line(name.word, eggs))
  }

  if totals.is_empty() { return ["No trays are loaded."] }
  if totals.size > 1 {
    totals.push(totals_line(sum_label, @eggs.filter(egg => names.has(egg.loaded_in))))
  }

  lines + ["Tray Loaded Hatched Infertile Dead Removed Incubating Hatch rate"] + totals
}

fn Keeper.expect_report_on(self, names: [Name], log: Str) {
  var distinct_names = List<Name>()
  for name in names { distinct_names.push_unique(name) }
  bad_names = distinct_names.filter(name => not @eggs.any(egg => egg.loaded_in == name))

  ran = run_hatch(log, names.map(name => "--tray {name.word}").join(" "))
  messages = ran.stderr.lines()
  expect messages.size == bad_names.size
  for index, name in bad_names {
    expect messages[index].replace("'", "").words().has(name.word)
    expect messages[index].contains("where they were loaded") == @trays.has(name)
  }

  if bad_names.is_empty() {
    expect ran.exit_code == 0
    expect single_spaced(ran.stdout) == @report(distinct_names, "Together")
  } else {
    expect ran.exit_code == 2 and ran.stdout == ""
  }
}

// The command has to refuse just the impossible lines. Once those are made comments, it has to
// print the model's report, both on all the trays and on any that are named.
fn expect_agreement(steps: [Step], names: [Name] = []) {
  var keeper = Keeper {}, impossible = List<Text>()
  for step in steps { keeper.take_step(step) }
  for index, line in keeper.log {
    if not line.is_possible { impossible.push(" line {index + 1}") }
  }

  log = keeper.log.map(line => line.text)
  corrected_log = keeper.log.map(line => if line.is_possible { line.text } else { "# {line.text}" })
  ran = run_hatch(log.join("\n"))
  expect ran.exit_code == if impossible.is_empty() { 0 } else { 1 }
  expect impossible.is_empty() or ran.stdout == ""
  expect ran.stderr.lines()
      .filter(line => line.starts_with("hatch: line "))
      .map(line => "{line.split(':').list()[1]}")
    == impossible

  corrected = run_hatch(corrected_log.join("\n"))
  expect corrected.exit_code == 0 and corrected.stderr == ""
  expect single_spaced(corrected.stdout) == keeper.report(keeper.trays.keys(), "All trays")
  if not names.is_empty() { keeper.expect_report_on(names, corrected_log.join("\n")) }
}

// In a small tray, the same egg is written about again and again.
type SmallLayout = Layout where it.rows <= 4 and it.positions <= 4

test "the command agrees with a tray that's really turned" (layout: SmallLayout, steps: List<Step>)
    with scenarios {
  var on_one_tray: List<Step> = [:load(:upper, layout)]
  for step in steps {
    on_one_tray.push(match step {
      :turn(_, direction) => :turn(:upper, direction)
      :write(_, row, marks, is_careful) => :write(:upper, row, marks, is_careful)
      :move(move) => :move(Move { ..move, from: :upper, to: :upper })
      else => step
    })
  }

  expect_agreement(on_one_tray)
}

test "the command agrees on several trays, with their lines interleaved" (
  first: Layout,
  second: Layout,
  steps: List<Step>,
  names: List<Name>,
) with scenarios {
  loads: List<Step> = [:load(:lower, first), :load(:upper, second)]
  expect_agreement(loads + steps, names)
}

fn one_of<T: Copy>(edit rng: random.Rng, items: [T]) -> T { items[rng.below(items.size)] }

fn likely_layout(edit rng: random.Rng, rows: Side, positions: Side) -> Layout {
  var gaps: [u16; max_side] = [0; max_side]
  for edit row in gaps { row = u16.wrap(rng.next() & rng.next()) }
  Layout { rows, positions, gaps }
}

// Most positions go unchecked, so that eggs last through many turns.
fn likely_marks(edit rng: random.Rng, chance: F64) -> [Mark; max_side] {
  var marks: [Mark; max_side] = [:unchecked; max_side]
  for edit mark in marks {
    if rng.chance(chance) { mark = one_of(edit rng, Mark.all) }
  }

  marks
}

fn likely_move(edit rng: random.Rng, from: Name) -> Step {
  typo = Typo {
    is_on_left: rng.chance(0.5),
    position: rng.between(1, max_side),
    mark: one_of(edit rng, Mark.all),
  }

  :move(Move {
    from,
    from_row: rng.between(1, max_side),
    marks: likely_marks(edit rng, 0.1),
    lifts: u16.wrap(rng.next()),
    to: one_of(edit rng, Name.all),
    to_row: rng.between(1, max_side),
    seed: u16.wrap(rng.next()),
    typo: if rng.chance(0.2) { typo } else { none },
  })
}

// Dates stay close to `day`.
fn likely_step(edit rng: random.Rng, day: Day) -> Step {
  name = one_of(edit rng, Name.all)
  match rng.below(24) {
    0 | 1 => {
      rows = rng.between(1, max_side)
      positions = rng.between(1, max_side)
      :load(name, likely_layout(edit rng, rows, positions))
    }
    2 => :date(rng.between(max(day - 1, 0), day))
    3 => :noise(one_of(edit rng, Noise.all))
    4 => :miswrite(name, one_of(edit rng, Slip.all))
    5..=9 => :turn(name, one_of(edit rng, Direction.all))
    10..=13 => likely_move(edit rng, name)
    else => :write(name, rng.between(1, max_side), likely_marks(edit rng, 0.3), rng.chance(0.9))
  }
}

// A drawn list of steps is seldom this long.
test "the command agrees on a long season" (seed: u32, names: List<Name>) with scenarios {
  length = 300
  var rng = random.new(seed), steps = List<Step>()
  for index in 0..length {
    steps.push(likely_step(edit rng, index * dates.size / length))
  }

  expect_agreement(steps, names)
}

// These trays can all be turned to one shape, which drawn trays seldom can.
test "the command agrees on eggs that go back and forth" (layout: SmallLayout, seed: u32)
    with scenarios {
  var rng = random.new(seed)
  var steps: List<Step> = [
    :set_up(:keyword, layout.rows, layout.positions),
    :load(:upper, likely_layout(edit rng, layout.rows, layout.positions)),
    :set_up(:number, layout.positions, layout.rows),
    :load(:lower, layout),
  ]
  for _ in 0..100 {
    name = one_of(edit rng, Name.all)
    steps.push(match rng.below(3) {
      0 => :move_all(name, one_of(edit rng, Name.all))
      1 => likely_move(edit rng, name)
      else => likely_step(edit rng, 1)
    })
  }

  // Both loaded trays' eggs are scattered by now.
  expect_agreement(steps, [Name.lower, :upper][rng.below(2)..])
}
