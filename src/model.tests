// Compares the command with a model that really moves its eggs around, one quarter turn at a time.
// The model shares no code with the program.
import random
import server/scenarios { run_command }
import ./main

table Mark   | code: Str {
  developing | "d"
  infertile  | "i"
  dead       | "x"
  hatched    | "h"
  removed    | "r"
  unchecked  | "-"
  empty      | "."
}

// There are few names, so that steps often share one. Two of them differ only in case.
table Name | word: Str {
  upper    | "A"
  lower    | "a"
  number   | "7"
  keyword  | "turn"
}

table Direction | quarters: Int {
  cw            | 1
  half          | 2
  ccw           | 3
}

const max_side = 12  // This is enough for rows and positions with two digits.

type Side = Int where 1 <= it <= max_side

// The bits of each row's number in `gaps` say which of its positions have no egg.
type Layout { rows: Side, positions: Side, gaps: [u16; max_side] }

// These are in order, and cross the end of a year, a month and a leap day.
const dates: List<Text> = [
  "0001-01-01", "2026-12-31", "2027-01-01", "2027-02-28", "2027-03-01", "2027-03-02", "2027-10-01",
  "2028-02-29", "9999-12-31",
]

type Day = Int where 0 <= it < dates.size

// These lines are about no egg, but they all count when lines are numbered.
table Noise     | text: Str              | is_possible: Bool {
  blank         | ""                     | true
  spaces        | " \t"                  | true
  comment       | "# A turn cw"          | true
  bad_turn      | "A turn left"          | false
  bad_date      | "2027-02-29"           | false
  date_and_more | "2027-03-01 A turn cw" | false
  uneven_load   | "7 load oo o"          | false
}

// These are ways to spoil a row that's otherwise right.
type Slip = row_zero | row_past_front | code_missing | code_extra

// A row has a mark for each position. With `is_careful`, the keeper only writes the possible ones.
type Step =
  | load(Name, Layout)
  | set_up(Name, rows: Side, positions: Side)
  | turn(Name, Direction)
  | write(Name, row: Side, marks: [Mark; max_side], is_careful: Bool)
  | miswrite(Name, Slip)
  | date(Day)
  | noise(Noise)

// When a line was written.
type When { date: Text, line: Int }

type ModelEgg { name: Text, marks: List<Mark>, history: List<Text> }

// The grid holds indexes into `eggs`.
type ModelTray { grid: List<List<Int?>>, eggs: List<ModelEgg> }

fn ModelEgg.outcome(self) -> Text {
  outcomes: List<Mark> = [:hatched, :infertile, :dead, :removed]
  if outcomes.first_where(mark => @marks.has(mark)) is some(mark) {
    mark.name
  } else {
    "incubating"
  }
}

// Each new row is an old column, read from front to back.
fn ModelTray.turn_clockwise(edit self) {
  grid = copy @grid
  @grid = List.filled_by(grid[0].size, column => grid.reversed().map(row => row[column]))
}

fn ModelTray.allows(self, cell: Int?, mark: Mark) -> Bool {
  index = cell else return mark is :empty
  if mark is :empty { return false }
  if mark is :unchecked | :removed { return true }
  earlier = @eggs[index].marks
  if mark is :infertile and earlier.has(:developing) { return false }
  earlier.all(seen => seen is :developing or seen == mark)
}

// Returns the row's codes, and whether they were possible.
fn ModelTray.write(
  edit self,
  row: Int,
  wanted: [Mark],
  is_careful: Bool,
  when: When,
) -> (Text, Bool) {
  cells = copy @grid[row]
  var marks = List<Mark>(), is_possible = true
  for at, cell in cells {
    if @allows(cell, wanted[at]) {
      marks.push(wanted[at])
    } else if is_careful {
      marks.push(if cell is none { :empty } else { :unchecked })
    } else {
      marks.push(wanted[at])
      is_possible = false
    }
  }

  for at, mark in marks {
    if is_possible and mark is not :unchecked and cells[at] is some(index) {
      @eggs[index].marks.push(mark)
      @eggs[index].history.push(history_line(mark.name, row, at, when))
      if mark is :removed { @grid[row][at] = none }
    }
  }

  (marks.map(mark => mark.code).join(""), is_possible)
}

fn history_line(action: Str, row: Int, at: Int, when: When) -> Text {
  "{when.date} {action} row {row + 1}, position {at + 1} (line {when.line})"
}

fn ModelTray.new(layout: Layout, when: When) -> ModelTray {
  var tray = ModelTray { grid: [], eggs: [] }
  for row in 0..layout.rows {
    tray.grid.push([])
    for at in 0..layout.positions {
      if (Int(layout.gaps[row]) >> at) % 2 == 1 {
        tray.grid[row].push(none)
        continue
      }

      tray.grid[row].push(tray.eggs.size)
      history: List<Text> = [history_line("loaded", row, at, when)]
      tray.eggs.push(ModelEgg { name: "{row + 1}.{at + 1}", marks: [], history })
    }
  }

  tray
}

// An impossible line changes no tray.
type Line { text: Text, is_possible: Bool }

// The keeper handles the trays, and writes a line for each step.
type Keeper { trays: Map<Name, ModelTray> = Map(), today: Day? = none, log: List<Line> = [] }

fn Keeper.now(self) -> When {
  When { date: if @today is some(day) { dates[day] } else { "no date" }, line: @log.size + 1 }
}

fn Keeper.take_step(edit self, step: Step) {
  line = match step {
    :load(name, layout) => @load(name, layout)
    :set_up(name, rows, positions) => @set_up(name, rows, positions)
    :turn(name, direction) => @turn(name, direction)
    :write(name, row, marks, is_careful) => @write(name, row, marks, is_careful)
    :miswrite(name, slip) => @miswrite(name, slip)
    :date(day) => @date(day)
    :noise(noise) => Line { text: noise.text, is_possible: noise.is_possible }
  }

  @log.push(line)
}

fn Keeper.load(edit self, name: Name, layout: Layout) -> Line {
  tray = ModelTray(layout, @now())
  rows = tray.grid.map(row => row.map(cell => if cell is none { "." } else { "o" }).join(""))
  is_possible = not @trays.has(name) and not tray.eggs.is_empty()
  if is_possible { @trays[name] = tray }
  Line { text: "{name.word} load {rows.join(" ")}", is_possible }
}

fn Keeper.set_up(edit self, name: Name, rows: Side, positions: Side) -> Line {
  is_possible = not @trays.has(name)
  gaps: List<Int?> = List.filled(positions, none)
  if is_possible {
    @trays[name] = ModelTray { grid: List.filled(rows, gaps), eggs: [] }
  }

  Line { text: "{name.word} empty{" {".".repeat(positions)}".repeat(rows)}", is_possible }
}

fn Keeper.turn(edit self, name: Name, direction: Direction) -> Line {
  if edit @trays.get(name) is some(tray) {
    for _ in 0..direction.quarters { tray.turn_clockwise() }
  }

  Line { text: "{name.word} turn {direction.name}", is_possible: @trays.has(name) }
}

fn Keeper.write(edit self, name: Name, row: Side, marks: [Mark], is_careful: Bool) -> Line {
  when = @now()
  edit tray = @trays.get(name) else return Line { text: "{name.word} {row} d", is_possible: false }
  index = row % tray.grid.size
  (codes, is_possible) = tray.write(index, marks, is_careful, when)
  Line { text: "{name.word} {index + 1} {codes}", is_possible }
}

fn Keeper.miswrite(self, name: Name, slip: Slip) -> Line {
  tray = @trays.get(name) else return Line { text: "{name.word} 0 d", is_possible: false }
  row = if slip is :row_past_front { tray.grid.size - 1 } else { 0 }
  codes = tray.grid[row].map(cell => if cell is none { "." } else { "r" }).join("")
  rest = match slip {
    :row_zero => "0 {codes}"
    :row_past_front => "{tray.grid.size + 1} {codes}"
    :code_missing => "1 {codes[..codes.size - 1]}"
    :code_extra => "1 {codes}."
  }

  Line { text: "{name.word} {rest}", is_possible: false }
}

fn Keeper.date(edit self, day: Day) -> Line {
  is_possible = day >= (@today else 0)
  if is_possible { @today = day }
  Line { text: dates[day], is_possible }
}

fn totals_line(name: Str, eggs: [ModelEgg]) -> Text {
  counts = ["hatched", "infertile", "dead", "removed", "incubating"].map(
    outcome => eggs.count(egg => egg.outcome() == outcome)
  )
  columns = counts.map(count => "{count}").join(" ")
  "{name} {eggs.size} {columns} {100 * counts[0] / eggs.size}%"
}

// The report's lines, with single spaces between their words.
fn Keeper.report(self) -> List<Text> {
  var loaded = copy @trays
  loaded.retain((_, tray) => not tray.eggs.is_empty())
  if loaded.is_empty() { return ["No trays are loaded."] }

  var lines = List<Text>(), all_eggs = List<ModelEgg>()
  for name, tray in loaded {
    lines.push("Tray {name.word}")
    for egg in tray.eggs { lines += ["Egg {egg.name}: {egg.outcome()}"] + egg.history }
    lines.push("")
    all_eggs.extend(tray.eggs)
  }

  lines.push("Tray Loaded Hatched Infertile Dead Removed Incubating Hatch rate")
  for name, tray in loaded { lines.push(totals_line(name.word, tray.eggs)) }
  if loaded.size > 1 { lines.push(totals_line("All trays", all_eggs)) }
  lines
}

// The command has to refuse just the impossible lines. Once those are made comments, it has to
// print the model's report.
fn expect_agreement(steps: [Step]) {
  var keeper = Keeper {}, impossible = List<Text>()
  for step in steps { keeper.take_step(step) }
  for index, line in keeper.log {
    if not line.is_possible { impossible.push(" line {index + 1}") }
  }

  log = keeper.log.map(line => line.text)
  corrected_log = keeper.log.map(line => if line.is_possible { line.text } else { "# {line.text}" })
  scenarios.run(main.main, autostart: false, () => {
    ran = run_command("", input: log.join("\n"))
    expect ran.exit_code == if impossible.is_empty() { 0 } else { 1 }
    expect impossible.is_empty() or ran.stdout == ""
    expect ran.stderr.lines()
        .filter(line => line.starts_with("hatch: line "))
        .map(line => "{line.split(':').list()[1]}")
      == impossible

    corrected = run_command("", input: corrected_log.join("\n"))
    expect corrected.exit_code == 0 and corrected.stderr == ""
    expect corrected.stdout.lines().map(line => line.words().list().join(" ")) == keeper.report()
  })
}

// In a small tray, the same egg is written about again and again.
type SmallLayout = Layout where it.rows <= 4 and it.positions <= 4

test "the command agrees with a tray that's really turned" (layout: SmallLayout, steps: List<Step>)
    with scenarios {
  var on_one_tray: List<Step> = [:load(:upper, layout)]
  for step in steps {
    on_one_tray.push(match step {
      :turn(_, direction) => :turn(:upper, direction)
      :write(_, row, marks, is_careful) => :write(:upper, row, marks, is_careful)
      else => step
    })
  }

  expect_agreement(on_one_tray)
}

test "the command agrees on several trays, with their lines interleaved" (
  first: Layout,
  second: Layout,
  steps: List<Step>,
) with scenarios {
  loads: List<Step> = [:load(:lower, first), :load(:upper, second)]
  expect_agreement(loads + steps)
}

fn one_of<T: Copy>(edit rng: random.Rng, items: [T]) -> T { items[rng.below(items.size)] }

// Most positions go unchecked, so that eggs last through many turns. Dates stay close to `day`.
fn likely_step(edit rng: random.Rng, day: Day) -> Step {
  name = one_of(edit rng, Name.all)
  match rng.below(20) {
    0 | 1 => {
      var gaps: [u16; max_side] = [0; max_side]
      for edit row in gaps { row = u16.wrap(rng.next() & rng.next()) }
      :load(name, Layout {
        rows: rng.between(1, max_side),
        positions: rng.between(1, max_side),
        gaps,
      })
    }
    2 => :date(rng.between(max(day - 1, 0), day))
    3 => :noise(one_of(edit rng, Noise.all))
    4 => :miswrite(name, one_of(edit rng, Slip.all))
    5..=9 => :turn(name, one_of(edit rng, Direction.all))
    else => {
      var marks: [Mark; max_side] = [:unchecked; max_side]
      for edit mark in marks {
        if rng.chance(0.3) { mark = one_of(edit rng, Mark.all) }
      }

      :write(name, rng.between(1, max_side), marks, rng.chance(0.9))
    }
  }
}

// A drawn list of steps is seldom this long.
test "the command agrees on a long season" (seed: u32) with scenarios {
  length = 300
  var rng = random.new(seed), steps = List<Step>()
  for index in 0..length {
    steps.push(likely_step(edit rng, index * dates.size / length))
  }

  expect_agreement(steps)
}
