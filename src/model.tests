// Compares the command with a model that really moves its eggs around, one quarter turn at a time.
// The model shares no code with the program.
import server/scenarios { run_command }
import ./main

table Mark   | code: Str {
  developing | "d"
  infertile  | "i"
  dead       | "x"
  hatched    | "h"
  removed    | "r"
  unchecked  | "-"
  empty      | "."
}

type Side = Int where 1 <= it <= 4

// A row has a mark for each position. With `is_careful`, the keeper only writes the possible ones.
type Step = cw | ccw | half | write(row: Side, marks: [Mark; 4], is_careful: Bool)

type ModelEgg { name: Text, marks: List<Mark>, history: List<Text> }

// The grid holds indexes into `eggs`.
type Model { grid: List<List<Int?>>, eggs: List<ModelEgg> }

fn ModelEgg.outcome(self) -> Text {
  outcomes: List<Mark> = [:hatched, :infertile, :dead, :removed]
  if outcomes.first_where(mark => @marks.has(mark)) is some(mark) {
    mark.name
  } else {
    "incubating"
  }
}

// Each new row is an old column, read from front to back.
fn Model.turn_clockwise(edit self) {
  grid = copy @grid
  @grid = List.filled_by(grid[0].size, column => grid.reversed().map(row => row[column]))
}

fn Model.allows(self, cell: Int?, mark: Mark) -> Bool {
  index = cell else return mark is :empty
  if mark is :empty { return false }
  if mark is :unchecked | :removed { return true }
  earlier = @eggs[index].marks
  if mark is :infertile and earlier.has(:developing) { return false }
  earlier.all(seen => seen is :developing or seen == mark)
}

// Returns the row's codes, and whether they were possible.
fn Model.write(edit self, row: Int, wanted: [Mark], is_careful: Bool, line: Int) -> (Text, Bool) {
  cells = copy @grid[row]
  var marks = List<Mark>(), is_possible = true
  for at, cell in cells {
    if @allows(cell, wanted[at]) {
      marks.push(wanted[at])
    } else if is_careful {
      marks.push(if cell is none { :empty } else { :unchecked })
    } else {
      marks.push(wanted[at])
      is_possible = false
    }
  }

  for at, mark in marks {
    if is_possible and mark is not :unchecked and cells[at] is some(index) {
      @eggs[index].marks.push(mark)
      @eggs[index].history.push(history_line(mark.name, row, at, line))
      if mark is :removed { @grid[row][at] = none }
    }
  }

  (marks.map(mark => mark.code).join(""), is_possible)
}

fn history_line(action: Str, row: Int, at: Int, line: Int) -> Text {
  "no date {action} row {row + 1}, position {at + 1} (line {line})"
}

// The first position always has an egg, and the bits of `gaps` say which others don't.
fn load(rows: Int, positions: Int, gaps: u16) -> Model {
  var model = Model { grid: [], eggs: [] }
  for row in 0..rows {
    model.grid.push([])
    for at in 0..positions {
      if row + at > 0 and (Int(gaps) >> (row * 4 + at)) % 2 == 1 {
        model.grid[row].push(none)
        continue
      }

      model.grid[row].push(model.eggs.size)
      history: List<Text> = [history_line("loaded", row, at, 1)]
      model.eggs.push(ModelEgg { name: "{row + 1}.{at + 1}", marks: [], history })
    }
  }

  model
}

// The report's lines, with single spaces between their words.
fn Model.report(self) -> List<Text> {
  var lines: List<Text> = ["Tray A"]
  for egg in @eggs { lines += ["Egg {egg.name}: {egg.outcome()}"] + egg.history }
  counts = ["hatched", "infertile", "dead", "removed", "incubating"].map(
    outcome => @eggs.count(egg => egg.outcome() == outcome)
  )
  columns = counts.map(count => "{count}").join(" ")
  lines.push("")
  lines.push("Tray Loaded Hatched Infertile Dead Removed Incubating Hatch rate")
  lines.push("A {@eggs.size} {columns} {100 * counts[0] / @eggs.size}%")
  lines
}

test "the command agrees with a tray that's really turned" (
  rows: Side,
  positions: Side,
  gaps: u16,
  steps: List<Step>,
) with scenarios {
  var model = load(rows, positions, gaps), impossible = List<Text>()
  layout = model.grid.map(row => row.map(cell => if cell is none { "." } else { "o" }).join(""))
  var log: List<Text> = ["A load {layout.join(" ")}"]
  var corrected_log = copy log
  for step in steps {
    line = log.size + 1
    (text, is_possible) = match step {
      :write(row, marks, is_careful) => {
        index = row % model.grid.size
        (codes, fits) = model.write(index, marks, is_careful, line)
        ("A {index + 1} {codes}", fits)
      }
      else => {
        (name, quarters) = match step {
          :cw => ("cw", 1)
          :half => ("half", 2)
          else => ("ccw", 3)
        }

        for _ in 0..quarters { model.turn_clockwise() }
        ("A turn {name}", true)
      }
    }

    log.push(text)
    corrected_log.push(if is_possible { text } else { "# {text}" })
    if not is_possible { impossible.push(" line {line}") }
  }

  scenarios.run(main.main, autostart: false, () => {
    ran = run_command("", input: log.join("\n"))
    expect ran.exit_code == if impossible.is_empty() { 0 } else { 1 }
    expect ran.stderr.lines()
        .filter(line => line.starts_with("hatch: line "))
        .map(line => "{line.split(':').list()[1]}")
      == impossible

    corrected = run_command("", input: corrected_log.join("\n"))
    expect corrected.stdout.lines().map(line => line.words().list().join(" ")) == model.report()
  })
}
