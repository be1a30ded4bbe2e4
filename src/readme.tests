// Runs the examples in README.md.
import server/scenarios
import ./helpers { run_hatch, single_spaced }

const readme: [u8] = embed "../README.md"
const spring_log: [u8] = embed "../examples/spring.log"
const basket_log: [u8] = embed "../examples/basket.log"
const season_log: [u8] = embed "../examples/season.log"

// Expects README.md to have these lines, and no others, as one of its indented blocks.
fn expect_block(lines: [Str]) {
  block = lines.map(line => if line.is_empty() { "\n" } else { "    {line}\n" }).join("")
  expect readme.contains("\n\n{block}\n")
}

test "README.md shows each example's log, and what its command prints" with scenarios {
  (path, log, options, tail) = each(
    ("examples/spring.log", spring_log, "", 0),
    ("examples/basket.log", basket_log, "", 8),
    ("examples/season.log", season_log, "--tray C --tray A ", 4),
  )
  expect_block(log.utf8_lossy().lines())

  command = "$ tmp/hatch {options}{path}"
  report = run_hatch("", options + path, files: [(path, log)]).stdout
  if tail == 0 {
    expect_block("{command}\n{report}".lines())
  } else {
    ending = report.lines().last_items(tail).join("\n")
    expect_block("{command} | tail -n {tail}\n{ending}".lines())
  }
}

test "the eggs of spring.log are followed through its turns" with scenarios {
  lines = single_spaced(run_hatch(spring_log).stdout)
  expect lines.filter(line => line.starts_with("Egg")) == [
    "Egg 1.1: incubating",
    "Egg 1.2: hatched",
    "Egg 1.3: infertile",
    "Egg 1.4: removed",
    "Egg 2.1: hatched",
    "Egg 2.2: dead",
    "Egg 2.3: hatched",
  ]
  expect lines.last() == "A 7 3 1 1 1 1 42%"
}
