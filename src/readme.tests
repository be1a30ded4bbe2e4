// Runs the examples in README.md.
import server/scenarios
import ./helpers { run_hatch, single_spaced }

const example_log: [u8] = embed "../examples/spring.log"

test "the README's example" with scenarios {
  lines = single_spaced(run_hatch(example_log).stdout)
  expect lines.filter(line => line.starts_with("Egg")) == [
    "Egg 1.1: incubating",
    "Egg 1.2: hatched",
    "Egg 1.3: infertile",
    "Egg 1.4: removed",
    "Egg 2.1: hatched",
    "Egg 2.2: dead",
    "Egg 2.3: hatched",
  ]
  expect lines.last() == "A 7 3 1 1 1 1 42%"
}
