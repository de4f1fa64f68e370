// Keeps the example at the top of README.md true.
import server/scenarios
import ../main { run_on }

const readme: [u8] = embed "../../README.md"
const example: [u8] = embed "../../demo/small.txt"

test "README.md shows demo/small.txt and the plan that it gives" with scenarios {
  kitchen = example.utf8_lossy()
  run = run_on(kitchen, "--weeks 1")
  expect run.exit_code == 0
  for block in [kitchen, run.stdout] { expect readme.contains("```text\n{block}```") }
}
