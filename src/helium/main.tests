// These tests run the real main on a simulated machine.
import server/scenarios { CommandResult, run_command }
import ../samples

const example: Str = embed "../../examples/cut-delivery.json"
const example_plan: Str = embed "../../examples/cut-delivery.txt"

fn with_tool(scene: fn()) {
  scenarios.run(main, autostart: false, files: [("in", example)], scene)
}

fn refusal(message: Str) -> CommandResult {
  CommandResult { exit_code: 2, stderr: "helium: {message}\n" }
}

test "the example is planned from a file or from standard input" with scenarios {
  with_tool(() => {
    expect run_command("in") == CommandResult { stdout: example_plan }
    expect run_command("", input: example) == CommandResult { stdout: example_plan }
  })
}

test "a search that's cut short says so" with scenarios {
  with_tool(() => {
    tight = example.replace(`"cooldown": 90`, `"cooldown": 400`)
    expect run_command("--max-trials 1", input: tight).stdout.contains("ran out of trials")
    expect not run_command("", input: tight).stdout.contains("ran out of trials")
  })
}

test "bad input gets a message and no plan" with scenarios {
  with_tool(() => {
    expect run_command("x") == refusal(`"x": no such file or folder`)
    expect run_command("", input: example.replace("400", "-400"))
      == refusal(`"deliveries[0].liters": must be 0 to 10000000`)
    expect run_command("", input: example.replace("SQUID", "NMR 600"))
      == refusal("two instruments are named NMR 600")
  })
}

test "damaged input is planned or refused, and never panics" (position: u16, new_byte: u8?) {
  var input = copy example.bytes
  index = Int(position) % input.size
  if new_byte is some(byte) { input[index] = byte } else { input.truncate(index) }
  plan = helium.plan(Department.from_json(input)) catch _ { return }
  expect report.render(plan).starts_with("Plan for days")
}

test "figures at the ends of their ranges get a plan" (seed: u32) {
  expect report.render(helium.plan(samples.extreme(seed))).starts_with("Plan for days")
}
