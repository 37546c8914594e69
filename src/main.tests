// These tests run the real main on a simulated machine.
import server/scenarios { CommandResult, run_command }

const example: Str = embed "../examples/lab.json"

fn with_tool(scene: fn()) {
  scenarios.run(main, autostart: false, files: [("lab.json", example), ("empty.json", `{}`)], scene)
}

fn refusal(message: Str) -> CommandResult {
  CommandResult { exit_code: 2, stderr: "cooldown: {message}\n" }
}

test "the example's equipment is listed" with scenarios {
  with_tool(() => {
    expect run_command("lab.json").stdout == "north\nsouth\nalder\nbirch\ncedar\n"
  })
}

test "a lab that can't be read is refused" with scenarios {
  with_tool(() => {
    expect run_command("missing.json") == refusal(`"missing.json": no such file or folder`)
    expect run_command("empty.json") == refusal(`"tank": is needed`)
  })
}
