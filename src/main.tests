// These tests run the real main on a simulated machine.
import server/scenarios { CommandResult, run_command }

fn with_tool(scene: fn()) { scenarios.run(main, autostart: false, scene) }

fn refusal(problem: Str) -> CommandResult {
  CommandResult { exit_code: 2, stderr: "moths: {problem}\n" }
}

test "a message that can't be knitted is refused, with the reason" with scenarios {
  with_tool(() => {
    expect run_command("-s 1 --message=") == refusal("the message is blank")
    expect run_command("-s 1 -m 4u")
      == refusal("the sampler has no 4, only A to Z, spaces and . , ' ! ?")
    expect run_command("-s 1 -m {"o".repeat(46)}")
      == refusal("the message has 46 characters, and a scarf holds 45")
  })
}
