// Helpers that run the real main on a simulated machine. The tests that use them are in
// end_to_end/, which has a file for each subject.
import server/scenarios { CommandResult, run_command }

pub const few_cards = "who,Soup,Pie,Salad\nAnn,9,10,8\nBo,2,2,1\nCy,5,,7\n"

pub fn with_tool(scene: fn()) {
  scenarios.run(main, autostart: false, files: [("few.csv", few_cards)], scene)
}

pub fn refusal(exit_code: u8, message: Str) -> CommandResult {
  CommandResult { exit_code, stderr: "tasting: {message}\n" }
}

pub fn expect_report(options: Str, input: Str, expected: Str) {
  with_tool(() => {
    expect run_command(options, input: input) == CommandResult { stdout: expected }
  })
}
