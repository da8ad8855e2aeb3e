// Helpers that run the real main on a simulated machine.
import server/scenarios { CommandResult, run_command, write_file }
import ../main
import ../model { Stage }

pub const example_rules: Str = embed "../../example/rules.json"
pub const example_bids: Str = embed "../../example/bids.json"

// The machine starts with the example, as rules.json and bids.json.
pub fn with_tool(scene: fn()) {
  scenarios.run(
    main.main,
    autostart: false,
    files: [("rules.json", example_rules), ("bids.json", example_bids)],
    scene,
  )
}

fn run_stage(stage: Stage, files: Str) -> CommandResult {
  run_command(if stage is :quality { "--quality {files}" } else { files })
}

pub fn run_example(stage: Stage = :full) -> CommandResult {
  run_stage(stage, "rules.json bids.json")
}

// Runs the example with one piece of its rules replaced.
pub fn run_with_rules(from: Str, to: Str, stage: Stage = :full) -> CommandResult {
  expect example_rules.contains(from)
  write_file("changed.json", example_rules.replace(from, to))
  run_stage(stage, "changed.json bids.json")
}

// Runs the example with one piece of its bids replaced.
pub fn run_with_bids(from: Str, to: Str, stage: Stage = :full) -> CommandResult {
  expect example_bids.contains(from)
  write_file("changed.json", example_bids.replace(from, to))
  run_stage(stage, "rules.json changed.json")
}

pub fn run_files(rules: Str, bids: Str, stage: Stage = :full) -> CommandResult {
  write_file("r.json", rules)
  write_file("b.json", bids)
  run_stage(stage, "r.json b.json")
}

pub fn run_tender(rules: Str, bids: [Text], stage: Stage = :full) -> CommandResult {
  run_files(rules, "[{bids.join(",\n")}]", stage)
}

pub fn printed(exit_code: Int, stdout: Str) -> CommandResult { CommandResult { exit_code, stdout } }

pub fn refusal(message: Str) -> CommandResult {
  CommandResult { exit_code: 2, stderr: "sealed-bids: {message}\n" }
}

// Returns the run with the report's list of rejected bids cut out.
pub fn without_rejections(run: CommandResult) -> CommandResult {
  (above, some(rest)) =
    run.stdout.cut_text("\nREJECTED BIDS\n") else panic("no report: {run.stderr}")
  CommandResult {
    ..run,
    stdout: above + (rest.cut_text("\nPUBLISHED RULES\n").1 else panic("no rules")),
  }
}
