// The command line, and what holds of any run. Each other subject has its own file in scenes/.
import server/scenarios { run_command, start_command, write_file }
import ./scenes/running { example_bids, example_rules, refusal, run_example, with_tool }

test "a damaged file gives a report or a message, and never a crash" (
  in_rules: Bool,
  position: u16,
  new_byte: u8?,
) with scenarios {
  var content = copy (if in_rules { example_rules } else { example_bids }).bytes
  index = Int(position) % content.size
  if new_byte is some(byte) { content[index] = byte } else { _ = content.remove(index) }
  with_tool(() => {
    write_file(if in_rules { "rules.json" } else { "bids.json" }, content)
    run = run_example()
    if run.exit_code == 2 {
      expect run.stdout == "" and run.stderr.starts_with("sealed-bids: ")
    } else {
      expect run.stderr == ""
        and run.exit_code == if run.stdout.contains("\nWINNER: ") { 0 } else { 1 }
    }
  })
}

test "a missing file is refused, and --help gives the usage" with scenarios {
  with_tool(() => {
    expect run_command("rules.json x") == refusal("x: no such file or folder")
    expect run_command("--help").stdout.contains("usage")
    expect run_command("--help").stdout.contains("--quality")
  })
}

test "a reader that goes away ends the tool with 141" with scenarios {
  with_tool(() => {
    process = start_command("rules.json bids.json")
    process.close_output()
    expect process.wait_for_exit(1m) == 141
  })
}
