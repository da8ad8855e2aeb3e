import cli
import io
import json
import system
import ./bids
import ./evaluation
import ./json_errors
import ./qualification
import ./report/full_run
import ./report/quality_stage
import ./rules
import ./screening
import ./spelling

// Ranks sealed bids by the rules that were published for the tender.
data Options {
  quality: Bool,    // ignore the prices, and say whose to open
  rules: cli.File,  // the published rules, in JSON
  bids: cli.File,   // the bids and their marks, in JSON
}

Options is cli.Cli { rules as "RULES", bids as "BIDS" }

// Each case holds the message for the user.
type Failure = bad_input(Text) | output_lost(Text)

fn read_file(file: cli.File) -> Text {
  io.read_text(file.path()) catch e { fail Failure.bad_input(e.unquoted()) }
}

fn json_failure(file: cli.File, source: Str, e: json.Error) -> Failure {
  line = if json_errors.line_to_add(e, source) is some(number) { ", line {number}" } else { "" }
  :bad_input("{file.path()}{line}: {e.public_message()}")
}

fn read_rules(file: cli.File) -> rules.Rules {
  source = read_file(file)
  rules.read(source) catch e {
    fail match e {
      json.Error(error) => json_failure(file, source, error)
      rules.Mistake(mistake) => Failure.bad_input("{file.path()}: {mistake.message}")
    }
  }
}

fn read_bids(file: cli.File, published: rules.Rules, prices: bids.Prices) -> List<bids.Bid> {
  // Matching the names is all that happens to the bids between the file and their evaluation.
  claim if succeeds {
    any bids.read(_, read_as) returned written {
      read_as == prices and identical(result, spelling.match_to_rules(published, written))
    }
  }

  // No eligible bid is evaluated with a slip in it.
  claim if succeeds {
    every bid in result {
      bid.slips.is_empty() or not screening.is_eligible(published, bid)
    }
  }

  // Once the file is read, only a slip in an eligible bid can refuse it.
  claim if fails {
    every bids.read(_, _) returned written {
      any bid in spelling.match_to_rules(published, written) {
        bid.slips.size > 0 and screening.is_eligible(published, bid)
      }
    }
  }

  source = read_file(file)
  found = bids.read(source, prices) catch e { fail json_failure(file, source, e) }
  submitted = spelling.match_to_rules(published, found)
  if screening.first_to_correct(published, submitted) is some(bid) {
    fail Failure.bad_input("{file.path()}: the bid from {bid.bidder} {bid.slips[0].describe()}")
  }

  submitted
}

fn print_report(text: Str) {
  claim if succeeds { io.printed() == text.bytes and io.with_stdout never failed }

  io.with_stdout(print => print(text)) catch e {
    fail Failure.output_lost("the report is incomplete: {e.text()}")
  }
}

fn run_in_full(options: Options) -> u8 {
  // All that's printed is the report of these files' evaluation, and only a winner gives 0.
  claim if succeeds {
    any read_rules(rules_file) returned read {
      rules_file == options.rules
        and any read_bids(bids_file, matched_to, prices) returned submitted {
          bids_file == options.bids
            and prices is :opened
            and identical(matched_to, read)
            and io.printed() == full_run.write(read, evaluation.evaluate(read, submitted)).bytes
            and result
              == if evaluation.evaluate(read, submitted).outcome is :won(_) { 0 } else { 1 }
        }
    }
  }

  claim if succeeds { io.with_stdout never failed }

  published = read_rules(options.rules)
  evaluated = evaluation.evaluate(published, read_bids(options.bids, published, :opened))
  print_report(full_run.write(published, evaluated))
  if evaluated.outcome is :won(_) { 0 } else { 1 }
}

fn run_quality_stage(options: Options) -> u8 {
  // The report and the exit code come from the rules and the bids without their prices.
  claim if succeeds {
    any read_rules(rules_file) returned read {
      rules_file == options.rules
        and any read_bids(bids_file, matched_to, prices) returned submitted {
          bids_file == options.bids
            and prices is :sealed
            and identical(matched_to, read)
            and io.printed()
              == quality_stage.write(read, qualification.qualify(read, submitted)).bytes
            and result
              == if qualification.qualify(read, submitted).finding is :qualified { 0 } else { 1 }
        }
    }
  }

  claim if succeeds { io.with_stdout never failed }

  published = read_rules(options.rules)
  judged = qualification.qualify(published, read_bids(options.bids, published, :sealed))
  print_report(quality_stage.write(published, judged))
  if judged.finding is :qualified { 0 } else { 1 }
}

fn run(options: Options) -> u8 {
  claim if options.quality { run_in_full never called } else { run_quality_stage never called }
  claim if succeeds {
    if options.quality {
      run_quality_stage(options) returned result
    } else {
      run_in_full(options) returned result
    }
  }

  // Nothing is printed but that stage's report.
  claim never uses Stdout except [run_in_full, run_quality_stage]

  if options.quality { run_quality_stage(options) } else { run_in_full(options) }
}

fn report_error(exit_code: u8, message: Str) -> u8 {
  io.report(exit_code, "sealed-bids: {system.unquoted_line(message)}")
}

fn main() -> u8 {
  claim every run(_) returned exit_code { result == exit_code }
  claim if run failed _ { result >= 2 }

  options = cli.read<Options>("sealed-bids") catch e { return cli.report(e) }
  run(options) catch failure {
    match failure {
      :bad_input(message) => report_error(2, message)
      :output_lost(message) => report_error(3, message)
    }
  }
}
