// The whole command, compared with the plain model on generated tenders.
import server/scenarios
import ../model { Entry, Expected, LowPercent, Minimums, Offer, Stage, Tie }
import ./generated { Drafts, Offers, Ties, entries_of }
import ./running { run_tender, with_tool }

fn expect_as_modeled(
  entries: [Entry],
  ties: List<Tie>,
  minimums: Minimums = Minimums {},
  stage: Stage = :full,
  low: LowPercent? = none,
) {
  run = run_tender(model.rules_file(ties, minimums, low), entries.map(entry => entry.json()), stage)
  expect run.stderr == ""
  lines = run.stdout.cut_text("\nPUBLISHED RULES\n").0
    .lines()
    .filter(line => not line.is_empty())
    .map(line => line.words().list().join(" "))
  expect Expected { exit_code: run.exit_code, lines }
    == model.expected_for(entries, ties, minimums, stage, low)
}

test "the report and the exit code match a plain model" (offers: Offers, ties: Ties)
    with scenarios {
  with_tool(() => expect_as_modeled(model.named(offers), ties))
}

// Drawn bids don't always tie, so this tries a crowded first place under every pair of tie-breaks.
test "ties are reported and broken as the model says" with scenarios {
  cheap = Offer { price: :low, method: :four, is_early: false, is_shouted: false, flaws: none }
  dear = Offer { ..cheap, price: :high, method: :eight }
  nearly = Offer { ..cheap, price: :near_low }
  offers = [nearly, dear, cheap, Offer { ..cheap, is_early: true }, nearly, dear]
  ties: List<Tie> = [each(Tie.all), each(Tie.all)]
  with_tool(() => expect_as_modeled(model.named(offers), ties.first_items(each(0..=2))))
}

test "the officer is told of each problem in an eligible bid, and of no other" (drafts: Drafts)
    with scenarios {
  with_tool(() => expect_as_modeled(entries_of(drafts), []))
}

test "both stages match the model, with any minimums" (
  offers: Offers,
  ties: Ties,
  minimums: Minimums,
) with scenarios {
  with_tool(
    () => for stage in Stage.all {
      expect_as_modeled(model.named(offers), ties, minimums, stage)
    }
  )
}

test "both stages match the model when the bids have problems" (drafts: Drafts, minimums: Minimums)
    with scenarios {
  with_tool(
    () => for stage in Stage.all { expect_as_modeled(entries_of(drafts), [], minimums, stage) }
  )
}

fn with_explanations(take entries: List<Entry>, is_explained: [Bool]) -> List<Entry> {
  for at, edit entry in entries { entry.is_explained = is_explained[at] }
  entries
}

test "low prices withhold the result as the model says" (
  offers: Offers,
  ties: Ties,
  low: LowPercent,
  is_explained: [Bool; 12],
) with scenarios {
  with_tool(
    () => expect_as_modeled(with_explanations(model.named(offers), is_explained), ties, low: low)
  )
}

test "both stages match the model with low prices, minimums and other problems together" (
  drafts: Drafts,
  minimums: Minimums,
  low: LowPercent,
  is_explained: [Bool; 6],
) with scenarios {
  entries = with_explanations(entries_of(drafts), is_explained)
  with_tool(() => for stage in Stage.all { expect_as_modeled(entries, [], minimums, stage, low) })
}

test "every pair of prices is judged as the model says" with scenarios {
  offers = [each(model.Price.all), each(model.Price.all)].map(price => Offer {
    price,
    method: :four,
    is_early: false,
    is_shouted: false,
    flaws: none,
  })

  with_tool(
    () => for low in LowPercent.all { expect_as_modeled(model.named(offers), [], low: low) }
  )
}
