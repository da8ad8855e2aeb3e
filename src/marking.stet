// Checks that a bid has just the marks that the rules ask for, each on its scale. Only then is it
// judged against the minimums, and until then an eligible bid withholds the result.
import ./bids { Bid }
import ./number { Number }
import ./rules { Criterion, Name, Rules }

pub type MarkProblem =
  | missing_mark(criterion: Name, evaluator: Name)
  | mark_out_of_range(criterion: Criterion, evaluator: Name)
  | unexpected_mark(criterion: Text, evaluator: Text)

spec fn is_in_range(mark: Number, criterion: Criterion) -> Bool {
  mark.value.exact().top >= 0 and not criterion.max_mark.value.exact().is_below(mark.value.exact())
}

pub spec fn is_fully_marked(rules: Rules, bid: Bid) -> Bool {
  every criterion in rules.criteria {
    every evaluator in rules.evaluators {
      bid.mark(criterion.name, evaluator) is some(mark) and is_in_range(mark, criterion)
    }
  }
}

spec fn is_asked_for(rules: Rules, criterion: Text, evaluator: Text) -> Bool {
  (any published in rules.criteria { published.name == criterion })
    and any listed in rules.evaluators { listed == evaluator }
}

// No mark is missing, off its scale, not asked for, unreadable or given twice.
pub spec fn are_marks_in_order(rules: Rules, bid: Bid) -> Bool {
  is_fully_marked(rules, bid)
    and has_only_marks_asked_for(rules, bid)
    and every slip in bid.slips { slip.part != :marks }
}

spec fn has_only_marks_asked_for(rules: Rules, bid: Bid) -> Bool {
  every criterion, marks in bid.marks {
    every evaluator, mark in marks { mark is none or is_asked_for(rules, criterion, evaluator) }
  }
}

pub spec fn has_mark_problem(problem: MarkProblem, rules: Rules, bid: Bid) -> Bool {
  match problem {
    :missing_mark(criterion, evaluator) =>
      is_asked_for(rules, criterion, evaluator) and bid.mark(criterion, evaluator) is none
    :mark_out_of_range(criterion, evaluator) => rules.criteria.has(criterion)
      and rules.evaluators.has(evaluator)
      and bid.mark(criterion.name, evaluator) is some(mark)
      and not is_in_range(mark, criterion)
    :unexpected_mark(criterion, evaluator) =>
      not is_asked_for(rules, criterion, evaluator) and bid.mark(criterion, evaluator) is not none
  }
}

pub proof fn marks_without_problems_are_in_order(rules: Rules, bid: Bid) {
  require every problem: MarkProblem { not has_mark_problem(problem, rules, bid) }
  claim is_fully_marked(rules, bid)
  claim if bid.slips.is_empty() { are_marks_in_order(rules, bid) }

  prove every criterion in rules.criteria {
    every evaluator in rules.evaluators {
      not has_mark_problem(:missing_mark(criterion.name, evaluator), rules, bid)
        and not has_mark_problem(:mark_out_of_range(criterion, evaluator), rules, bid)
    }
  }

  prove every criterion, marks in bid.marks {
    every evaluator, _ in marks {
      not has_mark_problem(:unexpected_mark(criterion, evaluator), rules, bid)
    }
  }
}

pub fn has_marks_in_order(rules: Rules, bid: Bid) -> Bool {
  claim result == are_marks_in_order(rules, bid)

  rules.criteria.all(criterion => criterion_problems(rules, bid, criterion).is_empty())
    and unexpected_marks(rules, bid).is_empty()
    and bid.slips.all(slip => slip.part != :marks)
}

pub fn find_problems(rules: Rules, bid: Bid) -> List<MarkProblem> {
  claim every problem: MarkProblem { result.has(problem) == has_mark_problem(problem, rules, bid) }
  claim if result.is_empty() { is_fully_marked(rules, bid) }

  rules.criteria.flat_map(criterion => criterion_problems(rules, bid, criterion))
    + unexpected_marks(rules, bid)
}

spec fn is_criterion_problem(
  problem: MarkProblem,
  bid: Bid,
  criterion: Criterion,
  evaluators: [Name],
) -> Bool {
  match problem {
    :missing_mark(name, evaluator) =>
      name == criterion.name and evaluators.has(evaluator) and bid.mark(name, evaluator) is none
    :mark_out_of_range(marked, evaluator) => marked == criterion
      and evaluators.has(evaluator)
      and bid.mark(criterion.name, evaluator) is some(mark)
      and not is_in_range(mark, criterion)
    else => false
  }
}

fn criterion_problems(rules: Rules, bid: Bid, criterion: Criterion) -> List<MarkProblem> {
  claim result.is_empty() == every evaluator in rules.evaluators {
    bid.mark(criterion.name, evaluator) is some(mark) and is_in_range(mark, criterion)
  }

  claim every problem: MarkProblem {
    result.has(problem) == is_criterion_problem(problem, bid, criterion, rules.evaluators)
  }

  var problems = List<MarkProblem>()
  for evaluator in rules.evaluators {
    match bid.mark(criterion.name, evaluator) {
      none => problems.push(:missing_mark(criterion.name, evaluator))
      some(mark) => if not mark.is_from_zero_to(criterion.max_mark.value) {
        problems.push(:mark_out_of_range(criterion, evaluator))
      }
    }
  }

  problems
}

// A mark that the rules have no place for would otherwise be dropped without anyone knowing.
fn unexpected_marks(rules: Rules, bid: Bid) -> List<MarkProblem> {
  claim every problem: MarkProblem {
    result.has(problem)
      == (problem is :unexpected_mark(_, _) and has_mark_problem(problem, rules, bid))
  }

  var problems = List<MarkProblem>()
  for name, marks in bid.marks {
    invariant every problem: MarkProblem {
      problems.has(problem)
        == (problem is :unexpected_mark(done, _)
          and not _rest.has(done)
          and has_mark_problem(problem, rules, bid))
    }

    problems.append(unexpected_marks_for(rules, name, marks))
  }

  problems
}

fn unexpected_marks_for(rules: Rules, name: Text, marks: Map<Text, Number?>) -> List<MarkProblem> {
  claim every problem: MarkProblem {
    result.has(problem)
      == (problem is :unexpected_mark(marked, evaluator)
        and marked == name
        and marks.get(evaluator) is some(some(_))
        and not is_asked_for(rules, name, evaluator))
  }

  is_published = rules.criteria.any(criterion => criterion.name == name)
  var problems = List<MarkProblem>()
  for evaluator, mark in marks {
    invariant every problem: MarkProblem {
      problems.has(problem)
        == (problem is :unexpected_mark(marked, done)
          and marked == name
          and not _rest.has(done)
          and marks.get(done) is some(some(_))
          and not is_asked_for(rules, name, done))
    }

    is_expected = is_published and rules.evaluators.any(listed => listed == evaluator)
    if mark is not none and not is_expected { problems.push(:unexpected_mark(name, evaluator)) }
  }

  problems
}
