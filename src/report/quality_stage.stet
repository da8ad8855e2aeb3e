// Writes the report of the quality stage. Nothing is decided here.
import ../obstacles
import ../qualification { Qualification }
import ../rules { Rules }
import ./arithmetic
import ./layout { Page, item }
import ./safe_text { safe }
import ./sections
import ./wording { obstacle_item }

// What the quality stage's report has to say, in the paragraph below its title.
spec fn finding_of(rules: Rules, judged: Qualification) -> [u8] {
  match judged.finding {
    :none_qualifies => "NO BID QUALIFIES.\n".bytes
    :not_ready(obstacles) => "NOT READY: open no price until these are put right.\n".bytes
      + obstacles.flat_map(obstacle => obstacle_item(rules, obstacle).bytes)
    :qualified => "QUALIFIED: open the prices of these bids.\n".bytes
      + judged.eligible.flat_map(bid => item(bid.bidder).bytes)
  }
}

pub fn write(rules: Rules, judged: Qualification) -> Text {
  claim result.bytes.starts_with(
    safe(rules.title).bytes + "\n\n".bytes + finding_of(rules, judged) + ['\n']
  )

  "{safe(rules.title)}\n\n{announce(rules, judged)}\n{details(rules, judged)}"
}

fn announce(rules: Rules, judged: Qualification) -> Text {
  claim result.bytes == finding_of(rules, judged)

  match judged.finding {
    :none_qualifies => "NO BID QUALIFIES.\n"
    :not_ready(obstacles) => {
      var text: Text = "NOT READY: open no price until these are put right.\n"
      for obstacle in obstacles { text.add(obstacle_item(rules, obstacle)) }
      text
    }
    :qualified => {
      var text: Text = "QUALIFIED: open the prices of these bids.\n"
      for bid in judged.eligible { text.add(item(bid.bidder)) }
      text
    }
  }
}

fn details(rules: Rules, judged: Qualification) -> Text {
  var page = Page()
  match judged.finding {
    :none_qualifies => {}
    :not_ready(_) => sections.add_eligible(edit page, rules, judged.eligible)
    :qualified => if not rules.criteria.is_empty() {
      arithmetic.add_qualities(edit page, rules, judged.eligible)
    }
  }

  sections.add_rejections(edit page, rules, judged.rejections)
  sections.add_rules(edit page, rules)
  page.text
}
