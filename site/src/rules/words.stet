// How the page puts a week into words.
import ./weather { Verdict }

pub fn fans_ready(verdicts: [Verdict]) -> Int { verdicts.count(verdict => verdict.fan == :waiting) }

pub fn goal_in_words(goal: Int) -> Text {
  match goal {
    1 => "Once a week"
    2 => "Twice a week"
    7 => "Every day"
    else => "{goal} times a week"
  }
}

// How the week that's under way is going.
pub fn progress(verdict: Verdict) -> Text {
  tally = "{verdict.checks} of {verdict.goal}"
  match verdict.outcome {
    :met if verdict.fan != :unearned => "{tally}, and a fan earned"
    :met => "{tally}, goal met"
    :resting => "Resting this week"
    else => "{tally} this week"
  }
}
