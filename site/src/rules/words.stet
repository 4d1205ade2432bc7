// How the page puts a week into words.
import locale
import ./calendar { Day, Week, date_of, monday_of }
import ./weather { Verdict }

pub fn fans_ready(verdicts: [Verdict]) -> Int { verdicts.count(verdict => verdict.fan == :waiting) }

pub fn goal_in_words(goal: Int) -> Text {
  match goal {
    1 => "Once a week"
    2 => "Twice a week"
    7 => "Every day"
    else => "{goal} times a week"
  }
}

// How the week that's under way is going.
pub fn progress(verdict: Verdict) -> Text {
  tally = "{verdict.checks} of {verdict.target}"
  match verdict.outcome {
    :met if verdict.fan != :unearned => "{tally}, and a fan earned"
    :met => "{tally}, goal met"
    :planned_rest => "Resting this week"
    else => "{tally} this week"
  }
}

pub fn easing(verdict: Verdict) -> Text? {
  if not verdict.is_eased() { return none }
  "Eased from {verdict.goal} by {verdict.rest_days.with_noun("rest day", "rest days")}"
}

pub fn monday(week: Week) -> Text { locale.date(date_of(monday_of(week)), :month_and_day) }

pub fn endless_rest(from: Int, today: Day) -> Text {
  start = date_of(from)
  is_this_year = start.year == date_of(today).year
  date = if is_this_year { locale.date(start, :month_and_day) } else { locale.date(start) }
  "Resting from {date} until you resume"
}

pub fn story(verdict: Verdict, verdicts: [Verdict]) -> Text {
  date = locale.date(date_of(monday_of(verdict.week)))
  told = "Week of {date}: {verdict.checks} of {verdict.target}. {ending(verdict, verdicts)}"
  if easing(verdict) is some(eased) { "{told} {eased}." } else { told }
}

fn ending(verdict: Verdict, verdicts: [Verdict]) -> Text {
  match (verdict.fan, verdict.outcome) {
    (:waiting, _) => "It earned a fan, which is ready for a lean week."
    (:spent(week), _) => "It earned a fan, spent in the week of {monday(week)}."
    (_, :met) => "Goal met."
    (_, :planned_rest) => "Planned rest, so no frost."
    (_, :unfinished) => "Still growing."
    (_, :settling) => "Just planted, so no frost."
    (_, :frosted) => "Frost, with no fan to keep it off."
    (_, :sheltered) => {
      fans = verdicts.count(earlier => earlier.fan == :spent(verdict.week))
      "Sheltered by {fans.with_noun("fan", "fans")}."
    }
  }
}
