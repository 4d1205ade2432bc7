import ./fixtures { kept, on, span }
import ./rest { Span }
import ./shape

fn diary_of(marks: [Bool]) -> Text {
  marks.map(is_done => if is_done { "x" } else { "." }).join("")
}

test "a tree has a twig for each week and a blossom for each check mark" {
  tree = grow(kept("2027-02-06", 2, "x. ....... .x....x"), on("2027-02-22"))
  expect tree.twigs.size == 4
  expect tree.blossoms.map(it => it.day) == [on("2027-02-06"), on("2027-02-16"), on("2027-02-21")]
}

test "a tree grown a day at a time only ever adds to itself" (marks: List<Bool>, id: Int) {
  var before = grow(kept("2027-01-20", 2, "", id: id), on("2027-01-19"))
  for days in 1..=marks.size {
    after = grow(kept("2027-01-20", 2, diary_of(marks[..days]), id: id), on("2027-01-19") + days)
    expect after.twigs[..before.twigs.size] == before.twigs
    expect after.blossoms[..before.blossoms.size] == before.blossoms
    for i in 0..before.verdicts.size - 1 {
      expect after.verdicts[i].outcome == before.verdicts[i].outcome
    }

    before = after
  }
}

test "in ten years, all wood joins older wood and stays above the ground" (id: u8) {
  habit = kept("2017-02-22", 3, "", id: id)
  var joints: List<Point> = [shape.trunk(id).to]
  for twig in grow(habit, on("2027-03-01")).twigs {
    expect joints.reversed().any(joint => (joint - twig.wood.from).length() < 0.001)
    expect twig.shoot.to.y < -20.0
    joints.push(twig.wood.to)
  }
}

test "a month's weeks grow along one limb, and the next month starts another" {
  twigs = grow(kept("2027-01-04", 3, ""), on("2027-12-31")).twigs
  for i in 1..twigs.size {
    goes_on = (twigs[i].wood.from - twigs[i - 1].wood.to).length() < 0.001
    expect goes_on == (month_of(twigs[i].week) == month_of(twigs[i - 1].week))
  }
}

test "a month bears a peach once it's over, unless it had frost" {
  january = "x...... x...... ....... x......"
  february = "xx..... ....... x...... x......"
  habit = kept("2027-01-04", 1, "{january} {february}")
  expect grow(habit, on("2027-02-28")).fruiting_twigs().is_empty()
  fruiting = grow(habit, on("2027-03-01")).fruiting_twigs()
  expect fruiting.map(twig => twig.week) == [week_of(on("2027-02-22"))]
}

// The weeks whose twigs have a peach, counting from the planting.
fn peaches(habit: Habit, today: Str) -> List<Int> {
  grow(habit, on(today)).fruiting_twigs().map(twig => twig.week - week_of(habit.planted))
}

test "a month of nothing but rest bears no peach, though one goal met would do" {
  var habit = kept("2027-02-01", 1, "")
  for n in 0..4 {
    habit.set_rest(Span.of_week(week_of(habit.planted) + n), true, habit.planted)
  }

  expect peaches(habit, "2027-03-01").is_empty()
  habit.set_check(on("2027-02-01"), true, on("2027-03-01"))
  expect peaches(habit, "2027-03-01") == [3]
}

test "an eased goal that's met counts toward a peach" {
  var habit = kept("2027-02-22", 3, "x")
  expect peaches(habit, "2027-03-01").is_empty()
  habit.set_rest(span("2027-02-25", "2027-02-28"), true, habit.planted)
  expect peaches(habit, "2027-03-01") == [0]
}

test "a month is over when its last week is, even if that's partway through a calendar month" {
  december = kept("2026-12-28", 1, "x")
  expect peaches(december, "2027-01-03").is_empty() and peaches(december, "2027-01-04") == [0]
  march = kept("2027-03-22", 1, "x")
  expect peaches(march, "2027-03-28").is_empty() and peaches(march, "2027-03-29") == [0]
}

// The proofs say that a blossom is on its day's spot, which would be so if all days shared one.
test "the days of a week bloom apart, by their twig, at any date" (id: Int, today: Day, age: u16) {
  planted = max(0, today - age)
  twig = twig_of(id, week_of(planted), week_of(today))
  for weekday in 0..7 {
    expect (twig.spot(weekday) - twig.shoot.at(0.6)).length() < 30.0
    for other in 0..weekday {
      expect (twig.spot(weekday) - twig.spot(other)).length() > 7.5
    }
  }
}
