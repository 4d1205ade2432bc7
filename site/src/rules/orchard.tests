import ./fixtures { kept, on, span, three_trees, with_endless_rest }
import ./tree { grow }
import ./weather { judge }

test "a tree goes back beside a copy that differs in any way, and keeps its shape" (
  change: Change,
  id: Int,
) {
  today = on("2027-03-01")
  dug_up = kept("2027-02-01", 3, "x.x", id: id)
  var orchard = Orchard()
  orchard.plant(dug_up, 0)
  orchard.tend(id, change, today)
  restored = copy orchard.habits[0]
  orchard.plant(dug_up, 0)
  expect orchard.habits[1..] == if restored == dug_up { List<Habit>() } else { [restored] }
  (was, now) = (grow(dug_up, today), grow(orchard.habits[0], today))
  expect now.twigs == was.twigs and now.blossoms == was.blossoms
  expect json.try_decode<Orchard>(json.encode(orchard)) == orchard
}

test "a tree goes back beside several copies of itself" {
  var orchard = Orchard()
  for diary in ["x", "xx", "xxx"] { orchard.plant(kept("2027-02-01", 3, diary), 0) }
  expect orchard.habits.map(it => it.checks.size) == [3, 2, 1]
}

test "a name is taken whatever its case, except by the habit that has it" {
  expect three_trees().has_name("élan", none)
  expect not three_trees().has_name("élan", 2)
  expect not three_trees().has_name("Swim", none)
}

test "tending can't check tomorrow, or change the rest of a week that's over" {
  var orchard = three_trees()
  week = week_of(on("2027-02-08"))
  orchard.tend(1, :rest(Span.of_week(week), true), on("2027-02-14"))
  planned = copy orchard
  expect planned.habits.map(it => it.rest_days_in(week)) == [0, 7, 0]
  for change in [
    Change.check(on("2027-02-16"), true),
    :rest(Span.of_week(week), false),
    :rest(Span.of_week(week - 1), true),
  ] {
    orchard.tend(1, change, on("2027-02-15"))
    expect orchard == planned
  }
}

test "a goal that was raised can go back to what it first was" {
  var orchard = three_trees()
  orchard.tend(0, :aim_for(5), on("2027-02-08"))
  orchard.tend(0, :aim_for(3), on("2027-02-15"))
  first = week_of(on("2027-02-01"))
  expect [0, 1, 2, 3].map(n => orchard.habits[0].goal_in(first + n)) == [3, 5, 3, 3]
}

test "correcting a past day passes a fan on, and leaves the weeks before it alone" {
  var orchard = Orchard()
  orchard.plant(kept("2027-02-01", 1, "....... xx..... ....... ......."), 0)
  today = on("2027-03-01")
  expect judge(orchard.habits[0], today).map(it => it.outcome)
    == [:frosted, :met, :sheltered, :frosted, :unfinished]
  orchard.tend(1, :check(on("2027-02-21"), true), today)
  expect judge(orchard.habits[0], today).map(it => it.outcome)
    == [:frosted, :met, :met, :sheltered, :unfinished]
}

test "an orchard reads back as it was saved" (changes: List<(u8, Change)>, today: Day) {
  var orchard = three_trees()
  for (id, change) in changes { orchard.tend(id % 4, change, today) }
  expect json.try_decode<Orchard>(json.encode(orchard)) == orchard
}

test "some other JSON isn't taken for an empty orchard" {
  expect json.try_decode<Orchard>(`{"name": "a package"}`) is none
}

// Run rests from that day with no end.
fn endless_from(from: Str) -> Orchard {
  var orchard = Orchard()
  orchard.plant(with_endless_rest(kept("2027-03-01", 3, "x"), from), 0)
  orchard
}

// It's Thursday, March 18.
fn come_back_on(edit orchard: Orchard, day: Str, from: Str, id: Int = 1) {
  orchard.come_back(Comeback { id, from: on(from), day: on(day) }, on("2027-03-18"))
}

test "a day before this week is refused just when a week that's over would lose rest" {
  var orchard = endless_from("2027-03-01")
  orchard.tend(1, :rest(span("2027-03-10", "2027-03-14"), true), on("2027-03-01"))
  planned = copy orchard
  for day in ["2027-02-28", "2027-03-01", "2027-03-09"] {
    expect come_back_on(edit orchard, day, "2027-03-01") fails ComebackRefusal.week_is_over
    expect orchard == planned
  }

  come_back_on(edit orchard, "2027-03-10", "2027-03-01")
  first = week_of(on("2027-03-01"))
  expect [0, 1, 2].map(n => orchard.habits[0].rest_days_in(first + n)) == [7, 7, 0]
}

test "a rest that began this week can be canceled by any earlier day, unlike Sunday's" {
  day = each("1970-01-01", "2027-03-14")
  var orchard = endless_from("2027-03-15")
  come_back_on(edit orchard, day, "2027-03-15")
  expect orchard.habits == [kept("2027-03-01", 3, "x")]
  orchard = endless_from("2027-03-14")
  expect come_back_on(edit orchard, day, "2027-03-14") fails ComebackRefusal.week_is_over
}

test "a first day back doesn't reach a later rest, or another habit's" {
  var orchard = endless_from("2027-03-20")
  for (from, id) in [("2027-03-19", 1), ("2027-03-20", 2)] {
    expect come_back_on(edit orchard, "2027-03-24", from, id) fails ComebackRefusal.rest_has_ended
    expect orchard == endless_from("2027-03-20")
  }
}

// Days are counted from March 1, and lie close together so that plans overlap.
type Offset = Int where -2 <= it <= 24

type Step =
  | plan(first: Offset, last: Offset?, chosen: (Bool, Bool), is_rest: Bool)
  | resume(is_second: Bool)
  | come_back(is_second: Bool, back: Offset)
  | wait(days: Offset)

// One habit's rest, with a mark for each of the first 42 days.
data Diary { dated: List<Bool>, endless: List<Bool> }

test "rest matches a plain diary, whatever is planned, cleared and resumed" (steps: List<Step>) {
  start = on("2027-03-01")

  // A version from before rest days saved this one, with rest in the week of March 8.
  older = `{"id":0,"name":"Run","variety":"blush","planted":20878,"first_goal":3,"rests":[2984]}`
  var orchard = Orchard(), today = 0
  orchard.plant(json.decode<Habit>(older), 0)
  orchard.plant(kept("2027-03-01", 3, "x", id: 1), 1)
  var diaries = [0, 1].map(id => Diary {
    dated: List.filled_by(42, day => id == 0 and 7 <= day < 14),
    endless: List.filled(42, false),
  })

  for step in steps {
    match step {
      :wait(days) => today = min(today + days.abs() % 5, 24)
      :resume(is_second) => {
        id = if is_second { 1 } else { 0 }
        orchard.tend(id, :resume, start + today)
        for day in 0..today {
          if diaries[id].endless[day] { diaries[id].dated[day] = true }
        }

        diaries[id].endless.fill(false)
      }
      :come_back(is_second, back) => {
        id = if is_second { 1 } else { 0 }
        was = copy diaries[id]
        dated = List.filled_by(42, day => was.dated[day] or (was.endless[day] and day < back))
        rested = List.filled_by(42, day => was.dated[day] or was.endless[day])
        from = was.endless.find(true)
        comeback = Comeback { id, from: start + (from else 0), day: start + back }
        if from is none or dated[..today / 7 * 7] != rested[..today / 7 * 7] {
          expect orchard.come_back(comeback, start + today) fails _
        } else {
          orchard.come_back(comeback, start + today)
          diaries[id] = Diary { dated, endless: List.filled(42, false) }
        }
      }
      :plan(first, last, chosen, is_rest) => {
        ids = [0, 1].filter(id => [chosen.0, chosen.1][id])
        plan = Plan {
          first: start + first,
          last: last.map(it => start + it),
          ids: Set.of(ids),
          is_rest,
        }

        starts = ids.filter_map(id => diaries[id].endless.find(true))
        is_clash = is_rest
          and last is none
          and starts.any(from => from != first and (from > today or first > today))
        if ids.is_empty() or first < today / 7 * 7 or (last else first) < first or is_clash {
          expect orchard.plan_rest(plan, start + today) fails _
        } else {
          orchard.plan_rest(plan, start + today)
          for id in ids {
            for day in first..=(last else 41) {
              if is_rest and last is none {
                diaries[id].endless[day] = true
              } else {
                diaries[id].dated[day] = is_rest
              }
            }
          }
        }
      }
    }

    for id, diary in diaries {
      expect List.filled_by(42, day => orchard.habits[id].rests_on(start + day))
        == List.filled_by(42, day => diary.dated[day] or diary.endless[day])
    }
  }
}
