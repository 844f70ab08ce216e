import ./agreement { Agreement }
import ./history { History, Spell }
import ./samples { date, terms }
import ./worlds { Day, Few, World, day_count, final_day, on, start_of }

test "a stretch ends where the salary, the load or the employment does" {
  history = History {
    employment: [
      Spell { from: date("2020-09-01"), to: date("2020-12-31") },
      Spell { from: date("2021-01-01"), to: date("2021-09-30") },
      Spell { from: date("2021-10-01"), to: date("2021-10-31"), load: 0.5 },
      Spell { from: date("2021-11-02"), load: 0.5 },
    ],
  }

  career = Career.new(Agreement.new(terms()), history)
  expect replay(career, date("2022-01-08")).map(stretch => "{stretch.span()}") == [
    "2020-09-01 to 2021-08-31",
    "2021-09-01 to 2021-09-30",
    "2021-10-01 to 2021-10-31",
    "2021-11-02 to 2022-01-08",
  ]
  expect replay(career, date("2020-08-31")).is_empty()
}

test "a teacher who has left needs no later grids" {
  history = History { employment: [Spell { from: date("2025-09-01"), to: date("2026-08-31") }] }
  expect replay(Career.new(Agreement.new(terms()), history), date("2040-01-01")).size == 1
}

test "each day has the placement that a day-by-day model gives" (drawn: World) {
  world = each(drawn, drawn.unrevised())
  stretches = replay(world.career(), on(final_day))
  for day in 0..day_count {
    found = stretches.filter(stretch => stretch.from <= on(day) <= stretch.to)
    expected: List<Placement> = if world.days_off.has(day) {
      []
    } else {
      [world.model_placement(day)]
    }

    expect found.map(stretch => stretch.placement) == expected
  }
}

test "more experience, or a freeze that's lifted, never lowers any day's salary" (
  world: World,
  credit: (Few, Day?),
  lifted: Few,
) {
  var better = copy world
  better.credits.push(credit)
  better.years[lifted + 1].restored_after = 0
  before = world.career()
  after = better.career()
  for day in 0..day_count {
    placement = before.placement_on(on(day)) else continue
    expect after.placement_on(on(day)) is some(improved) and improved.salary >= placement.salary
  }
}

test "a revision changes no placement before its date" (world: World) {
  revised = world.career()
  for index, year in world.years {
    revision = year.revision else continue
    var without = copy world
    without.years[index].revision = none
    day_before = on(start_of(index) + revision.after_days - 1)
    expect replay(revised, day_before) == replay(without.career(), day_before)
  }
}

test "a revision that repeats its year's grid changes no placement at all" (drawn: World) {
  var world = copy drawn
  for edit year in world.years {
    edit revision = year.revision else continue
    revision.new_steps = [0; 3]
    revision.changes = [0; 3]
  }

  expect replay(world.career(), on(final_day)) == replay(world.unrevised().career(), on(final_day))
}
