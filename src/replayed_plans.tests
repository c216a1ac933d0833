// Follows the printed plans of generated stores in the minute-by-minute model, as staff would.
import time
import ./generated_stores { ConfirmedRecipe, DosingRecipe, Recipe }
import ./planner
import ./printouts {
  main_table, number, printed_bookings, printed_doses, printed_rows, warning_title, whole,
}
import ./reference { Reference, Work, dose_error, growth_error, last_digits, step_error }
import ./report
import ./runs { run_reference_days }
import ./store { Store }

fn follow_printed_plan(shop: Store) {
  output = report.format_plan(planner.make_plan(shop), shows_each_tank: true)
  bookings = printed_bookings(shop, output)
  changes = printed_rows(output, "WATER CHANGES")
  poured = printed_doses(shop, output)
  tanks = shop.tanks.map(tank => printed_rows(output, "TANK {tank.name}"))
  days = main_table(output)

  var plain = Reference(shop), has_had_fish = false
  var lag = [0.0; 4]  // How much higher each substance may read, because of doses.
  for day, row in days {
    date = shop.date(day)
    var work = Work { arrivals: bookings.filter(booking => booking.day == day) }
    if not work.arrivals.is_empty() {
      has_had_fish = true
      expect day + shop.look_ahead_days < days.size
    }

    if changes.first_where(change => change[1] == "{date}") is some(change) {
      final_percent = shop.dosing?.final_change_percent else 0
      is_final = final_percent > 0 and change == changes[0]
      expect number(change[2])
        == if is_final { F64(final_percent) } else { F64(shop.water_changes.percent) }
      expect number(change[3]).is_near(plain.all_liters() * number(change[2]) / 100.0, 0.5)
      work.change_percent = number(change[2])
    }

    if poured.first_where(dose => dose[1] == "{date}") is some(dose) {
      expect not has_had_fish
      work.dose_ml = F64(whole(dose[2]))
    }

    today = plain.follow_day(date, work)
    expect number(row[7]).is_near(today.food_grams, 0.0501)
    for tank, rows in tanks {
      expect whole(rows[day][6]) == today.fish[tank]
      for index, level in today.tests[tank] {
        printed = number(rows[day][2 + index])
        error = level * step_error + last_digits[index]
        expect level - error <= printed <= level + error + lag[index]
      }
    }

    if not poured.is_empty() {
      for levels in today.peaks {
        for index, level in levels { lag[index] = max(lag[index], level * dose_error) }
      }
    }

    worst = plain.share_of_limits(today.peaks)
    if has_had_fish { expect worst <= 1.0 + step_error }
    if row.has("OVER") {
      lagged = today.peaks.map(levels => [
        levels[0] + lag[0],
        levels[1] + lag[1],
        levels[2] + lag[2],
        levels[3] + lag[3],
      ])
      expect plain.share_of_limits(lagged) > 1.0 - step_error and not has_had_fish
    } else {
      expect worst <= 1.0 + step_error
    }

    for stage, percent in plain.filter_percents() {
      expect number(row[8 + stage]).is_near(percent, percent * growth_error + 0.1)
    }
  }
}

test "staff who follow the printed plan see its readings, and their fish are safe" (
  recipe: Recipe,
) {
  follow_printed_plan(recipe.store())
}

test "staff who pour the printed doses see the plan's readings, and never dose their fish" (
  recipe: Recipe,
  dosing: DosingRecipe,
) {
  follow_printed_plan(recipe.dosed_store(dosing))
}

test "staff who follow a plan with confirmed dates see its readings, and their fish are safe" (
  recipe: Recipe,
  firm: ConfirmedRecipe,
) {
  follow_printed_plan(recipe.confirmed_store(firm))
}

test "staff who are told that the filter is ready find it full grown, or half of the ammonia gone" (
  recipe: Recipe,
  dosing: DosingRecipe,
) {
  shop = recipe.dosed_store(dosing)
  output = report.format_plan(planner.make_plan(shop))
  poured = printed_doses(shop, output)
  ready =
    main_table(output).find_where(row => row.any(cell => cell.starts_with("ready"))) else return

  var plain = Reference(shop), after_dose = 0.0
  for day in 0..ready {
    if poured.first_where(dose => dose[1] == "{shop.date(day)}") is some(dose) {
      plain.pour(F64(whole(dose[2])))
    }

    after_dose = plain.ammonia_nitrogen_mg()
    _ = plain.run_day(shop.date(day))
  }

  expect plain.ammonia_nitrogen_mg() <= after_dose / 2.0 * (1.0 + step_error)
    or plain.filter_percents()[0] >= 100.0 * (1.0 - growth_error)
}

// Each tank's peaks on the 90 days after a printed plan's readings, in the minute-by-minute model.
// The later water changes aren't printed, so their days come from the real forecast.
fn later_peaks(shop: Store, output: Str) -> List<List<[F64; 4]>> {
  days = run_reference_days(shop, printed_bookings(shop, output), main_table(output).size + 90)
  days.last_items(90).map(today => today.peaks)
}

test "staff who carry on for 90 days see what the warning says, and nothing worse" (
  recipe: Recipe,
) {
  shop = recipe.store()
  output = report.format_plan(planner.make_plan(shop))
  if printed_rows(output, "STOCKING CALENDAR").is_empty() {
    expect not output.contains(warning_title)
    return
  }

  rows: List<List<Text>> = if output.contains(warning_title) {
    printed_rows(output, warning_title)
  } else {
    []
  }

  days = later_peaks(shop, output)
  for index, limit in Reference(shop).limits() {
    highest = days.map(tanks => tanks.map(levels => levels[index]).max() else panic("no tanks"))
    surely_over = highest.map(level => level > limit * (1.0 + step_error))
    maybe_over = highest.map(level => level > limit * (1.0 - step_error))
    row = rows.first_where(
      cells => cells[0] == ["ammonia", "free", "nitrite", "nitrate"][index]
    ) else {
      expect not surely_over.has(true)
      continue
    }

    [date, count, peak, printed_limit, name] = row.last_items(5) else panic("a short row")
    from = time.days_between(shop.first_day, time.Date.read(date) else panic("not a date"))
      - main_table(output).size
    expect maybe_over[from] and not surely_over[..from].has(true)
    expect surely_over.count(is_over => is_over)
      <= whole(count)
      <= maybe_over.count(is_over => is_over)
    expect number(printed_limit) == limit

    most = highest.max() else panic("no days")
    expect number(peak).is_near(most, most * step_error + last_digits[index])
    named = shop.tanks.find_where(tank => tank.name == name) else panic("no such tank")
    expect days.any(tanks => tanks[named][index] >= most * (1.0 - step_error))
  }
}
