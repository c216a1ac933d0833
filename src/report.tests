import ./samples { small_store }

fn corner_plan() -> Plan { planner.make_plan(small_store()) }

test "the summary counts every bag" {
  expect summary(corner_plan()) == """
    Stocking plan for Corner
    Mon 2027-03-01 to Sun 2027-03-28, opening on Mon 2027-03-15
    Bags: 6 wanted, 3 scheduled (30 fish), 3 deferred

    """
}

test "an order's bags for one day share a row" {
  expect calendar(corner_plan().schedule) == """
    STOCKING CALENDAR
    Date            Tank  Species  Bags  Fish
    Tue 2027-03-02  Top   Danio       2    20
    Tue 2027-03-23  Top   Danio       1    10

    """
}

test "each deferred order says why" {
  var corner = small_store()
  corner.orders[0].latest = corner.first_day
  expect deferred_bags(planner.make_plan(corner)) == """
    DEFERRED
    Tank  Species   Bags  Fish  Why
    Top   Danio        4    40  the calendar has no delivery day within its dates
    Low   Goldfish     2    30  last tried 2027-03-23: too much ammonia in Low by 2027-03-23

    """
}

test "water changes give the liters of the whole system" {
  expect water_changes(corner_plan().schedule) == """
    WATER CHANGES
    Date            Change  Liters
    Mon 2027-03-15     25%     100
    Thu 2027-03-18     25%     100
    Mon 2027-03-22     25%     100
    Thu 2027-03-25     25%     100
    Mon 2027-03-29     25%     100

    """
}

test "an empty section says so" {
  output = format_plan(planner.make_plan(Store { ..small_store(), orders: [] }))
  expect output.contains("STOCKING CALENDAR\nNone\n\nDEFERRED\nNone\n\nWATER CHANGES\nNone\n")
}

test "a name can't add a line or a control code" {
  var corner = Store { ..small_store(), name: "a\nb\u{1b}" }
  corner.tanks[0].name = "c\nd\u{1b}"
  output = format_plan(planner.make_plan(corner))
  expect not output.contains("\u{1b}")
  expect output.lines().size == format_plan(corner_plan()).lines().size
}
