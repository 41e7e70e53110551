// The clock that resolves a month each day, and what it does after an outage.
import json
import time
import server/scenarios { day, kill, move_clock, set_disk_fault, start, wait }
import ../main { with_server }
import ./drill { Drill, sending_water, valley_drill }

test "while the clock runs, each day resolves a month, until the script runs out" with scenarios {
  with_server(() => {
    drill = valley_drill()
    (exercise, bo) = (drill.exercise, drill.keepers["hill"])
    wait(2 * day)
    expect bo.get(exercise).int_at("month") == 1 and drill.try_start_clock(bo).status() == 403

    deadline = drill.start_clock()
    drill.give("hill", sending_water("delta", 4))
    wait(day - 1m)
    expect drill.start_clock() == deadline
    expect bo.get(exercise).int_at("month") == 1
    wait(2m)
    expect bo.get(exercise).int_at("month") == 2
    expect drill.depot_view("hill").int_at("shelves.water.0.quantity") == 6
    expect time.parse(bo.get(exercise).text_at("deadline"))
      == time.parse(deadline).map(it => it + day)

    wait(4 * day)
    expect bo.get(exercise).json_at("month") == "null"
      and bo.get(exercise).json_at("deadline") == "null"
    expect drill.try_start_clock(drill.facilitator).text_at("error") == "over"
  })
}

test "a stopped clock resolves nothing, and a month that's resolved early starts a full day"
    with scenarios {
  with_server(() => {
    var drill = valley_drill()
    (ann, bo) = (drill.facilitator, drill.keepers["hill"])
    _ = drill.start_clock()
    wait(20h)
    drill.play_through(1)
    wait(23h)
    expect drill.try_stop_clock(bo).status() == 403
    expect drill.try_stop_clock(ann).json_at("deadline") == "null"
    wait(3 * day)
    expect bo.get(drill.exercise).int_at("month") == 2
  })
}

test "after days of downtime nothing is resolved, and keepers get a day for the same month"
    with scenarios {
  with_server(() => {
    drill = valley_drill()
    _ = drill.start_clock()
    for _ in 0..each(1, 2) {
      kill()
      wait(3 * day)
      start([])
      wait(23h)
      expect drill.view().int_at("month") == 1
    }

    wait(2h)
    expect drill.view().int_at("month") == 2
  })
}

// Leaves the server down at 09:00 on Monday, March 8. Month 3's deadline is 12:00 that day, and
// hill has saved its orders.
fn set_up_outage() -> Drill {
  var drill = valley_drill()
  drill.play_through(2)
  move_clock(6 * day + 3h)
  expect drill.start_clock().starts_with("2027-03-08T12:00")
  drill.give("hill", sending_water("delta", 4))
  move_clock(21h)
  kill()
  drill
}

// The current month, and its deadline to the minute.
fn Drill.standing(self) -> (Int, Text) {
  shown = @view()
  (shown.int_at("month"), copy shown.text_at("deadline").first_bytes(16))
}

test "a deadline that's over an hour past is put off for a day, and saved orders stand"
    with scenarios {
  with_server(() => {
    drill = set_up_outage()
    saved = json.encode(sending_water("delta", 4))
    (downtime, deadline) = each((6h, "2027-03-09T15:00"), (4h + 1m, "2027-03-09T13:01"))
    wait(downtime)
    start([])
    wait(1s)
    expect drill.standing() == (3, deadline)
    expect drill.depot_view("hill").json_at("orders") == saved

    wait(day - 1m)
    expect drill.standing() == (3, deadline)
    wait(2m)
    expect drill.standing() == (4, deadline.replace("03-09", "03-10"))
    expect drill.depot_view("hill", "/reports/3").json_at("orders") == saved
  })
}

test "up to an hour late, the month is resolved, and the next ends at the usual time"
    with scenarios {
  with_server(() => {
    drill = set_up_outage()
    wait(each(3h + 30m, 3h + 59m))
    start([])
    wait(1s)
    expect drill.standing() == (4, "2027-03-09T12:00")
  })
}

test "a deadline that's missed because the disk was full is put off too" with scenarios {
  with_server(() => {
    drill = set_up_outage()
    start([])
    set_disk_fault(:full)
    wait(6h)
    set_disk_fault(:ok)
    wait(5m)
    (month, deadline) = drill.standing()
    expect month == 3 and deadline.starts_with("2027-03-09T15:0")
  })
}
