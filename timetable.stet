// When each drive started or will start, and when it reached speed or should.

import ./bays { Bay, Bays }
import ./event { Fault }
import ./planner/plan { Plan }
import ./rack/rack { Rack }
import ./rack/slot { Slot }

pub type Status =
  // Nobody has asked for it.
  | off
  // It has no start time yet, since it's behind a drive that's unknown, late or has no room.
  | waiting
  | no_room
  | planned
  | spinning_up
  | running
  | failed(Fault)

pub Status is Shown {
  fn text(self) -> Text {
    match self {
      :off => "off"
      :waiting => "waiting"
      :no_room => "no room"
      :planned => "planned"
      :spinning_up => "spinning up"
      :running => "running"
      :failed(fault) => "cut: {fault.description}"
    }
  }
}

// A drive's latest or next spin-up, in ticks since the driver was made. `end` is when it reached
// speed, is predicted to or was cut. A time is none if it isn't known.
pub data Row { bay: Bay, status: Status, start: Size? = none, end: Size? = none }

// It has a row for each bay that has a drive, in the order of their starts.
pub data Timetable { now: Size, rows: List<Row> }

pub fn of(rack: Rack, plan: Plan, wanted: Bays) -> Timetable {
  drift = rack.config.drift_percent
  var rows = List<Row>()
  for bay, slot in rack.slots {
    (start, end) = (slot.started_at, slot.started_at + slot.age)
    rows.push(match slot.state {
      :empty => continue
      :off => if wanted.has(bay) {
        waiting_row(bay, slot, plan, rack.now)
      } else {
        Row { bay, status: :off }
      }
      :spinning(profile) if not slot.is_unpredictable(drift) => Row {
        bay,
        status: :spinning_up,
        start,
        end: start
          + if slot.age < profile.samples.size {
            profile.samples.size
          } else {
            profile.due_age(drift)
          },
      }
      :spinning(_) | :measuring(_) => Row { bay, status: :spinning_up, start }
      :running if slot.age == 0 => Row { bay, status: :running }  // It ran before the driver did.
      :running => Row { bay, status: :running, start, end }
      :failed(fault) => Row { bay, status: :failed(fault), start, end }
    })
  }

  rows.sort_by(row => row.start else Int.max_value())
  Timetable { now: rack.now, rows }
}

fn waiting_row(bay: Bay, slot: Slot, plan: Plan, now: Size) -> Row {
  if plan.no_room.has(bay) { return Row { bay, status: :no_room } }
  planned = plan.starts.first_where(start => start.bay == bay)
    else return Row { bay, status: :waiting }
  start = now + planned.delay
  Row {
    bay,
    status: :planned,
    start,
    end: slot.profile.map(profile => start + profile.samples.size),
  }
}

const chart_width = 40

// A table with a bar for each spin-up: # for what's past, and - for what's to come.
pub Timetable is Shown {
  fn text(self) -> Text {
    first = @rows.filter_map(row => row.start).min() else @now
    last = @rows.filter(row => row.start is not none).map(row => row.end else @now).max() else @now
    ticks_per_column = max((last - first).ceil_div(chart_width), 1)
    var out = "bay  start    end"
    for row in @rows {
      out.add("\n{cell(row.bay, 3)} {cell(row.start, 6)} {cell(row.end, 6)}  ")
      for column in 0..chart_width {
        from = first + column * ticks_per_column
        out.add(row.mark(from, from + ticks_per_column, @now))
      }

      out.add("  {row.status}")
    }

    out
  }
}

fn cell(number: Int?, width: Size) -> Text { (number.map(n => "{n}") else "-").pad_start(width) }

fn Row.mark(self, from: Int, to: Int, now: Size) -> Str {
  start = @start else return "."
  if to <= start or from >= (@end else now) {
    "."
  } else if max(from, start) < now {
    "#"
  } else {
    "-"
  }
}
