# spinup
A driver for a shelf of 24 disks that would trip their power supply if they all started together. It learns each drive's starting current from one shared sensor, and then overlaps the spin-ups as tightly as it can find room for, beginning with the groups of disks that requests are waiting for. It cuts the power to a drive that doesn't reach speed, and reports the timetable.

## Try it
    stet run demo/main.stet

The demo boots a simulated shelf on a 14 A supply. Measuring the drives one by one takes 208 s. With what was learned, the next boot takes 48 s, though a drive has seized. Here's part of its timetable, in ticks:

    bay  start    end
     22      1     20  ####....................................  running
     17      7     50  .#########..............................  running
      8     31     68  ......########..........................  running
      9    133    193  ..........................#############.  cut: didn't reach speed

## Use it
Add the package with `stet add DIR local/spinup`, where DIR is this folder.

```stet
import local/spinup { Config, Driver }
import local/spinup/bays { Bays }
import local/spinup/shelf { Shelf }
import local/spinup/simulator { SimulatedDrive, SimulatedShelf }

fn main() {
  var shelf = SimulatedShelf.new()
  for bay in 0..4 { shelf.insert(bay, SimulatedDrive { id: u64(bay) }) }

  var driver = with Shelf = edit shelf { Driver.new(Config { limit: 6_000 }) }
  driver.request(Bays.of([2, 3]))
  driver.spin_up(Bays.whole_shelf())
  while not driver.is_idle() {
    shelf.advance()  // With real hardware, wait for the next tick.
    events = with Shelf = edit shelf { driver.tick() }
    for event in events {
      if event is :served(group) { Console.print("bays {group} are ready") }
    }
  }

  Console.print("{driver.timetable()}")
}
```

For real hardware, provide the five operations in shelf.stet. The driver has no clock, so call `tick` at a steady rate, even while it's idle. The defaults in config.stet suit four ticks a second. Currents are in milliamps.

| Call | What it does |
|-|-|
| `tick()` | Reads the shelf, switches the bays that are due, and returns what happened (event.stet). |
| `request(group)`, `cancel(group)` | Asks for a group of drives, or withdraws one request. A tick answers with `:served` or `:refused`. |
| `spin_up(bays)`, `spin_down(bays)` | Starts drives that no request is waiting for, or stops them. |
| `timetable()` | Gives each drive's status and times, past or planned. |
| `learned()` | Gives the profiles as plain data. Save them for the next `Driver.new`, at the same tick rate. |
| `retry(bay)`, `forget(bay)` | Lets a failed drive start again, or has a drive measured again. |

On a full shelf, a tick takes about 2 µs with 24 requests waiting, and 0.35 ms with 10,000 (bench/main.stet).

## The real current can pass the limit
The driver keeps its *prediction* within the limit. The real current can go over if a drive strays from its profile or is pushed into a live bay, if the other load rises, or if the sensor misreads. The driver sees that at its next reading, and only then undoes starts. It sees nothing between ticks, or while the sensor is down.

**Drives that are merely slower are enough,** since their peaks run into the time that was given to others. Take 24 of the simulator's default drives on 14,000 mA, and let each need 38 ticks in place of the 32 that were learned. The current reaches 14,200 mA, and 10 starts are undone. Doubling the `margin` to 500 covers that, but not drives that need 39 ticks, and no margin is proved to be enough. So set `limit` below the current that trips your supply.

## What's proved
The planner only proposes starts. Each is checked as the driver runs, and it's proved that a tick can't switch a bay on without those checks, and that they give the first three of these.
- With a known drive added, the predicted total is within the limit, less the margin, at every coming tick. An unknown drive has room for `unknown_current`.
- A drive with no profile starts only when the driver has no other spinning up, and none starts until it's done.
- No group's count of overtakes passes `max_overtakes`, and a start is counted against exactly the groups that it overtakes. Finding which drives are off, for that count, is only tested.
- A prediction never sets out from less than the sensor read.
- When a bay reports another drive, it loses its profile and its power.
- At its timeout, a drive either says that it's at speed or is switched off.

## What's only tested
- **The real current,** as against the predicted one. In random histories with stuck and replaced drives, it never passes the limit.
- **Planning:** that drives do start, in the favored order, and keep to the timetable. Each start is the earliest that fits around those planned before it, which is compared with a plain search. The order is greedy, so a shorter timetable may exist.
- Learning and restoring profiles, answering requests, and the chart. Indexes and sums are checked at run time.
