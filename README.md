# spinup
A driver for a shelf of 24 disks that would trip their power supply if they all started together. It learns each drive's starting current from one shared sensor, and then overlaps the spin-ups as tightly as it can find room for, beginning with the groups of disks that requests are waiting for. It cuts the power to a drive that doesn't reach speed, and reports the timetable.

## Try it
    stet run demo/main.stet

The demo boots a simulated shelf on a 14 A supply. Measuring the drives one by one takes 208 s. With what was learned, the next boot takes 48 s, though a drive has seized. Here's part of its timetable, in ticks:

    bay  start    end
     22      1     20  ####....................................  running
     17      7     50  .#########..............................  running
      8     31     68  ......########..........................  running
      9    133    193  ..........................#############.  cut: didn't reach speed

## Use it
Add the package with `stet add DIR local/spinup`, where DIR is this folder.

```stet
import local/spinup { Config, Driver }
import local/spinup/bays { Bays }
import local/spinup/shelf { Shelf }
import local/spinup/simulator { SimulatedDrive, SimulatedShelf }

fn main() {
  var shelf = SimulatedShelf.new()
  for bay in 0..4 { shelf.insert(bay, SimulatedDrive { id: u64(bay) }) }

  var driver = with Shelf = edit shelf { Driver.new(Config { limit: 6_000 }) }
  driver.request(Bays.of([2, 3]))
  driver.spin_up(Bays.whole_shelf())
  loop {
    shelf.advance()  // With real hardware, wait for the next tick.
    events = with Shelf = edit shelf { driver.tick() }
    for event in events {
      if event is :served(group) { Console.print("bays {group} are ready") }
    }

    if driver.is_idle() { break }
  }

  Console.print("{driver.timetable()}")
}
```

For real hardware, provide the five operations in shelf.stet. One reading of lost speed cuts a running drive, so if that signal can glitch, filter it in your `is_at_speed`. The driver has no clock, so call `tick` at a steady rate, even while it's idle. The defaults in config.stet suit four ticks a second. Currents are in milliamps.

| Call | What it does |
|-|-|
| `tick()` | Reads the shelf, switches the bays that are due, and returns what happened (event.stet). |
| `request(group)`, `cancel(group)` | Asks for a group of drives, or withdraws one request. A tick answers with `:served` or `:refused`. |
| `spin_up(bays)`, `spin_down(bays)` | Starts drives that no request is waiting for, or stops them. |
| `is_idle()` | Says whether the last tick found nothing to do, now or after a drive's rest. It doesn't know of calls made since, so tick first. |
| `timetable()` | Gives each drive's status and times, past or planned. |
| `learned()` | Gives the profiles as plain data. Save them for the next `Driver.new`, at the same tick rate. |
| `retry(bay)`, `forget(bay)` | Lets a failed drive start again, or has a drive measured again. |

On a full shelf, a tick takes about 2 µs with 24 requests waiting, and 0.35 ms with 10,000 (bench/main.stet).

## The real current can pass the limit
The driver keeps its *prediction* within the limit. The real current can go over if a drive strays from its profile, starts over by itself or is pushed into a live bay, if a load fell while a drive was measured, if the other load rises, or if the sensor misreads. The driver sees that at its next reading, and only then undoes its starts. It sees nothing between ticks, or while the sensor is down. Without a reading, it takes no drive to have eased off until it's at speed, and undoes the starts that relied on that. So a drive that merely sticks doesn't overload the supply, but a few missed readings can cost a healthy one a restart.

**Drives that are merely slower are enough,** since their peaks run into the time that was given to others. Take 24 of the simulator's default drives on 14,000 mA, and let each need 38 ticks in place of the 32 that were learned. The current reaches 14,200 mA, and 14 starts are undone. Doubling the `margin` to 500 covers that, but not drives that need 39 ticks, and no margin is proved to be enough. So set `limit` below the current that trips your supply.

## A drive rests before it's measured
A drive that's still coasting takes little current to reach speed, so a profile that was learned then would be too low. Once the driver has cut a drive's power, it therefore waits `rest_ticks` before it measures it. Known drives don't rest, and other drives may start meanwhile.

**The driver can't see coasting,** and only knows of its own cuts. A drive that's put into an unpowered bay counts as at rest, and so does one that a new driver finds not at speed. So set `rest_ticks` for the drive that coasts the longest, and let a drive stop before you move it to another bay or make a new driver.

## What's proved
The planner only proposes starts. Each is checked as the driver runs, and it's proved that a tick can't switch a bay on without those checks, that a new driver switches none on, and that the checks give the rules on starting below. The proofs believe what the shelf reports, and that its switches work.

**The limit**
- With a known drive added, the predicted total is within the limit, less the margin, at every coming tick. A new, replaced or forgotten drive has room for `unknown_current`. One that's measured again has room for its old peak, and for `unknown_current` too if it has failed since.
- Nothing starts without a reading from that tick, or from a prediction that sets out below that reading.
- While the sensor is down, the load that's predicted beneath the spin-ups never falls, and it gains the running current of each known drive that reaches speed.
- Starts are undone until the reading has room for all that the profiles rise by at the next tick, or none is left to undo. So a reading over the limit leaves no drive spinning up. A slower drive rises *later* than its profile, so this doesn't cover it.
- While the sensor is down, starts are undone until the next tick's prediction fits even if any of the drives have stuck since the last reading, or none is left to undo. Undoing those costs no drive its profile.

**Unknown drives**
- A drive with no profile starts only when the driver has no other spinning up, and none starts until it's done.
- A drive with no profile starts no sooner than `rest_ticks` after a tick last cut its power, whatever is retried or forgotten.
- When a bay reports another drive, it loses its profile and its power. Until that tick, a drive that was pushed into a live bay spins up unchecked.
- A saved profile is only used for the same drive in the same bay, and so is an old peak.

**Overtakes**
- A start is counted against exactly the waiting groups that have a drive switched off, unless that group or an earlier one needs it.
- A group's count never passes `max_overtakes`, and never falls while the group waits, whatever is requested or canceled.

**Cutting power**
- Each tick adds one to a spin-up's time. From its timeout on, the drive either says that it's at speed or is switched off. No drive fails for its timeout before then.
- A running drive is switched off on the first tick that it doesn't say that it's at speed. Otherwise a tick only switches it off if its bay reports another drive or none, or if it was spun down and hasn't been asked for since.

**Requests**
- A group is only served if each of its drives has said on that tick that it's at speed, and hasn't since been switched off.
- A group is only refused for bays that are empty or have failed, and the answer names exactly those.
- A request waits until it's canceled or its group gets its one answer. That comes on the first tick that counts all of its drives as running, or finds one missing or failed.

## What's only tested
- **The real current,** as against the predicted one. With an exact sensor and a steady load, it stays within the limit in random histories where drives stick and are replaced, and the sensor goes down. Those use six shapes of curve, begin from saved profiles and running drives or from nothing, and restart the driver. With wear, stalls, live swaps, a bad sensor and a shifting load, they check only the other rules.
- **That drives do start,** and so that a request is answered in the end. A driver that started nothing would pass the proofs. On random shelves of known, healthy drives, the earliest request is served if its drives fit one at a time, whatever is asked for after it. After one brief overload, its drives are only left off if their peaks don't fit on top of what's running.
- **Planning:** that drives go in the favored order, and keep to the timetable. Later starts can slip if a drive only eases off after it's at speed, since they wait for the sensor to see that. Each start is the earliest that fits around those planned before it, which is compared with a plain search. The order is greedy, so a shorter timetable may exist. A resting drive keeps its room while others pass it, and keeps the driver from being idle.
- That a learned profile matches its drive, that an old peak is the latest profile's, which starts are undone first, that spin-ups which fit go on without the sensor, when a drive fails for an overload or for losing speed, that a drive which is spun down does stop, and the timetable's rows and chart.

Indexes and sums that aren't proved safe are checked at run time.
