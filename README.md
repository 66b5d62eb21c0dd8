# spinup
A driver for a shelf of 24 disks that would trip their power supply if they all started together. It learns each drive's starting current from one shared sensor, and then overlaps the spin-ups as tightly as it can find room for, beginning with the groups of disks that requests are waiting for. It cuts the power to a drive that doesn't reach speed, and reports the timetable.

## Try it
    stet run demo/main.stet

The demo boots a simulated shelf on a 14 A supply. Measuring the drives one by one takes 208 s. With what was learned, the next boot takes 55 s, though the drives run a little early or late, and one has seized. Here's part of its timetable, in ticks:

    bay  start    end
     22      1     22  ####....................................  running
     17     10     52  .########...............................  running
      8     38     77  ......#######...........................  running
      9    160    220  ..........................###########...  cut: didn't reach speed

## Use it
Add the package with `stet add DIR local/spinup`, where DIR is this folder.

```stet
import local/spinup { Config, Driver }
import local/spinup/bays { Bays }
import local/spinup/shelf { Shelf }
import local/spinup/simulator { SimulatedDrive, SimulatedShelf }

fn main() {
  var shelf = SimulatedShelf.new()
  for bay in 0..4 { shelf.insert(bay, SimulatedDrive { id: u64(bay) }) }

  var driver = with Shelf = edit shelf { Driver.new(Config { limit: 6_000 }) }
  driver.request(Bays.of([2, 3]))
  driver.spin_up(Bays.whole_shelf())
  loop {
    shelf.advance()  // With real hardware, wait for the next tick.
    events = with Shelf = edit shelf { driver.tick() }
    for event in events {
      if event is :served(group) { Console.print("bays {group} are ready") }
    }

    if driver.is_idle() { break }
  }

  Console.print("{driver.timetable()}")
}
```

For real hardware, provide the five operations in shelf.stet. One reading of lost speed cuts a running drive, so if that signal can glitch, filter it in your `is_at_speed`. The driver has no clock, so call `tick` at a steady rate, even while it's idle. The defaults in config.stet suit four ticks a second. Currents are in milliamps.

| Call | What it does |
|-|-|
| `tick()` | Reads the shelf, switches the bays that are due, and returns what happened (event.stet). |
| `request(group)`, `cancel(group)` | Asks for a group of drives, or withdraws one request. A tick answers with `:served` or `:refused`. |
| `hurry(group)` | Makes a waiting group urgent, so that it's favored over the others. Answers false, and changes nothing, unless requests are waiting for exactly those bays. |
| `spin_up(bays)`, `spin_down(bays)` | Starts drives that no request is waiting for, or stops them. |
| `is_idle()` | Says whether the last tick found nothing to do, now or after a drive's rest. It doesn't know of calls made since, so tick first. |
| `timetable()` | Gives each drive's status and times, past or planned. Planned starts allow for drift, so they may move. |
| `learned()` | Gives the profiles as plain data. Save them for the next `Driver.new`, at the same tick rate. |
| `retry(bay)`, `forget(bay)` | Lets a failed drive start again, or has a drive measured again. |

On a full shelf, a tick takes about 10 µs with 24 requests waiting, and 0.4 ms with 10,000 (bench/main.stet). It takes about ten times as long if they're all urgent. With urgent groups, and new drives or too small a supply, the slowest tick takes up to about 6 ms with 24 requests, and 200 ms with 10,000.

## Hurry a group that you're waiting for
Call `request(group)`, and then `hurry(group)`. From the next tick, that group is *urgent*: it's favored over every group that isn't, whatever their sizes and requests, and the timetable shows the new order. Other drives still fill the gaps. On 14,000 mA, six default drives that are asked for after nine pairs are served on tick 33 if they're hurried, and on 165 if not.

Urgent groups go in the order in which they were hurried, and hurrying one again answers true and changes nothing. A group stays urgent until it's served or refused, or its last request is canceled. Requests that join it meanwhile share that, and a later one is ordinary.

**An urgent group never waits for an ordinary group that it would go ahead of if nothing were urgent.** That's judged by each tick's plan. It holds even if an earlier group then loses its room, as it would without the hurry, and it comes before the order in which groups were hurried.

**An urgent group can still be kept waiting by:**
- **Spin-ups that have begun.** No drive loses its power to make way. Nothing starts while a drive is being measured or is late, or on a tick when the sensor fails or a bay loses power.
- **Other urgent groups.** It follows those that were hurried before it, and those that they wait for. It also follows one that was hurried after it, if that one would otherwise lose its usual place.
- **`max_overtakes`.** It only passes an earlier group that has an overtake left for each urgent drive. A drive doesn't count if that earlier group, or one before it, needs it too. The default is 8, so set it to at least the size of your largest array, and higher to allow for overtakes that are already used. An earlier group that can never fit holds it back once its overtakes are gone, until you cancel that group or make room.
- **An earlier group's room.** It doesn't get ahead of a group that it would usually follow, if that one might fit without the urgent drives, but isn't sure to with them running. If it would go ahead of such a group anyway, it waits for its usual turn, or lets that group go first if it's urgent too and can go next.
- **Groups that came before one that it can't pass,** if they'd usually go ahead of that one.
- **Its own drives.** Each has to fit on top of what's running, and an unknown one has to rest and then spin up alone.

**Hurrying may do little on a shelf of new drives.** Nobody knows what a new drive will run on, so to judge an earlier group's room, the driver allows each one anything up to a third of `unknown_current`, which is 1,000 mA by default. The urgent group only gets further ahead than its usual place where there's room for that. A new drive that runs on more can still cost an earlier group its room.

**Hurrying can still make a group later,** or on a supply that's too small for all, cost it its answer:
- **If groups share drives.** An urgent group's drives go largest surge first, and may overlap less well than in the order that other groups gave them. On 4,100 mA, let bay 0 peak at 1,800, and request [0, 2] and [0, 1, 2]. The second is served on tick 60, or on 71 if it's hurried.
- **If the usual order changes,** which is rare unless the supply is tight. Each tick plans from what has started so far, and can't foresee what new drives will run on. Hurrying can move up the groups that yours waits for, and so change later ticks' plans, and the gaps that yours would have filled.
- **If you hurry several groups.** One may then follow another that it would have gone ahead of.

## Drives may run early or late
`drift_percent` is from 0 to 50, and 10 by default. A drive's *slack* is that share of the ticks that it has had power, rounded up. A known drive is *within the allowance* if it follows its profile's curve, never further ahead or behind than its slack. Starts leave room for all such drift, and none is undone for it.

A drive is *late* if it isn't at speed when its slack has run out, which for 32 samples at 10 percent is after 36 ticks. The event `:late` then names its bay, and nothing starts until it's at speed or cut. The timeout isn't stretched, so keep `timeout_ticks` above that time.

**To choose the setting,** compare each drive's times in the timetable over a few boots, cold and warm. Take the largest difference from its profile's length as a percentage of the time that it took, and add a little. Raise it if healthy drives are `:late` or `:postponed`, since the waking may drift more than the whole. One drive that keeps being late is aging.

**It costs time,** even if no drive drifts. 24 of the simulator's default drives on 14,000 mA are all at speed on these ticks:

| `drift_percent` | 0 | 1 | 5 | 10 | 25 | 50 |
|-|-|-|-|-|-|-|
| Tick | 141 | 153 | 157 | 165 | 207 | 225 |

Part of that is because a drive that's behind can hide a stuck one from the sensor. Starts are kept far enough apart for the readings to tell in time. At 50, that leaves these drives going in batches. A drive that starts alone needs no more room at any setting.

## The real current can pass the limit
The driver keeps its *prediction* within the limit. The real current can go over if a drive strays beyond the allowance, starts over by itself or is pushed into a live bay, if a load fell while a drive was measured, if the other load rises, or if the sensor misreads. The driver sees that at its next reading, and only then undoes its starts. It sees nothing between ticks, or while the sensor is down. Without a reading, it takes no drive to have eased off until it's at speed, and undoes the starts that relied on that. So a drive that merely sticks doesn't overload the supply, but a few missed readings can cost a healthy one a restart.

**One sensor can't always tell an early drive from a rise in the other load.** As much of a reading as drift could explain is put down to drift. On the tick when a default drive may have woken early, that hides a rise of up to 1,850 mA, so a supply of 2,250 mA can see 3,850 when the drive does wake. A reading over the limit still undoes every start.

**Drives that are slower than you allow for are enough too,** since their peaks run into the time that was given to others. Take 24 of the simulator's default drives on 14,000 mA, and let each need 38 ticks in place of the 32 that were learned. With `drift_percent` 0, the current reaches 14,200 mA, and 13 starts are undone. Doubling the `margin` to 500 covers that, but not drives that need 39 ticks, and no margin is proved to be enough. At 10 percent, those of 38 ticks reach 13,300 mA with 3 starts undone, and at 20 none is. So set `limit` below the current that trips your supply.

**A boot can take much longer after an overload.** One sensor can't say which drive is to blame, so every known drive whose start is undone by a reading over the limit is measured again. Each rests first, needs room for its old peak, and spins up alone. Take 24 default drives on 14,000 mA with another load of 1,500, and let one's peak grow to 2,600. If that overloads the first six starts, all six are measured, and the boot ends on tick 372.

## A drive rests before it's measured
A drive that's still coasting takes little current to reach speed, so a profile that was learned then would be too low. Once the driver has cut a drive's power, it therefore waits `rest_ticks` before it measures it, even if the drive is taken out meanwhile and put back in that bay or another. Known drives don't rest, and other drives may start meanwhile.

**The driver can't see coasting,** and only knows of its own cuts. Any other drive that's put into an unpowered bay counts as at rest, and so does one that a new driver finds not at speed. So set `rest_ticks` for the drive that coasts the longest, and let a drive stop before you bring it from another shelf or make a new driver.

## What's proved
The planner only proposes starts. Each is checked as the driver runs, and it's proved that a tick can't switch a bay on without those checks, that a new driver switches none on, and that the checks give the rules on starting below. The proofs believe what the shelf reports, and that its switches work.

**The limit**

These rules are about the driver's prediction: the profiles of the known drives that are spinning up, on top of a *base* for the running drives and the other load. It's proved that no start goes by a prediction that sets out below the sensor's reading. That the base still covers the running drives when a spin-up draws less than predicted is only tested.
- A known drive starts only if the predicted total stays within the limit, less the margin, at every coming tick, however the drives drift within the allowance.
- A new, replaced or forgotten drive starts only with room for `unknown_current`. One that's measured again has room for the old peak that the driver remembers, and for `unknown_current` too if it has failed since.
- Nothing starts without a reading from that tick.
- A reading over the limit leaves no drive spinning up, and each drive whose start it undoes loses its profile. After a lower one, spin-ups go on only if it leaves room for each one's predicted rise at the next tick.
- While the sensor is down, the base never falls, and it gains the running current of each known drive that reaches speed. Spin-ups go on only if the next tick fits, even if known drives have drifted within the allowance or stuck since the last reading. A start that's undone then costs no drive its profile.
- A drive that's behind can hide a stuck one from the sensor. So with drift allowed, a known drive starts or goes on only if the next tick has room for that too. This is proved for one tick at a time, supposing that the driver's figures so far aren't too low. That they never are is only tested.

**Late drives**
- Nothing starts while a drive is late.
- Slowness costs a drive its profile just if it was late, and took over a quarter longer than the profile.

**Unknown drives**
- A drive with no profile starts only when the driver has no other spinning up, and none starts until it's done.
- A drive with no profile starts no sooner than `rest_ticks` after a tick last cut its power, wherever it has been since, and whatever is retried or forgotten.
- When a bay reports another drive, it loses its profile and its power. Until that tick, a drive that was pushed into a live bay spins up unchecked.
- A saved profile is only used for the drive and the bay that it names. An old peak stays with its drive and its bay too.

**Overtakes**
- A start is counted against exactly the waiting groups that have a drive switched off, unless that group or an earlier one needs it.
- A group's count never passes `max_overtakes`, and never falls while the group waits, whatever is requested or canceled.

**Cutting power**
- Each tick adds one to a spin-up's time. From its timeout on, the drive either says that it's at speed or is switched off. No drive fails for its timeout before then.
- A running drive is switched off on the first tick that it doesn't say that it's at speed. Otherwise a tick only switches it off if its bay reports another drive or none, or if it was spun down and hasn't been asked for since.

**Requests**
- A group is only served if each of its drives has said on that tick that it's at speed, and hasn't since been switched off.
- A group is only refused for bays that the driver counts as empty or failed, and the answer names exactly those. That it counts the right bays is only tested.
- A request waits until it's canceled or its group gets its one answer. That comes on the first tick that counts all of its drives as running, or one of its bays as empty or failed.

**Hurrying**
- `hurry` answers true just if a request is waiting for exactly those bays. It switches no drive and marks none to be stopped, and every group keeps its place, its requests and its count of overtakes. All the rules above hold for urgent groups too.
- A group that's newly hurried is ranked behind those that were already urgent. It keeps that rank for as long as it waits, and no group is urgent unless it was hurried. That the planner follows the ranks is only tested.

## What's only tested
- **The real current,** as against the predicted one. With an exact sensor and a steady load, it stays within the limit in random histories where drives drift unevenly at any setting, stick and are replaced, and the sensor goes down. Those use six shapes of curve, begin from saved profiles and running drives or from nothing, and restart the driver. With wear, stalls, live swaps, a bad sensor and a shifting load, they check only the other rules.
- **That drift undoes no start,** and costs no profile, on random shelves of known drives within the allowance, with an exact sensor and a steady load.
- **That drives do start,** and so that a request is answered in the end. A driver that started nothing would pass the proofs. On random shelves of healthy drives with true profiles or old profiles, an exact sensor and a steady load, the earliest request is served once its drives fit one at a time on top of those that have power and aren't being stopped, whatever is then stopped, hurried or asked for. A drive whose stop is taken back counts among those. After one brief overload, its drives are only left off if their peaks don't fit on top of what's running.
- **Planning:** that drives go in the favored order, and keep to the timetable if no drift is allowed and no groups share a drive. Later starts can slip if a drive only eases off after it's at speed, since they wait for the sensor to see that. Each start is the earliest that fits around those planned before it, which is compared with a plain search. The order is greedy, so a shorter timetable may exist. A resting drive keeps its room while others pass it, and keeps the driver from being idle.
- **That an urgent group goes first,** and spares earlier groups' room. On random shelves of known, healthy drives with room for all, no start is undone however groups are hurried. With no drift, and overtakes to spare, an urgent group is served as soon as if it were alone. With new drives, an urgent group goes first just if it would anyway, or the one earlier group is sure to fit. That group is served if it's sure to fit, or the urgent one isn't favored over it anyway. Room is judged by each tick's plan, so where several earlier groups wait, or groups share drives, and not all are sure of their room, hurrying can on rare occasions still change which is left without.
- **That an urgent group keeps its usual place.** Random plans, with shared drives and up to three urgent groups, are compared with the same plans unhurried. So are whole first boots, with one urgent group and no shared drives.
- That a learned profile matches its drive and is saved under that drive's id, that the driver remembers the peak of the latest profile that a drive lost, which starts are undone first, that spin-ups which fit go on without the sensor, when a drive fails for an overload or for losing speed, that a drive which is spun down does stop, that a tick returns `:late` once for each late spin-up, and the timetable's rows and chart.

Indexes and sums that aren't proved safe are checked at run time.
