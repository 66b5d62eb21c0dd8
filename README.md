# spinup
A disk draws several times more current while it spins up than it does afterward, so a full shelf can trip its power supply if all the disks start together. This Stet package is a driver for a shelf of up to 24. It learns what each drive draws from one shared current sensor, and then overlaps the spin-ups as tightly as it can, beginning with the drives that you're waiting for. It cuts the power to a drive that doesn't reach speed, and reports a timetable.

Read [Warnings](#warnings) before you connect real hardware.

## Try it
    stet run demo/main.stet

The demo boots a simulated shelf twice on a 14 A supply. The first boot takes 208 s, since each drive is measured alone. The second uses what was learned, and takes 55 s, though one drive has seized.

## Use it
In your own project, run `stet add DIR local/spinup`, where DIR is this folder. This program then starts four simulated drives on a supply of 6,000 mA, and asks for two of them first.

```stet
import local/spinup { Config, Driver }
import local/spinup/bays { Bays }
import local/spinup/shelf { Shelf }
import local/spinup/simulator { SimulatedDrive, SimulatedShelf }

fn main() {
  var shelf = SimulatedShelf.new()
  for bay in 0..4 { shelf.insert(bay, SimulatedDrive { id: u64(bay) }) }

  var driver = with Shelf = edit shelf { Driver.new(Config { limit: 6_000 }) }
  driver.request(Bays.of([2, 3]))
  driver.spin_up(Bays.whole_shelf())
  loop {
    shelf.advance()  // With real hardware, wait for the next tick.
    events = with Shelf = edit shelf { driver.tick() }
    for event in events {
      if event is :served(group) { Console.print("bays {group} are ready") }
    }

    if driver.is_idle() { break }
  }

  Console.print("{driver.timetable()}")
}
```

It prints this. The drives start one at a time, because the driver has never seen them before.

```text
bays [2, 3] are ready
bay  start    end
  2      1     34  #########...............................  running
  3     35     68  ........#########.......................  running
  0     69    102  .................#########..............  running
  1    103    136  .........................#########......  running
```

Currents are in milliamps, and times are in *ticks*. The driver has no clock, so call `tick` at a steady rate, even while it's idle. The default settings in config.stet suit four ticks a second. For real hardware, provide the five operations in shelf.stet, one of which has to identify a bay's drive without power.

| Call | What it does |
|-|-|
| `tick()` | Reads the shelf, switches the bays that are due, and returns what happened (event.stet). |
| `request(group)`, `cancel(group)` | Asks for a group of drives, or withdraws one request. A tick answers `:served` once they're all at speed, or `:refused` if one is missing or has failed. Requests for the same bays share one place and one answer. |
| `hurry(group)` | Makes a waiting group *urgent*. It answers false unless a request is waiting for exactly those bays. |
| `spin_up(bays)`, `spin_down(bays)` | Starts drives that no request is waiting for, or stops them. |
| `is_idle()` | Says whether the last tick found nothing to do, now or after a drive's rest. It doesn't know of later calls, so tick first. |
| `timetable()` | Gives each drive's status and times, past or planned. Planned starts may move. |
| `learned()` | Gives what was measured. Save it for the next `Driver.new`, at the same tick rate. |
| `retry(bay)`, `forget(bay)` | Lets a failed drive start again, or has a drive measured as if it were new. |

## How it works
**Profiles.** A drive's *profile* is the current that it drew on each tick of a spin-up, and the current that it then runs on. A drive with a profile is *known*. Any other is *unknown*, and is measured as it spins up alone. A drive can lose its profile, as it does if it fails or loses speed. The driver then remembers that profile's highest current, which is its *old peak*. A *new* drive has neither, so it's taken to draw up to `unknown_current`.

**Room.** The driver *predicts* the total current, by adding the profiles of the drives that are spinning up to a *base* for the running drives and any other load. A drive has *room* if its peak fits on top of what's running, within `limit` less `margin`. Each drive that starts leaves less room for the next, and one that's left without gets the event `:no_room`. If the next tick is predicted to pass the limit, the driver *undoes* its latest starts, and tries them again later. It never cuts a running drive for that.

**Order.** The *favored* group usually goes first. That's the one with the most requests for each drive that it has left to start. Other drives fill the gaps. A drive *overtakes* a waiting group if it starts while that group has a drive switched off, unless that group or an earlier one needs it. No group is overtaken more than `max_overtakes` times.

**Hurrying.** An urgent group goes ahead of the others, in the order in which they were first hurried, until it's answered or its last request is canceled. It never waits for an ordinary group that it would have gone ahead of anyway. It only gets further ahead where earlier groups have the overtakes and the room to spare.

**Drift.** A known drive may run ahead of its profile or behind it, by `drift_percent` of the time that it has had power. That's its *allowance*. If it isn't at speed when that runs out, it's `:late`, and nothing starts until it's at speed or cut. To choose the setting, compare each drive's times with its profile's length over a few cold and warm boots, and add a little to the largest percentage. Raise it if healthy drives are `:late` or `:postponed`. One drive that keeps being late is aging. The allowance costs time, as these ticks show for 24 of the simulator's default drives on 14,000 mA:

| `drift_percent` | 0 | 1 | 5 | 10 (default) | 25 | 50 (most) |
|-|-|-|-|-|-|-|
| All at speed on tick | 141 | 153 | 157 | 165 | 207 | 225 |

**Rest.** A drive that's still coasting would give too low a profile. So once the driver has cut a drive's power, it lets it *rest* for `rest_ticks` before it measures it. Other drives may start meanwhile.

## Warnings
### The real current can pass the limit
- **Set `limit` below the current that trips your supply.** The driver only keeps its prediction within it. The real current can go over if a drive drifts beyond its allowance, starts over by itself or is pushed into a live bay, if the other load rises, or if the sensor misreads. The driver only reacts at its next reading, and sees nothing between ticks or while the sensor is down.
- **No margin is proved to be enough for slow drives.** If 24 default drives on 14,000 mA each take 38 ticks in place of 32 with no drift allowed, the current reaches 14,200 mA. A margin of 500 covers that, but not 39 ticks.
- **The margin has to be well above the sensor's noise.** With the default of 250, noise of 150 to 250 took 8 of 6,000 simulated boots over the limit. Noise of up to 100 took none of 8,000 over.
- **A rise in the other load can pass for an early drive.** A default drive can hide a rise of 1,850 mA until it really reaches its peak, so a supply of 2,250 mA can see 3,850.

### A profile can be wrong or lost
- **Keep the other load steady while a drive is measured.** A load that rises goes into the profile, and can leave a healthy drive with no room. One that falls leaves the profile too low, which can overload the supply. The cure is `forget`.
- **The driver can't see coasting,** and only knows of its own cuts. Set `rest_ticks` for the drive that coasts the longest, and let a drive stop before you bring it from another shelf or make a new driver.
- **Filter `is_at_speed` and `drive_in` if they can glitch.** One reading of lost speed cuts a running drive, so turn off the drives' own standby timers too. One missed answer from `drive_in` cuts a drive and wipes its profile.
- **Keep `timeout_ticks` above the time at which a drive is late,** which is 36 ticks for a profile of 32 at 10 percent. The timeout isn't stretched for drift.
- **An overload can make a boot much longer.** One sensor can't say which drive is to blame, so each drive whose start it undoes has to rest and be measured again. In one test, a single overload undoes six starts, and a full shelf takes 372 ticks to boot.

### A request can wait, or a drive keep running
- **A group that can never fit holds back all later ones once its overtakes are gone,** even urgent ones. No event names them, and they only show as waiting in the timetable. Cancel that group, or make room for it.
- **A later request can take a new drive's room without any hurry.** On 3,900 mA, request two new default drives and then a known one. The known one goes first, and the pair isn't served until you spin it down.
- **A few missed readings can undo a healthy drive's start,** since the driver can't tell that another drive hasn't stuck at its peak. On a tight supply, it may then have no room to start again.
- **A request cancels a stop that's still to come, even if the request is then refused.** A stop waits until the drive is at speed and no other is being measured.

### Hurrying may not help
- **An urgent group still waits** for its own drives to fit and rest, and for other urgent groups, even one that was hurried later if that one would lose its usual place. No drive loses its power to make way. Nothing starts while a drive is measured or late, or on a tick when the sensor fails or a bay loses power.
- **It needs an overtake for each of its drives** from every group that it passes. The default is 8, so set `max_overtakes` above the size of your largest group.
- **It may gain little on a shelf of new drives.** To spare an earlier group's room, the driver allows for each new drive to run on a third of `unknown_current`. One that runs on more can still cost that group its room.
- **It can make the group later, or on a supply that's too small for all, cost it its answer.** That can happen if groups share drives, if you hurry several groups, or if the hurry changes later ticks' plans, which is rare unless the supply is tight.
- **It can cost an earlier group its answer.** An urgent group takes the room that it would have taken anyway. On rare occasions, hurrying also changes which of several groups is left without room.

### Times can vary
- **If groups share drives, starts can differ from the timetable even with no drift.** They can also slip if a drive's current only falls after it's at speed.
- **A tick takes longer at a faster tick rate,** because profiles have more samples. In one trial at 100 ticks a second, the slowest took 56 ms, which is longer than its period.
- **Many or urgent requests slow a tick too.** At the default rate, a tick takes about 10 µs with 24 requests waiting, and 0.4 ms with 10,000 (bench/main.stet). It takes about ten times as long if they're all urgent. With new drives or too small a supply as well, the slowest takes up to about 6 ms and 200 ms.

## What's proved
The planner only proposes starts, and each is checked as the driver runs. It's proved that a new driver switches no bay on, that a tick can't without those checks, and that they give the rules on starting below, for urgent groups too. The proofs believe what the shelf reports, and that its switches work.

**The limit.** These rules are about the prediction, and not the real current.
- A known drive starts only if the predicted total stays within the limit, less the margin, at every coming tick, however the drives drift within the allowance.
- A new, replaced or forgotten drive starts only with room for `unknown_current`. One that's measured again has room for its old peak, and for `unknown_current` too if it has failed since.
- Nothing starts without a reading from that tick, or by a prediction that sets out below that reading.
- A reading over the limit leaves no drive spinning up, and each drive whose start it undoes loses its profile. After a lower one, spin-ups go on only if it leaves room for each one's predicted rise at the next tick.
- While the sensor is down, the base never falls, and it gains the running current of each known drive that reaches speed. Spin-ups go on only if the next tick fits, even if known drives have drifted within the allowance or stuck since the last reading. A start that's undone then costs no drive its profile.
- A drive that's behind can hide a stuck one from the sensor. So with drift allowed, a known drive starts or goes on only if the next tick has room for that too. This is proved for one tick at a time, supposing that the driver's figures so far aren't too low.

**Unknown and late drives**
- An unknown drive starts only when the driver has no other spinning up, and none starts until it's done.
- It starts no sooner than `rest_ticks` after a tick last cut its power, wherever it has been since, and whatever is retried or forgotten.
- When a bay reports another drive, it loses its profile and its power. A saved profile or an old peak is only used for its own drive and bay.
- Nothing starts while a drive is late. Slowness costs a drive its profile just if it was late, and took over a quarter longer than the profile.

**Cutting power**
- From `timeout_ticks` on, a drive either says that it's at speed or is switched off. No drive fails for its timeout before then.
- A running drive is switched off on the first tick that it doesn't say that it's at speed. Otherwise a tick only switches it off if its bay reports another drive or none, or if it was spun down and hasn't been asked for since.

**Requests**
- A group is only served if each of its drives has said on that tick that it's at speed, and hasn't since been switched off. It's only refused for bays that the driver counts as empty or failed, and the answer names exactly those.
- A request waits until it's canceled or its group gets its one answer, which comes on the first tick that counts all its drives as running, or one of its bays as empty or failed.
- Each start is counted against exactly the groups that it overtakes. A group's count never passes `max_overtakes`, and never falls while it waits.
- `hurry` answers true just if a request is waiting for exactly those bays. It switches no drive, marks none to be stopped, and changes no group's place, requests or count. A newly hurried group is ranked behind those that were already urgent, and keeps that rank while it waits. No group is urgent unless it was hurried.

## What's only tested
- **The real current stays within the limit,** given an exact sensor and a steady load, in random histories where drives drift within the allowance, stick and are replaced, and the sensor goes down. With wear, stalls, live swaps, a bad sensor and a shifting load, only the other rules are tested. That the base and the driver's other figures are never too low is only tested too.
- **Drift within the allowance undoes no start,** and costs no profile, given known drives, a sensor that's exact and working, and a steady load.
- **Drives do start.** A driver that started nothing would pass the proofs. On random shelves of healthy drives, with an exact sensor and a steady load, the earliest request is served if its drives fit one at a time and each has a true profile or old peak. After one brief overload, a drive is only left off if it has no room.
- **Drives go in the order described above,** and each start is the earliest that fits around those planned before it. A shorter timetable may exist. With no drift allowed and no shared drives, they keep to the timetable.
- **An urgent group goes first, keeps its usual place and spares earlier groups' room.** Random plans and boots are compared with the same ones unhurried.
- **The driver's records and reports are right.** That covers learned profiles and old peaks, which bays count as empty or failed, which starts are undone first, the `:late` event, `is_idle` and the timetable. That a drive which is spun down does stop is only tested too.

Indexes and sums that aren't proved safe are checked at run time. NOTES.md has the finer rules, and AGENTS.md says where things are in the code.
