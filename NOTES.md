# Notes
README.md explains the terms that are used here.

## Rules that must always hold
1. A drive starts only if the predicted total stays within my supply's limit for all of its spin-up, however the drives drift within my allowance.
2. A drive that's unknown, or was replaced, spins up alone.
3. Later requests, urgent or not, overtake my waiting group no more than the number of times that I set.
4. A drive that doesn't reach speed in time loses its power.
5. I'm told that my group is ready only when all its drives are at speed. Each group gets one answer, and no request is forgotten or made up, whatever is hurried.
6. A drive is never measured until it has rested as long as I set since the driver last cut its power, wherever it has been meanwhile.
7. One brief overload from another load never leaves a healthy, known drive waiting for ever where its old peak fits on top of what's running.
8. Known drives within my allowance never take the real current past my limit, even if some stick or the sensor goes down, given exact readings and a steady load.
9. While the sensor works and all the drives are known and within my allowance, no start is undone and no profile is lost, given exact readings and a steady load. The timeout wins over this, if a drive's due age is past it.
10. A start that's undone by a reading over my limit is never tried again by the same profile.
11. My earliest request is served if its drives fit one at a time on top of those that already have power and keep it, whatever is stopped, hurried or asked for after it. That takes healthy drives, exact readings, a steady load, and a true profile or old profile for each drive that has to start.
12. No drive loses its power to make way for an urgent group.
13. **An urgent group keeps its usual place.** A group that I hurry never waits for an ordinary group that it would go ahead of if nothing were urgent. That's judged by each tick's plan. It comes before the order in which groups were hurried, and it only covers waiting for ordinary groups.
14. **An urgent group spares earlier groups' room.** Hurrying never moves my group ahead of an earlier one that it would otherwise follow, if that one might fit without my drives but isn't sure to with them running.

## Other rules
### Drift
- After A ticks of power, a drive's *slack* is `drift_percent` of A, rounded up. It's within the allowance if it follows its profile's curve, never further ahead or behind than its slack, and is at speed at the end. It never goes back along the curve, and draws its running current from the tick after it's at speed.
- A drive's *due age* is the least at which its age less its slack reaches its profile's length. If it isn't at speed then, `:late` comes on that tick, unless the drive loses its power on it.
- A start may wait longer than drift alone calls for, until no reading in which one drive hides a stuck one can matter. A drive that starts alone needs no more room at any setting.
- A row of the timetable ends when its profile does, then at its due age, and has no end once it's late. Planned starts take each drive to need until its due age.

### Order and room
- The earlier group wins a tie for being favored. Within a group, the largest *surge* goes first. That's the peak less the running current, by the old profile if a drive needs room for only its old peak. For a new or failed drive, it's all the room that it needs.
- A drive only fills a gap if those that it passes would still have room with it running. Requests may leave no room for later ones, or for a drive that only `spin_up` asked for.
- Groups go in order of arrival if the favored order is seen to put an earlier one's room at risk. That can't be seen past a drive that needs `unknown_current` and has rested.
- From the call to `spin_down` on, a waiting drive keeps the room that the stop may give it, and isn't shown as having no room. Until that call, later drives may pass it and use the room up. After it, they only pass it on the strength of a stop that has been made, of a drive with a profile, which is taken to free that profile's running current.
- Drives that were already started for a refused or canceled group keep running.

### Urgent groups
- For rule 13, a group goes ahead of another if the plan tries its last drive before the other's last, and finds room for any of its drives. Past a new drive, the plan's order is taken to go on as it began.
- For rule 14, a drive is put at risk if it might fit with nothing urgent, and isn't sure to with the urgent drives running. A new, forgotten or failed drive may run on anything up to a third of `unknown_current`, rounded down. A group that would go first anyway still spares the room of an earlier urgent one that can go next.
- If an urgent group can't pass an earlier one, for its overtakes or its room, the groups up to that one go first, in their usual order. The rest stay behind the urgent one, even those that were hurried after it. Where that would break rule 13, or it waits on account of a group that's usually behind it, the groups take their usual turns instead.
- A later group still goes before an urgent one if an earlier one's room depends on that. So it does if the urgent one's room does, unless the usual order leaves an earlier one unsure of its own.
- While a drive that an urgent group has passed and left room for is waiting, the risk in the favored order is seen past new drives too, by the same third. A pass that would have been made anyway only bears on groups that are hurried after nothing is left urgent.

### Measuring and resting
- An unknown drive waits for one tick on which none is spinning up, and counts as at speed one tick after it says so.
- A drive that's pushed into a live bay, or pulled from one, rests from the tick that sees the change.
- Other drives may pass a resting one up to the last tick of its rest, under the rules on overtakes and room, and it then waits for their spin-ups. The timetable allows for that. A resting drive only keeps the driver from being idle if it's wanted and has room.
- When a resting drive's room is judged, an unknown drive runs on its old profile's running current. If it has none, or has failed since, it runs on all the room that it needs to start.
- A measurement is dropped if a reading is missed, a powered drive is pulled, or it ends with no current above its baseline.
- One measurement is trusted, and a peak that gave no profile isn't remembered. An old peak is that of the drive's latest profile. It isn't saved by `learned`, so a new driver takes that drive as new.
- Besides the causes in README.md, a drive loses its profile if it's the last one undone on a tick with a reading within the limit. A drive that's taken out, or moved to another bay, is new.

### Cutting power
- Starts are undone from the last one back, and what they were drawing isn't counted as free until the next reading. An unknown drive that's alone when the limit is passed fails instead.
- Without a reading, each spinning drive that doesn't say that it's at speed is taken to draw the most that its profile gives, from the last reading through the next tick, widened by its slack at both ends. What the last readings may have hidden is counted too. If a drive times out or is pulled meanwhile, as much of its share stays counted as could have hidden that another was stuck.
- A drive that's cut for losing speed is started again if it's wanted. It fails if that happens twice without its being stopped or retried. A failed drive stays off until it's retried or replaced.
- A new driver leaves drives that are at speed running, and switches off every other bay.
