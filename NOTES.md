# Notes

## Rules that must always hold
1. A drive starts only if the predicted total stays within my supply's limit for all of its spin-up, however the drives drift within my allowance.
2. A drive that's unknown, or was replaced, spins up alone.
3. Later requests, urgent or not, overtake my waiting group no more than the number of times that I set.
4. A drive that doesn't reach speed in time loses its power.
5. I'm told that my group is ready only when all its drives are at speed. Each group gets one answer, and no request is forgotten or made up, whatever is hurried.
6. A drive is never measured until it has rested as long as I set since the driver last cut its power, wherever it has been meanwhile.
7. One brief overload from another load never leaves a healthy, known drive waiting for ever where its old peak fits on top of what's running.
8. Known drives within my allowance never take the real current past my limit, even if some stick or the sensor goes down, given exact readings and a steady load.
9. While the sensor works and all the drives are known and within my allowance, no start is undone and no profile is lost, given exact readings and a steady load. The timeout wins over this, if a drive's due age is past it.
10. A start that's undone by a reading over my limit is never tried again by the same profile.
11. My earliest request is served if its drives fit one at a time on top of those that already have power and keep it, whatever is stopped, hurried or asked for after it. That takes healthy drives, exact readings, a steady load, and a true profile or old profile for each drive that has to start.
12. No drive loses its power to make way for an urgent group.
13. **An urgent group keeps its usual place.** A group that I hurry never waits for an ordinary group that it would go ahead of if nothing were urgent. That's judged by each tick's plan. It comes before the order in which groups were hurried, and it only covers waiting for ordinary groups.
14. **An urgent group spares earlier groups' room.** Hurrying never moves my group ahead of an earlier one that it would otherwise follow, if that one might fit without my drives but isn't sure to with them running.

## Other rules
- `drift_percent` is 0 to 50. After A ticks of power, a drive's slack is that share of A, rounded up. It's within the allowance if it follows its profile's curve, never further ahead or behind than its slack, and is at speed at the end. It never goes back along the curve, and draws its running current from the tick after it's at speed.
- A start may wait longer than drift alone calls for. A drive that's behind can hide a stuck one from the sensor, so a start also waits until no such reading can matter. With no reading, what the last ones may have hidden is counted as well as the wider spans.
- A known drive is late if it isn't at speed at its due age, the least at which its age less its slack reaches its profile's length. `late` comes on that tick, unless the drive loses its power on it.
- A row of the timetable ends when its profile does, then at its due age, and has no end once it's late. Planned starts take each drive to need until its due age, and may move as drives reach speed, or as readings rule out that one has stuck.
- One overtake is one drive that starts while a group still has one switched off, unless that group or an earlier one needs it.
- A group that can never fit waits, and is reported. Once its overtakes are used up, it holds back later ones.
- A bay identifies its drive without power.
- `hurry` makes a waiting group urgent until it's served or refused, or its last request is canceled. It keeps its place in the order of arrival, and its count of overtakes.
- Urgent groups are favored over all others, in the order in which they were first hurried, as far as rule 13 allows.
- For rule 13, a group goes ahead of another if the plan tries its last drive before the other's last, and finds room for any of its drives. Past a new drive, the plan's order is taken to go on as it began.
- An urgent group doesn't pass an earlier one that has too few overtakes left for all of it. To get ahead of any ordinary group that it would usually follow, it has to put no earlier group's room at risk. The groups up to the one that it can't pass go first, in their usual order, and the rest stay behind the urgent one, even those that were hurried after it. Where that would break rule 13, or it waits on account of a group that's usually behind it, the groups take their usual turns instead.
- That risk is judged against what's planned if nothing is urgent. A drive is put at risk if it might fit then, and isn't sure to with the urgent ones running. For that, a new, forgotten or failed drive may run on anything up to a third of `unknown_current`, rounded down.
- A later group still goes before an urgent one if an earlier one's room depends on that. So it does if the urgent one's room does, unless the usual order leaves an earlier one unsure of its own.
- Of the groups that aren't urgent, the favored one is the one with the most requests for each drive that it has left to start, and the earlier one wins a tie. Within a group, the largest surge goes first. That's the peak less the running current, by the old profile if a drive needs room for only its old peak. For a new or failed drive, it's all the room that it needs. Drives that no request needs fill the gaps, which counts as overtaking.
- A drive only fills a gap if those that it passes would still have room with it running. Groups go in order of arrival if the favored order is seen to put an earlier one's room at risk, which can't be seen past a drive that needs `unknown_current` and has rested. While a drive that an urgent group has passed and left room for is waiting, it's seen past those too, by the same third. A pass that would have been made anyway only bears on groups that are hurried after nothing is left urgent. Requests may leave no room for later ones, or for a drive that only `spin_up` asked for.
- From the call to `spin_down` on, a waiting drive keeps the room that the stop may give it, and isn't shown as having no room. Until that call, later drives may pass it and use the room up. After it, they only pass it on the strength of a stop that has been made, of a drive with a profile, which is taken to free that profile's running current.
- Requests for the same bays are one group, with one place in the queue and one answer.
- A group is refused as soon as any of its bays is empty or has failed. Drives that were already started for a refused or canceled group keep running.
- Nothing starts on a tick when the sensor fails or a bay loses power, or while a known drive is late.
- An unknown drive waits for one quiet tick, and counts as at speed one tick after it says so. Stops wait until it's measured.
- A drive with no profile, whose power was cut on tick T for any reason, starts no sooner than tick T + `rest_ticks`. That includes one that was pushed into a live bay or pulled from one, whose cut is on the tick that sees the change. Neither `retry` nor `forget` shortens the rest.
- Other drives may pass a resting one up to the last tick of its rest, under the rules on overtakes and room, and it then waits for their spin-ups. The timetable allows for that. The driver isn't idle while a wanted drive that has room is resting.
- When a resting drive's room is judged, a drive with no profile runs on its old profile's running current. If it has none, or has failed since, it runs on all the room that it needs to start.
- A measurement is dropped if a reading is missed, a powered drive is pulled, or it ends with no current above its baseline. Any other change of load goes into the profile.
- One measurement is trusted, and a peak that gave no profile isn't remembered. An old peak isn't saved by `learned`, so a new driver takes that drive as new.
- If the next tick is predicted to pass the limit, the latest starts are undone, the last one first, and tried again later. What they were drawing isn't counted as free until the next reading, so an overload undoes them all. An unknown drive that's alone when the limit is passed fails instead. As much of a reading as drift could explain is put down to drift.
- Without a reading, each spinning drive that doesn't say that it's at speed is taken to draw the most that its profile gives, from the last reading through the next tick, widened by its slack at both ends. If one times out or is pulled meanwhile, as much of its share stays counted as could have hidden that another drive was stuck.
- A drive is measured again after it fails, loses speed, is late and also takes over a quarter longer than its profile, is undone on a tick with a reading over the limit, or is the last one undone on a tick with a lower reading. A drive that's taken out, or moved to another bay, is unknown.
- A drive that's measured again needs room for its old peak, plus the margin, on top of what's running. That's the peak of its latest profile. If it has failed since it had that profile, it needs the larger of that peak and `unknown_current`. A new, replaced or forgotten drive needs `unknown_current`.
- A failed drive stays off until it's retried or replaced.
- One reading of lost speed cuts a running drive. It's started again if it's wanted. It fails if that happens twice without its being stopped or retried, so turn off the drives' own standby timers.
- A drive that's at speed is never cut to relieve the supply.
- A new driver leaves drives that are at speed running, and switches off every other bay.
