# Notes

## Open questions
- **What counts as one overtake?** The spec doesn't say. Here it's each *drive* that starts while a group still has one switched off, unless that group or an earlier one needs it. That's the strictest reading, since one large request can't pass as a single overtake. A later request that needs no start of its own delays nobody, and isn't counted.
- **How is a replaced drive recognized before it has power?** The shelf is taken to give an id for each bay's drive, such as a tag in its caddy, which differs for another drive.
- **What if a group can never fit?** It waits, and is reported, until the caller stops other drives or cancels it. Once its overtakes are used up, it holds back later requests too, since the spec's bound has no exception.
- **What should happen to a running drive that loses speed?** The spec only speaks of one that never reaches it. Here it's switched off on the first tick that it says so, since it would otherwise surge unplanned. That trusts one reading. Waiting for several would spare a disk whose signal glitches, and put the supply at risk meanwhile.
- **Should the limit also hold for drives that have slowed down?** The spec limits only the predicted total, so here they can take the real current past it, as README.md shows. Ruling that out would mean reserving each drive's peak for all of its spin-up, and far less overlap.
- **Should one measurement be trusted?** Here it is. If the other load falls meanwhile, by less than the drive's running current, the profile stays too low by that much. Reading the baseline again would catch it, but means stopping the drive and starting it twice.
- **Should a peak above `unknown_current` be remembered when it gave no profile?** Here it isn't, since one sensor can't tell it from another load. So a drive that's hungrier than that setting overloads the supply once when known, once when measured again, and on each retry. An old peak isn't saved by `learned` either.

## Rules that must always hold
1. A drive starts only if the predicted total stays within my supply's limit for all of its spin-up.
2. A drive that's unknown, or was replaced, spins up alone.
3. Later requests overtake my waiting group no more than the number of times that I set.
4. A drive that doesn't reach speed in time loses its power.
5. I'm told that my group is ready only when all its drives are at speed, and no request is forgotten.
6. A drive is never measured until it has rested as long as I set, since the driver last cut its power.
7. One brief overload from another load never leaves a healthy, known drive waiting for ever where its old peak fits.
8. A known drive that merely sticks never takes the real current past my limit, even while the sensor is down, given exact profiles and readings and a steady load.

## Other rules
- The favored group is the one with the most requests for each drive that it has left to start, and the earlier one wins a tie. Within a group, the largest surge goes first. Drives that no request needs fill the gaps, which counts as overtaking.
- A drive only fills a gap if those that it passes would still have room with it running. Groups go in order of arrival if the favored order is seen to put an earlier one's room at risk, which can't be seen past a drive that needs `unknown_current` and has rested. Requests may leave no room for later ones, or for a drive that only `spin_up` asked for.
- Requests for the same bays are one group, with one place in the queue and one answer.
- A group is refused as soon as any of its bays is empty or has failed. Drives that were already started for a refused or canceled group keep running.
- Nothing starts on a tick when the sensor fails or a bay loses power, or while a known drive is later than its profile.
- An unknown drive waits for one quiet tick, and counts as at speed one tick after it says so. Stops wait until it's measured.
- A drive with no profile, whose power was cut on tick T for any reason, starts no sooner than tick T + `rest_ticks`. That includes one that was pushed into a live bay. Neither `retry` nor `forget` shortens the rest.
- Other drives may pass a resting one up to the last tick of its rest, under the rules on overtakes and room, and it then waits for their spin-ups. The timetable allows for that. The driver isn't idle while a wanted drive that has room is resting.
- A measurement is dropped if a reading is missed, a powered drive is pulled, or it ends with no current above its baseline. Any other change of load goes into the profile.
- If the next tick is predicted to pass the limit, the latest starts are undone, the last one first, and tried again later. What they were drawing isn't counted as free until the next reading, so an overload undoes them all. An unknown drive that's alone when the limit is passed fails instead.
- Without a reading, each spinning drive that doesn't say that it's at speed is taken to draw the most that its profile gives, from the last reading through the next tick. If one times out or is pulled meanwhile, as much of its share stays counted as could have hidden that another drive was stuck.
- A drive is measured again after it fails, loses speed, takes over a quarter longer than its profile, or is the last one undone on a tick with a reading. A drive that's taken out, or moved to another bay, is unknown.
- A drive that's measured again needs room for its old peak, plus the margin. That's the peak of its latest profile. If it has failed since it had that profile, it needs the larger of that peak and `unknown_current`. A new, replaced or forgotten drive needs `unknown_current`.
- A failed drive stays off until it's retried or replaced.
- A drive that loses speed is started again if it's wanted. It fails if that happens twice without its being stopped or retried, so turn off the drives' own standby timers.
- A drive that's at speed is never cut to relieve the supply.
- A new driver leaves drives that are at speed running, and switches off every other bay.
