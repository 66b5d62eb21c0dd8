# Notes

## Open questions
- **Does "where its old peak fits" mean on top of what's running?** Here it does. If a quicker drive reached speed before the overload, its running current can leave the undone one no room, and it's never cut to make some. A restart is also another overtake, so rule 3 can hold the drive behind a group that never fits.
- **How much does a drive with no profile run on, when the room of a resting one is judged?** Here it's the running current of its old profile. If it has none, or has failed since, it's all the room that it needs to start. So no resting drive loses its room, but on a tight supply another may wait out a rest that it could have used.
- **Is a spin-up's current free if it times out or is pulled while the sensor is down?** Not all of it, or rule 8 would break. A dead motor draws less than its profile, which can hide another stuck drive from the last reading. So as much as it could have hidden stays counted, and may undo a start.

## Rules that must always hold
1. A drive starts only if the predicted total stays within my supply's limit for all of its spin-up.
2. A drive that's unknown, or was replaced, spins up alone.
3. Later requests overtake my waiting group no more than the number of times that I set.
4. A drive that doesn't reach speed in time loses its power.
5. I'm told that my group is ready only when all its drives are at speed, and no request is forgotten.
6. A drive is never measured until it has rested as long as I set, since the driver last cut its power.
7. One brief overload from another load never leaves a healthy, known drive waiting for ever where its old peak fits.
8. A known drive that merely sticks never takes the real current past my limit, even while the sensor is down, given exact profiles and readings and a steady load.

## Other rules
- One overtake is one drive that starts while a group still has one switched off, unless that group or an earlier one needs it.
- A group that can never fit waits, and is reported. Once its overtakes are used up, it holds back later ones.
- A bay identifies its drive without power.
- The favored group is the one with the most requests for each drive that it has left to start, and the earlier one wins a tie. Within a group, the largest surge goes first. Drives that no request needs fill the gaps, which counts as overtaking.
- A drive only fills a gap if those that it passes would still have room with it running. Groups go in order of arrival if the favored order is seen to put an earlier one's room at risk, which can't be seen past a drive that needs `unknown_current` and has rested. Requests may leave no room for later ones, or for a drive that only `spin_up` asked for.
- Requests for the same bays are one group, with one place in the queue and one answer.
- A group is refused as soon as any of its bays is empty or has failed. Drives that were already started for a refused or canceled group keep running.
- Nothing starts on a tick when the sensor fails or a bay loses power, or while a known drive is later than its profile.
- An unknown drive waits for one quiet tick, and counts as at speed one tick after it says so. Stops wait until it's measured.
- A drive with no profile, whose power was cut on tick T for any reason, starts no sooner than tick T + `rest_ticks`. That includes one that was pushed into a live bay. Neither `retry` nor `forget` shortens the rest.
- Other drives may pass a resting one up to the last tick of its rest, under the rules on overtakes and room, and it then waits for their spin-ups. The timetable allows for that. The driver isn't idle while a wanted drive that has room is resting.
- A measurement is dropped if a reading is missed, a powered drive is pulled, or it ends with no current above its baseline. Any other change of load goes into the profile.
- One measurement is trusted, and a peak that gave no profile isn't remembered. An old peak isn't saved by `learned`, so a new driver takes that drive as new.
- If the next tick is predicted to pass the limit, the latest starts are undone, the last one first, and tried again later. What they were drawing isn't counted as free until the next reading, so an overload undoes them all. An unknown drive that's alone when the limit is passed fails instead.
- Without a reading, each spinning drive that doesn't say that it's at speed is taken to draw the most that its profile gives, from the last reading through the next tick. If one times out or is pulled meanwhile, as much of its share stays counted as could have hidden that another drive was stuck.
- A drive is measured again after it fails, loses speed, takes over a quarter longer than its profile, or is the last one undone on a tick with a reading. A drive that's taken out, or moved to another bay, is unknown.
- A drive that's measured again needs room for its old peak, plus the margin. That's the peak of its latest profile. If it has failed since it had that profile, it needs the larger of that peak and `unknown_current`. A new, replaced or forgotten drive needs `unknown_current`.
- A failed drive stays off until it's retried or replaced.
- One reading of lost speed cuts a running drive. It's started again if it's wanted. It fails if that happens twice without its being stopped or retried, so turn off the drives' own standby timers.
- A drive that's at speed is never cut to relieve the supply.
- A new driver leaves drives that are at speed running, and switches off every other bay.
