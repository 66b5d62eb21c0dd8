# Reviews

## 2027-01-08, at 39ed156
Two bugs, both in `hurry`. Each leaves a request waiting that would have been served without it.

In the cases, ticks count from 1, and calls come before tick 1 in the order given. The sensor is exact. Unless a case says otherwise, there's no other load, the settings are the defaults, and each drive is the simulator's default one, known by its exact profile. A *new* drive has no profile.

### What I tried
- About a million random shelves of 3 to 24 drives on tight supplies, each booted with and without one hurry. They had known and new drives, groups that do and don't share drives, and hurries at the start and midway.
- 60,000 random histories of requests, hurries, cancels and stops, with uneven drift. Half also had stuck drives, forgotten profiles and sensor outages. The real current never passed the limit, and no idle driver had a start left to make. Without faults, no start was undone.
- 20,000 urgent groups with room and overtakes to spare, at 10 percent drift. All but 11 were served as soon as if alone, and those within two ticks of it.
- Up to 10,000 requests, all hurried in order or in reverse, on 6,000 to 14,000 mA. The slowest tick took 28 ms.
- The demo, and by hand, the gaps that are listed for the owner below.

### Bug 1. With a new drive waiting, an urgent group takes an earlier group's room
**Input.** Limit 4,300. Bays 0 and 1 are new, and 2 and 3 are known. Request [0, 1], request [2, 3], and hurry [2, 3].

**Right answer.** Both are served, as they are without the hurry: [0, 1] on 68, and [2, 3] on 123. With bays 2 and 3 running, the second new drive has no room for `unknown_current`. The ticket says that an urgent group "doesn't go first if that would put an earlier group's room at risk", and README.md that it "doesn't pass a group that might not fit with the urgent drives running". README.md's warning doesn't cover this, since the supply is large enough for all, and [0, 1] is the earliest request.

**What it did.** Bays 2 and 3 start on 1, and are served on 33. Bay 0 starts on 34, and bay 1 gets `:no_room` on 68. On tick 5,000 the driver is idle, and [0, 1] has had no answer.

Two more inputs:
- **A full shelf.** Limit 14,000, with another load of 1,800. Bays 0 to 15 are spun up, and 16 and 17 are new. After tick 300, request [16, 17], and then bays 18 to 23 as one group. Unhurried, they're served on 368 and 483. If the six are hurried, they're served on 395, bay 17 gets `:no_room` on 430, and the pair is never answered.
- **The urgent drive is the new one.** This is like the ticket's case 8. Limit 3,300, bay 0 has a peak of 3,000, and bay 1 is new. Request [0] and [1], and hurry [1]. Bay 0 should still go first, and be served on 33, as it is if bay 1 is known or isn't hurried. Instead, bay 1 starts on 1, and bay 0 gets `:no_room` on 35 and never starts.

### Bug 2. With known drives, an urgent group can take the room of an earlier one, if groups share drives
**Input.** Limit 4,200. Bays 0 and 1 have a peak of 2,800, and 2 and 3 are as usual. Request [1, 2, 3], [0] and [2, 3], and hurry [2, 3].

**Right answer.** All three are served, as they are without the hurry: [0] on 60, and the others on 108. The rule is that of bug 1, and again the supply is large enough for all. Bays 0 and 1 can't both start once 2 and 3 are running.

**What it did.** Bays 2, 3 and 1 start on 1, 18 and 46. Bay 0 gets `:no_room` on 79, and [0] is never answered.

It's rare: hurrying cost an earlier group its answer in 19 of 750,000 tight shelves of four to six known drives, counting only those where all were served without it.

### For the owner to decide
README.md or NOTES.md allows each of these, but each could hurt.
1. **A later request can take a new drive's room without any hurry.** Limit 3,900, and bays 0 and 1 are new. Request [0, 1] and then [2]. Bay 2 goes first, bay 1 gets `:no_room` on 68, and the earlier request is never answered. All three fit in the order of arrival.
2. **A drive that's reseated is measured while it coasts.** Limit 3,900. Bay 0 is running, is pulled for ticks 100 to 103, and is measured from 104, though the driver cut that bay's power on 100. If it then draws only 900, 733, 566 and 400 mA, that's saved. The next boot of two drives from rest reaches 4,000 mA.
3. **A load that falls during a measurement leaves a profile too low.** Limit 3,900, bays 0 and 1 are new and spun up, and another load falls from 600 to 250 after tick 3. Bay 0 is saved with a peak of 1,650, and the next boot, with no other load, reaches 4,000 mA.
4. **One brief load during a measurement leaves a healthy drive with no room.** Limit 6,000, bay 0 is new and requested, and another load adds 6,000 on tick 34 alone. The drive is saved as running on 6,400 mA, which is over the limit. Once stopped, it doesn't start again until it's forgotten. A load of 3,900 on tick 10 does the same, with a peak of 5,900.
5. **Hurrying can make the urgent group itself later.** Limit 4,100, and bay 0 has a peak of 1,800. Request [0, 2] and [0, 1, 2]. The second is served on 60, or on 71 if it's hurried, and the first then slips from 33 to 71.
6. **On a supply that's too small for all, it can cost the urgent group its answer.** Limit 3,100, and bays 2 and 3 have peaks of 2,400 and 3,000. Request [1, 2, 3], [0, 2, 4] and [0, 1, 2]. The last is served on 92, or never if it's hurried.
7. **By default, hurrying nine drives may do nothing, though `hurry` answers true.** Limit 14,000. Request the seven pairs from [0, 1] to [12, 13], and then bays 15 to 23 as one group. It's served last, on 154, hurried or not. This is the open question in NOTES.md.
8. **A request that can never fit stops all later ones.** Limit 6,000, and bay 0 has a peak of 7,000. Request [0] to [10], one by one. [9] and [10] never start, and no event names them. Only bay 0 gets `:no_room`.

## 2027-01-08, second review, at 114b762
Four more bugs, none of which needs `hurry`. In three, the earliest request is never answered, though its drives fit. Those need a supply that's nearly full. The fourth is a wrong timetable. The cases follow the conventions above, and the numbers go on from there.

### What I tried
- Stops and lost profiles while a request waits, by hand and on 40,000 random tight shelves.
- 640,000 more tight shelves of known drives, with an earliest group of 2 to 17. It was always served, unless drift and missed readings came together (item 12).
- The first timetable against the real starts, on 40,000 shelves with several requests. It always held if no groups shared a drive.
- 28,000 full shelves that were learned and then booted through a noisy sensor, half with a stuck drive. Every healthy drive started, and none was undone more than five times.
- Faster tick rates, with profiles of up to about 3,200 samples. Nothing hung or panicked.
- A drive that has grown hungrier, a known one that's restarted as it coasts, and ids that drop out for a tick.
- README.md's example, imported from another project. It works, its profiles survive a trip through JSON, and one with no samples is refused.

### Bug 3. While a drive that was spun down is still spinning up, a later request takes an earlier one's room
**Input.** Limit 3,300, and bay 0 has a peak of 2,800. Spin up bay 1. After tick 5, spin it down, request [0], and then request [2].

**Right answer.** Both are served. Without the request for [2], bay 1 stops on 33 and [0] is served on 66, and bay 2 fits on top of that. If the same calls come after tick 33, they're served on 67 and 95. README.md says that with known, healthy drives "the earliest request is served if its drives fit one at a time, whatever is asked for after it", and NOTES.md that a drive "only fills a gap if those that it passes would still have room with it running".

**What it did.** Bay 2 starts on 26, and bay 1 stops on 33. Bay 0 gets `:no_room` on 59. On tick 5,000 the driver is idle, and [0] has had no answer.

**On a full shelf.** Limit 11,700, bay 23 has a peak of 2,800, and bays 0 to 20 are spun up. Spin up bay 21 after tick 400. After 405, spin it down and request [23], which is served on 466. If bay 22 is then also requested, or merely spun up, [23] is never answered.

### Bug 4. A drive that has lost its profile goes ahead of a larger surge, and leaves its own group no room
**Input.** Limit 2,900, and bay 1 has a peak of 2,300. Spin up bay 0. It says on tick 51 that it isn't at speed, and is spun down after that tick. After tick 200, request [0, 1]. There's no other request.

**Right answer.** Bay 1 goes first, and the group is served, as it is on 263 if bay 0 never lost speed. NOTES.md says that "within a group, the largest surge goes first", and that a drive that's measured again needs room for its old peak. The driver has both drives' figures: they peak at 2,000 and 2,300, and each runs on 400. With the margin, bay 1 first needs 2,650, and bay 0 first needs 2,950.

**What it did.** Bay 0 starts on 201, and is learned on 234. Bay 1 gets `:no_room` on 235, and the request is never answered.

**On a full shelf.** Limit 14,000, with another load of 2,400. Bay 23 has a peak of 2,300, and the others are spun up. Bay 22 loses speed on 401, and is spun down. [22, 23] is requested after tick 500, and bay 23 gets `:no_room` on 535. Without the lost speed, it's served on 563.

One lost profile left a lone request unanswered on 1,526 of 20,000 random shelves whose supplies were just large enough.

### Bug 5. Stopping a drive that has no profile lets a popular request take an earlier one's room
**Input.** Limit 3,700, and bay 0 has a peak of 2,800. Bay 3 is already running when the driver is made, and has no saved profile. Spin up bay 1. After tick 5, spin down bay 3, request [0], and then request [2] twice.

**Right answer.** [0] is served on 66 and [2] on 94, as they are if bay 3 has a profile. The rule is that of bug 3. Every drive that has to start is known, so NOTES.md's exception for a drive that needs `unknown_current` doesn't cover this.

**What it did.** Bay 3 stops on 6. Bay 2 starts on 26, and is served on 58. Bay 0 gets `:no_room` on 59, and [0] is never answered. It also happens if bay 3 was known, and was forgotten while it ran.

### Bug 6. With no drift allowed, the timetable isn't kept if groups share drives
**Input.** Limit 3,900, and `drift_percent` 0. Request [0, 1, 3], and then [0, 1, 2, 3] twice. Read the timetable after tick 1, and make no more calls.

**Right answer.** The drives start when the timetable said. README.md says that they "keep to the timetable if no drift is allowed", and these follow their profiles exactly.

**What it did.** The timetable has bay 2 on 36 and bay 3 on 59. Bay 3 starts on 36, and bay 2 on 59.

It's minor, since both groups are served. It happened on 255 of 5,000 full shelves on 14,000 mA with overlapping requests, and moved a start by up to 55 ticks.

### For the owner to decide
README.md or NOTES.md allows each of these, but each could hurt.

9. **One hungry drive overloads the supply six times in one boot, and five healthy drives lose their profiles for it.** Limit 14,000, with another load of 1,500. All 24 are spun up, and bay 5's peak has grown to 2,600 since it was learned. The current is 14,100 on ticks 8, 16, 24, 32, 40 and 48. Each time six starts are undone, the earliest of them loses its profile, and the rest are tried again. The driver isn't idle until 441.
10. **One missed answer from `drive_in` cuts a running drive, and wipes its profile.** On 14,000 mA with all 24 running, let every bay answer none on tick 300 alone. All lose their power, and `learned()` is empty. Bay 0 is measured from 301, with no rest, as in item 2, and the last drive is back on 1,116. README.md only says to filter `is_at_speed`.
11. **Noise that's within the margin can take the real current past the limit.** 24 assorted drives were learned and booted on 14,000 mA, with the default margin of 250. With noise of 150 to 250, 8 of 6,000 boots went over, the worst to 14,317 mA. With up to 100, none of 8,000 did. config.stet says that the margin allows for noise, but not how much larger it has to be.
12. **A few missed readings can cost the earliest request its answer.** A quick drive is started beside a hungry one, and reaches speed. If the hungry one's start is then undone for want of a reading, it may have no room to start again. With drift, and a fifth of the readings missed, the earliest request went unanswered on 9 of 170,000 tight shelves.
13. **A request that's refused still cancels a stop.** Limit 6,000, and bay 1 is empty. Spin up bay 0, spin it down after tick 5, and request [0, 1] after tick 6. That's refused on 7, and bay 0 runs on with nobody wanting it.
14. **At a fast tick rate, a tick can outlast its period.** At 100 ticks a second, the default drive has 800 samples. With 24 of those learned through noise of 50, and twelve pairs requested and hurried in reverse, 263 of 4,878 ticks took over 10 ms, and the slowest 56 ms. At four ticks a second, the slowest took under 1 ms. README.md's times don't say that they depend on the rate.
