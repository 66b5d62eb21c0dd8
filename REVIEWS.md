# Reviews

## 2027-01-08, at 39ed156
Two bugs, both in `hurry`. Each leaves a request waiting that would have been served without it.

In the cases, ticks count from 1, and calls come before tick 1 in the order given. The sensor is exact. Unless a case says otherwise, there's no other load, the settings are the defaults, and each drive is the simulator's default one, known by its exact profile. A *new* drive has no profile.

### What I tried
- About a million random shelves of 3 to 24 drives on tight supplies, each booted with and without one hurry. They had known and new drives, groups that do and don't share drives, and hurries at the start and midway.
- 60,000 random histories of requests, hurries, cancels and stops, with uneven drift. Half also had stuck drives, forgotten profiles and sensor outages. The real current never passed the limit, and no idle driver had a start left to make. Without faults, no start was undone.
- 20,000 urgent groups with room and overtakes to spare, at 10 percent drift. All but 11 were served as soon as if alone, and those within two ticks of it.
- Up to 10,000 requests, all hurried in order or in reverse, on 6,000 to 14,000 mA. The slowest tick took 28 ms.
- The demo, and by hand, the gaps that are listed for the owner below.

### Bug 1. With a new drive waiting, an urgent group takes an earlier group's room
**Input.** Limit 4,300. Bays 0 and 1 are new, and 2 and 3 are known. Request [0, 1], request [2, 3], and hurry [2, 3].

**Right answer.** Both are served, as they are without the hurry: [0, 1] on 68, and [2, 3] on 123. With bays 2 and 3 running, the second new drive has no room for `unknown_current`. The ticket says that an urgent group "doesn't go first if that would put an earlier group's room at risk", and README.md that it "doesn't pass a group that might not fit with the urgent drives running". README.md's warning doesn't cover this, since the supply is large enough for all, and [0, 1] is the earliest request.

**What it did.** Bays 2 and 3 start on 1, and are served on 33. Bay 0 starts on 34, and bay 1 gets `:no_room` on 68. On tick 5,000 the driver is idle, and [0, 1] has had no answer.

Two more inputs:
- **A full shelf.** Limit 14,000, with another load of 1,800. Bays 0 to 15 are spun up, and 16 and 17 are new. After tick 300, request [16, 17], and then bays 18 to 23 as one group. Unhurried, they're served on 368 and 483. If the six are hurried, they're served on 395, bay 17 gets `:no_room` on 430, and the pair is never answered.
- **The urgent drive is the new one.** This is like the ticket's case 8. Limit 3,300, bay 0 has a peak of 3,000, and bay 1 is new. Request [0] and [1], and hurry [1]. Bay 0 should still go first, and be served on 33, as it is if bay 1 is known or isn't hurried. Instead, bay 1 starts on 1, and bay 0 gets `:no_room` on 35 and never starts.

### Bug 2. With known drives, an urgent group can take the room of an earlier one, if groups share drives
**Input.** Limit 4,200. Bays 0 and 1 have a peak of 2,800, and 2 and 3 are as usual. Request [1, 2, 3], [0] and [2, 3], and hurry [2, 3].

**Right answer.** All three are served, as they are without the hurry: [0] on 60, and the others on 108. The rule is that of bug 1, and again the supply is large enough for all. Bays 0 and 1 can't both start once 2 and 3 are running.

**What it did.** Bays 2, 3 and 1 start on 1, 18 and 46. Bay 0 gets `:no_room` on 79, and [0] is never answered.

It's rare: hurrying cost an earlier group its answer in 19 of 750,000 tight shelves of four to six known drives, counting only those where all were served without it.

### For the owner to decide
README.md or NOTES.md allows each of these, but each could hurt.
1. **A later request can take a new drive's room without any hurry.** Limit 3,900, and bays 0 and 1 are new. Request [0, 1] and then [2]. Bay 2 goes first, bay 1 gets `:no_room` on 68, and the earlier request is never answered. All three fit in the order of arrival.
2. **A drive that's reseated is measured while it coasts.** Limit 3,900. Bay 0 is running, is pulled for ticks 100 to 103, and is measured from 104, though the driver cut that bay's power on 100. If it then draws only 900, 733, 566 and 400 mA, that's saved. The next boot of two drives from rest reaches 4,000 mA.
3. **A load that falls during a measurement leaves a profile too low.** Limit 3,900, bays 0 and 1 are new and spun up, and another load falls from 600 to 250 after tick 3. Bay 0 is saved with a peak of 1,650, and the next boot, with no other load, reaches 4,000 mA.
4. **One brief load during a measurement leaves a healthy drive with no room.** Limit 6,000, bay 0 is new and requested, and another load adds 6,000 on tick 34 alone. The drive is saved as running on 6,400 mA, which is over the limit. Once stopped, it doesn't start again until it's forgotten. A load of 3,900 on tick 10 does the same, with a peak of 5,900.
5. **Hurrying can make the urgent group itself later.** Limit 4,100, and bay 0 has a peak of 1,800. Request [0, 2] and [0, 1, 2]. The second is served on 60, or on 71 if it's hurried, and the first then slips from 33 to 71.
6. **On a supply that's too small for all, it can cost the urgent group its answer.** Limit 3,100, and bays 2 and 3 have peaks of 2,400 and 3,000. Request [1, 2, 3], [0, 2, 4] and [0, 1, 2]. The last is served on 92, or never if it's hurried.
7. **By default, hurrying nine drives may do nothing, though `hurry` answers true.** Limit 14,000. Request the seven pairs from [0, 1] to [12, 13], and then bays 15 to 23 as one group. It's served last, on 154, hurried or not. This is the open question in NOTES.md.
8. **A request that can never fit stops all later ones.** Limit 6,000, and bay 0 has a peak of 7,000. Request [0] to [10], one by one. [9] and [10] never start, and no event names them. Only bay 0 gets `:no_room`.
