# Notes

## Open questions
- **What counts as one overtake?** The spec doesn't say. Here it's each *drive* that starts while a group still has one switched off, unless that group or an earlier one needs it. That's the strictest reading, since one large request can't pass as a single overtake. A later request that needs no start of its own delays nobody, and isn't counted.
- **How is a replaced drive recognized before it has power?** The shelf is taken to give an id for each bay's drive, such as a tag in its caddy, which differs for another drive.
- **What if a group can never fit?** It waits, and is reported, until the caller stops other drives or cancels it. Once its overtakes are used up, it holds back later requests too, since the spec's bound has no exception.

## Rules that must always hold
1. A drive starts only if the predicted total stays within my supply's limit for all of its spin-up.
2. A drive that's unknown, or was replaced, spins up alone.
3. Later requests overtake my waiting group no more than the number of times that I set.
4. A drive that doesn't reach speed in time loses its power.
5. I'm told that my group is ready only when all its drives have reached speed, and no request is forgotten.
