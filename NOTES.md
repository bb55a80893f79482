# Notes

## Open questions
- **Do heavy errors abort the level or the whole search?** SPEC.md could mean either. They abort
  the whole search, which is safer for the store.
- **What about an order that the worker never learns of,** as when a checkout times out? SPEC.md
  doesn't cover it. It's listed as unconfirmed, with its cart, for someone to look up.

## Rules that must always hold
1. The rate that I'm given is the highest one that was really run and met every target.
2. A level that the worker couldn't generate in full never passes.
3. A slow store can't hide. Visits start on the timetable whatever it does, delay counts from when a
   request was due, and timeouts stay in the statistics.
4. Every test order that the worker learns of is canceled or listed for cleanup, and nobody else's
   order is canceled.
5. My store gets no more than I allowed. The search keeps to my rates and my number of levels, stops
   on heavy errors, and starts no level until the store has recovered from the last.
6. Each shopper uses their own cart.
