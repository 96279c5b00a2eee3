# Notes

## Open questions
- SPEC.md gives unloading "a fixed cost per item", but not in what. Here it's time: 10 minutes for each item that has to be lifted off first. The item being delivered is handed over for free.
- It says that a move that would tip the bike is flagged, but not whether it may still be made. Here it may, once the rider has said yes to the warning.
- It doesn't say which way a lopsided load can turn. Here it's toward its heavy side, as a rider leans into a bend.

## Rules that must always hold
1. **Fit.** I'm never in a passage that my whole load doesn't fit, and never kept out of one for a load that does.
2. **Digging.** Nothing comes off my pile while something rests on it. I lift only what's in the way, and each item costs me the same.
3. **No surprise spills.** My bike never tips unless I was warned about that very move and said yes.
4. **Corners.** A lopsided load can turn tightly one way, and only one.
5. **Fares.** I'm paid once for a job, at its address, and cargo never vanishes or doubles while I shift it about.
6. **Fair work.** Every job that I'm offered could be done on time by itself, and no load can trap me for good.
