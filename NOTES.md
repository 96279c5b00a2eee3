# Notes

## Open questions
None.

## Rules that must always hold
1. **Fit.** I'm never in a passage that my whole load doesn't fit, and never kept out of one for a load that does.
2. **Digging.** Nothing comes off my pile while something rests on it. I lift only what's in the way, and each item costs me the same.
3. **No surprise spills.** My bike never tips unless I was warned about that very move and said yes.
4. **Corners.** A lopsided load can turn tightly one way, and only one.
5. **Fares.** I'm paid once for a job, at its address, and cargo never vanishes or doubles while I shift it about.
6. **Fair work.** Every job could be done on time by itself when it's phoned in, bridges and all, and no load can trap me for good.
7. **True warnings.** What the screen says that a spill would break, or a side would bury, is just what it then does.
8. **Quitting.** At any time of day, the game quits only when I've said yes to a question about quitting. Ctrl-C, a signal, and q in a window that's too small are the only exceptions. Turning that question down changes nothing: my map, my fares and the day are as they were.
9. **True times.** A time with no `?` is exact: its way is never refused or flagged, and delivers at just that minute, if the day lasts. For a waiting job, that's by g, strapping it on top and g again, if I reach its door by the deadline. In the real city I can't beat a time that's shown, with my present load or, from a waiting job's door, with that cargo on top. Nor can I deliver cargo aboard with this load where its row says `no way`.
10. **No false $0.** A row says `$0` only if the trip that it times can't pay.
11. **No peeking.** What's really under the fog makes no difference to any time, any drawn way, or whether g will ride.
12. **The same ride.** g leaves the clock, the map, the load and the jobs just as the same arrows would.
13. **Bridges.** Each ride onto a bridge costs just 8 more minutes, by an arrow or by g, and no other move costs more for it. The list of moves tells me that cost before I pay it.
14. **No silent withdrawals.** The job that I follow is never withdrawn without my being told, unless the day ends.

## Other rules

### The load
- An item at a side hangs level with whatever sticks out furthest there, and rests on that alone. One on top is lowered over the middle of the bike, and rests on all that it touches.
- A width that comes to half a unit is rounded up. The empty bike is 2 by 2.
- No load can be over 9 wide or 9 high, and nothing can be strapped on that wouldn't fit the square that the bike is in. A load that would topple can be strapped on, so that the next item can balance it.
- Lean is the sum of each item's weight, in tens of kilograms, times its distance from the middle, in half units. Height doesn't affect it.
- Items that were lifted off have to be strapped back on, or left, before the bike moves. They can go on any side, in any order.
- An item that's left at its own door by its deadline goes back on offer. Otherwise leaving it loses the job, after a question, and there's no fine.

### Riding
- Every corner is tight except on an avenue or in a market. What counts is the square that the bike turns in.
- Turning back takes 4 more minutes, and is safe for a lopsided load. Only riding, lifting and spilling take time, so handing over is free, and so is a refused move.
- A bridge is any road square in the canal's column. It admits what any open road does, and has room to turn wide only where the avenue crosses. Its 8 minutes come on top of turning back, and aren't part of a spill.
- A spill takes 20 minutes, and 10 for each item. The bike stays in its square, facing the way that it tried to go. The eggs, cake, mirror and television break, and those jobs are lost.

### Jobs and the day
- There are up to six jobs at once, never two with the same cargo or address. Each morning has a sofa.
- Fares and deadlines go by the fewest squares, and allow nothing for bridges. The exception is a deadline that the bridges would put out of reach, which moves just far enough. A job isn't phoned in if its bridges would take it past 17:59.
- A deadline includes its own minute, and the latest is 17:59. Lateness is judged after the digging, and half a fare is rounded down.
- A waiting job that's hopeless stays on the board until its deadline, since withdrawing it sooner would give away streets that the rider hasn't seen.
- The day ends before 18:00 if no job is open and the next cargo to be phoned in couldn't be delivered by then.
- A delivery that was begun before 18:00 is paid, and cargo that's still aboard isn't.

### Ways and times
- A way is a run of moves, from the bike's square and heading, that the load can make with no refusal and no warning. Unmapped squares count as open road with room to turn wide, except on the map's edge, which is never road. Once any of the canal's water is mapped, those in its column also count as bridges. A door at either end counts as mapped.
- The game uses the quickest way, and among equals the one with the fewest unmapped squares. To a waiting job's door, it first takes those of the equals that make the whole trip quickest, and then goes by the unmapped squares on the way there, and last by those on the way on.
- The time for cargo aboard is the way to its address, plus the digging. For a waiting job it's the way to its door with the present load, plus the way on with that cargo alone on top, setting off with the heading that the bike arrives with. A time can pass 18:00.
- While packing, ways and times are for the load with the chosen side, so a waiting job's time has a `?` even for the first item. Other cargo on the ground has none, and nor does any job if that side would be refused.
- A row says `$0` if its way reaches a waiting job's door after the deadline, or any address at 18:00 or later. Any other row has the fare that a delivery would pay this minute, even if its time is late, is `no way` or is missing.

### Keys
- Tab goes through the open jobs by letter. A job is followed until it's delivered, lost or withdrawn, so also when it's picked up, lifted off or handed back. Each day starts with none.
- The followed job's way leads to its `+` while it waits, and then to its address. g doesn't pick up or deliver, and stops early only when that job is withdrawn or the day ends. If it can't ride, it says why.
- Only y agrees to a question. Any other key that the game uses turns it down, and at a warning about a move, an arrow also steers.
- Any key that the game uses closes the help, and only q does more.
- While packing, n does the same as Esc. Alt with any key does nothing, and a key within 50 ms of Esc counts as that.
- At the results, keys for riding or packing do nothing, Esc and n included. q asks below the results, and a yes then quits without starting another day.

### The screen
- Addresses show on the map before their streets do.
- The followed way hides no sign, bridge, door, `!!` or fog, and is underlined where it crosses a sign, a bridge, a door or fog. A square that it crosses twice shows the earlier move.
- In the list of moves, a clear move onto a bridge names the bridge and all its extra minutes, in place of the turn.
- At a door, the screen always says what Space would do, and how long the digging would take.
- On the board, a deadline is yellow from 30 minutes before it, `no way` is red, and a time after the deadline is red and in reverse video.
- From 17:00, a message line that would be empty says when work stops.
- A message about what a key did, or about a withdrawal, stays until the next key. That doesn't count a key that the game doesn't use, or g while packing.
- If any job is withdrawn during a move, the screen names it, and of several, the followed one. After g, it names the one from the last such move. During lifting, digging or a spill, only the followed job is named.
- The board calls the gas bottle, the potted palm and the television "gas", "palm" and "telly". Messages and receipts give their full names, except that a delivery or a spill uses the short ones when it shares its line with a withdrawal.
- A spill that ends the day goes straight to the results, which count the broken jobs but don't name them. "Still with you" there counts cargo on the ground as well as on the bike.
