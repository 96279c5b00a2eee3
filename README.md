# Room for One Sofa
This is a terminal game about carrying too much. You're a motorbike courier in a city that you haven't mapped, and the pile on your bike decides which alleys, arches and corners you can take. You earn all you can between 08:00 and 18:00, and the way to do that is to carry several jobs at once.

## A first delivery
The game needs a UTF-8 terminal of at least 80 by 24, and pauses in a smaller one. Without `--city`, you get a random city.

    stet build
    tmp/main --city 7

1. Press Space to close the help.
2. Type `aaaaaa` to ride west to the sofa, at `+A`.
3. Press Space to pick it up, and Space again to strap it on top.
4. Type `ddddwwddwwwwdd` to ride to its address, at `⌂A`.
5. Press Space. The screen says `Delivered the sofa for $32.`
6. Press q and then y to quit. The game prints what each day paid:

```
City 7, day 1: $32
```

## How to play
| Key | Riding | Strapping an item on |
|-|-|-|
| Arrows, WASD or HJKL | Ride one square | Choose left, top or right. Down lifts another item off |
| Space or Enter | Pick up or deliver | Strap it on |
| r | Lift off the newest item, to repack | The same |
| Tab | Follow the next job, or after the last, none | Strap another item first |
| g | Ride to the followed job's door, if the way is mapped | |
| x or Esc | | Leave it behind |
| ?, q | Help, quit | Help, quit |

- An alley `↔4` takes loads up to 4 wide, and an arch `∩5` takes loads up to 5 high. A sign turns red when your load won't fit.
- Riding a square takes 2 minutes, and a bridge `##` takes 8 more.
- To deliver something, you lift off all that rests on it or hangs from it, at 10 minutes an item.
- With a lean over 6, you can turn tightly only toward the heavy side. Over 24, any move tips the bike. Such a move is marked `!!`, and is made only if you then press y.
- A late delivery pays half, and a job that isn't picked up by its deadline is withdrawn.
- Each job's row says when you'd deliver it if you went now. A `?` means that it may take longer, because the way isn't all mapped, or the job is waiting and you have other cargo. A fare of `$0` means that you'd be too late to be paid.
- The map draws the way for the job that you follow with arrows.
- At the day's results, y starts another day in the same city, and you keep your map.
- Nothing is saved, so q asks before it quits. In a window that's too small it quits at once, as Ctrl-C always does.

NOTES.md has the finer rules.

## What's proved
`stet prove` proves these of the game's state, for any play.

- **Fit.** The load always fits the square that the bike is in. A move is blocked, or strapping refused, only if the load wouldn't fit.
- **Digging.** Nothing comes off while something rests on it. A delivery lifts only what's in its way, and each item lifted costs 10 minutes.
- **No surprise spills.** The bike tips only at a yes straight after a warning about that move.
- **Corners.** A move that fits raises that warning just when the rule of lean above says so.
- **Bridges.** A move takes 2 minutes, or 6 to turn back, and just 8 more onto a bridge.
- **Fares.** No job vanishes or doubles during a day. Only a delivery at its address pays, in full if it's on time and half if it's late.
- **Losing cargo.** A job is lost only if nobody picks it up in time, or at a yes to a question about leaving it or tipping the bike.
- **Fair work.** When a job is phoned in, an empty bike has a way that fits and meets the deadline, allowing for bridges and one turn back on each leg.
- **True times.** A time with no `?` is that of a ride that the real city neither refuses nor flags, plus any digging. No ride with your load beats a time that's shown. For a waiting job, the ride goes on from its door with that cargo alone on top.
- **No false $0.** A job with a time keeps its fare if any such ride would reach its address before 18:00 and, if it's waiting, its door by the deadline.
- **No peeking.** What's under the fog changes no way and no time.
- **Riding with g.** g rides only a mapped way, and takes the time that was worked out, unless the job or the day ends first.
- **No silent withdrawals.** If the job that you follow is withdrawn, the game leaves word for the screen.
- **Quitting.** The game quits just at a yes to its question, and asking leaves the day as it was. Ctrl-C, a signal, and q in a window that's too small go around that.

The proofs say nothing of what's drawn, and don't rule out a crash or a hang. They take the cargo's sizes and weights, and what it means to hang from something, as given. They also rely on these, which are only tested:
- The map's edge is never road, and the bike's own square is mapped.
- The bridges are just the roads in the canal's column, and doors are on open road outside it.
- Each direction leads to the right square, and each arrow chooses the right side.

That an action suits the moment, such as riding only when nothing is on the ground, is checked as the game runs. So is each of g's moves being clear.

## What's only tested
`stet test` tries these, many of them in generated cities.

- The screen shows the right warnings, signs, costs, times, fares and messages. What it says that a spill would break, or a side would bury, is what then happens.
- Times agree with a slow model. One with no `?` is met to the minute, digging included, unless its row says `$0`, and then it goes unpaid.
- g leaves the day just as the same arrows would, and Tab follows the right job.
- Each key gives the right command, only a plain y agrees to a question, and the program ends when the game quits.
- An item at a side hangs at the right height.
- There are jobs on offer, no two share a letter or an address, and really riding a new one delivers it on time.
- An empty bike can reach every road, and a rider can always get home by leaving cargo behind, unless the day ends first.
- Combining jobs pays. Over cities 0 to 7, a robot that knows the map and plans ahead earns at least a quarter more with room for three jobs than for one.
