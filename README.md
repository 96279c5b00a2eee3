# Room for One Sofa
A terminal game. You're a motorbike courier in a city that you haven't mapped, and the pile on your bike decides which alleys, arches and corners you can take. Earn all you can between 08:00 and 18:00.

    stet build
    tmp/main             # a random city
    tmp/main --city 7    # the same city and morning's jobs each time

It needs a UTF-8 terminal of at least 80 by 24, and opens on a page that explains the map.

| Key | Riding | Strapping an item on |
|-|-|-|
| Arrows, WASD or HJKL | Ride one square | Choose left, top or right. Down lifts another item off |
| Space or Enter | Pick up at a `+A`, or deliver at a `⌂A` | Strap it on |
| r | Lift off the newest item, to repack | The same |
| Tab | Follow the next job, and after the last, none | Strap another item first |
| g | Ride to the followed job's door, if the way is mapped | |
| x or Esc | | Leave it behind |
| ?, q | Help, quit | Help, quit |

- An alley `↔4` takes loads up to 4 wide, and an arch `∩5` loads up to 5 high. Signs turn red when your load won't fit.
- To deliver something, you lift off everything that rests on it or hangs from it, at 10 minutes an item. Riding a square takes 2.
- Riding onto a bridge `##` takes 8 more minutes whatever your load, so gather jobs before you cross the canal. It adds nothing to a fare.
- With a lean over 6, you can turn tightly only toward the heavy side. Over 24, any move tips the bike. Such moves are marked `!!`, and are made only if you then press y.
- Jobs often run the same way, and you can carry several at once.
- Each job's row says when you'd deliver it if you went for it now. `09:20?` means that the way isn't all mapped, so it may take longer. A waiting job also has a `?` while you have cargo aboard or are choosing a side, since the game can't know how you'll pack. Times count turning back at the pickup and each bridge, and expect a bridge in the canal's column once you've seen its water. `no way` is red, and a time after the deadline is red and in reverse video. While you're strapping an item on, the times are for the side that you've chosen.
- A row's fare is `$0` if, by the way that gives its time, you'd reach a waiting job's door after its deadline, or any job's address at 18:00 or later. Digging that runs past 18:00 doesn't count.
- The way for the job that you follow is drawn with arrows, and underlined where it crosses a sign, a bridge, a door or fog. If that job is withdrawn, the screen says so.
- At the day's results, y starts the next day. Nothing is saved, so q always asks before it quits.

## What's proved
- **Fit.** The whole load, with each item at its cargo's size, always fits the square that the bike is in. A move is blocked only if the load doesn't fit the next square, and strapping is refused only if it wouldn't fit this one. While riding, a waiting job can be picked up at its own door whatever the load, and nowhere else.
- **Digging.** Items never overlap or float, and one that lies directly on another counts as resting on it. Nothing leaves the pile while something rests on it. A delivery lifts only what's in its way, and leaves the rest where it was. Each item lifted costs 10 minutes, whether to deliver, to repack or after a spill. Only riding, lifting and spilling take time.
- **No surprise spills.** The bike tips only if you say yes straight after a warning about that move. Only y counts as a yes, and neither the help nor the results can cover the warning.
- **Corners.** Lean is the sum of each item's weight times its distance from the middle, and an item strapped to a side adds lean toward that side. A move that fits would tip the bike just when the lean is over 24, or when it's over 6 and the bike turns away from its heavy side in a square that isn't an avenue or a market. While riding, an arrow raises a warning about such a move, and makes any other that fits.
- **Bridges.** A move takes 2 minutes, or 6 to turn back, and just 8 more if it's onto a bridge, whatever the load. A move that's refused or flagged takes none, and a spill takes 20 minutes and 10 an item wherever it was heading. A bridge admits what any open road does. That the bridges are just the roads in the canal's column is only tested.
- **Fares.** No job is lost track of or doubled during a day. Only a delivery pays: for an item that was on the bike, at its address, in full if it's on time and half if it's late. Cargo that's brought there before closing is taken however late it is. The day ends just when it's 18:00 or no job is open, and never on a job that's still on time. The day's total is the sum of those payments, and is what goes on record when the next day starts.
- **Losing cargo.** A job is lost only if nobody picked it up by its deadline, or at a yes to a question about it. A yes to leaving an item loses only that one, and a spill breaks just the eggs, cake, mirror and television. Cargo that's left goes back on offer just when it's at its own door, up to and including the minute that it's due.
- **Quitting.** At any time of day, the results included, the quit command only asks, and the game quits just at a yes to that question. The help can't cover it. Asking and answering leave the map, the fares and the day as they were. At the results, commands for riding or packing do nothing, and a yes with no question or help up starts the next day. Ctrl-C, a signal, and q in a window that's too small go around the question.
- **Fair work.** When a job is phoned in, there's a way for an empty bike from the rider to the cargo, and a way on that fits the cargo on top. Riding them, with their bridges and one turn back before each, ends by the deadline and before 18:00.
- **True times.** For cargo aboard, a time with no `?` is for a way that the real city neither refuses nor flags. That load has no quicker way, and none at all where the row says `no way`, and it can't beat a time with a `?` either. That a time counts just the digging that you'll then pay for is only tested.
- **True promises.** A waiting job's time has no `?` only if the bike is empty. It's then that of a ride that the real city neither refuses nor flags: the drawn way to its door, and on with that cargo on top, as the bike then faces. With or without a `?`, you can't beat it by riding there with your load, by any way, and on with that cargo alone on top. That a second g finishes the ride at that minute is only tested.
- **No false $0.** A job with a time keeps its fare if any such ride would reach its address before 18:00 and, if it's waiting, its door by the deadline. With no `?`, it loses its fare just when the ride that's timed wouldn't.
- **No silent withdrawals.** Whatever you press during the day, a waiting job that you follow stays open, or the game leaves word for the screen that it was withdrawn. That key raises no question or help to cover it.
- **No peeking.** What's really under the fog makes no difference to any way or time.
- **Riding with g.** g rides only when the followed way is mapped and no question or page is up, and otherwise leaves the day alone. If you're still following the job afterward and the day isn't over, the ride took just the time that was worked out for that way, bridges included. g never changes the load, the fares or the count of spills. Following a job takes no time.

What's proved of times, g's included, relies on four things that are only tested: the map's edge is never road, every road in the canal's column is a bridge, doors are on open road outside that column, and the bike's own square is mapped.

The proofs stop at the game's state, and say nothing of what's drawn. They don't rule out the program crashing or hanging. They take the cargo's sizes and weights, and what it means to hang from something, as given.

## What's only tested
- That the screen shows the warnings, questions, signs, costs and score, and that each day's total is printed on the way out. In generated cities, the flags and the quoted costs are compared with what then happens.
- That bridges are drawn, and that the list of moves gives a bridge's cost. In generated cities, that's compared with what each bridge then charges, from both banks. Also that bridges change none of the morning's jobs, fares or deadlines.
- That the warning and the crash name just what a spill breaks, that each side names just the jobs that it would bury, and that the board says what each job is under. These are compared with what then happens, for every mix of fragile cargo and for generated loads. The counts at the results are tested too.
- That the board shows each job's time, in red and in reverse video if it's late, and the map and the list of moves the followed way. In generated cities, the times are compared with a slow model, with the real city and with the delivery that follows, and the screen with that of a city that differs under the fog. The model also checks that a mapped way comes first among equals.
- That the board shows `$0`. In generated cities and at any time of day, each fare is compared with the model, and each with no `?` with whether riding the trip by g then pays.
- That the screen names a followed job that's withdrawn, whether you ride, lift, dig or spill, and that the words fit beside the fare, the digging or what broke.
- That g leaves the day just as the same arrows would, ends at the door, and stops early only when its job is withdrawn or the day ends.
- Which job Tab follows, and that it's no longer followed once it has ended.
- That the program ends when the game has quit, and at no other key but Ctrl-C, or q in a window that's too small. Every key is tried while riding and packing, at each question, on the help page and at the results.
- That the other keys give the right commands, and that y doesn't count with a modifier, in a paste or in a window that's too small.
- Which square lies in each direction, and which side the arrows choose for an item. The proofs rely on both.
- Which item a new one hangs from at a side, and so how high it sits.
- That there are jobs on offer at all, that no two open ones share a letter or an address, and that really riding a new job, with all its turns, delivers it on time.
- That an empty bike can reach every road, and that a rider can always get home by leaving cargo behind, unless the day ends first. These are tried in generated cities.
- That combining jobs pays. Over cities 0 to 7, a robot that weighs fares against time earns at least a quarter more with up to three jobs aboard than with one, and a robot that heads for the nearest door a fifth more. Both know the whole map, and allow for bridges.

That an action suits the moment, such as riding only when nothing is on the ground, is checked at run time. So is each of g's moves being clear.
