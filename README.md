# Room for One Sofa
A terminal game. You're a motorbike courier in a city that you haven't mapped, and the pile on your bike decides which alleys, arches and corners you can take. Earn all you can between 08:00 and 18:00.

    stet build
    tmp/main             # a random city
    tmp/main --city 7    # the same city and morning's jobs each time

It needs a UTF-8 terminal of at least 80 by 24, and opens on a page that explains the map.

| Key | Riding | Strapping an item on |
|-|-|-|
| Arrows, WASD or HJKL | Ride one square | Choose left, top or right. Down lifts another item off |
| Space or Enter | Pick up at a `+A`, or deliver at a `⌂A` | Strap it on |
| r | Lift off the newest item, to repack | The same |
| Tab | | Strap another item first |
| x or Esc | | Leave it behind |
| ?, q | Help, quit | Help, quit |

- An alley `↔4` takes loads up to 4 wide, and an arch `∩5` loads up to 5 high. Signs turn red when your load won't fit.
- To deliver something, you lift off everything that rests on it or hangs from it, at 10 minutes an item. Riding a square takes 2.
- With a lean over 6, you can turn tightly only toward the heavy side. Over 24, any move tips the bike. Such moves are marked `!!`, and are made only if you then press y.
- Jobs often run the same way, and you can carry several at once.

## What's proved
- The whole load always fits the square that the bike is in, and a move is blocked only if the load doesn't fit the next square.
- Items never overlap or float. Nothing leaves the pile while something rests on it, a delivery lifts only what's in its way, and each item lifted costs 10 minutes.
- The bike tips only when the last command raised a warning about that move, and this one is a yes.
- At a tight corner, a load with a lean from 7 to 24 can turn toward its heavy side, and tips the other way. With a lean up to 24, no other move tips.
- No job is lost track of or doubled during a day. Only a delivery pays: for an item that was on the bike, at its address, in full if it's on time and half if it's late.

## What's only tested
- How a load's lean is added up, where a new item lands, and that "rests on" matches the picture.
- That the screen shows the warnings, signs and costs, and that keys give the right commands.
- That every road can be reached, that each new job can be done on time by an empty bike, and that a rider can always get home by leaving cargo behind. These are tried in generated cities.
- That one robot courier, over cities 0 to 7, earns at least a fifth more with up to three jobs aboard than with one. It heads for the nearest door and ignores fares and deadlines, so this doesn't show that combining jobs beats choosing single jobs well.

That an action suits the moment, such as riding only when nothing is on the ground, is checked at run time.
