# Reviews

## 2027-01-09, after the ticket on bridges
**No bug found.**

### What I tried
- The built program in a terminal: riding onto, off and back over a bridge, a spill toward one, a yes while the window is too small, resizing during a warning, keys typed after quitting, Ctrl-C, Ctrl-Z and `fg`, SIGTERM, no terminal, and bad and largest city numbers.
- Cities 0 to 99,999, which is every random one, against the program from before bridges. The streets and the six opening jobs are the same in all, and each has its sofa.
- Three days of random keys and trips in each of 400 cities. Nothing panicked, and no message was too wide. Where sampled, the times matched the tests' slow model, and g rode as the arrows did.
- A search of 1,500 cities for waiting jobs whose times can't be met, which gave 1 and 2 below.

### For the owner to decide
These follow NOTES.md, but could cost a player. Keys come after the Space that closes the help.

1. **A waiting job can look certain and on time, and still pay half.** Its time leaves out turning back at the pickup, so it can be 4 minutes early with no `?`, even for an empty bike. In city 603, after `"aaaaaaaass  wwddddddddddssddssdd "` and six Tabs, the goat (F) is due by 11:00 and says `11:00`, which isn't red. `"g  g "` follows the game's own way, and delivers it at 11:04 for $7 of its $15. Should the time count that turn?
2. **A waiting job's time ignores what's aboard, once it's picked up.** In city 395, after `"ssssssaaaa  "` and a Tab, the television is aboard and the sofa (A) says `09:20`, with no `?`. `"g "` spends 20 minutes getting there, and then the sofa says `no way` on all three sides. Should such a time be marked as a best case?
3. **In a window that's too small, q quits without asking.** At 79 columns it ended a day with $32 earned, and nothing is saved. The paused screen does say that q quits.

## 2027-01-09, a second look: packing, closing time and terminals
**No bug found.**

### What I tried
- Two days in each of 500 cities, with up to six items on random sides, repacking and 814 spills. Nothing panicked, no message was too wide, and "buries", "under" and the spill warnings were true. Each time with no `?` for cargo aboard was ridden by g, and delivered at that minute for the right fare, even with five items to lift.
- The drawing of 200,000 random piles, 26,113 of them with six items. No item's letter or height mark was hidden.
- Mapping 300 cities to "100% mapped". No fog was left inside the edge, and every way was mapped.
- The built program at closing time: a delivery, a lift, a spill and arriving at the door. Also lifting and leaving cargo at its address, and 30 days in a row. No key took over 3 ms in 900.
- About 50 odd keys while packing, such as Alt and an arrow, function keys, mouse reports and broken bytes. Windows from 0 by 0 to 1000 by 500, terminals with 16 colors or none, SIGINT, and closing the terminal.
- I didn't see a day end before 18:00, which NOTES.md allows. None of 1,400 did.

### For the owner to decide
Nothing rules these out, but they could cost a player. All are in city 7, and keys come after the Space that closes the help.

1. **A red time can mean half the fare, or nothing, and the row looks the same.** After `"aaaaaa  ddddwwddwwwwdadadad"` and `"r "` 52 times, it's 17:58 and the sofa says `$16 late! 18:00`. `"d"` reaches its door and ends the day with $0. Likewise, after `"ad"` 19 times the waiting sofa says `$32` and `12:28?`, but it's withdrawn before I can reach it. An earlier ticket's cases ask for such times. Should a row also say when a job can't pay at all?
2. **A job that's withdrawn while I lift cargo goes without a word, even if I'm following it.** After `"aaaaaa  "`, two Tabs and `"r "` 15 times, I'm following the granny (B). One more `"r "` makes B a television, and I'm following nothing. When that happens on a ride, the screen says "Someone else has taken" it. Should it here too?
3. **A doubled y can skip the day's results.** After `"aaaaaa a "`, `"r "` 57 times and `"a"`, it's 17:42 with a warning up. The spill ends the day, so `"yy"` goes straight on to day 2, and the receipts can't be seen again. The total is still printed on the way out.
4. **With no color, a late time looks like any other.** With `NO_COLOR=1`, after `"ad"` 19 times, the sofa's late `12:28?` and the television's on-time `12:48?` are both just bold. Only comparing each with its deadline tells them apart.
