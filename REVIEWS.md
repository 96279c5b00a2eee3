# Reviews

## 2027-01-09, after the ticket on bridges
**No bug found.**

### What I tried
- The built program in a terminal: riding onto, off and back over a bridge, a spill toward one, a yes while the window is too small, resizing during a warning, keys typed after quitting, Ctrl-C, Ctrl-Z and `fg`, SIGTERM, no terminal, and bad and largest city numbers.
- Cities 0 to 99,999, which is every random one, against the program from before bridges. The streets and the six opening jobs are the same in all, and each has its sofa.
- Three days of random keys and trips in each of 400 cities. Nothing panicked, and no message was too wide. Where sampled, the times matched the tests' slow model, and g rode as the arrows did.
- A search of 1,500 cities for waiting jobs whose times can't be met, which gave 1 and 2 below.

### For the owner to decide
These follow NOTES.md, but could cost a player. Keys come after the Space that closes the help.

1. **A waiting job can look certain and on time, and still pay half.** Its time leaves out turning back at the pickup, so it can be 4 minutes early with no `?`, even for an empty bike. In city 603, after `"aaaaaaaass  wwddddddddddssddssdd "` and six Tabs, the goat (F) is due by 11:00 and says `11:00`, which isn't red. `"g  g "` follows the game's own way, and delivers it at 11:04 for $7 of its $15. Should the time count that turn?
2. **A waiting job's time ignores what's aboard, once it's picked up.** In city 395, after `"ssssssaaaa  "` and a Tab, the television is aboard and the sofa (A) says `09:20`, with no `?`. `"g "` spends 20 minutes getting there, and then the sofa says `no way` on all three sides. Should such a time be marked as a best case?
3. **In a window that's too small, q quits without asking.** At 79 columns it ended a day with $32 earned, and nothing is saved. The paused screen does say that q quits.
