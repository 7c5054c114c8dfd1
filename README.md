# Nothing to Declare Yet

There are bicycles in Oversoon, and it is 1750. You're a customs officer for time travel. Walk the town in 1420, 1530, 1640 and 1750, ask people who taught them, and trace what's out of place to four smuggled objects.

Seizing an object undoes all that came of it, and the town is fond of its bridge. So borrow honest goods, and leave them where and when they'll do instead. They'll be missed where they were. File your report with everything seized, the town's five wishes kept and as little disrupted as you can.

## Playing
It needs a UTF-8 terminal of at least 80x24.

    stet build
    tmp/main

| Key | What it does |
|-|-|
| Arrows or `h` `j` `k` `l` | Walk, or choose from a list. With Shift, stride to the next door or corner |
| `1` `2` `3` `4` | Go to 1420, 1530, 1640 or 1750, in the street or in a workshop |
| Enter or Space | Go in, ask, take, leave or file |
| Esc or Backspace | Go back |
| `n` | The notebook. `a` to `f` follow a cause, and Left retraces |
| `s` | The satchel. Open it in a workshop to leave something there |
| `r` | The report |
| `?`, `q` | Your orders, and quit |

`!` is out of place, `✓` stands, `✗` doesn't, `♥` is one of the town's wishes, `◆` is an object and `?` is something to ask about. To begin, press Enter three times, and Nan Spoke will tell you about her bicycles.

## What's proved
- A thing stands if one complete set of its causes remains, and not otherwise.
- Picking an object up or leaving it changes nothing in that year or before it, and moves no other object.
- History depends only on where the objects are, so putting one back restores exactly what it supported. An object in the satchel can always be put back where it was first found.
- No object is ever in a time before the one where it was found, and contraband is only ever in its hiding place or the satchel.
- A report is acceptable just when all the contraband is seized and every wish stands, and then nothing out of place is left.
- Asking about a thing counts for that thing alone, and moves no object. It stays chosen until you step through the list, leave the workshop or its era, or move an object.

## What's only tested
- The least disruption that the game names can be reached and can't be beaten. A test tries every arrangement of the goods that can matter.
- Questions lead to all the contraband, and the job can be finished after any earlier play.
- The marker and the answer on the screen are those of the chosen thing, and the arrows and the notebook carry on from it. A test asks questions in random orders and histories.
- Counting disruption, walking, the keys and the screens, including that the keys move the object that you chose and file only an acceptable report. test/run.stet plays a whole patrol in the built program.

## The code
src/town.stet names everything, and src/story/ has the causes and the words, which spoil the puzzle. src/history.stet, src/timeline.stet and src/report.stet are the rules. src/app.stet obeys the player, and src/screens/ draws.
