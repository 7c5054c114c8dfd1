# Nothing to Declare Yet

There are bicycles in Oversoon, and it is 1750. You're a customs officer for time travel. Walk the town in 1420, 1530, 1640 and 1750, ask people who taught them, and trace what's out of place to four smuggled objects.

Seizing an object undoes all that came of it, and the town is fond of its bridge. So borrow honest goods, and leave them where and when they'll do instead. They'll be missed where they were. File your report with everything seized, the petition's five wishes standing and as little disrupted as you can.

There are five petitions, each with its own wishes and its own best answer. You begin on The Town's, and filing its report opens the other four. Each is a separate patrol, which waits as you left it, and all share one notebook.

## Playing
It needs a UTF-8 terminal of at least 80x24.

    stet build
    tmp/main

| Key | What it does |
|-|-|
| Arrows or `h` `j` `k` `l` | Walk, or choose from a list. With Shift, stride to the next door or corner |
| `1` `2` `3` `4` | Go to 1420, 1530, 1640 or 1750, in the street or in a workshop |
| Enter or Space | Go in, ask, take, leave or file |
| `u` | Undo your last take or leave, and then the one before. If that would change the year you're in, it takes you back to the move's year first |
| Esc or Backspace | Go back |
| `n` | The notebook. `a` to `f` follow a cause, and Left retraces |
| `s` | The satchel. Open it in a workshop to leave something there |
| `r` | The report |
| `p` | The petitions, with your best reports. Enter takes one up, and `x` and then `y` starts it over |
| `?`, `q` | Your orders, and quit |

`!` is out of place, `✓` stands, `✗` doesn't, `♥` is one of the petition's wishes, `◆` is an object and `?` is something to ask about. To begin, press Enter three times, and Nan Spoke will tell you about her bicycles.

## Saving
The game saves as you play, in `$XDG_STATE_HOME/nothing-to-declare/campaign.save`, or else in `~/.local/state/nothing-to-declare/`. If it can't, you can play on. It says "Not saved" until it can, and prints the reason at the end if it still can't. If the save or its folder is removed while you play, it's written again. If something else changes the save, it's left alone, and your patrol isn't saved.

The game won't start if the save is unreadable, damaged or against the rules, if another copy is using it, or if denied access or a disk error keeps it from telling whether there's one. The town is saved, but not your moves, so there's nothing to undo at the start of a sitting, or after you take up another petition or start over the one in hand.

**To keep the save somewhere else,** quit, move the whole folder and put a symbolic link in its place. If the folder that the link leads to is removed, the game doesn't make it again, since it may be on a disk that isn't mounted. A save that's itself a link out of its folder is refused.

Some limits:
- A relative XDG_STATE_HOME is taken from the folder that you start in.
- A folder that's swapped during a sitting may let a second copy start.
- A read-only folder may print an extra line at the end. So may a save that's swapped for a link, or a folder that's removed, just as it's being written. A linked folder that you're denied access to is refused with extra lines.

**To begin afresh,** quit the game and remove that folder, or move it away to keep it:

    rm -r "${XDG_STATE_HOME:-$HOME/.local/state}/nothing-to-declare"

## What's proved
These hold whatever you press, at any point in the game. The proofs cover the game's own record of the town, and take the story's causes and the town's tables as written. Drawing that record on the screen and keeping it on the disk are only tested. The rules on history, objects and the report hold within one patrol, and those under Petitions say what happens when you change patrols.

**History**
- A thing stands if one complete set of its causes remains, and not otherwise.
- Nothing that you do changes what stands in the year that you're in, or before it. If an undo would, it first takes you back to the year of the move, at the same place. Otherwise it leaves you in your year, even if the object that it moves is in an earlier one.
- History depends only on where the objects are, so putting one back restores exactly what it supported.

**Objects**
- Apart from an undo, only Enter or Space moves an object, and just the chosen one. It goes from the workshop that you're in to the satchel, or from the satchel to that workshop. The changes that are then listed are all that came or went, and no others.
- An object in the satchel can always be put back where it was first found. Honest goods can be left in any workshop of their own era or a later one, and nowhere else.
- No object is ever in a time before the one where it was found, and contraband is only ever in its hiding place or the satchel.

**Undoing**
- Only `u` undoes, in the street, in a workshop or on the page of changes. It puts every object where it was before your latest move that hasn't been undone, whatever you did in between, and so restores all of history.
- The page of changes then names that move, and lists all that came or went.
- A move can be undone until you take up another petition or start over the one in hand, and a sitting begins with nothing to undo. With no move left, or on another page, `u` changes nothing.
- An undo never touches another petition's patrol or a best report.

**Asking**
- Asking about a thing counts for that thing alone, and moves no object. It stays chosen until you step through the list, leave the workshop, change patrols or go to another year, even by an undo.
- The notebook forgets nothing, and each thing in it is listed at its workshop. Once you've asked about them all, you've traced all the contraband.
- Contraband isn't listed in its workshop, and can't be seized, until an answer has named it. A substitute counts as found once you've left it at the right place in the right year, and not before.

**The report**
- A report is acceptable just when all the contraband is seized and every wish of the petition in hand stands, and then nothing out of place is left. Filing one that's acceptable gets a verdict, and nothing else does.
- Disruption counts, once each, the honest things that differ from the town as it was found. No acceptable report has less than the least that the game names for its petition.

**Petitions**
- Nothing happens to a patrol that isn't in hand, unless you start it over. Taking it up gives you its town, place and era just as you left them, and its wishes are then in the notebook.
- Only `x` on the list and then `y` starts a patrol over, and just the chosen one. It's then at the Wheelyard in 1750, in the town as found.
- Only The Town can be played until its report is filed, and the others then stay open.
- Only filing changes a best report, and it keeps the lesser disruption.

**Saves**
- What the game saves is enough to give back the same petition in hand, five patrols, best reports and notebook, and never breaks the rules for a save. Turning it into text and back is only tested.
- A save that's accepted meets the rules above on where objects can be, on tracing contraband and on locked petitions.

**Commands**
- Carrying out a command never panics or hangs. The chosen item is always in its list, and the notebook is always open at something that it knows.
- Apart from Ctrl-C, a signal or a closed terminal, the game only quits at `y` when it asks, or at `q` on the verdict while it isn't showing "Not saved". It isn't proved that the disk has your patrol then, or when the game says that it's saved.

## What's only tested
Most of these tests play drawn patrols, and compare them with a slow model of the rules.
- Each petition's least disruption can be reached, and the job can be finished after any earlier play. That includes walking to every door.
- The marks, lists, accounts and counts on the screens agree with history. No screen names contraband too soon, and no list of causes names a substitute too soon. In the picture, the houses and thirteen of the sights are checked.
- The story's words name nothing that may be missing, except in a hint. A hint that could be about several causes names them all. What the sentences mean isn't checked.
- The screens fit in 80x24, and in a smaller window no key plays the game. The report and the verdict, with its rank, are read for every way to finish each petition with the goods where they matter or in the satchel. No verdict names something that's missing, except as lost.
- The marker and the answer on the screen are those of the chosen thing, and the arrows and the notebook carry on from it.
- Keys reach the game from a terminal, and `x`, the arrows and the rest mean what the table says. What Enter, Space, `u`, `q` and `y` mean is proved. test/run.stet plays a whole patrol in the built program, and undoes it.
- A save reads back as it was written, and is refused if it's cut short or has any one bit changed. A power cut during a save leaves the old one or the new.
- Quitting, Ctrl-C however often it's pressed, a closed terminal, and a kill after a second or after Ctrl-Z lose nothing. A second copy is refused, and "Not saved" comes and goes with a failing disk. src/sitting.tests tries these on a simulated machine, and test/sittings.stet tries the endings and refusals in the built program.
- In drawn sittings where the save is removed or replaced, the next start carries on, or else the other file is untouched and the game has said that the patrol isn't saved. A file that's put there during a save is kept too, unless it comes in the instant before the new save takes its place.
- No permissions on the save or the two folders above it, and no run of disk errors, give a new campaign in place of a saved one.
- Links that stay in the save's folder work, and those that leave it are refused with one line. test/links.stet tries them in the built program.

## What's checked as it runs
Drawing and saving aren't proved free of panics. Their arithmetic and indexes are checked as the game runs. That each cause is earlier than its effect is checked when the program is built.

## The code
src/town.stet names everything, and src/story/ has the causes and the words, which spoil the puzzle. src/history.stet, src/timeline.stet, src/move.stet and src/report.stet are the rules. src/app.stet obeys the player, and src/screens/ draws. src/save.stet is the save's format, src/save_file.stet keeps it on the disk, src/sitting.stet decides when, and src/links.stet works out where a link leads. For tests, src/model.tests has the model, src/player.tests plays by the game's commands and src/reader.tests reads the screen.
