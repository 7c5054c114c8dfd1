# Nothing to Declare Yet

This is a puzzle game for the terminal, about cause and effect. There are bicycles in Oversoon, and it is 1750. You're a customs officer for time travel, so you walk the town in 1420, 1530, 1640 and 1750, ask people who taught them, and trace what's out of place to four smuggled objects.

Seizing an object undoes all that came of it, and the town is fond of its bridge. So you borrow honest goods, and leave them where and when they'll do instead, though they'll be missed where they were. You finish by filing a report with all the contraband seized, five wishes standing and as little disrupted as you can.

The wishes come from a petition. There are five petitions, each with its own best answer. You begin on The Town's, and filing its report opens the other four. Each is a separate patrol, which waits as you left it, and all of them share one notebook.

## A first try
You need a UTF-8 terminal of at least 80x24. These commands build the game and start it with a temporary folder for its save, so they don't touch your own campaign.

    stet build
    XDG_STATE_HOME=$(mktemp -d) tmp/main

1. Press Enter to close your orders, and `1` to go to 1420.
2. Press `L`, `K` and `H`, in capitals, to stride to the Chapel, and Enter to go in.
3. Press `k` to choose the handbell, and Enter to take it.

The screen shows what that has cost the town:

     OVERSOON   1420   1530   1640   1750      Seized 0/4  Kept 5/5  Disruption 2

     You take a bronze handbell at the Chapel in 1420.

     by 1530 ───────────────── by 1640 ───────────────── by 1750 ─────────────────
     ✗  bell founding          ✗  bell ringing

Press `u` to undo it, and the bells come back:

     OVERSOON   1420   1530   1640   1750      Seized 0/4  Kept 5/5  Disruption 0

     You undo taking a bronze handbell at the Chapel in 1420.

     by 1530 ───────────────── by 1640 ───────────────── by 1750 ─────────────────
     ✓  bell founding          ✓  bell ringing

Press `q` and then `y` to quit.

## How to play
To begin your own campaign, run `tmp/main` and press Enter three times. Nan Spoke will tell you about her bicycles, and her answer says where to ask next.

| Key | What it does |
|-|-|
| Arrows or `h` `j` `k` `l` | These walk, or choose from a list. With Shift, they stride to the next door or corner. |
| `1` `2` `3` `4` | These go to 1420, 1530, 1640 or 1750, in the street or in a workshop. |
| Enter or Space | This goes in, asks, takes, leaves or files. |
| `u` | This undoes your last take or leave, and then the one before. |
| Esc or Backspace | This goes back. |
| `n` | This opens the notebook, where `a` to `f` follow a cause and Left retraces your steps. |
| `s` | This opens the satchel. Open it in a workshop to leave something there. |
| `r` | This opens the report. |
| `p` | This lists the petitions and your best reports. Enter takes one up, and `x` and then `y` starts it over. |
| `?` | This shows your orders again. |
| `q` | This asks whether to quit. |

On the screen, `✓` marks a thing that stands, `✗` one that doesn't, and `!` one that's out of place. `♥` marks one of the petition's wishes, `◆` an object, and `?` something to ask about.

## Saving
The game saves as you play, in `$XDG_STATE_HOME/nothing-to-declare/campaign.save`, or else in `~/.local/state/nothing-to-declare/`. It saves the town but not your moves, so there's nothing to undo at the start of a sitting.

If it can't save, you can play on. It says "Not saved" until it can, and prints the reason at the end if it still can't. If the save or its folder is removed while you play, it's written again. If something else changes the save, the game leaves that file alone, and your patrol isn't saved.

The game won't start if the save is unreadable, damaged or against the rules, or if another copy is using it. Nor will it start if denied access or a disk error keeps it from telling whether there's a save.

**To keep the save somewhere else,** quit, move the whole folder and put a symbolic link in its place. If the folder that the link leads to is removed, the game doesn't make it again, since it may be on a disk that isn't mounted. Don't link the save alone, since a save that's a link out of its folder is refused.

**To begin afresh,** quit the game and remove that folder, or move it away to keep it:

    rm -r "${XDG_STATE_HOME:-$HOME/.local/state}/nothing-to-declare"

Saving has these limits:
- If XDG_STATE_HOME is a relative path, it's taken from the folder that you start the game in.
- If the save's folder is swapped for another during a sitting, a second copy of the game may be able to start.
- If the save's folder is read-only, the game may print an extra line when it ends.
- If the save is swapped for a link, or its folder is removed, just as it's being written, the game may print an extra line when it ends.
- If the save's folder is a link to one that you're denied access to, the game prints extra lines when it refuses to start.

## What's proved, and what's only tested
The rules of the game are proved, so they hold whatever you press. The proofs are about the game's own record of the town, and they take the story's causes and the town's tables as written. Drawing that record on the screen and keeping it on the disk are only tested.

### Proved
The first five groups hold within one patrol.

**You can only change the future.**
- A thing stands just while one complete set of its causes remains. History depends only on where the objects are, so putting one back restores exactly what it supported.
- Nothing that you do changes what stands in your own year, or before it. If an undo would, it first takes you back to the move's year, at the same place. Any other undo leaves you in your year, even if its object is in an earlier one.

**Objects move only when you move them.**
- Apart from an undo, only Enter or Space moves one. It's the chosen one, and it goes between the satchel and the workshop that you're in. The page of changes then lists exactly what came or went.
- You can always put an object back where it was first found. Honest goods can be left in any workshop of their own era or a later one, and are never in an earlier time. Contraband is only ever in its hiding place or the satchel.

**An undo takes back your latest move, whatever you did since.**
- Only `u` undoes, in the street, in a workshop or on the page of changes. On another page, or with no move left, it changes nothing.
- Every object goes back to where it was, and so does all of history. The page of changes names the move, and lists what came or went. Other patrols and best reports aren't touched.
- Each move can be undone in its turn, until you take up another petition or start over the one in hand. A sitting begins with nothing to undo.

**Asking around finds all the contraband.**
- The notebook forgets nothing, and each thing in it is listed at its workshop. Once you've asked about them all, you've traced every smuggled object.
- You can't see contraband in its workshop, or seize it, until an answer has named it. A substitute counts as found once you've left it at the right place in the right year, and not before.
- Asking about a thing counts for that thing alone, and moves no object. It stays chosen until you step through the list, leave the workshop, change patrols or go to another year, even by an undo.

**A report needs the whole job done.**
- It gets a verdict just when you file it with all the contraband seized and every wish of the petition in hand standing. Nothing out of place is left then.
- Disruption counts each honest thing that differs from the town as it was found, once. No acceptable report has less than the least that the game names for its petition.

**Each petition keeps its progress.**
- A patrol that isn't in hand stays as it is, unless you start it over. Taking it up gives you back its town, place and era, and puts its wishes in the notebook.
- Only `x` on the list and then `y` starts a patrol over. That puts just the chosen one at the Wheelyard in 1750, in the town as found.
- Only The Town can be played until its report is filed, and the others then stay open. Only filing changes a best report, and it keeps the lesser disruption.

**What's saved is your whole campaign.**
- What the game saves always meets the rules for a save. It's enough to give back the petition in hand, the five patrols, the best reports and the notebook. Turning that into text and back is only tested.
- A save is only accepted if it meets the rules above on where objects can be, on tracing contraband and on locked petitions.

**Commands are safe.**
- Carrying out a command never panics or hangs. The chosen item is always in its list, and the notebook is always open at something that it knows.
- Apart from Ctrl-C, a signal or a closed terminal, the game only quits at `y` when it asks, or at `q` on the verdict while it isn't showing "Not saved".

### Only tested
Most of the tests play random patrols, and compare them with a slow model of the rules.

**You can always finish.** You can walk to every door, and reach each petition's least disruption after any earlier play. One test plays a whole patrol in the built program, and undoes it.

**The screens tell the truth.**
- Their marks, lists, accounts and counts agree with history. In the picture, only the houses and thirteen of the sights are checked.
- The marker and the answer are those of the chosen thing, and the arrows and the notebook carry on from it.
- No screen names contraband too soon, and no list of causes names a substitute too soon.
- The story names nothing that may be missing, except in a hint, and a hint that could be about several causes names them all. What its sentences mean isn't checked.
- No verdict names something that's missing, except as lost. The report and the verdict, with its rank, are read for every way to finish each petition with the goods where they matter or in the satchel.

**The terminal works as described.** Keys reach the game and mean what the table says, though only the meanings of Enter, Space, `u`, `q` and `y` are proved. The screens fit in 80x24, and in a smaller window no key plays the game.

**Your patrol reaches the disk.** That isn't proved, even when the game says that it's saved or lets you quit. The tests use a simulated machine, and try the endings, the refusals and the links in the built program too.
- A save reads back as it was written, and is refused if it's cut short or has any one bit changed. A power cut during a save leaves the old one or the new.
- Nothing is lost by quitting, by Ctrl-C however often it's pressed, by a closed terminal, or by a kill after a second or after Ctrl-Z.
- A second copy is refused, and "Not saved" comes and goes with a failing disk.
- If the save is removed or replaced during a sitting, the next start carries on, or else the other file is untouched and the game has said that the patrol isn't saved. A file that's put there during a save is kept too, unless it comes in the instant before the new save takes its place.
- You never get a new campaign in place of a saved one because of disk errors, or because of the permissions on the save or the two folders above it.
- A link that stays in the save's folder works, and one that leaves it is refused with one line.

Drawing and saving aren't proved free of panics, so their arithmetic and indexes are checked as the game runs. That each cause is earlier than its effect is checked when the program is built.

## The code
The story and the tests give away the solutions. To check the game, run `stet prove --thorough` and `stet test --thorough --scripts`.

| Where | What's there |
|-|-|
| src/town.stet, src/street.stet, src/story/ | These have the names of everything, the town's plan, and the causes and their words. |
| src/history.stet, src/timeline.stet, src/move.stet, src/report.stet | These have the rules of cause and effect, of moving objects and of the report. |
| src/app.stet, src/patrol.stet, src/notebook.stet, src/workshop.stet | These have the state of a game. |
| src/app/ | obey.stet carries out a command, with walking.stet, pages.stet and moves.stet. vocabulary.stet defines the words in its claims, and restore.stet checks a saved campaign. |
| src/main.stet, src/keys.stet, src/view.stet, src/screens/ | These run the terminal, read the keys and draw the screens. |
| src/save.stet, src/save_file.stet, src/sitting.stet, src/links.stet | These define the save's format, keep it on the disk, decide when to save, and work out where a link leads. |
| src/model.tests, src/player.tests, src/reader.tests | These help other tests, with the slow model, a player and a reader of the screen. A module's own tests are beside it. |
| src/sitting/ | These test whole sittings, on the simulated machine in machine.tests. |
| test/ | run.stet, sittings.stet and links.stet play the built program by way of game.stet. routes.stet has keys that several tests type. |
