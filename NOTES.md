# Notes

## Rules that must always hold
Rules 1 to 8 hold within each petition's patrol. Starting a petition over begins a new patrol.

1. Nothing that I do changes what stands in the year I'm in, or in any year before it.
2. A building, a skill or anything else stands if one complete set of its causes remains, and not otherwise.
3. When I put an object back, I get exactly the history that it supported, whatever I did in between.
4. No object is ever lost or doubled, and I can never leave one in a time before its own.
5. My report is accepted just when all the contraband is seized and everything that the petition asks for stands. No out-of-place invention is left then.
6. I can always finish: asking around leads to every smuggled object, and the least disruption that the game names for each petition can be reached and can't be beaten.
7. When I ask about something, I'm shown the answer about that thing, and it stays chosen until I choose something else. That never counts as asking about another thing, and never moves an object.
8. After an undo, every object and all of history are exactly as they were before that move. It never touches another petition's patrol.
9. When I come back to a petition, from another one or another sitting, its town is exactly as I left it.
10. A worse report never replaces a better, and a petition that has opened stays open.
11. Quitting, Ctrl-C (however often it's pressed) and closing the terminal lose nothing that can be saved, and after Ctrl-Z it's saved by the time that I have my shell back. Being killed loses at most the last second, and never spoils the save. When the game says that the patrol is saved, or ends without a word, the next start carries on from there, unless it's killed or the save is changed afterwards.
12. A save that's unreadable, damaged, against the rules or in use by another copy is refused, and left untouched, though a folder that's swapped during a sitting may let a second copy start. The game never saves over a file that it hasn't read, and never shows a new campaign in place of one that it's denied.

## Other rules
These are the ones that neither SPEC.md nor README.md gives.

### The town
- Each thing has a year of its own, and is seen and asked about at the first visit after it. So an object's effects first show in the next era, and nothing left in 1750 has any.
- The satchel has no limit. An object that's kept there, or left in the wrong place, supports nothing.
- When there's no bridge there's a ferry, so no change cuts off part of the town.

### Asking
- The officer can ask about anything in the notebook, even if it no longer stands or never did. The notebook always shows the present state of history.
- An answer gives all of a thing's sets of causes, and traces any contraband among them, even if the thing is honest. The keeper tells the story of every complete set, with "or" between them. A hint is shown while its set is incomplete, has to be true whichever cause is missing, and may name a substitute that has yet to be found.
- A workshop lists its things in the order of their years, and then its objects. Things that an answer names are listed at once. In the street, the caption has the first six of that list, and says how many more are inside.
- In a workshop, the marker goes to the top of the list when the era changes or the chosen object goes into the satchel, whether or not that's by an undo. Any other undo leaves it where it is, and the key for the present era does nothing.

### Undoing
- Undoing has no limit and no redo. If it takes the officer back to the move's era, it does just what that era's key does, and the page of changes says so. With no move left, "Nothing to undo" takes the place of the bottom row's key help until the game's next key, which works as usual.

### Reports and petitions
- A wish that never happened in the town as found is asked for, and not asked to be kept. Once it stands, it counts both under Kept and as disruption.
- The best rank needs the petition's least disruption, and the middle one allows four more. Each of The Town's verdicts says that the other four petitions are open. The patrol can go on after a verdict.
- The list of petitions opens at the one in hand. Enter on that one only shows its orders. Taking up another puts the officer in the street, even if it was put down inside a workshop, and its wishes don't count as asked about.
- `x` does nothing on a locked petition. Its question goes back to the list, whether it's answered by `y` or Esc, and starting over doesn't take the petition up.

### Saving and quitting
- The game looks at its save four times a second, at `q` and Ctrl-Z, and as it ends, even if nothing has been played. When it can't save, the screen says only "Not saved", until a later try succeeds. That lasts while a file that something else has changed or put there is in the save's place, until it's removed or put back as it was. It also lasts while the save is a link out of its folder, and while a linked folder's target is missing. A game that ends unsaved prints its reason as one line, and exits as it otherwise would.
- Play goes on where there's plainly no save and nowhere to put one, as when the folder's name is a file, a link to nothing or a loop of links.
- A save that's a symbolic link is followed if it ends in its folder, and its file is made if it's missing. Any other leads out, even if it leads to nothing, and the link and its target stay untouched. The game looks at nothing outside the folder, so a link that only comes back in through another link out there counts as leading out, unless that one is the folder's own name.
- The question at `q` says whether the patrol is saved. Once the game is ending, it ignores Ctrl-C, Ctrl-Z and requests to stop until its last save is over. Keys that are typed in the 25 ms after Ctrl-C are dropped.
- While the window is smaller than 80x24, the patrol waits, but Ctrl-C still quits.
