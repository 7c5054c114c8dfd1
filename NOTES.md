# Notes

## Open questions
- Should a linked folder be made again if what it leads to is removed? A folder that's gone is to be written again, but this one may be on a disk that isn't mounted. Here it's "Not saved" until the folder is back.

## Rules that must always hold
Rules 1 to 8 hold within each petition's patrol. Starting a petition over begins a new patrol.

1. Nothing that I do changes what stands in the year I'm in, or in any year before it.
2. A building, a skill or anything else stands if one complete set of its causes remains, and not otherwise.
3. When I put an object back, I get exactly the history that it supported, whatever I did in between.
4. No object is ever lost or doubled, and I can never leave one in a time before its own.
5. My report is accepted just when all the contraband is seized and everything that the petition asks for stands. No out-of-place invention is left then.
6. I can always finish: asking around leads to every smuggled object, and the least disruption that the game names for each petition can be reached and can't be beaten.
7. When I ask about something, I'm shown the answer about that thing, and it stays chosen until I choose something else.
8. Asking about one thing never counts as asking about another, and never moves an object.
9. When I come back to a petition, from another one or another sitting, its town is exactly as I left it.
10. A worse report never replaces a better, and a petition that has opened stays open.
11. Quitting, Ctrl-C (however often it's pressed) and closing the terminal lose nothing that can be saved, and after Ctrl-Z it's saved by the time that I have my shell back. Being killed loses at most the last second, and never spoils the save. When the game says that the patrol is saved, or ends without a word, the next start carries on from there, unless it's killed or the save is changed afterwards.
12. A save that's unreadable, damaged, against the rules or in use by another copy is refused, and left untouched, though a folder that's swapped during a sitting may let a second copy start. The game never saves over a file that it hasn't read, and never shows a new campaign in place of one that it's denied.
13. After an undo, every object and all of history are exactly as they were before that move.
14. An undo never touches another petition's patrol.

## Other rules
- Disruption is the number of honest things that differ from the town as it was found: one for each that's lost, and one for each that's new, even if it's a wish.
- Each thing has a year of its own, and is seen and asked about at the first visit after it. So an object's effects first show in the next era, and nothing left in 1750 has any.
- Contraband stays hidden until an answer names it as a cause. Any answer will do, even one about something honest.
- An answer gives all of a thing's sets of causes. The keeper tells the story of every complete set, with "or" between them. A hint is shown while its set is incomplete, and has to be true whichever cause is missing. A substitute is only hinted at until the right object has been left in the right place and era, though a hint may name it.
- A workshop lists its things in the order of their years, and then its objects. Things that an answer names are listed at once.
- In the street, the caption lists the first six things and objects at a place, and says how many more are inside.
- In a workshop, the marker goes to the top of the list after the officer takes an object or goes to another era. The key for the present era does nothing.
- The officer can ask about anything in the notebook, even if it no longer stands or never did. The notebook forgets nothing, and always shows the present state of history.
- Honest goods can be left in any workshop of their own era or a later one, and the satchel has no limit. One that's left in the wrong place, or kept, supports nothing.
- `u` undoes the latest take or leave that hasn't been undone, with no limit and no redo. It works in the street, in a workshop and on the page of changes. The notebook forgets nothing, and best reports stay.
- An undo leaves the officer in the same place, and in the same era unless it would change what stands by then. In that case it first does what the key for the move's era does, and the page of changes says so. An undo that changes nothing that stands may move an object in an earlier year.
- In a workshop, what's chosen stays chosen through an undo, unless the era changes or it's the object that returns to the satchel. Then the marker goes to the top.
- The moves are forgotten at the end of a sitting, on taking up another petition and on starting over the one in hand. Starting another over keeps them, and so does filing.
- With no move left, "Nothing to undo" takes the place of the bottom row's key help until the game's next key, which works as usual.
- When there's no bridge there's a ferry, so no change cuts off part of the town.
- The best rank needs the petition's least disruption, and the middle one allows four more. The patrol can go on after a report is filed.
- A wish that never happened in the town as found is asked for, and not asked to be kept. The header still counts it under Kept.
- No verdict speaks of something as standing when it doesn't. Each of The Town's says that the other four petitions are open.
- The list of petitions opens at the one in hand. Enter on that one only shows its orders. Taking up another adds its wishes to the notebook, unasked, and puts the officer in the street, even if it was put down inside a workshop.
- `x` does nothing on a locked petition. Its question goes back to the list, whether it's answered by `y` or Esc. Starting over keeps the notebook, and doesn't take the petition up.
- Quitting asks first, and says whether the patrol is saved. It doesn't ask at Ctrl-C, or on the verdict if the patrol is saved. Ctrl-H doesn't go back.
- If denied access or a disk error keeps the game from telling whether there's a save, it's refused as an unreadable one is. Play goes on where there's plainly none and nowhere to put one, as when the folder's name is a file, a link to nothing or a loop of links.
- A save that's a symbolic link out of its folder is refused, even if it leads to nothing, and the link and its target stay untouched. If one turns up during a sitting, it's "Not saved". A link that ends in the folder is followed, and its file is made if it's missing. The game looks at nothing outside the folder, so a link that only comes back in through another link out there counts as leading out, unless that one is the folder's own name.
- A save that fails is tried again until one succeeds. If a file turns up in the save's place after the start, it says "Not saved".
- The game looks at its save four times a second, at `q` and Ctrl-Z, and as it ends, even if nothing has been played. A save or a folder that's gone is written again. One that something else has changed is left untouched, and the patrol is "Not saved" until that file is removed or put back as it was.
- While the window is smaller than 80x24, the patrol waits and the game's keys do nothing. Ctrl-C still quits.
- The screen says only "Not saved". A game that ends unsaved prints one line that says why, and exits as it otherwise would. README.md has the cases in which more lines may be printed.
- Once the game is ending, it ignores Ctrl-C, Ctrl-Z and requests to stop until its last save is over. Keys that are typed in the 25 ms after Ctrl-C are dropped.
