# Reviews

## 2027-01-09, at 7f48bfe
Three bugs, all in saving, and none in the game's rules. Each was seen in the built program, on an 80x24 terminal.

Below, "take the sketchbook" means these keys in a new game: Enter three times, Backspace, `1LKH`, Enter, `j`, Enter. The header then says Kept 4/5, Disruption 3.

### Bugs
**1. It says "The patrol is saved" when the save is gone or spoiled, and quitting then loses the campaign.**
- Input: take the sketchbook, and wait a second. From another terminal, cut campaign.save to 200 bytes, or copy an older save over it, or remove it or its folder. Wait two seconds, and press `q` and `y`, without walking or moving anything first.
- Right: it saves again if the file is gone, and otherwise says that the patrol isn't saved. Rule 11 says that quitting loses nothing that can be saved, and NOTES.md that the question says whether the patrol is saved. One step in the street before `q` does get that: a removed folder is made again, and a replaced file gets "It isn't saved".
- Seen: "Stop for now? The patrol is saved.", exit 0, and nothing printed. The next start refuses the cut save as damaged, or carries on from the older one, or is a new game. With the folder removed while the verdict is showing, `q` quits without asking, and the filed report is lost too.

**2. A move just before Ctrl-Z is lost to a kill, however much later that comes.**
- Input: start the game from bash, take the sketchbook, and press Ctrl-Z 0.1 s after the last Enter. Wait three seconds, run `kill -9 %1`, and start again.
- Right: Kept 4/5, Disruption 3. Rule 11 says that being killed loses at most the last second.
- Seen: Kept 5/5, Disruption 0, in 6 tries of 10. With 0.3 s before Ctrl-Z, none of 10 lost it. Nothing is lost after `fg`, or if the terminal is closed instead.

**3. A save that's a link to another folder is refused with advice meant for a programmer.**
- Input: move a good campaign.save to another folder, as for syncing, put a symbolic link to it in its place, and start.
- Right: the campaign carries on, or else there's one line that names the save and says why, as the ticket on saving asked (8346075).
- Seen: exit 1 and two lines. The first begins "Limits: denied a read", and tells the player to edit package.stet or write `may read anything`. The second says "access is denied", though the player may read the file. Nothing is lost, and a link to the whole folder works.

### For the owner to decide
- An undo that changes nothing that stands can still move an object in an earlier year. Take the fiddle at the Chapel in 1640, go to 1750 and press `u`: it's back in 1640, and the officer stays in 1750. NOTES.md's other rules allow that, but rule 1 says that nothing I do changes an earlier year. This belongs with the open question there.
- A relative XDG_STATE_HOME, such as `rel` or an unexpanded `~/x`, is taken from the folder that the game is started in. So starting elsewhere would begin a new campaign without a word. The XDG convention is to ignore such a value.
- Once something else has replaced the save, nothing that's played in that sitting can be saved. That's deliberate, but the screen says only "Not saved", and the reason is printed after quitting, when it's too late to move the other file away.

### What else was tried, and held
- A separate model of the story, outside Stet, finds the same least disruption for all five petitions. About 20,000 random keys in the built program, from random towns, made 209 moves and 189 undos. The header, every page of changes and the header after a restart agreed with that model.
- A whole patrol, filed and then undone from 1750. 40,000 more random keys, with no panic. A paste, keys typed after `y`, and windows from 1x1 to 500x200.
- Ending by Ctrl-C, a closed terminal and four signals straight after a move. A kill a second later while a key is held, the window is too small or the terminal has stalled.
- Saves that are empty, cut short, doubled, changed to CRLF, nested a million deep, 50 MB of noise or against the rules. All were refused, and the damaged ones were checked to be untouched.
- A second copy, directly and through a linked folder. Folders with spaces, a newline or bytes that aren't UTF-8. Piping the game into itself.
- The story's words were read against their causes.

Not tried: file permissions, since the review ran as root, and a real full disk or power cut.
