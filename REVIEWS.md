# Reviews
Bugs 1 to 5 have since been fixed. The owner has kept bug 6 and the points to decide as they are, and README.md and NOTES.md describe them.

## 2027-01-09, at 7f48bfe
Three bugs, all in saving, and none in the game's rules. Each was seen in the built program, on an 80x24 terminal.

Below, "take the sketchbook" means these keys in a new game: Enter three times, Backspace, `1LKH`, Enter, `j`, Enter. The header then says Kept 4/5, Disruption 3.

### Bugs
**1. It says "The patrol is saved" when the save is gone or spoiled, and quitting then loses the campaign.**
- Input: take the sketchbook, and wait a second. From another terminal, cut campaign.save to 200 bytes, or copy an older save over it, or remove it or its folder. Wait two seconds, and press `q` and `y`, without walking or moving anything first.
- Right: it saves again if the file is gone, and otherwise says that the patrol isn't saved. Rule 11 says that quitting loses nothing that can be saved, and NOTES.md that the question says whether the patrol is saved. One step in the street before `q` does get that: a removed folder is made again, and a replaced file gets "It isn't saved".
- Seen: "Stop for now? The patrol is saved.", exit 0, and nothing printed. The next start refuses the cut save as damaged, or carries on from the older one, or is a new game. With the folder removed while the verdict is showing, `q` quits without asking, and the filed report is lost too.

**2. A move just before Ctrl-Z is lost to a kill, however much later that comes.**
- Input: start the game from bash, take the sketchbook, and press Ctrl-Z 0.1 s after the last Enter. Wait three seconds, run `kill -9 %1`, and start again.
- Right: Kept 4/5, Disruption 3. Rule 11 says that being killed loses at most the last second.
- Seen: Kept 5/5, Disruption 0, in 6 tries of 10. With 0.3 s before Ctrl-Z, none of 10 lost it. Nothing is lost after `fg`, or if the terminal is closed instead.

**3. A save that's a link to another folder is refused with advice meant for a programmer.**
- Input: move a good campaign.save to another folder, as for syncing, put a symbolic link to it in its place, and start.
- Right: the campaign carries on, or else there's one line that names the save and says why, as the ticket on saving asked (8346075).
- Seen: exit 1 and two lines. The first begins "Limits: denied a read", and tells the player to edit package.stet or write `may read anything`. The second says "access is denied", though the player may read the file. Nothing is lost, and a link to the whole folder works.

### For the owner to decide
- An undo that changes nothing that stands can still move an object in an earlier year. Take the fiddle at the Chapel in 1640, go to 1750 and press `u`: it's back in 1640, and the officer stays in 1750. NOTES.md's other rules allow that, but rule 1 says that nothing I do changes an earlier year. This belongs with the open question there.
- A relative XDG_STATE_HOME, such as `rel` or an unexpanded `~/x`, is taken from the folder that the game is started in. So starting elsewhere would begin a new campaign without a word. The XDG convention is to ignore such a value.
- Once something else has replaced the save, nothing that's played in that sitting can be saved. That's deliberate, but the screen says only "Not saved", and the reason is printed after quitting, when it's too late to move the other file away.

### What else was tried, and held
- A separate model of the story, outside Stet, finds the same least disruption for all five petitions. About 20,000 random keys in the built program, from random towns, made 209 moves and 189 undos. The header, every page of changes and the header after a restart agreed with that model.
- A whole patrol, filed and then undone from 1750. 40,000 more random keys, with no panic. A paste, keys typed after `y`, and windows from 1x1 to 500x200.
- Ending by Ctrl-C, a closed terminal and four signals straight after a move. A kill a second later while a key is held, the window is too small or the terminal has stalled.
- Saves that are empty, cut short, doubled, changed to CRLF, nested a million deep, 50 MB of noise or against the rules. All were refused, and the damaged ones were checked to be untouched.
- A second copy, directly and through a linked folder. Folders with spaces, a newline or bytes that aren't UTF-8. Piping the game into itself.
- The story's words were read against their causes.

Not tried: file permissions, since the review ran as root, and a real full disk or power cut.

## 2027-01-09, second review, at 46054c1
Three more bugs, all small and all in saving, and none in the game's rules or screens. The code hasn't changed since the review above, so its three are still open. This one looked at file permissions, slow and failing disks, and the screens that the first didn't compare with a model. "Take the sketchbook" means the same keys as above.

For the cases with permissions, play as an ordinary user. Here, root ran the game without its power to override them, by `setpriv --bounding-set=-dac_override,-dac_read_search,-fowner tmp/main`.

### Bugs
**4. Pressing Ctrl-C twice can lose the last move, without a word.**
- Input: take the sketchbook, press Ctrl-C 0.1 s after the move shows, and press it again 0.15 s later, on a disk that takes 0.2 s to sync. That disk was imitated by `strace -D -f -o /dev/null -e trace=fsync -e inject=fsync:delay_enter=200000 tmp/main`.
- Right: the save has the sketchbook in the satchel. Rule 11 says that Ctrl-C loses nothing that can be saved.
- Seen: the sketchbook was still at the Chapel in 12 tries of 20. The game dies by SIGINT and prints nothing, and the save is whole but a move behind. With syncs of 0.1 s and presses 0.08 s apart, it was 11 of 20.
- It's unlikely on a fast disk. On this machine's own, presses 1 ms apart lost the move in 8 of 20, and presses 0.1 s apart never did. A single Ctrl-C lost nothing, and nor did two that came half a second after the move.

**5. A save that can't be read because of the folder above its own isn't refused, and a new game is shown instead.**
- Input: take the sketchbook and quit. Run `chmod 600 ~/.local/state`, or `chmod 000` on XDG_STATE_HOME, and start.
- Right: one line that names the save and says that access is denied, and exit 1, by rule 12 and README.md. The same modes on the nothing-to-declare folder do get that.
- Seen: a new campaign, at Kept 5/5, Disruption 0, with "Not saved" as the only sign. Mending the mode during the sitting doesn't help: nothing played in it can be saved, and quitting blames the wrong thing, "something else has changed it". The old save is unharmed, and the next start carries on from it.
- The ticket on saving (8346075) also says that play goes on "if there's nowhere to save", so the owner may prefer that here. If so, rule 12 and README.md need to say it.

**6. A read-only save folder prints a stray line at the end, even if the patrol has since been saved.**
- Input: start and quit, run `chmod 555` on the nothing-to-declare folder, start again and take the sketchbook. Wait a second, and press `q` and `y`. Then do the same, but run `chmod 755` a second before `q`.
- Right: one line the first time, as NOTES.md's last rule says. The second time there should be none, as when saving recovers from a disk error.
- Seen: two lines the first time, beginning with "A save was denied, because the file's folder isn't writable. The new contents have to be written there before they replace the old. (said once an hour)". The second time the game says "The patrol is saved", which is true, and then prints that line alone, as if it weren't.

### For the owner to decide
- When several sets of causes are complete, the keeper tells all of their stories as fact, and they can disagree. Take the sketchbook, leave it at the Wheelyard in 1420, and ask about the bridge in 1530. It "was up in one summer", or took "nine years of two men walking in a wheel".
- If the folder is swapped for a copy of itself during a sitting, as by restoring a backup, a second copy of the game can start. Both then play. The first to save wins, and the other says "Not saved".

### What else was tried, and held
- A separate model, outside Stet, played three campaigns of 700 actions each in the built program, with all five petitions, starting over, undoing and 95 restarts. It agreed with the words and marks of 632 answers, 7,203 notebook pages, 1,917 pages of changes, 175 reports, 121 verdicts, 224 lists of petitions and every street caption on the way. It didn't check the picture or the colors.
- A save that's unreadable is refused. A read-only save or a limit on file size gives "Not saved". So do a full disk, a failed sync or rename and a disk without locks, all imitated by strace. "Not saved" goes when the errors stop.
- With syncs of 0.2 s, SIGTERM and closing the terminal, directly or under bash, lost nothing. With syncs of 0.3 s, four seconds of a held key left the screen a quarter of a second behind. After 60 kills at random moments, every start worked and no stray file was left.
- A linked home, `.local` or `state`, a link to a save in the same folder, a linked folder that turns up later, and an empty XDG_STATE_HOME or HOME.
- Other terminals' codes for arrows and Enter, function keys, broken escape sequences, bytes that aren't UTF-8, and an ignored SIGHUP. An idle game uses under 1% of a core.

Not tried: a real power cut, a real slow or full disk, or a network disk. README.md's part on what's proved wasn't reviewed again, as the issue asked.
