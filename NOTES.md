# Notes

## Open questions
- SPEC.md doesn't say how disruption is measured. Here it's the number of honest things that differ from the town as it was found: one for each that's lost, and one for each that's new.
- SPEC.md doesn't ask for saved games, so the program touches no files and a patrol lasts one sitting.
- May a hint name its substitute? Distilling's does: "if the flask had lived here". It's kept, since the same answer names the flask as a cause where it is.
- Should Ctrl-H go back too? A few terminals send it for Backspace. Here no Ctrl key means anything to the game, so on those only Esc goes back.
- Should Ctrl-C ask before it ends a patrol? Here it quits at once, as in other programs.

## Rules that must always hold
1. Nothing that I do changes the year I'm standing in, or any year before it.
2. A building, a skill or anything else stands if one complete set of its causes remains, and not otherwise.
3. When I put an object back, I get exactly the history that it supported, whatever I did in between.
4. No object is ever lost or doubled, and I can never leave one in a time before its own.
5. My report is accepted just when all the contraband is seized and everything that the town asked for stands. No out-of-place invention is left then.
6. I can always finish: asking around leads to every smuggled object, and the least disruption that the game names can be reached and can't be beaten.
7. When I ask about something, I'm shown the answer about that thing, and it stays chosen until I choose something else.
8. Asking about one thing never counts as asking about another, and never moves an object.

## Other rules
- Each thing has a year of its own, and is seen and asked about at the first visit after it. So an object's effects first show in the next era, and nothing left in 1750 has any.
- Contraband stays hidden until an answer names it as a cause. Any answer will do, even one about something honest.
- An answer gives all of a thing's sets of causes. A hint is shown while its set is incomplete, and has to be true whichever cause is missing. A substitute is only hinted at until the right object has been left in the right place and era.
- A workshop lists its things in the order of their years, and then its objects. Things that an answer names are listed at once.
- In the street, the caption lists the first six things and objects at a place, and says how many more are inside.
- In a workshop, the marker goes to the top of the list after the officer takes an object or goes to another era. The key for the present era does nothing.
- The officer can ask about anything in the notebook, even if it no longer stands or never did. The notebook forgets nothing, and always shows the present state of history.
- Honest goods can be left in any workshop of their own era or a later one, and the satchel has no limit. One that's left in the wrong place, or kept, supports nothing.
- When there's no bridge there's a ferry, so no change cuts off part of the town.
- The best rank needs the least disruption, and the middle one allows four more. The patrol can go on after a report is filed.
- Quitting asks first, except on the verdict or at Ctrl-C.
- While the window is smaller than 80x24, the patrol waits and the game's keys do nothing. Ctrl-C still quits.
