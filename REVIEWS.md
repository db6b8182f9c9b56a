# Reviews

## 2027-01-09, after "Let a frog come in later"

One small bug was found. The frogs' rules, the previews and saving held up.

### Bugs

1. **Typing a beat into "Joins on" can set a different beat.** (Small: the field shows the wrong beat, and the arrow keys and the mouse reach the right one.)
   - Input: in Chromium, open Evening duet, Tab to Coral's "Joins on", and type `33`, which starts the tune's second half.
   - Right answer: she joins on 33. The ticket says that any beat can be chosen by keys, and README.md that the list "takes typed digits".
   - What happened: the row says "Joins on beat 30.", and that's saved. The same happens with the list open. From 1, typing `22`, `44` and `55` gives 20, 40 and 50. From 25, typing `2` gives 26, `5` gives 50, `11` gives 10 and `33` gives 31.

### For the owner to decide

README.md describes the first two, so they're deliberate. Each was seen in the page.

1. **A frog often joins later than its setting, or never.** The ticket says that it lands "on that beat", but it waits while its home is sunk or sat on. That isn't rare: in Evening duet it holds Coral back for 33 of the 63 later beats that can be chosen (counted by the model below). Set to 9, she lands on 13. Set to 60, she never appears, and the model says the same of 61 to 64. Nothing warns of it when the beat is chosen, and until then her row says "Joins on beat 9." Should the row give the real beat, or should she land regardless, at the cost of the rule about sunk pads?
2. **Ponds and Surprise me replace your own pond, and only Undo brings it back.** Type `7 7` as Fern's jumps, choose Rivals, and reload: your pond is gone, with no notice and no "Earlier pond". A change in another tab empties Undo in the same way. A pond that a changed link replaces is kept, so should these be?
3. **A reload drops a shared pond that hasn't been changed.** Open a link and reload: your own pond shows without a word, and the link is no longer in the address. Nothing of yours is lost, but the link has to be found again.

### What was tried

All of it was in Chromium, on the page that `stet run` serves. No other browser was tried, and nothing was judged by ear.

- **The rules:** 150 generated ponds were compared, on every beat, with a separate model of README.md's rules, and so were 900 previews for random passages. They had up to four frogs, 128 beats, late joiners and passing stones. None differed.
- **The controls:** about 1,300 random clicks, drags, keys, Undos and Redos, some while playing, with the controls and rows checked against the saved pond after each. Also odd text as jumps, Ctrl+Z inside and outside fields, a double click, shortening past a frog's beat, and taps and scrolls at a phone's size.
- **Saving:** two tabs, a frozen tab, Back to a cached page, a damaged saved pond, and storage that was really full.
- **Links:** beats of 0, 128, 129, 1.5, null and "5", a later version, deeply nested text, and a 67 KB link with 1,728 stones.
- **Sound:** the notes sent to the speaker for a repeating passage and a silent opening, and four-frog, 128-beat downloads. None clipped, and the longest, of 132 seconds, took 17 to make.
- **What's called proved:** in a scratch copy, all 156 claims were still proved when the page ignored other tabs' saves, skipped saving most changes and Undos, and invited frogs to join on beat 128. The committed page does none of that, but README.md has to call those parts tested.
