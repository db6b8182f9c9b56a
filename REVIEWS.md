# Reviews

## 2027-01-09, a second look at the same code

Two small bugs were found, both in "How it works". No wrong note or lost pond was found. The review below still stands, since no code has changed.

### Bugs

1. **"How it works" opens at its end, with the main rules out of sight.** (Small: scrolling up shows them.)
   - Input: press "How it works" on a phone of 390 by 844, or in a laptop's window of 1366 by 650.
   - Right answer: it opens at its title and rule 1, "Backward first". It's where the page explains itself to a newcomer.
   - What happened: it opens scrolled to the bottom. On both, it starts in mid-sentence near the end of rule 4, and the title and rules 1 to 3 are hidden. On a phone on its side, 711 of its 1,061 pixels are scrolled away. The `?` key does the same. It opened at the top only where all of it fits, as at 1920 by 950.
2. **On a phone, "How it works" loses its last paragraph.** (Very small.)
   - Input: open it at 390 by 844, and read on from rule 6.
   - Right answer: "Nothing in a tune is random, so one stone can change all that follows it. The idea comes from Recamán’s sequence…", as on a laptop. Nothing else in the page explains the pond "Recamán’s frog".
   - What happened: the keys come straight after rule 6, and no scrolling shows the paragraph. The numbered rules are also centered there, away from their numbers.

### For the owner to decide

1. **Play skips the beat that was chosen on the timeline.** In Evening duet, have Coral join on 25, click beat 25 on the timeline, and press Play. The click is silent and the music starts with beat 26, so her opening F4 is never heard. A repeating passage from 25 does start with it. Should Play sound a beat that hasn't been heard yet?
2. **A silent opening drags in a hidden tab.** With one frog who joins on 100, at a tempo of 200, press Play and switch tabs. After 45 seconds it had reached beat 47, though the frog was due after 30. Music that's already sounding keeps its tempo in a hidden tab. Does that matter?

### What was tried

All of it was in Chromium, on the site that `stet release` builds, which the last review didn't try. Phones were emulated. No other browser was tried, and nothing was judged by ear.

- **The picture and the notes:** on 2,016 beats of 42 generated ponds, in all seven scales, the frogs' places, stones, countdowns, number of arcs, timeline dots and pitches sent to the synthesizer all agreed with the rows.
- **Sizes:** eleven, from 320 to 2560 wide. Each pad's button lay over its pad, and previews didn't shift the layout. The fifth earlier pond can be reached on a phone on its side.
- **Fingers and keys:** 120 broad taps near pads' edges never dropped a stone without a preview. Swipes from four sliders at eight angles either slid or scrolled, and never both. Shortcuts worked after the focused button was disabled or removed. Of 205 changes, exactly 200 could be undone.
- **Keeping time:** four frogs at a tempo of 400 stayed within 2 ms a beat while pads were hovered over or a slider was dragged. With the processor slowed four times, hovering made it uneven and dragging nearly halved the tempo. Three minutes of playing didn't grow the script's memory.
- **Storage and links:** storage that's blocked altogether, or cleared by another tab, Back after a link, and links with a query, `%3D` or a full stop at the end. A download had the length of the pond that it began with, though another was opened meanwhile.

## 2027-01-09, after "Let a frog come in later"

One small bug was found. The frogs' rules, the previews and saving held up.

### Bugs

1. **Typing a beat into "Joins on" can set a different beat.** (Small: the field shows the wrong beat, and the arrow keys and the mouse reach the right one.)
   - Input: in Chromium, open Evening duet, Tab to Coral's "Joins on", and type `33`, which starts the tune's second half.
   - Right answer: she joins on 33. The ticket says that any beat can be chosen by keys, and README.md that the list "takes typed digits".
   - What happened: the row says "Joins on beat 30.", and that's saved. The same happens with the list open. From 1, typing `22`, `44` and `55` gives 20, 40 and 50. From 25, typing `2` gives 26, `5` gives 50, `11` gives 10 and `33` gives 31.

### For the owner to decide

README.md describes the first two, so they're deliberate. Each was seen in the page.

1. **A frog often joins later than its setting, or never.** The ticket says that it lands "on that beat", but it waits while its home is sunk or sat on. That isn't rare: in Evening duet it holds Coral back for 33 of the 63 later beats that can be chosen (counted by the model below). Set to 9, she lands on 13. Set to 60, she never appears, and the model says the same of 61 to 64. Nothing warns of it when the beat is chosen, and until then her row says "Joins on beat 9." Should the row give the real beat, or should she land regardless, at the cost of the rule about sunk pads?
2. **Ponds and Surprise me replace your own pond, and only Undo brings it back.** Type `7 7` as Fern's jumps, choose Rivals, and reload: your pond is gone, with no notice and no "Earlier pond". A change in another tab empties Undo in the same way. A pond that a changed link replaces is kept, so should these be?
3. **A reload drops a shared pond that hasn't been changed.** Open a link and reload: your own pond shows without a word, and the link is no longer in the address. Nothing of yours is lost, but the link has to be found again.

### What was tried

All of it was in Chromium, on the page that `stet run` serves. No other browser was tried, and nothing was judged by ear.

- **The rules:** 150 generated ponds were compared, on every beat, with a separate model of README.md's rules, and so were 900 previews for random passages. They had up to four frogs, 128 beats, late joiners and passing stones. None differed.
- **The controls:** about 1,300 random clicks, drags, keys, Undos and Redos, some while playing, with the controls and rows checked against the saved pond after each. Also odd text as jumps, Ctrl+Z inside and outside fields, a double click, shortening past a frog's beat, and taps and scrolls at a phone's size.
- **Saving:** two tabs, a frozen tab, Back to a cached page, a damaged saved pond, and storage that was really full.
- **Links:** beats of 0, 128, 129, 1.5, null and "5", a later version, deeply nested text, and a 67 KB link with 1,728 stones.
- **Sound:** the notes sent to the speaker for a repeating passage and a silent opening, and four-frog, 128-beat downloads. None clipped, and the longest, of 132 seconds, took 17 to make.
- **What's called proved:** in a scratch copy, all 156 claims were still proved when the page ignored other tabs' saves, skipped saving most changes and Undos, and invited frogs to join on beat 128. The committed page does none of that, but README.md has to call those parts tested.
