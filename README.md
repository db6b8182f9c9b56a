# The Frog Who Prefers Backward

This is a musical toy in a web page. You give a frog a list of jump lengths, and it leaps along a keyboard of 29 lily pads, backward whenever it can. Every landing plays a note and sinks its pad for a while, so a few numbers become a restless melody. Up to four frogs share the pond and push each other into counterpoint, and you steer them with stones. The page synthesizes all of its sound.

## Start it

The page is written in Stet, whose pages are experimental, and it has been tried only in Chromium. With Stet and Node 22.15 or later, run this and open http://127.0.0.1:8080.

    stet run --watch

## Make a tune

A first visit opens Evening duet, which has two frogs, Fern and Coral. If you've been here before, choose it from **Ponds**.

1. Hover over the pad G5. The page says, "A stone on G5 would first change beat 3: Fern would go forward to A6."
2. Click the pad to drop the stone.
3. Press **Next beat** twice. Fern's row says, "Forward 3 to A6, as G5 has a stone." Coral's says, "Back 5 to F3."
4. Press **Play** to hear the rest.

From there, you can make the tune your own.

- Type a frog's **Jumps**, such as `3 5 2`, and choose how they grow each round. You can invite more frogs, and let one come in later with **Joins on**.
- Choose a passage with **From beat** and **To beat**, to work on just that part.
- Click the timeline to move the playhead. It shows the whole tune, with a bar for each stone.
- Try **Ponds** or **Surprise me** for another place to start. **Share** copies a link, or downloads the tune as a WAV file.
- Press `?` to list the keys. The arrow keys and Enter work on the pads too. With a finger, the first tap on a pad previews a stone, and the second drops it.

## The rules

### These must always hold

1. A frog goes backward if that pad exists and is free, or else forward if that one is, and otherwise it rests.
2. A pad resurfaces after exactly its set beats. With a setting of 4, a pad that's landed on at beat 10 can be landed on again at beat 14.
3. Frogs who compete for a pad take turns having priority. A frog loses to the same frog twice running only in a deadlock, which is explained below. It never does so more than three times running, or more than twice in a pond of three frogs.
4. No two frogs share a pad, and no frog is ever on a stone.
5. No two frogs share a home, and a home has no stone on any beat, even before its frog has joined.
6. Until a frog joins, the others play exactly as they would without it.
7. Dropping or lifting stones for a passage changes no note before it, and no stone outside it.
8. A pond of your own making is kept as an earlier pond before you replace it by choosing from Ponds, pressing Surprise me or changing a pond that came from a link.
9. Old links and saved ponds still open. If one is from before passages, its stones lie there throughout, and if it's from before "Joins on", its frogs join on beat 1.

### Jumps and pads

- A pad isn't free if it's sunk, has a stone, had a frog on it when the beat began, or has been taken on that beat by a frog with priority.
- A pad sinks when a frog lands, and resting on it doesn't keep it down.
- A rest uses up its jump. A jump of 0 is a pause, and doesn't grow.
- A mistake in a list of jumps leaves the last list that made sense, so typing `30` leaves `3`.

### Taking turns

- A frog wants its backward pad, and wants its forward pad only if it can't have the backward one. Two frogs compete when one takes a pad that the other wanted and could otherwise have had. Two who both lose to a third haven't competed with each other.
- A frog's *run* over another is how many times running it has beaten that frog, at whatever pad. It ends only when the other beats it.
- Among the frogs who want a pad, a frog stands aside if it has a run over any of the others.
- In a *deadlock*, three or four frogs want one pad and all would have to stand aside. Each one's longest run over any of the others is then taken, and the frog for whom that's shortest gets the pad.
- A frog who's joining has its home ahead of any other who wants it on that beat. That counts as a win, so the other has priority when those two next compete.
- A queue settles any other tie. It starts in the order of the rows, counting frogs who haven't joined yet, and a frog goes to the back when it wins a pad that another wanted. If several win on one beat, they go to the back in reverse order.

### The tune

- A tune has 16 to 128 beats. It then starts over with every pad afloat, as if no frogs had competed yet, and each frog is gone until it joins again.
- Any change but a stone's applies to the whole tune, from beat 1. The playhead stays where it is, so a preview may name a beat that has already been played. If the tune is cut shorter than that, the playhead waits on the last beat, and goes back to its place if the tune is lengthened before it has moved.
- Shortening the tune keeps the stones and the "Joins on" beats that lie beyond its end. A frog whose beat is past the end never appears.

### Joining

- "Joins on" can be any beat of the tune. It's 1 for the ready-made ponds, Surprise me and a newly invited frog. If every frog comes in late, the tune opens in silence.
- A frog joins by landing on its home, which sounds the note and sinks the pad. Its jumps, pace and rounds count from that landing. Until then its home is marked, but the others may land there.
- If its home isn't free on its beat, it joins on the first beat when it is, and the setting keeps the beat that was chosen. Meanwhile its row says why, as in "Waits to join, as F4 is sunk." A frog who never leaves that pad keeps it out for the whole tune.
- Before the beat that's set, its row says what will happen in the tune as it stands: "Joins on beat 25.", "Joins on beat 13, as F4 isn’t free on beat 9.", "Never joins, as F4 isn’t free from beat 60 on." or "Never joins, as the tune ends before beat 25."
- You can click or tap the field to pick a beat from its list, press Up or Down for the beat before or after, or type one. Each digit takes effect at once, and a number that isn't a beat of the tune leaves the last that was, so `70` leaves 7 in a tune of 64.
- A typed number ends when you leave the field, click it, pick from its list, or press Enter, Escape, Up, Down or the keys for Undo or Redo, and also if something else changes the beat. The next key begins a new number, which replaces what's there. A pause, however long, doesn't end one.

### Passages

- A passage includes both ends, and moving one end past the other takes that along. One that ends on the last beat also covers any beats that lengthening the tune would add.
- Choosing one isn't saved, shared or undone. It returns to the whole tune when you press "Whole tune", the page loads, a pond is opened from Ponds, Surprise me or a link, or the tune's length changes. Undo, Redo and another tab's save reset it only if they change the length.
- With "Repeat passage" on, Play goes round just those beats, with the notes that they have in the whole tune. From outside the passage it goes to the passage's first beat, and so does "Back to the start" while the music plays. Stepping and the download aren't affected.

### Stones

- A click on a pad that has a stone on any beat of the passage lifts it for the passage. Otherwise it drops one for the passage. "Lift 2 stones" counts and clears only those in the passage.
- A stone blocks its pad on just its beats, and a dashed outline marks the pad at other times. A sunk pad goes on counting beneath a stone, and if both are in the way, rows blame the stone.
- A stone never pushes a frog off. It's drawn from the beat on which the frog leaves, and still goes on time. Rows blame the frog up to and including that beat, since the frog was there when it began. The timeline's bar has all of the stone's beats, even those on which it waits.
- Ponds with stones on the same pads and beats are the same, however those were dropped.

### Saving, links and Undo

- Your pond is saved in the browser. The last 200 changes can be undone, until the page is reloaded or the pond is changed in another tab.
- Typing in one field, or one drag of a slider, is one step to undo. So are the keys that choose a beat for "Joins on", until the focus leaves it.
- A *shared pond* is one that was opened from a link. It replaces your saved pond only once you change it. Moving to or from it by Undo or Redo isn't changing it, and undoing the change brings back the saved pond that it replaced.

### Earlier ponds

- The page tells you when it keeps a pond. Opening a link, Undo and Redo never alter the list.
- Ponds lists five, with the newest as "Earlier pond 1", and a sixth pushes out the oldest. One that's kept again moves to the top. They outlast a reload, and every tab has the same list.
- Nothing is kept or said if the replaced pond is exactly a ready-made one, or the same as the pond that replaces it. The same goes for the last pond that Surprise me gave since the page loaded, unless a shared pond is showing. So a run of surprises pushes nothing out.
- An earlier pond opens as a ready-made one does, and stays listed. The exception is the oldest of five. If choosing that keeps a sixth, it's pushed out as it becomes your saved pond.
- A kept pond that's damaged is left out of the list, and the others still open.
- If the browser has no room to keep your pond, it isn't replaced. The page says that it couldn't save, and shows the new pond or the change as it would a shared pond: unsaved, and with a step to undo for each key or move of a slider. The next change tries again.

### The rest of the page

- A notice has just its words and its ×, whether you use keys, a mouse, a finger or a screen reader.
- A notice about a link, or that a shared pond is now yours, goes as soon as something could make it false: another link, a change to a shared pond, Undo, Redo or another tab's save.
- A finger that lands on a slider and then scrolls the page changes nothing.
- "How it works" opens at its title, and has the same text on every screen.

## Known limits

- Play doesn't sound a beat that was just chosen on the timeline, unless it's the first of the tune or of a repeating passage.
- A silent opening can run slowly in a hidden tab.
- A reload drops a shared pond that hasn't been changed.

## What's proved, and what's only tested

### Proved, for every pond

The proofs are about the functions that work out a tune and change a pond. It's only tested that the page calls those at the right moment, and shows, plays and saves their answers.

These are proved of a tune, within one time through it.

- Rules 1 to 4 hold, and working out a tune or a preview always finishes without a panic.
- The frogs' runs, a joining frog's priority and the queue decide who gets a pad, as "Taking turns" says.
- A frog's jumps follow its list, with its pace, pauses, growth and shrinking back, counting from its landing at home.
- A frog is silent and out of the pond until its "Joins on" beat. It then lands on the first beat when its home is afloat and has no frog on it, and stays in the pond. One who joins on beat 1 is there throughout.
- Rule 6 holds of the others' moves, sunk pads and turns. That their rows give the same reasons is only tested.
- The beat that's found for a row to promise is the frog's first landing, and if none is found it never lands. On every beat that it's late, its home is sunk or has a frog on it.
- A stone lies on its pad on all of its beats, except while a frog is still sitting there, and no frog lands there on any of them.
- A move that's called backward, forward, a rest or a wait is just that. Whatever is blamed for a move, or for a wait to join, really was in the way. Which reason is given when two are true is only tested.
- A beat has one note for each frog who lands, in that frog's voice and at its pad's pitch. It's soft exactly when the frog went backward. The scales' tuning is only tested.

These are proved of previews and changes.

- Rules 5 and 7 hold, and a passage that ends on the last beat covers all later ones.
- A preview shows the tune that a click on that pad would give, and names the first beat on which the notes would differ. If it names none, the notes are the same throughout.
- When a passage repeats, each of its beats leads to the next. Its last beat, or any outside it, leads to its first.
- Dropping or lifting stones, and changing, inviting or dismissing a frog, do what was asked whenever the rules allow it, and nothing else. The settings that an invited frog starts with are only tested.

These are proved of Undo and your saved pond, and rely on Stet's experimental model of a page. They limit when a pond may be saved, and which. That each change, Undo and Redo really is saved is only tested.

- Only changing the pond, opening another, Undo or Redo saves a pond, and opening a link doesn't. A change that alters nothing, Undo from a shared pond and Redo to one all leave your saved pond as it was.
- Each change is a step of its own to undo, unless it's more of the same typing or drag. When typing or a drag ends is only tested.
- Undo straight after a link shows what was there before, and Undo straight after a change to a shared pond brings back the saved pond that it replaced. Undo and Redo cancel each other. Longer runs of Undos are only tested.
- Once a tab has noticed another tab's save, its next Undo gives that tab's pond, even if a shared one was showing. That it notices is only tested.
- For rule 8, opening another pond or changing a shared one replaces yours only after yours is reported to be stored, with the exceptions under "Earlier ponds". Nothing else alters that list. That Ponds and Surprise me count as opening a pond, remembering the last surprise, storing the list and reading it back are only tested.
- There are at most five earlier ponds, and none is listed twice. A kept pond goes to the top, and stays listed until five others have been kept since.
- For rule 9, a pond from before passages is given just the stones that it had, on every beat. The rest of that rule is only tested, as are reading and writing the text of a link or a saved pond.

### Checked as the page runs

A pond from a link or from storage is refused if it breaks a limit or rule 5, gives a stone or a frog impossible beats, has two stones on a pad at once, or gives two frogs one name.

### Only tested

- The wording of the rows and previews is tested. Every row's sentence in generated tunes is compared with one from a plain model, which checks where the frogs land too. Those tunes go up to four frogs, 12 jumps, a jump of 28 and 128 beats, and some have stones that come and go, or frogs who join later. One tune is compared with Recamán's sequence.
- Page tests read back the picture, the timeline, the clock, starting over, choosing and resetting a passage, the count on "Lift 2 stones", typed jumps and beats, and fingers on sliders. One follows the first three steps of the example above.
- Generated runs of links, changes, chosen ponds, surprises, Undo, Redo, reloads and another tab's saves are compared with plain lists, and so are their notices. Other tests have several tabs, a tab that missed a save, and storage that's damaged or full.
- Notices are tried by keys, mouse and finger, but no real screen reader has been tried.
- Every beat is typed into "Joins on" with real keys, and "How it works" is read at 21 sizes. Each icon is checked to be within a pixel of halfway up its button or field at 20 sizes, with a mouse and with a touch screen.
- Tests download recordings, and measure each voice's pitch and timing, the accents, and the level of the busiest ready-made pond. For live playing, they check which notes are sent to the speaker. Nobody has judged the voices by ear.

## The code

`stet test` runs the tests, which need Chromium and take about ten minutes. `stet prove` proves the claims, and `stet release` writes the site to site/dist. The code is all in site/src.

| Part | Files |
|-|-|
| The rules, with no vars or views | `beat`, `pad`, `frog`, `passage`, `schedule` (the stones' beats), `score` (all that the player has chosen), `pond` (one beat), `tune`, `preview`, `notes`, `session` (unsaved ponds and Undo), `earlier` (the kept ponds) |
| Specs and proofs, which never run | `pond_spec` and `pond_proofs` (parts of `pond`), `runs` (why nobody is shut out), `absence` (why rule 6 holds) |
| Other plain functions | `scale`, `geometry`, `words`, `presets`, `surprise`, `link`, `wav`, `typing` |
| State, and what changes it | `studio` (the score and the kept ponds, and saving them), `opener` (opening another pond), `playhead` (the clock), `selection` (the passage, with its controls), `notice` (what's said of a shared pond), `keys` (the shortcuts) |
| Sound | `synth`, `speaker`, `recording` |
| Views | `app`, `pond_view`, `leaper`, `ghost`, `stones`, `sprites`, `scenery`, `timeline`, `transport`, `band`, `joins_on`, `settings`, `slider`, `toolbar`, `sharing`, `help` |

A file's tests are in the .tests file of the same name. `earlier_page.tests` tries the earlier ponds in the page, and `layout.tests` measures the page on many screens. What tests share is in site/src/testing: `tabs` uses the page, `samples` has ponds and links, `generators` draws scores, and `model` is the plain model.

The page uses Stet's look, icons, menus, dialog, combobox, toasts, tooltips, shortcuts, list keys and undo. It leaves out extra/zoomable, since the whole pond always fits and stands on end on a phone, extra/sortable, since jumps are quicker to type than to drag, and widgets/range_slider, since a passage's ends have to take each other along, and ignore a finger that's scrolling.
