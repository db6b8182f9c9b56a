# The Frog Who Prefers Backward

A musical toy in a web page. Frogs leap along a keyboard of 29 lily pads, backward whenever they can, and every landing plays a note and sinks its pad. The page synthesizes all of its sound.

It's written in Stet, whose pages are experimental. It has been tried only in Chromium.

    stet run --watch    # serves it at http://127.0.0.1:8080, and needs Node 22.15 or later
    stet test           # the page tests need Chromium too
    stet prove
    stet release        # writes the site to site/dist

## Using it

- **Play,** or step a beat at a time. Each frog's row says why it did what it did. The timeline shows the whole tune, with a bar for each stone, and moves the playhead.
- **Type a frog's jumps,** such as `3 5 2`, and choose how they grow each round. Invite up to four frogs.
- **Let a frog come in later** with "Joins on", so that a tune opens with one voice and builds up.
- **Hover over a pad** to see where a stone there would first change the music, and click to drop or lift one. With a finger, the first tap previews and the second drops. The arrow keys and Enter work too.
- **Choose a passage** with "From beat" and "To beat", and a click drops or lifts a stone for just those beats. What comes before them stays as it was. A dashed outline marks a pad that has a stone at other times. "Repeat passage" makes Play go round them, and "Whole tune" resets them.
- **Ponds** and **Surprise me** give places to start. **Share** copies a link, or downloads the tune as a WAV file.
- The pond is saved in the browser. The last 200 changes can be undone, until the page is reloaded or the pond is changed in another tab. `?` lists the keys.
- **Your pond is kept when another replaces it,** whether you choose from Ponds, press Surprise me, or change a shared pond, which makes that yours. It's under **Ponds**, as "Earlier pond 1". Five are kept, newest first, and a sixth pushes out the oldest. They outlast a reload, and every tab has the same list.

## The rules

1. A frog goes backward if that pad exists and is free, or else forward if that one is, and otherwise it rests.
2. A pad resurfaces after exactly its set beats. With a setting of 4, a pad that's landed on at beat 10 can be landed on again at beat 14.
3. Frogs who compete for a pad take turns having priority.

Taking turns works as follows.

- A frog wants its backward pad, and wants its forward pad only if it can't have the backward one.
- Two frogs compete when one takes a pad that the other wanted and could otherwise have had. Two who both lose to a third haven't competed with each other.
- Among the frogs who want a pad, a frog stands aside if it beat any of the others when those two last competed, at whatever pad, and whatever either has won or lost against other frogs since.
- If that leaves more than one, and none is just joining, a queue decides among those who are left. It starts in the order of the frogs' rows, and a frog goes to the back when it wins a pad that another wanted. If several win on one beat, they go to the back in reverse order.
- A frog's *run* over another is how many times running it has beaten that frog, at whatever pad. It ends only when the other beats it, or the tune starts over.
- **There's one limit.** Three or four frogs can want one pad when every one of them would have to stand aside. Then each one's longest run over any of the others is taken, and the frog for whom that's shortest gets the pad. The queue decides among those who tie.
- Only then can a frog lose to the same frog twice running. It never does so more than three times running, or more than twice in a pond of three frogs.

Joining works as follows.

- "Joins on" is any beat of the tune. It's 1 for the ready-made ponds, Surprise me, a newly invited frog, and links and saved ponds from before there was such a setting.
- Click or tap "Joins on" to pick a beat from its list, press Up or Down for the beat before or after, or type one. Each digit takes effect at once, and a number that isn't a beat of the tune leaves the last that was, so `70` leaves 7 in a tune of 64.
- **A typed number ends** when you leave the field, click it, pick from its list, or press Enter, Escape, Up, Down or the keys for Undo or Redo, and also if something else changes the beat. The next key begins a new number, which replaces what's there. A pause, however long, doesn't end one.
- Until it joins, a frog isn't in the pond, and the others play exactly as they would without it. So they may land on its home, though that's still marked, and can't take a stone or be another frog's home.
- On its beat it lands at home, which sounds the note and sinks the pad. Its jumps, pace and rounds count from that landing. When the tune starts over, it's gone until it joins again.
- **If its home isn't free on that beat, it joins on the first beat when it is.** Landing sooner would put two frogs on a pad, or land on a sunk one. Its row says why, as in "Waits to join, as F4 is sunk." A frog who never leaves that pad keeps it out for the whole tune.
- Before the beat that's set, a frog's row says what will happen in the tune as it stands: "Joins on beat 25.", "Joins on beat 13, as F4 isn’t free on beat 9.", "Never joins, as F4 isn’t free from beat 60 on." or "Never joins, as the tune ends before beat 25." The setting keeps the beat that was chosen.
- If another frog wants its home on the beat when it lands, the joining frog has it, wherever they are in the queue. That counts as its turn, so the other has priority when those two next compete. Otherwise it keeps its row's place in the queue while it's away.
- Every frog may come in late, and the tune then opens in silence. Shortening the tune keeps the setting, and a frog whose beat is past the end never appears.

Passages work as follows.

- A passage includes both ends, and moving one end past the other takes that along. One that ends on the last beat also covers any beats that lengthening the tune would add.
- Choosing one isn't saved, shared or undone. It returns to the whole tune when the page loads, a pond is opened from Ponds, Surprise me or a link, or the tune's length changes. Undo, Redo and another tab's save reset it only if they change the length.
- With "Repeat passage" on, Play goes round just those beats, with the notes that they have in the whole tune. From outside the passage it goes to the passage's first beat, and so does "Back to the start" while the music plays. Stepping and the download aren't affected.

Stones work as follows.

- A click on a pad that has a stone on any beat of the passage lifts it for the passage. Otherwise it drops one for the passage. "Lift 2 stones" counts and clears only those in the passage. None of these changes a note before the passage, or a stone outside it.
- A stone blocks its pad on just its beats. A sunk pad goes on counting beneath it, and if both are in the way, rows blame the stone.
- A stone never pushes a frog off. It's drawn from the beat on which the frog leaves, and still goes on time. Rows blame the frog up to and including that beat, since the frog was there when it began. The timeline's bar has all of the stone's beats, even those on which it waits.
- A home never takes a stone, and a pad with a stone on any beat can't become a home. Shortening the tune keeps the stones beyond its end.
- Ponds with stones on the same pads and beats are the same, however those were dropped. In a link or a saved pond from before there were passages, the stones lie there throughout.

Where the brief is silent, the page decides as follows.

- A pad isn't free if it's sunk, has a stone, had a frog on it when the beat began, or has been taken on that beat by a frog with priority.
- A pad sinks when a frog lands, and resting on it doesn't keep it down. A frog's first landing is on its home pad, which can't take a stone.
- A rest uses up its jump. A jump of 0 is a pause, and doesn't grow.
- A tune has 16 to 128 beats, and then starts over with every pad afloat, and as if no frogs had competed yet.
- Any change but a stone's applies to the whole tune, from beat 1. The playhead stays where it is, so a preview may name a beat that has already been played. If the tune is cut shorter than that, the playhead waits on the last beat, and goes back to its place if the tune is lengthened before it has moved.
- A mistake in a list of jumps leaves the last list that made sense, so typing `30` leaves `3`.
- Typing in one field, or one drag of a slider, is one step to undo. So are the keys that choose a beat for "Joins on", until the focus leaves it. A finger that lands on a slider and then scrolls the page changes nothing.
- "How it works" opens at its title, and has the same text on every screen.
- A pond that's opened from a link replaces the saved one only once it's changed. Moving to or from it by Undo or Redo isn't changing it, and undoing the change brings back the saved pond that it replaced.
- A notice about a link, or that a shared pond is now yours, goes as soon as something could make it false: another link, a change to a shared pond, Undo, Redo or another tab's save.
- A notice has just its words and its ×, whether you use keys, a mouse, a finger or a screen reader.

Earlier ponds work as follows.

- Choosing from Ponds or pressing Surprise me keeps the replaced pond, and says so. So does any change while a shared pond is showing. Links, Undo and Redo never alter the list.
- Nothing is kept or said if the replaced pond is exactly a ready-made one, or the same as the pond that replaces it. One that's already listed moves to the top.
- Nor is anything kept or said if the replaced pond is exactly the last that Surprise me gave since the page loaded, unless a shared pond is showing. So a run of surprises pushes nothing out.
- Choosing an earlier pond opens it as a ready-made one opens, and leaves it listed. The exception is choosing the oldest of five. If that keeps a sixth, the chosen pond is pushed out as it becomes your saved one.
- A kept pond that's damaged is left out of the list, and the others still open.
- If the browser has no room to keep your pond, it isn't replaced. The page says that it couldn't save, and shows the new pond or the change as it would a shared pond: unsaved, and with a step to undo for each key or move of a slider. The next change tries again.

## What's proved, and what's tested

### Proved, for every score

These are proved of the rules that work out a tune and change a pond. That the page calls on those rules at the right moment, and shows, plays and saves their answers, is only tested.

The tune:

- Working out a tune or a preview always finishes, and never panics.
- A frog is silent and out of the pond until its "Joins on" beat. It then lands at home on the first beat when that pad is afloat and has no frog on it, and stays in the pond. So it may join late, or never.
- The beat that's found for a row to promise is the frog's first landing, and if none is found it never lands. On every beat that it's late, its home is sunk or has a frog on it. Putting that into the row's words is only tested.
- Until a frog joins, the others make the same moves, sink the same pads and take the same turns as they would with it sent away. `absence.stet` shows why. That their rows give the same reasons is only tested.
- A frog who joins on beat 1 is in the pond throughout. That a pond of such frogs has the very tune that it had before "Joins on" is only tested.
- A frog's jumps follow its list, with its pace, pauses, growth and shrinking back, counting from its landing at home.
- Every jump goes backward if that pad is free, or else forward if that one is, and otherwise the frog rests. No two frogs ever share a pad, and none is ever on a stone.
- A stone lies on its pad on all of its beats, except while a frog is still sitting there. No frog lands there on any of those beats.
- A pad is under water for exactly its set beats after a landing, and no frog lands on it again any sooner.
- A move that's called backward, forward, a rest or a wait is just that. Whatever is blamed for a move, or for a wait to join, really was in the way. The wording is only tested, and so is which reason is given when two are true.
- A beat has one note for each frog who lands, in that frog's voice and at its pad's pitch. It's soft exactly when the frog went backward. The scales' tuning is only tested.

Taking turns, within one time through the tune:

- A frog never loses to the same frog twice running, unless every frog who wants that pad would have to stand aside.
- Even then, it never does so more than three times running, or more than twice in a pond of three. `runs.stet` shows why.
- A pad that several want goes to the frog whose longest run over the others is shortest. A frog who's joining wins a tie, and otherwise the queue breaks it.
- The queue starts in the order of the rows. A frog who wins a pad from another falls behind all who were behind it, and no other frog is ever overtaken.

Previews and changes:

- A preview shows the tune that a click on that pad would give. On a home, that's the present tune.
- The beat that a preview names is the first on which the notes would differ. If it names none, the notes are the same throughout.
- Dropping or lifting stones for a passage never changes a beat before it, or a stone outside it. A passage that ends on the last beat covers all later ones.
- When a passage repeats, each of its beats leads to the next. Its last beat, or any outside it, leads to its first.
- No change puts a stone on a home, or gives two frogs one home.
- Dropping or lifting stones, and changing, inviting or dismissing a frog, do what was asked whenever the rules allow it, and nothing else. The settings that an invited frog starts with are only tested.

Undo and your saved pond. These proofs rely on Stet's experimental model of a page. They limit when a pond may be saved, and which. That each change, Undo and Redo really is saved is only tested.

- Only a change, Undo or Redo saves a pond. Opening a link doesn't.
- A change that alters nothing, Undo from a shared pond and Redo to one all leave your saved pond as it was.
- Each change is a step of its own to undo, unless it's more of the same typing or drag. When typing or a drag ends is only tested.
- Undo straight after a link shows what was there before. Undo straight after a change to a shared pond brings back the saved pond that it replaced. Undo and Redo cancel each other. Longer runs of Undos are only tested.
- Once a tab has noticed another tab's save, its next Undo gives that tab's pond, even if a shared one was showing. That it notices is only tested.
- Opening another pond, or changing a shared one, replaces one of your own making only after yours is reported to be stored among the earlier ponds. The last surprise isn't of your making. Only opening or changing a pond alters that list. That Ponds and Surprise me count as opening one, remembering the last surprise, storing the list and reading it back are only tested.
- There are at most five earlier ponds, and none is listed twice. A kept pond goes to the top, and stays listed until five others have been kept since.
- A pond from before passages is given just the stones that it had, on every beat. Reading and writing the text of a link or a saved pond are only tested.

### Checked as it runs

A score from a link or from storage is refused if it breaks a limit, gives a stone or a frog impossible beats, has two stones on a pad at once, puts a stone on a home, or gives two frogs one home or name.

### Only tested

- That the views pass the right score, beat and frog to the proved functions and draw their answers, and the clock, starting over, links and their notices, typed jumps and beats, and fingers on sliders. Page tests read these back.
- Choosing a passage, when it returns to the whole tune, the count on "Lift 2 stones", the timeline's bars, and a preview's wording.
- The explanations. Every sentence in generated tunes is compared with one from a plain model, which checks where the frogs land too. Those tunes go up to four frogs, 12 jumps, a jump of 28 and 128 beats, and some have stones that come and go, or frogs who join later. One tune is compared with Recamán's sequence.
- Longer runs of links, changes, Undo, Redo and another tab's saves. Generated ones are compared with a plain list, both on the rules alone and, with reloads, in the page. There, each link's notice is checked for as long as it shows.
- That a notice shows only its words and a × that dismisses it, by keys, mouse and finger. No real screen reader has been tried.
- The Ponds menu and its notices. Generated runs of links, changes, chosen ponds, surprises, Undo, Redo and reloads are compared with a plain list, and each earlier pond is opened. Other tests have several tabs, a tab that missed a save, and storage that's damaged or full.
- "Joins on", by typing every beat with real keys, and "How it works", at 21 sizes.
- That each icon, such as the arrow in "Joins on", is within a pixel of halfway up its button or field, at 20 sizes with a mouse and with a touch screen.
- That ponds whose frogs all join on beat 1 sound as they did. Fingerprints of 227 tunes, including the ready-made ones, were taken before there was "Joins on".
- That the only tunes which differ from those of the earlier limit, where the queue alone decided, are those in which a frog lost to the same frog three times running.
- The sound. Tests download recordings, and measure each voice's pitch and timing, the accents, and the level of the busiest ready-made pond. For live playing, they check which notes are sent to the speaker. Nobody has judged the voices by ear.

## The code

It's all in site/src.

| Part | Files |
|-|-|
| The rules, with no vars or views | `pond` (one beat), `runs` (a proof about taking turns), `absence` (one about a frog who hasn't joined), `tune`, `preview`, `frog`, `score`, `passage`, `schedule` (the stones' beats), `notes`, `session` (shared ponds and Undo), `earlier` (the kept ponds) |
| Other plain functions | `scale`, `geometry`, `words`, `presets`, `surprise`, `link`, `wav` |
| State | `studio` (the score and the kept ponds, and saving them), `playhead` (the clock), `selection` (the passage, with its controls), `notice` (what's said of a shared pond) |
| Sound | `synth`, `speaker`, `recording` |
| Views | `app`, `pond_view`, `leaper`, `ghost`, `stones`, `sprites`, `scenery`, `timeline`, `transport`, `band`, `joins_on`, `settings`, `slider`, `toolbar`, `sharing`, `help` |

The page uses Stet's look, icons, menus, dialog, combobox, toasts, tooltips, shortcuts, list keys and undo. It leaves out extra/zoomable, since the whole pond always fits and stands on end on a phone, extra/sortable, since jumps are quicker to type than to drag, and widgets/range_slider, since a passage's ends have to take each other along, and ignore a finger that's scrolling.
