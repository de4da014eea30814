# Snowflake Ornament Machine

This is a web page for growing music from a plain melody. Six slow notes stand round a hexagon, and you draw a few ornaments, such as a turn for a repeated note or a run for a leap. The page fits them to the melody's intervals, then to the intervals that they make, and so on. Each round is a generation, and each ornament sprouts a crystal. The generations play together, from a slow bass to a glittering top line, and the page synthesizes all of the sound.

## Run it, and make a first snowflake

You need Stet, and Node 22.15 or later. Stet's pages are experimental, and this one has been tried only in Chromium. The sound needs https or a local address.

1. Run `stet run` in this folder, and open the address that it prints. The page opens on Little Star, whose melody is C4 C4 G4 G4 A4 A4.
2. Click the arrow above the gold note at the top left, or drag that note up one step. It becomes D4, and under Generations the page says "Down 1 step: Lilt decorates it in generation 1."
3. Click **New ornament**, name it Wisp, and change its direction from "up" to "down". That's more specific than Lilt, so the page now says that Wisp decorates the step, and the top arm turns green.
4. Click **Hear it grow**. The bass starts alone, and another generation joins at each corner. The button in the middle of the hexagon pauses and plays.
5. Click **Save**, and then **Notes (MIDI)**. You get snowflake.mid, whose five generations have 6, 22, 69, 217 and 313 notes.

Your snowflake is now under **Yours**. To go on, drag on the pad to draw Wisp a shape of your own.

## The rules of the music

1. **Every original note keeps its pitch and starting time in all generations.** So does every note that a generation adds, in all the later ones.
2. **An ornament fills exactly the span that it replaces,** so every generation fills the whole loop, with no gap or overlap. Each beat starts a note, unless it's held, when it belongs to the note before it. On the interval that the ornament was drawn for, its pitches are as drawn. On any other, the drawing is stretched evenly to fit, and each pitch is rounded to a note of the scale. It's turned over for a fall.
3. **The most specific matching ornament wins,** in each generation. An ornament matches if it's switched on, the generation is in its range, and the interval has its size and direction. A step is 1 note of the scale, a skip 2, a leap 3 or more, and a wide leap 5 or more. One that matches only some of what another does always beats it.
   - Size counts first. A repeated note, a step, a skip and a wide leap beat a leap, which beats any interval.
   - Next, up or down alone beats "up or down".
   - Next, the range with fewer generations wins. One that runs to the end has more than any that doesn't, and of two such, the later start wins.
   - A tie goes to the first in the list.
4. **Decoration stops at the chosen shortest note,** which is a fraction of a slow note. No note is shorter, and the winner is used whenever there's room for it. If there's no winner, or no room for it, the note stays plain in that generation, and no other ornament stands in.
5. **Growing always ends, and never while a later generation could add a note.** A generation that adds no note is left out, and later ones keep their numbers. No generation has more than 768 notes.
6. **An ornament acts only in its own range of generations.** Acting in generation 2 means decorating the line before it to make generation 2. The generations before its first are exactly as they'd be with it switched off, however it's drawn.
7. **An ornament's beats are equally long, unless Swing is on.** Then they go in pairs from the first beat, and the first of a pair takes two thirds of its time. A last beat with no partner keeps its length. Every generation swings, so a figure on a swung note swings within that note. Swing changes none of an ornament's pitches. But the shortest note goes by swung lengths, so a short note may lose its room for an ornament and a long one may gain some, which can change how many notes and generations there are.

The rest of Swing is only tested. It's part of the snowflake, so it goes into links and Yours, and switching it is one step for Undo. It's off in the presets and in Surprise me. It's in the sound, the lanes, the crystals and their sparks, thumbnails, all three files and an ornament's Hear button, but the pad and the little crystals in the list stay even. If you switch it while the music plays, you hear the change at once, from the same place in the loop.

## What's proved, and what's only tested

`stet prove --thorough` checks the proofs, and `stet test --thorough --scripts` runs the tests.

**The seven numbered rules are proved** of the notes that the page works out, for any melody and ornaments, with times rounded to a tick of less than a billionth of a second. The proofs cover work that finishes. They rely on a snowflake's limits, such as six notes, at most six beats and a possible range, which are checked whenever a link or a save is read.

Three details of the rules are only tested. They are which way a stretched pitch is rounded, that ticks never change whether an ornament has room, and that deleting an ornament leaves earlier generations as switching it off does. The tests compare whole snowflakes with a slow model in exact fractions, and try every length that a note can have.

**These are proved in part:**

- Whenever the synthesizer looks at the notes that it was sent, every generation that has joined takes the one that's due, in the chosen scale and Octaves setting. No other generation has a note, and none is carried over a jump in the loop. That it's sent the right notes, looks often enough, keeps time, brings each generation in at its corner and makes the right sound is only tested.
- Every scale starts on middle C, rises with each step, and repeats at the octave. Which notes it has is only tested.
- A generation's MIDI channel is never the drums', and no other generation has it on the same port. Writing those to the file is only tested.
- An edit takes no different snowflake out of Yours. A deletion takes out just the one, and only after a yes to a question. Neither changes, drops or reorders the entries that can't be read. That the page records each edit against the right snowflake, asks about the right one, changes the list in no other way, and stores it and reads it back is only tested.
- Moving one end of a range puts it where you asked, and moves the other only as far as it must.
- No name from a link has more than 20 characters. That those are its first 20, and that the rest of the link comes through, is only tested.

**Everything else is at most tested,** including the controls, Undo, the picture, the files, and that the page never stops with an error. The sound is tested by measuring its frequencies, and nobody has judged it by ear. MIDI files are read back by a reader that shares no code with the writer. Touch is tested by Chromium's emulation, and not on a real phone. No test has the sound's script fail to load.

## The other rules

### Editing

- On the pad, tapping a note rubs it out, so that its beat is held.
- A range has a first generation from 1 to 8, and a last from its first to 8 or the end. The default is 1 to the end, and the list shows any other. Moving one end past the other takes the other along, in one step for Undo.
- A new ornament wins some interval in every generation.
- The strip of winners shows who wins each interval in one generation, which you can choose. Those from 9 on have the same winners, so they're one choice. Picking an ornament, or changing its range, shows its first.
- The line above the lanes names the ornament that first decorates the slow note, and the generation, or says why none does.
- The page blames the shortest note for an unused ornament only if a shorter choice would get it used.
- A name has no Undo of its own. In its field, the Undo and Redo keys do what the buttons do, and so do the browser's own Undo and Redo when its menu offers them.
- A touch that scrolls the page changes nothing. A finger sets a slider when it lifts without scrolling, or once it has gone 15 pixels sideways.

### The sound, the picture and the files

- Save gives a snowflake as WAV, MIDI or an SVG picture. Each generation can be muted or heard solo, and one that isn't heard is left out of the WAV and MIDI files, but is in the picture.
- A generation that rule 5 leaves out has no lane, sound, MIDI track or share of loudness. Its instrument, MIDI channel, mute and solo go with its number, and wait for it. Hear it grow doesn't wait, and brings in the next generation that exists at the next corner.
- Octaves starts on. It doubles a generation one or two octaves away, so that there's a bass and a top line though no note moves. The written pitch still sounds, though the doubling may be louder. With it off you hear only the written pitches, which are what the MIDI file always has.
- If n generations that share an instrument are switched on, each strikes its notes at 1/√n of the loudness, even while the others are still to join.
- A note beyond hearing is silent, and one beyond MIDI's range is a rest. Neither is folded back. Ornaments that climb can reach 65 steps or more above middle C, though no preset does.
- If the sound's script fails to load, only a reload brings the sound back.
- The picture keeps in step with the sound, and the lanes, crystals, thumbnails and files all agree with it on when each note starts. A MIDI file rounds those times down to 1/86,400 of a slow note.
- In a MIDI file, generations 15 and up each have a port of their own. In a player that ignores ports, 0 to 13 still have their own channels, but the rest can cut each other's notes short.
- A crystal is an ornament and its mirror image. Time runs from root to tip, and pitch sets the width. A note that's decorated late sprouts its crystal where, and as large as, it would have earlier. Crystals that are too small to see aren't drawn, but are played.
- A crystal's weight goes by how deep it is, and not by its generation. Likewise a thumbnail shows the arms and their branches, however late they sprout.

### Links and older versions

- Copy link shares a snowflake. As a link is opened, each name is cut to its first 20 characters (Unicode code points), though names that are already stored stay whole. A link is refused if it has an impossible range, or if Swing is neither on nor off.
- Back leaves a link's snowflake on show. Undo or Yours goes back to your own.
- Links and saves from before there were ranges or Swing still open, with the default range and Swing off, and give the same MIDI file and picture. Those defaults aren't written, so they take no room.
- An older version of the page, such as one that's still open in a tab, may drop the settings that it doesn't know from all of Yours when it next saves.

### Yours

- Yours has every snowflake that you edited in this browser, each as you left it, and is the same in every tab. A browser has no lock on its storage, so if two tabs save within a few milliseconds, one change can be lost.
- Editing a snowflake replaces its entry. Snowflakes that are exactly alike count as copies of one, so editing a preset or a link that's just like an entry replaces that entry.
- A snowflake leaves only when you delete it, by the bin beside it, and confirm. Any copies of it stay. If it's on show it stays there, and comes back to Yours only if you change it, as Undo can.
- The page opens on the snowflake that you edited or picked last, even if that has been deleted. Picking the one that's on show counts, and adds no step for Undo.

If the browser can't store any more, these rules apply.

- The page says so, and drops nothing from Yours, which lists only what's stored. An edit that doesn't fit waits, even if you go to another snowflake, and is tried again at each edit, pick and deletion in that tab. The warning stays until every one has fitted. If you delete the snowflake that's on show, its waiting changes go with it.
- The waiting edit that you were on last outlasts a reload, and any others are lost. The page opens on it with the warning, and it goes into Yours once there's room, perhaps beside its earlier version. If there aren't even 15 characters free to mark it as unsaved, the page opens on the last snowflake that was stored.
- That waiting edit outranks a later pick, and anything that you later put in Yours, as the snowflake that the page opens on, because that's its only stored copy. The pick counts once the edit is in Yours, if the tab is still open.

If what's stored can't be read, these apply.

- An entry that this page can't read, such as one from a later version, stays stored as it is, in its place. Yours lists the rest, and says how many can't be read.
- If the list can't be read at all, the page says so. The next pick or edit copies its text to `shelf.unread` in the browser's storage and starts a new list, and from then on Yours says that one was set aside.
- If the list becomes unreadable while a tab is open, that tab goes on showing the list that it had, with no warning. Its next edit sets the unreadable text aside in the same way, and stores that list again. A tab that has found no room for the list can't keep it, and says that it can't be read.

## The code

`stet run --watch` serves the page as you work on it, and `stet release` writes the site to site/dist.

In site/src, music/ has the rules and their claims, picture/ the geometry, audio/ the synthesizer, files/ the downloads, state/ what the page remembers, and views/ what it shows. An edit goes from a view to state/workshop.stet, which has the history. From there it goes to keeper.stet, which decides what to keep, and on to cabinet.stet, which stores it.

A file's tests are beside it, and those of full storage are in state/no_room.tests. The scripts in test/ try the built page, for its real sound, its speed and the browser's own Undo.

The page uses Stet's look, icons, dialog, menus, toasts, tooltips, shortcuts and extra/undo. It leaves out four parts that might have fitted.

- A loop's `row_height` would draw only the entries of Yours that are in sight, and the menu's keys have to reach them all.
- extra/sortable isn't needed, because the ornaments' order only settles ties, and a switch does that more plainly.
- extra/zoomable would take the drag that tunes a note. The saved SVG can be enlarged.
- widgets/tabs doesn't fit, because each ornament's row holds a switch of its own, and the row of slow notes follows the music.
