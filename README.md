# Snowflake Ornament Machine

Six slow notes stand round a hexagon. You draw a few ornaments, such as a turn for a repeated note or a run for a leap. The page fits them to the melody's intervals, and then to the intervals that they make, and so on. Each one sprouts a crystal, and the generations play together, from a slow bass to a glittering top line. The page synthesizes all of its sound.

It's written in Stet, whose pages are experimental, and it has been tried only in Chromium. The sound needs https or a local address.

    stet run --watch                  # serves the page, and needs Node 22.15 or later
    stet prove --thorough
    stet test --thorough --scripts
    stet release                      # writes the site to site/dist

## Using it

- **Hear it grow** starts from the bare hexagon, and adds a generation at each corner. The button in the middle plays and pauses.
- **Drag a gold note** up or down to change the melody.
- **Pick an ornament, say what it's for, and draw it.** Tap a note to rub it out, and the one before it is held. A drawing is stretched to fit the interval, and turned over if that falls.
- **Give an ornament its own generations:** a first, from 1 to 8, and a last, from its first to 8 or the end. Acting in generation 2 means decorating the line before it to make generation 2. Outside its range it's as if switched off. The default is 1 to the end, and the list shows any other range. Moving one end past the other takes the other along, in one step for Undo. The preset Aurora has a different figure in each generation.
- **The strip of winners** shows who wins each interval in one generation, which you can choose. All from 9 on have the same winners, so they're one choice. Picking an ornament, or changing its range, shows its first. The line above the lanes names the ornament that first decorates the slow note, and the generation, or says why none does.
- **Shortest note** sets how far the decoration goes, as a fraction of a slow note. Each generation can be muted or heard solo.
- **Swing** makes every ornament's beats go in pairs, long and then short (rule 7). It's in the sound, the lanes, the crystals and their sparks, thumbnails, all three saved files and an ornament's Hear button. The drawing pad and the little crystals in the list stay even. If you switch it while the music plays, you hear the change at once, from the same place in the loop. It's part of the snowflake, so it goes into links and Yours, and switching it is one step for Undo. It's off in the presets and in Surprise me.
- **A crystal** is an ornament and its mirror image: time runs from root to tip, and pitch sets the width. A note that stays plain and is decorated later sprouts its crystal where, and as large as, it would have earlier. Crystals that are too small to see aren't drawn, but are played.
- **Copy link** shares a snowflake, and **Save** gives it as WAV, MIDI or SVG. As a link is opened, each name is cut to its first 20 characters (Unicode code points). Names that are already stored stay whole. A link is refused if it has an impossible range, or if Swing is neither on nor off. Links and saves from before there were ranges open with the default, and those from before there was Swing open with it off.
- **Yours** has every snowflake that you edited in this browser, each as you left it. Editing one replaces its entry. One leaves only when you delete it, by the bin beside it, and confirm. It then goes from every tab. If it's on show it stays there, and comes back to Yours only if you change it, as Undo can. The page opens on the snowflake that you edited or picked last, even if that has been deleted. Picking the one that's on show counts, and adds no step for Undo.
- **If the browser can't store any more,** the page says so, and drops nothing from Yours. Yours lists only what's stored. An edit that doesn't fit waits, even if you go to another snowflake, and is tried again at each edit, pick and deletion in that tab. The warning stays until every one has fitted. If you delete the snowflake that's on show, its waiting changes go with it.
- **One waiting edit outlasts a reload,** the one that you were on last, and any others are lost. The page opens on it with the warning, and it goes into Yours once there's room, perhaps as a new entry beside its earlier version. An edit that's waiting for room outranks a later pick: until then it's what the page opens on, whatever you pick or put in Yours, because that's its only stored copy. The pick counts once the edit is in Yours, if the tab is still open. If there's no room even to note that it's unsaved, which takes 15 characters, the page opens on the last snowflake that was stored.
- **An entry that this page can't read,** such as one from a later version, stays stored as it is, in its place. Yours lists the rest, and says how many can't be read. If the list can't be read at all, the page says so. The next pick or edit copies its text to `shelf.unread` in the browser's storage and starts a new list, and from then on Yours says that one was set aside.

## The rules, and what's proved

These are proved of the notes that the page works out, for any melody and any ornaments, with Swing on or off. Times are rounded to a tick, which is less than a billionth of a second.

1. **Every original note keeps its pitch and starting time in all generations.** So does every note that a generation adds, in all the later ones.
2. **An ornament fills exactly the span that it replaces,** so every generation fills the whole loop, with no gap or overlap.
   - Each beat that isn't held starts a note. With Swing off, the beats are equally long.
   - On the interval that it was drawn for, its pitches are as drawn. On any other, the drawing is stretched evenly to fit, and each pitch is rounded to a note of the scale. It's turned over for a fall.
3. **The most specific matching ornament wins,** in each generation. An ornament matches if it's switched on, the generation is in its range, and the interval has its size and direction. A step is 1 note of the scale, a skip 2, a leap 3 or more, and a wide leap 5 or more. One that matches only some of what another does always beats it. The winner is found in this order:
   - **Size.** A repeated note, a step, a skip and a wide leap come first, then a leap, and last any interval.
   - **Direction.** Up or down alone beats "up or down".
   - **Range.** The one with fewer generations wins. A range that runs to the end has more than any that doesn't. If both run to the end, the later start wins.
   - **The list.** A tie goes to the first.
4. **Decoration stops at the chosen shortest note.** No note is shorter. It doesn't stop early, either: the winner is used whenever there's room for it. If there's no winner, or no room for it, the note stays plain in that generation, and no other ornament stands in.
5. **Growing always ends, and never while a later generation could add a note.** A generation that adds no note is left out, and later ones keep their numbers. No generation has more than 768 notes.
6. **An ornament acts only in its own generations.** Those before its first are exactly as they'd be with it switched off, however it's drawn. That they'd be the same with it deleted is only tested.
7. **With Swing on, an ornament's beats go in pairs:** the first and second, the third and fourth, the fifth and sixth.
   - The first of a pair takes two thirds of the pair's time, and the second one third. A last beat with no partner keeps its length, and a held beat still belongs to the note before it.
   - It applies in every generation, so a figure on a swung note swings within that note.
   - Swing changes none of an ornament's pitches. It can change whether there's room for the ornament, and so which notes a snowflake has.

### What else is proved

Each of these is proved in part.

- **The synthesizer picks the right notes.** Each time that it looks at the notes that it was sent, every generation that has joined takes the one that's due, in the chosen scale and with the chosen Octaves setting. No other generation has a note, and none is carried over a jump in the loop. That it looks often enough, keeps time, brings each generation in at the right corner, and turns a note into the right sound is only tested.
- **Every scale starts on middle C, rises with each step, and repeats at the octave.** Which notes it has is only tested.
- **A generation's MIDI channel is never the drums',** and no other generation has it on the same MIDI port. Writing the channel and the port to the file is only tested.
- **Editing a snowflake takes no different snowflake out of Yours,** however many there are. One that's exactly alike counts as the same snowflake, and can be replaced.
- **Deleting a snowflake takes just that one out of Yours,** and happens only after a yes to a question. That the question names the right one is only tested.
- **Neither an edit nor a deletion changes, drops or reorders the entries that can't be read.** Telling them from the rest as Yours is read, and writing them back in their places, is only tested.
- **Moving one end of a range puts it where you asked,** and moves the other only as far as it must.
- **No name from a link has more than 20 characters.** That those are its first 20, and that the rest of the link comes through, is only tested.

### Where the proofs stop

- **The controls are only tested.** That includes whether the pad, the Swing switch and the rest set what they show, and what makes one step for Undo.
- **Keeping Yours is only tested,** apart from the three rules above. That includes whether the page records each edit against the right snowflake, changes the list in no other way, stores it and reads it back.
- **That the page never stops with an error is only tested.** The proofs cover work that finishes.
- **The proofs rely on a snowflake's limits,** such as six notes, at most six beats and a range that's possible. Those are checked each time that a link or a save is read.

## Other rules

- **Octaves starts on, and the doubling may be louder than the written pitch.** It doubles a generation one or two octaves away, as an organ stop does, so that there's a bass and a top line though no note moves. The written pitch still sounds. Switch it off to hear only the written pitches, which are also what the MIDI file has.
- **The shortest note goes by swung lengths.** With Swing on, a short note may have no room for an ornament that it had before, and a long one may have room for more. So switching it can change how many notes and generations there are.
- **A tab that's still running an older page may drop settings that it doesn't know,** such as ranges and Swing, from all of Yours when it next saves. So may going back to an older version of the page.
- **A generation that's left out** has no lane, sound, MIDI track or share of loudness. An instrument, a MIDI channel, a mute and a solo each go with a generation's number, and wait for it while it's left out. Hear it grow doesn't wait for one that's left out: the next that exists joins at the next corner.
- **The note on an unused ornament blames the shortest note** only if one of the shorter choices would get it used.
- **Generations that share an instrument share its loudness.** If n of them are switched on, each strikes its notes at 1/√n, even while the others are still to join.
- **A note beyond hearing is silent, and one beyond MIDI's range is a rest.** Neither is folded back. Ornaments that climb can reach 65 steps or more above middle C, though no preset does.
- **A crystal's weight goes by how deep it is,** and not by its generation. So does a thumbnail, which shows the arms and their branches, however late they sprout.
- **Snowflakes that are exactly alike count as copies of one.** So editing a preset or a link that's just like an entry in Yours replaces that entry. Deleting one copy leaves the others.
- **A touch that scrolls the page changes nothing,** even if it starts on a slider. A finger sets a slider when it lifts without scrolling, or once it has gone 15 pixels sideways.
- **A name has no Undo of its own.** In its field, the Undo and Redo keys do what the buttons do, and so do the browser's own Undo and Redo, when its menu offers them.
- **A generation that isn't heard** is left out of the WAV and MIDI files, but is in the saved picture.
- **If the sound's script fails to load,** only a reload brings the sound back.
- **If the stored list becomes unreadable while a tab is open,** that tab goes on showing the list that it had.
- **Back leaves a link's snowflake on show.** Undo or Yours goes back to your own.
- **In a MIDI file, generations 15 and up each have a port of their own.** In a player that ignores ports, 0 to 13 still have their own channels, but the rest can cut each other's notes short.

## What's only tested

- That rounding to ticks never changes whether there's room for an ornament. The test goes through every length that a note can have, even or swung.
- Which way a stretched pitch is rounded. Whole snowflakes are compared with a slow model that keeps time in exact fractions.
- That the page sends the synthesizer those very notes, after an edit, an Undo, a mute or a switch of Swing, and that the picture keeps in step with the sound.
- The sound, by measuring the frequencies in the synthesizer's samples: every scale, each instrument's octave with Octaves on and off, and generations that join, play together, share an instrument's loudness and are muted. One script does the same for a few notes from the built page's audio thread. Nobody has judged it by ear.
- The three kinds of file. MIDI files of generated designs are read back note by note, by a reader that shares no code with the writer.
- The line above the lanes, and the note on an unused ornament, which is compared with growing the snowflake at each shorter choice. One script times that note on the built page.
- That the sound, the lanes, the crystals and their sparks, thumbnails and the three files agree on when each note starts, even or swung. All are made from the same notes. A MIDI file rounds their times down to 1/86,400 of a slow note.
- That Hear swings, that the pad and the little crystals don't, and that a link is refused if Swing is neither on nor off.
- That links and saves from before there were ranges or Swing give the same MIDI file and picture as they did, as do the seven presets. Neither the default range nor a Swing that's off is written, so they need no more room than they did.
- The picture, the lanes, the controls, Undo, saving and links. One script edits a link on the built page in a folder, and another uses the browser's own Undo in a name.
- That a swipe from any field only scrolls. That's with Chromium's emulated touch, and not on a real phone.
- That Yours is the same in every tab, and what happens when there's no room, through edits, picks, deletions and reloads. One script times the built page with 300 snowflakes, and then fills the browser's storage. A browser has no lock on that storage, so if two tabs save within a few milliseconds, one change can be lost.
- That a new ornament wins some interval in every generation, and that the presets' notes haven't changed.

## The code

In site/src, music/ has the rules and their claims, picture/ the geometry, audio/ the synthesizer, files/ the downloads, state/ what the page remembers, and views/ what it shows.

It uses Stet's look, icons, dialog, menus, toasts, tooltips, shortcuts and extra/undo. Four parts that might have fitted were left:

- A loop's `row_height` in Yours, because the menu's keys have to reach every entry, and it would draw only those in sight.
- extra/sortable, because the ornaments' order only settles ties, and a switch does that more plainly.
- extra/zoomable, because a drag on the snowflake tunes a note. The saved SVG can be enlarged.
- widgets/tabs, because each ornament's row holds a switch of its own, and the row of slow notes follows the music.
