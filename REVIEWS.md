# Reviews

## 2027-01-08, after Swing (6d969ba)

I found one small bug, and none in the music, the picture or the files. All of this was tried on the built page in Chromium.

- **The rules.** 200 generated links, most of them swung, with ranges, held beats, ties and up to eight ornaments. Each one's MIDI file and first side of lanes matched a model that I wrote in exact fractions, and no saved picture left its frame.
- **The sound.** In the ticket's case 2, generation 2 starts its notes at 0, 2.4, 3.6 and 4.8 s, both live and in the WAV. Switching Swing in mid-note is heard at once, from the same place. Hear swings.
- **The largest designs.** With 24 generations, or about 3,000 notes, the sound's clock keeps time, and the longest WAV takes 8 s. Yours opens in under a second with 500 entries.
- **The controls.** Mouse, touch and keys, a screen 320 pixels wide, and Undo from a switch, a slider, a select, the name and the question before a deletion.
- **Links and saves.** Odd names (emoji, half of one, NUL, markup), bad or repeated values for Swing, bad ranges, two tabs editing one entry, full storage, and a damaged list.

### Bug: picking the snowflake that's already on show isn't remembered

It's minor, and nothing leaves Yours.

- **Input:** Click Fern. In a second tab, click Aurora and raise note 1. Go back to the first tab, click Fern again, and reload.
- **Right answer:** Fern (C4 D4 E♭4 G4 E♭4 D4). README.md says "The page opens on the snowflake that you edited or picked last".
- **What it did:** It opened on the edited Aurora (D4 E4 G4 A4 F♯4 D4).
- **It also happens with a link:** Raise note 1 of Little Star, copy its link, and click Fern. Open the link, and pick that same snowflake in Yours. A new tab then opens on Fern.

### For the owner to decide

These look deliberate, but each could cost someone their work. I saw all three.

1. **With storage full, a reload hides the warning while the work is still not in Yours.** Edit Fern with no room left, and the page warns. Reload, and the edited Fern is on show with no warning, so it looks saved. Pick a preset and reload, and it's gone for good. README.md does say that a reload ends the warning. Should it last until the snowflake is in Yours?
2. **Editing a link that's just like an entry in Yours replaces that entry.** Open a link to your own snowflake and switch Swing on, and Yours has only the swung one. Undo brings the other back, until you reload. README.md gives this rule. Should an edit of a link always make a new entry?
3. **One entry that can't be read empties all of Yours, without a word.** I gave one of two stored entries an unknown scale, as a later version of the page might. Yours was then disabled, with no message, and the next pick started a new list. The old text is kept in storage as `shelf.unread`, but the page has no way back to it. I found no way to cause this from today's page. Should it say so, and keep the entries that it can read?

## 2027-01-08, a second look (06d2bcd)

I found one more small bug, in the name field, and again none in the music or the picture. The program hasn't changed since the review above, so its bug and its questions stand. All of this was tried on the built page in Chromium.

- **What the page says about the rules.** 100 generated links, with 464 ornaments. The counts of uses and of notes, the strip of winners, and whether an ornament is unused and at which shorter note it would be used, all matched a model in exact fractions. No crystal left the page's frame, and a range's ends moved as they should.
- **Random use.** 4,000 clicks, touches, drags and keys, with Undo in mid-drag. There was no error, and the melody, the switches and the settings agreed with what was stored.
- **The picture against the live sound.** They were in step after 60 quick presses of Play and Pause, a suspended sound, a hidden tab, a change of speed, repeated Hear it grow, and leaving the page and coming back.
- **The browser's own ways.** Its undo in a text field, composed Japanese text, typing in a select, Back after another tab has saved, storage that's blocked or cleared, and a script that fails to load.
- **Links and layout.** The first edit of a link keeps the focus and the scroll. With eight long names, every control could be reached at 11 window sizes, from 320 to 2,560 pixels wide. A snowflake whose generations run from 8 to 30 has the right lanes and number of MIDI tracks.

### Bug: Ctrl+Z in the name field puts one snowflake's name into another

It's minor. It shows on the page, and the Undo button puts the name back, until you reload.

- **Input:** On Little Star, click in the name "Turn", and press Backspace until it's empty. Click Fern. Click in its name, "Frond", and press Ctrl+Z.
- **Right answer:** Help says that Ctrl+Z is Undo. So either the pick of Fern is undone, or nothing happens, since nothing has been typed in this name. Fern was never edited, and should stay as it is.
- **What it did:** Fern's ornament was renamed "FrondTurn", and that snowflake was added to Yours.
- **It also changes saved work:** Pick one of your own from Yours in place of Fern. Its stored entry is renamed in the same way, and is still so after a reload.
- **It also happens in one snowflake:** Empty the name "Turn", click the Undo button, and press Ctrl+Z in the name. It becomes "TurnTurn".

I saw it only after a name had been emptied, and not after one was shortened, added to or typed over.

### For the owner to decide

I saw all three, and count none as a bug.

1. **Scrolling on a phone can change a saved snowflake.** With emulated touch at 390 pixels, a swipe up that began on the Shortest note slider scrolled the page, and also moved the slider from 1/96 to 1/6. The entry in Yours was replaced at once, while the snowflake was out of sight. Slow note does the same. Undo mends it, until you reload. A bare slider in Chromium does this too, but these two span nearly the whole screen. Should a swipe that scrolls leave them alone?
2. **A muted generation is left out of the MIDI file, though it's in the saved picture.** The tests show that this is meant, but neither the Save menu nor README.md says so. Should one of them?
3. **If the sound's script fails to load once, the sound stays off.** The page says "This browser wouldn't start the sound", and Play and Hear it grow don't try again when the network is back. Saving a WAV does try again. Should they, or should the message suggest a reload?
