# Reviews

## 2027-01-08, after Swing (6d969ba)

I found one small bug, and none in the music, the picture or the files. All of this was tried on the built page in Chromium.

- **The rules.** 200 generated links, most of them swung, with ranges, held beats, ties and up to eight ornaments. Each one's MIDI file and first side of lanes matched a model that I wrote in exact fractions, and no saved picture left its frame.
- **The sound.** In the ticket's case 2, generation 2 starts its notes at 0, 2.4, 3.6 and 4.8 s, both live and in the WAV. Switching Swing in mid-note is heard at once, from the same place. Hear swings.
- **The largest designs.** With 24 generations, or about 3,000 notes, the sound's clock keeps time, and the longest WAV takes 8 s. Yours opens in under a second with 500 entries.
- **The controls.** Mouse, touch and keys, a screen 320 pixels wide, and Undo from a switch, a slider, a select, the name and the question before a deletion.
- **Links and saves.** Odd names (emoji, half of one, NUL, markup), bad or repeated values for Swing, bad ranges, two tabs editing one entry, full storage, and a damaged list.

### Bug: picking the snowflake that's already on show isn't remembered

It's minor, and nothing leaves Yours.

- **Input:** Click Fern. In a second tab, click Aurora and raise note 1. Go back to the first tab, click Fern again, and reload.
- **Right answer:** Fern (C4 D4 E♭4 G4 E♭4 D4). README.md says "The page opens on the snowflake that you edited or picked last".
- **What it did:** It opened on the edited Aurora (D4 E4 G4 A4 F♯4 D4).
- **It also happens with a link:** Raise note 1 of Little Star, copy its link, and click Fern. Open the link, and pick that same snowflake in Yours. A new tab then opens on Fern.

### For the owner to decide

These look deliberate, but each could cost someone their work. I saw all three.

1. **With storage full, a reload hides the warning while the work is still not in Yours.** Edit Fern with no room left, and the page warns. Reload, and the edited Fern is on show with no warning, so it looks saved. Pick a preset and reload, and it's gone for good. README.md does say that a reload ends the warning. Should it last until the snowflake is in Yours?
2. **Editing a link that's just like an entry in Yours replaces that entry.** Open a link to your own snowflake and switch Swing on, and Yours has only the swung one. Undo brings the other back, until you reload. README.md gives this rule. Should an edit of a link always make a new entry?
3. **One entry that can't be read empties all of Yours, without a word.** I gave one of two stored entries an unknown scale, as a later version of the page might. Yours was then disabled, with no message, and the next pick started a new list. The old text is kept in storage as `shelf.unread`, but the page has no way back to it. I found no way to cause this from today's page. Should it say so, and keep the entries that it can read?
