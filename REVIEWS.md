# Reviews

## 2027-01-09, at 8d67c43

"Scored" means after Outline all, Find bands and Label ladders. Each case below was seen on the
released page in Chromium. The counts come from the same rules, built as a program.

**Tried.** All 29,997 gels, with the failed lanes marked, against what was really loaded: at 1.5%,
2%, 3% and 10%, with and without a rerun. At 3%, no true duplicate was told apart and no band was
wrongly called unique. On the page, 119 scorings with random lanes, doubts and tolerances agreed
with a separate model of the shares, Unique, the sentences, the pairs and the files. I found nothing
wrong with odd names and notes, keys behind dialogs, two tabs on one gel, Undo after Start over, full
storage, a save cut short, clicks on a zoomed and straightened gel, 390 pixels, or 192 rows.

### Bug

**At 1.5% or 2%, one band is read as two, with no warning.** It's then unique to two plants, or it
tells true duplicates apart. The table follows README.md's rules for the sizes as measured, but the
slider offers these settings, every mark is where Find bands put it, and no lane is flagged.

- *Input:* gel 703, tidy, scored, at 1.5%.
  *Right:* BI261 and BI507 carry the same band, so neither is its only carrier. The ticket says "No
  band is unique to two plants". At 3%, the page has one group at 203 bp, and no unique band.
  *Seen:* "Only BI261 has the 205 bp band." and "Only BI507 has the 201 bp band." Each has a `0` for
  the other's group, on the page and in the file, and the file's warning cells are empty.
- *Input:* gel 688, tidy, scored, at 1.5%. Or gel 6400, tidy, scored, at 2%.
  *Right:* FA320 and FA389, or FA282 and FA510, are listed, as they are at 3%. They're true
  duplicates, and README.md says that the slider stops at 1.5% because a finer one tells those apart.
  *Seen:* the pair isn't listed. The answer key says "Missed" and "Look for a failed lane or a wrong
  mark", though there's neither.

At 1.5%, 104 gels lose a true duplicate, 4 get a false unique band, and 1,457 give a plant a `0` for a
band that it has. At 2%, those counts are 3, 0 and 46. The shares suffer too: on gel 21, tidy, a band
that 75% of the plants have gets two columns at 1.5%, and one says 29%.

### For the owner to decide

1. **Should a mark that's off its band be flagged?** On gel 30, tidy, scored, at 1280 pixels wide,
   click FA163's band at 1010 bp, and let the mouse slip down 4 pixels. The mark moves and stays
   certain. FA163 and FA278 are no longer duplicates, the page says "Only FA163 has the 974 bp
   band.", and nothing is flagged. A longer drag is flagged, but "Find in this lane" clears the flag
   and leaves the stray mark certain.
2. **Should the sentences carry the warning about a flagged lane?** Gel 44, typical, scored, says
   "Only FA308 has the 425 bp band." FA421 has it too, but its lane failed and hasn't been marked so.
   The warning about lane 18 is above the pairs, and there's none by the table or the sentences.
   Until their failed lanes are marked, 387 gels have such a false sentence.
3. **Should "No plant has a band of its own." be said when it isn't known?** Say that lane 18 of that
   gel failed, and the page says so, with a muted note about `?`. A rerun shows that FA398 has one.
   Every typical or rough gel has a failed lane, so it names no plant until that lane is rerun.
4. **Should the sentences say that a plant has no lane?** On gel 703, tidy, scored, remove lane 17. The
   page says "Only BI261 has the 205 bp band.", though BI507 has it in the photograph. The results
   give no warning, and only count 15 plants. The ticket's case 3 reads the table this way.
5. **Should a band that's only marked as uncertain have a share of 0%?** On gel 30, tidy, scored, make
   FA216's mark at 175 bp uncertain. Its share goes from 6% to 0%.
6. **Should Undo bring back a damaged save?** Cut the last character off a gel's save, and it opens
   blank. One click on the gel replaces that save, even if it's undone, as README.md says.
7. **Should a swipe over the gel scroll a phone's page?** With the Bands tool, which Outline all
   chooses, a swipe that starts in a lane adds an uncertain mark and saves it.
