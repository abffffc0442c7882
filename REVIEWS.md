# Reviews

The three bugs below have since been fixed, and some of the questions have been answered. README.md
has today's rules.

## 2027-01-09, at 8d67c43

"Scored" means after Outline all, Find bands and Label ladders. Each case below was seen on the
released page in Chromium. The counts come from the same rules, built as a program.

**Tried.** All 29,997 gels, with the failed lanes marked, against what was really loaded: at 1.5%,
2%, 3% and 10%, with and without a rerun. At 3%, no true duplicate was told apart and no band was
wrongly called unique. On the page, 119 scorings with random lanes, doubts and tolerances agreed
with a separate model of the shares, Unique, the sentences, the pairs and the files. I found nothing
wrong with odd names and notes, keys behind dialogs, two tabs on one gel, Undo after Start over, full
storage, a save cut short, clicks on a zoomed and straightened gel, 390 pixels, or 192 rows.

### Bug

**At 1.5% or 2%, one band is read as two, with no warning.** It's then unique to two plants, or it
tells true duplicates apart. The table follows README.md's rules for the sizes as measured, but the
slider offers these settings, every mark is where Find bands put it, and no lane is flagged.

- *Input:* gel 703, tidy, scored, at 1.5%.
  *Right:* BI261 and BI507 carry the same band, so neither is its only carrier. The ticket says "No
  band is unique to two plants". At 3%, the page has one group at 203 bp, and no unique band.
  *Seen:* "Only BI261 has the 205 bp band." and "Only BI507 has the 201 bp band." Each has a `0` for
  the other's group, on the page and in the file, and the file's warning cells are empty.
- *Input:* gel 688, tidy, scored, at 1.5%. Or gel 6400, tidy, scored, at 2%.
  *Right:* FA320 and FA389, or FA282 and FA510, are listed, as they are at 3%. They're true
  duplicates, and README.md says that the slider stops at 1.5% because a finer one tells those apart.
  *Seen:* the pair isn't listed. The answer key says "Missed" and "Look for a failed lane or a wrong
  mark", though there's neither.

At 1.5%, 104 gels lose a true duplicate, 4 get a false unique band, and 1,457 give a plant a `0` for a
band that it has. At 2%, those counts are 3, 0 and 46. The shares suffer too: on gel 21, tidy, a band
that 75% of the plants have gets two columns at 1.5%, and one says 29%.

### For the owner to decide

1. **Should a mark that's off its band be flagged?** On gel 30, tidy, scored, at 1280 pixels wide,
   click FA163's band at 1010 bp, and let the mouse slip down 4 pixels. The mark moves and stays
   certain. FA163 and FA278 are no longer duplicates, the page says "Only FA163 has the 974 bp
   band.", and nothing is flagged. A longer drag is flagged, but "Find in this lane" clears the flag
   and leaves the stray mark certain.
2. **Should the sentences carry the warning about a flagged lane?** Gel 44, typical, scored, says
   "Only FA308 has the 425 bp band." FA421 has it too, but its lane failed and hasn't been marked so.
   The warning about lane 18 is above the pairs, and there's none by the table or the sentences.
   Until their failed lanes are marked, 387 gels have such a false sentence.
3. **Should "No plant has a band of its own." be said when it isn't known?** Say that lane 18 of that
   gel failed, and the page says so, with a muted note about `?`. A rerun shows that FA398 has one.
   Every typical or rough gel has a failed lane, so it names no plant until that lane is rerun.
4. **Should the sentences say that a plant has no lane?** On gel 703, tidy, scored, remove lane 17. The
   page says "Only BI261 has the 205 bp band.", though BI507 has it in the photograph. The results
   give no warning, and only count 15 plants. The ticket's case 3 reads the table this way.
5. **Should a band that's only marked as uncertain have a share of 0%?** On gel 30, tidy, scored, make
   FA216's mark at 175 bp uncertain. Its share goes from 6% to 0%.
6. **Should Undo bring back a damaged save?** Cut the last character off a gel's save, and it opens
   blank. One click on the gel replaces that save, even if it's undone, as README.md says.
7. **Should a swipe over the gel scroll a phone's page?** With the Bands tool, which Outline all
   chooses, a swipe that starts in a lane adds an uncertain mark and saves it.

## 2027-01-09, a second review, at e2a44c9

The code is as it was at the first review, so that bug and those questions still stand. As there,
each case below was seen on the released page in Chromium, and the counts of gels come from the same
rules, built as a program. The tolerance is 3% unless it's said.

**Tried.** All 29,997 gels, with the failed lanes marked, against what was really loaded: with each
ladder said to have failed, with each of lane 7's marks doubted, with and without a rerun, with
outlines up to 8 pixels off their wells, and at 2.5%, 3.5% and 5%. Those tolerances, and a failed
inner ladder, lost no duplicate and made no false unique band. The outlines lost a duplicate on three
gels, where a ladder was miscounted and flagged. On the page, about 10,000 random clicks, drags and
keys in two tabs raised no error, and the tabs agreed at every check. I found nothing wrong with Back
or a frozen tab after another tab's change, odd gel numbers, letters typed in a select, the fields
after Undo, the pairs' second page, or a drag at twelve widths. A pinch on the gel changes no mark.

### Bugs

**1. With a rerun, one uncertain ladder mark tells true duplicates apart, or makes a band unique to
two plants.** The spec says that uncertain bands count "as missing data and never as absence". Here a
doubt puts a `0` in a plant's row for a band that it has. The ladder is flagged, but its warning says
only that the size "is left out for the whole gel". Neither case below has a conflict or a flagged
plant lane.

- *Input:* gel 20, tidy, scored. Rerun the three plants that start ticked, and score the rerun. On
  the first run, make lane 7's 300 bp mark uncertain.
  *Right:* RR218 and RR433 are still listed, perhaps with gaps. They're true duplicates, and were
  "Identical" before the doubt.
  *Seen:* the pair is gone, and the answer key says "Missed". Their 271 bp band has become two groups,
  272 and 264. RR433 has a `1` in both, from its one band, and RR218 has a `0` at 272.
- *Input:* gel 597, rough, scored, with lanes 5 and 18 said to have failed. Rerun the ten plants that
  start ticked, and score the rerun. On the first run, make lane 7's 1200 bp mark uncertain.
  *Right:* no band is unique. FA193 and FA240 both carry the 1163 bp band, as the table showed before
  the doubt, and the ticket says "No band is unique to two plants".
  *Seen:* "Only FA193 has the 1163 bp band." and "Only FA240 has the 1205 bp band."

With the plants that start ticked rerun, 5,043 gels have a mark in lane 7 whose doubt loses a
duplicate or makes a false unique band. Without the rerun, the same doubts do neither.

**2. A double click in the presence table adds a mark to some other lane, and saves it.** The first
click jumps to the gel, and the second lands on it. The new mark is uncertain and selected, and Undo
removes it until she reloads. These are at 1280 by 900 pixels, scrolled to the foot of the page, with
the Bands tool, which Outline all chooses, and 150 ms between the clicks.

- *Input:* gel 6, tidy, scored. Double-click the name RR183, as one might to copy it.
  *Right:* RR183's lane is shown, and the scoring is unchanged, since she only followed a link.
  *Seen:* the ladder in lane 1 gets a seventh mark, and goes out of use. The true duplicates RR175 and
  RR288 are no longer listed, and the page says "Only RR134 has the 687, 284 and 183 bp bands.", which
  is false. Lanes 1 to 6 are flagged.
- *Input:* gel 30, tidy, scored. Double-click FA149's cell at 1010 bp.
  *Right:* that band is shown, and the scoring is unchanged.
  *Seen:* FA216 gets a mark, and the table and its shares get a sixteenth group, at 514 bp. No lane is
  flagged. Of that table's 240 cells, 119 add a mark in this way.

A double click on Cancel in "Another gel" does it too, from the top of the page. On gel 30, tidy, it
marks FA350, and all three "Identical" pairs become "Match with gaps".

### For the owner to decide

1. **Should a lane with no reference on one side show absence?** A doubted ladder's warning says
   "Confirm it, or say that the lane failed." On gel 6, tidy, scored, doubting lane 1's 1200 bp mark
   leaves the pairs as they were. Saying that lane 1 failed then loses RR175 and RR288, and gives
   RR134 three false unique bands. Lanes 2 to 6 are flagged, as README.md says, but their `0`s count.
   With lane 1 failed, 16,712 gels lose a duplicate, and with lane 20, 17,061 do.
2. **Should a ladder's mark that's a little off be flagged?** README.md names this gap only for a
   plant's mark. On gel 30, tidy, scored, at 1280 pixels wide, drag lane 7's 400 bp mark down 4 pixels.
   A band that 31% of the plants have gets two columns, of 21% and 15%, two pairs stop being
   "Identical", and nothing is flagged.
3. **Should she be able to say that a sparse lane worked?** On gel 19, tidy, scored, NT303 and NT460
   really have just three bands. A rerun confirms that, but the results still ask her to check lanes
   10 and 18. The only way to settle that is to say that they failed, which isn't so. 1,084 gels have a
   sound lane with this flag.
4. **Should the headings be whole on a phone?** At 390 pixels with a touch screen, the two before
   "Unique" read "Pres…" and "Missi…".
