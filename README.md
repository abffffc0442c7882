# Gel Band Scorer

This web page helps a botanical garden find duplicates among its rare plants. Each plant's DNA is
run down a lane of a gel, where it forms bands, and smaller fragments travel farther. You mark the
bands, and the page sizes them against *references*, which are lanes with a *ladder* of known sizes.
It groups bands of like size into a presence table, lists the pairs of plants that it can't tell
apart, and says which plants alone carry a band, which shows what to propagate first.

The gels are generated, and each hides two or three true duplicates.

## Running it

The page is written in Stet. It has no server, and keeps your work in the browser.

| Command | What it does |
|-|-|
| `stet run --watch` | Serves the page, and prints its address |
| `stet test` | Runs the tests, many of which need Chromium |
| `stet prove` | Proves the claims |
| `stet release` | Writes the site to site/dist |

## Scoring your first gel

On your first visit, the page opens a blank gel 1, a typical run of sixteen Wollemi pines.

1. Press **Outline all**, **Find bands** and **Label ladders**. Below the gel, WN275 and WN422 are
   now "Identical", and WN316 and WN365 are a "Match with gaps".
2. The results ask you to check lane 19. Click **lane 19** in that warning. The lane is a smear, so
   switch on **This lane failed**, and its plant's row in the table becomes all `?`.
3. In the table, click WN316's `?` under 646. The page enlarges a band that's faint, but is there.
   Press **Certain**.

The list of pairs now reads:

| Plants | Evidence | Shared bands | Gaps |
|-|-|-|-|
| WN275 and WN422 | Identical | 7 | 0 |
| WN316 and WN365 | Identical | 8 | 0 |

Click **This gel is simulated. Check the answer**, and both pairs are marked "Found".

You can also score by hand. With the Lanes tool, drag across a lane or click its well. With the
Bands tool, click a band. To label a reference, select its lane and say which ladder it contains.
Dotted lines then follow each known size across the gel, and **Straighten** redraws the gel as if it
had run evenly. **Next doubt** visits each faint band and flagged lane, and any mark can have a
note.

You can compare any two plants side by side, and export the pairs, the table and the bands with
their notes as CSV. If a lane failed or has gaps, **Rerun plants** runs the plants that you choose
on a second gel, which you score in the same way. The `?` key lists the shortcuts.

## Rules that must always hold

1. Uncertain bands and failed lanes are missing data (`?`), and never absence (`0`).
2. Each marked band belongs to at most one size group.
3. A band beyond the reference range has no size, and so no group.
4. An uncertain ladder mark is never measured from.
5. A plant is never absent from a group that either of its lanes has a mark near.
6. A conflict between a plant's two lanes never tells plants apart or counts as agreement.
7. Nothing that you do on one run changes a mark or a band's size on the other.
8. Each plant lane is in exactly one row, and wells that hold different plants never share one.
9. The shares, the counts and the sentences follow the table as it stands, whichever run is open and
   however it's sorted.
10. No band is unique to two plants.
11. The page never denies that a plant has a band of its own while missing data leaves that open.
12. Every exported row that names a plant has its warnings.
13. Damage to one gel's scoring, or work on it, never costs you another gel's.
14. A double click's second half never acts on something that its first half brought under the
    pointer.

## The other rules

### Lanes and marks

- Lanes never overlap, and a lane never has two marks at one depth.
- A lane has the number of the well nearest its middle, or the left one on a tie, both on the page
  and in the files. A plant with no name is called "Lane N". Each plant lane of a run is one plant,
  even if two have the same name or number.
- A new mark starts out uncertain if its band is faint, or if the page sees no band there.
- A mark that you drag to within 6 pixels of a band lands on it, unless another mark is that close
  to the band. The keys move a mark a pixel at a time, and a click leaves it where it is.
- Undo goes back 200 steps, until you reload, open another gel, or change this one in another tab.
- Start over asks first, clears only the open gel, and can be undone.
- If a click scrolls the page, opens or closes a dialog, or moves the gel, another within half a
  second and 10 screen pixels (30 for a finger) does nothing. Quick clicks on a control that stays
  put all count.

### Sizes

- A reference's marks get its ladder's sizes in order, so it's used only if it didn't fail and has
  one mark for each. An uncertain mark still keeps the others in step.
- A run's *reference range* goes from the largest to the smallest of the sizes that are certain in
  every reference that's used.
- A size inside the range stays in use if any reference has it certain. Where it's uncertain, it's
  *placed* between the nearest sizes that are certain in all of them, at the average fraction of the
  way that its certain marks have, to the nearest pixel.
- A size is *left out* of its run if it's beyond the range, if no reference has it certain, if one
  of the ladders lacks it, or if in some reference it would be level with another size or on the
  wrong side of one.
- An end of the range is *shortened* if it would lie farther out were every reference's marks
  certain. A plant's mark beyond such an end, certain or not and on either run, is *cut off*.
- A band is sized only by its own run's references. A lane to the left or right of them all is sized
  by the nearest one.

### Presence and absence

A group's largest and smallest sizes differ by no more than the *tolerance*. That starts at 3%, and
can be from 2.5% to 10%, since a finer one reads one band as two. Both runs' sizes form one set of
groups, at one tolerance, and uncertain bands are grouped like the rest.

A lane that failed says nothing, and nor does one whose run has no range. Their marks have no size,
and are near no group. In any other lane:

- A mark is *near* a group if it's within the tolerance of it, so a boundary between two groups
  can't tell plants apart. A mark beyond the range counts as being at that end, or anywhere past it.
- The lane *shows presence* if it has a certain band in the group.
- The lane *shows absence* if it has no mark near the group, it has some certain band in the range,
  and the group is wholly within its own run's range. So a band that you don't mark counts as
  absent.

A plant has one lane, or two if it was rerun. Its cell is:

- `1` if a lane shows presence, and no lane shows absence;
- `0` if a lane shows absence, and no lane has a mark near;
- `?` otherwise. Presence against absence is a *conflict*, whose `?` looks different and says why.
  The results ask you to check both lanes, though neither is flagged for it.

### Pairs

Two plants can't be told apart if there's no group where one has a `1` and the other a `0`.

- The pair has "Too little data" if the two share no band, or have data for under half of the
  groups. Such pairs are always exported, but are listed only on request, and aren't counted as
  duplicates.
- Any other pair is "Identical" if neither plant has a `?` or a mark that's cut off, and otherwise
  it's a "Match with gaps". A mark that's cut off changes no count, so the comparison says why.

The comparison shows each of a plant's lanes, lined up by size. With a rerun, each is labeled,
what's beyond a run's range is dimmed, and a lane whose run has no range is named but not drawn.
Every group has its symbol, and no size overlaps another. Where sizes crowd, those that both plants
lack are all dropped before any other is, and a difference goes last. A narrow screen shows no
sizes.

### Shares and unique bands

Each row counts as one plant, even if it has two lanes, and no kind of `?` counts as lacking a band.

- **Share,** at the foot of the table, is the plants with a `1` in a group, out of those with a `1`
  or a `0`. It's a whole percent, with a half rounded up, or `?` if no plant has data.
- **Unique** counts the groups where a plant has a `1` and every other plant has a `0`. So no band
  is unique while any plant's lanes have all failed. In a table of one plant, none is unique.

The sentences below the table aren't exported, and there are none if it has only one plant.

- Each plant that has unique bands gets a sentence, in lane order, with its largest size first.
- Then each group with just one `1` and any `?` gets one, in the same order. It says that the plant
  *may be* the only one with that band, and names every plant with that `?`, in lane order.
- With no sentence of either kind, the page says "No plant is known to have a band of its own." if
  the table has any `?` or a mark is cut off. Otherwise it says "No plant has a band of its own."
- Any warning about lanes to check is repeated just above the sentences. If the table has a `?`, a
  note below them says how that's counted.

### Flags

A flag changes no result, since only you can say that a lane failed. Saying so settles any flag. A
lane is flagged if:

- it isn't over just one well, has no name or another well's, or is labeled as a ladder that the
  loading sheet doesn't have there;
- it probably failed, because it's empty, is smeared, or has under half the usual bands;
- the photograph shows a band in the range that has no mark;
- it's to one side of all the references, or between the only two, since it takes three to follow
  the gel's curve;
- it's a rerun lane that can't join its plant's first lane;
- it's a reference whose marks are too many, too few or off their bands;
- it's a reference that's used and has an uncertain mark. Unless it has another flag, the warning
  says which doubted sizes are placed and which are left out. If one inside the range is left out
  and there's a rerun, it adds that the runs' sizes may disagree. It suggests failing the lane only
  if no range is left.

In the files, a plant's warnings are in the last column, or the last two for a pair. The cell has
the first lane's warning, the rerun lane's, `The runs disagree.` if there's a conflict, and then
`Check reference lane N.` for each flagged reference, from the left and with the first run's first.

### Reruns

- A gel has one rerun at most, of at least one plant. Those with any `?`, a flagged lane or no row
  start ticked.
- The ladders keep their wells, and the chosen plants fill the others from the left, in the loading
  sheet's order. Outline all skips the empty wells.
- No lane fails, and no band is faint. The rerun curves as much as the first run, but has its own
  tilt and travels farther. The same choice always makes the same picture.
- Each run has its own loading sheet, steps and flags, and Next doubt keeps to the open one. The
  rerun's lanes are R1 to R20.
- A plant's two lanes share a row, under the first lane's name, with a lane such as `19+R10`. They
  join by their numbers, whatever they're named, and only if each run has just one plant lane with
  that plant's well number. A rerun lane that can't join gets its own row, after the others.
- The table, pairs, answer key and exports use the joined rows, whichever run is open. The bands
  file gives each mark its own lane.
- Remove rerun asks first, and Start over removes the rerun too. Undo covers making, scoring and
  removing it, and goes back to the run that was open at the time.

### Saved work

- Each gel is saved by itself, with its rerun, and always opens at its first run.
- A scoring that can't be read opens blank and says so. Its data is kept until you change that gel.
- While storage is full or blocked, the page says so, and tries again at each change.
- A scoring that was saved with a tolerance under 2.5% opens at 2.5%, with all else kept.
- The first release saved all gels in one text. That's never written again, and each gel is read
  from it until you change that gel.

## Limits

**The results follow your scoring, and can be wrong about the plants.** When one band is read as
two, it can tell true duplicates apart, or be called unique to each of two plants.

- A smeared lane shows absence until you say that it failed, so a band can be wrongly called unique.
- A lane with no reference on one side still shows absence, though its sizes may be well out.
  Failing an outermost ladder often loses a duplicate.
- A run is sized across the gap where a size is left out, and can be several percent out there. With
  a rerun, one band can then be read as two.
- A mark that you nudge up to 6 pixels off its band isn't flagged, in a plant or in a ladder, though
  it can split a band in two.
- A certain mark where there's no band isn't flagged. If you move a mark well off its band, Find in
  this lane marks the band again, which clears the flag and leaves the stray mark certain.
- A plant with no outlined lane isn't counted, and the results don't warn of it. A band that it has
  can be called unique to another plant.
- A `?` can make a band look rarer or commoner than it is. One that's only ever marked as uncertain
  has a share of 0%, if any plant lacks it.
- A sound lane that really has few bands is flagged, and the flag can't be dismissed, even by a
  rerun.

**The page has been tried only in Chromium,** and Stet's pages are experimental. On a phone:

- With the Bands tool, which Outline all chooses, a swipe over a lane adds an uncertain mark and
  doesn't scroll the page. Undo removes the mark.
- The table's headings "Present" and "Missing" are cut short.

**Saved work can be lost.**

- It goes when the browser's data for the site is cleared, or a private window is closed. A browser
  that's killed can lose about the last minute.
- If two tabs change the same gel in the same instant, only one of the changes is kept.
- Changes that storage has refused last only until the tab is closed or reloaded, or another tab
  saves that gel.
- A damaged scoring isn't repaired, and your first change to that gel replaces it, even if you undo
  that. Damage that leaves valid data, such as one changed digit, isn't noticed.
- If the first release's text is cut short, the gels after the cut go with it. If damage there may
  have hidden a gel, every gel that has no scoring says so.
- Reload any tab that has an earlier release open. What you do in the first release, to a gel that
  you've changed here, is ignored. The others take today's saves for damaged ones, and a change made
  there replaces your work.

## What's proved

The proofs hold for every scoring, and go as far as the sizes, table, pairs, shares and unique bands
that the page is given. Working those out never panics. They say nothing of what's drawn or written
to a file, and they share the limits above: a *band* is a mark with its measured size, a *plant* is
a row, and a lane has *failed* only if you've said so.

**Sizes.** A *rung* is the depth of a known size in a lane.

- The references in use and the ends of the range are as "Sizes" says. If there's a range, every
  lane has rungs for its ends. Any other rung is between them, in order, and for a size that's
  certain in some reference. Moving an uncertain ladder mark changes no rung.
- A band has a size just when its lane worked and it's between that lane's first and last rungs. The
  size never contradicts a rung, and is never outside the range.
- To one side of all the references, the rungs are the nearest one's, at its marks wherever those
  are certain. Between just two, they're on the straight line that joins theirs, to the nearest
  pixel. Between three or more, as on a fully labeled gel, they're only proved to be in order.

**The table and the pairs**

- Each plant lane is in just one row, with its own marks and its well's number, and a reference is
  in none. Two lanes share a row just when "Reruns" says that they join, and a rerun lane that's by
  itself comes after the others.
- Groups never overlap, and each band that has a size is in exactly one. No group is wider than the
  tolerance, and no two neighbors could be joined within it.
- Each cell is a `1`, a `0`, a conflict or another `?` just as "Presence and absence" says. A lane
  that says nothing leaves the symbols as the plant's other lane would have them alone.
- The full list has each pair that can't be told apart, once, with the evidence that "Pairs" gives
  it.
- Each share, and which bands are or may be unique, is as "Shares and unique bands" says. A plant's
  unique bands are listed once each, from the largest down. Unique bands are ruled out just when
  there's none, no `?`, and no mark that's cut off.
- No two of the sizes that are chosen for the comparison overlap, given their places and widths.

**Harms that can't happen.** These are in site/src/rules/harms.stet, and *like size* means within
the tolerance.

- A mark, however uncertain, is never taken for an absence of a size like its own. If it's beyond
  the range, that holds whatever its real size is. The one exception is a mark in a lane that says
  nothing, when the plant's other lane shows absence.
- Two plants are never told apart if each one's certain bands in the range have marks of like size
  in the other. The pair may still have too little data.
- Two plants are never "Identical" if one has a certain band in the range, and the other has no mark
  that could be within twice the tolerance of it (6.09% for 3%). Nor are they a "Match with gaps",
  unless there's a rerun and either the runs disagree about that band, or its group reaches beyond
  the range of each of the other plant's scored lanes.
- Two plants are never "Identical" while either has a mark that's cut off.
- A plant whose lanes all failed is never ruled out as a duplicate, and never counted as one.
- A band is never called unique while another plant's lanes have all failed, or while another plant
  has a mark of like size, however uncertain.
- Unique bands are never ruled out while some way of filling the table's gaps would give one of
  several plants a group of its own. Bands beyond the ladders themselves aren't considered.
- A share is under 100% only if some lane shows absence.
- No size group is unique to two plants.
- A conflict never tells two plants apart, and never counts as agreement.
- Whatever a tool does to one run, the other run's plant lanes keep their marks and sizes.

**Editing.** These cover only calls that don't panic.

- Lanes never overlap, and no two marks share a depth. A saved scoring is checked for this as it's
  loaded, and for the order of its rerun's plants.
- Adding, moving, annotating, doubting or removing a mark changes nothing else in its lane, and a
  moved mark keeps its uncertainty and its note. Adding, changing or removing a lane changes no
  other.
- No press or drag on the gel, and none of the helping buttons, changes a mark's uncertainty or
  note, or whether a lane failed.
- The mark that's chosen for a click is certain only if the lane's trace has a clear peak there.
- Landing a mark puts it on a band that's within 6 pixels and has no other mark that close, or
  leaves it alone if there's none.
- Changing one run's lanes changes neither the other run's nor which plants were rerun. Making or
  removing a rerun leaves the first run as it was, and making one never replaces another.
- Neither Start over nor Remove rerun runs without a yes to its question. The compiler checks that
  every control saves through the editor, which keeps Undo's history, and that only those two and
  making a rerun replace the whole scoring.

## What's only tested

- **A band's size between three or more references is only tested,** as is whether it gets one. The
  tests have curves that were worked out by hand, and the true sizes for every choice of ladders.
- The whole method is tested at a tolerance of 3%. On 45 gels, every band must be found, every size
  be within 3% of the truth, and every true duplicate be listed. On 20 gels, rerunning the doubtful
  plants must leave no gap or conflict, and just the true duplicates.
- Every tolerance is tried on 15 gels. The finest is also tried on generated gels with reruns, where
  no plant may be absent from a band that it really has.
- Plain models check that an uncertain size stays in use and where it's placed, the sizes between
  rungs, which groups are joined first, and the three files. Doubting a size that's certain in
  another ladder must move no band's size by over 2%.
- Finding bands and measuring their peaks are tested, and so are the flags, for the mistakes in
  site/src/gel/warnings.tests, and the warnings in the files.
- The rerun's picture, which plant is in each of its wells, and which plants start ticked are
  tested.
- Page tests check that each control changes the right mark, lane and run, and nothing else. They
  cover landing on the nearest band, Undo, a second tab, double clicks, and old and damaged saves.
  Two `tested claim`s check after each event that the selection and the open run are there.
- Page tests also read back what's shown, such as each row's name and lane numbers, the shares, the
  sentences and their order, the comparison, the answer key and the example above.

## The code

| In site/src | What's there |
|-|-|
| rules/ | Lanes, sizes, joining, groups, the table, pairs, shares and exports, with their claims |
| gel/ | Making up a gel, photographing it, finding its bands, flagging lanes and straightening it |
| state/ | What's saved, open, selected and being dragged, double clicks, and Undo |
| views/ | What's drawn |

A module's tests are beside it. A subject that crosses several modules has a file at the top of
site/src, such as tolerance.tests, and driving.tests has the page tests' helpers.

Saved marks are positions on a generated picture. So a change to gel/gel.stet or gel/plants.stet
that moves any band also needs new storage keys in state/notebook.stet. Tests in gel/gel.tests fail
if the sample gels or their reruns change.

The page uses Stet's look, icons, data_table, zoomable, undo, dialog, tabs, toasts, tooltips and
shortcuts. It leaves out extra/panes, because the gel's shape sets the size of the panel beside it,
and widgets/menus, because the few exports all fit in view. It leaves out widgets/combobox too,
since sixteen plants fit in a plain select or a list of checkboxes.
