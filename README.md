# Gel Band Scorer

A web page for finding duplicates in a garden's collection of rare plants. You mark the bands on a
DNA gel, the page sizes them against reference lanes, and it lists the pairs of plants that it can't
tell apart. The gels are generated, and each hides two or three true duplicates.

It's written in Stet, whose pages are experimental, and has been tried only in Chromium. It has no
server, and keeps your work in the browser. `stet run --watch` serves it, and `stet release` writes
it to site/dist.

## Using it

Each of the first three steps has a button that does it for you, and can also be done by hand.

1. **Outline lanes.** With the Lanes tool, drag across a lane or click its well.
2. **Mark bands.** With the Bands tool, click a band. A faint one starts out uncertain, and so does
   a mark where the page sees no band. A mark that you drag to within 6 pixels of a band lands on
   it, unless another mark is that close to it. The keys move a mark a pixel at a time.
3. **Label references.** Select a ladder's lane, and say which ladder it contains. Dotted lines then
   follow each known size across the gel, and Straighten redraws the gel as if it had run evenly.
4. **Review doubts.** Look closely at each faint band, confirm it or leave it uncertain, and add a
   note. Say which lanes failed: the page points out likely ones, but only you can decide.

The pairs and the presence table are below the gel. They can be exported as CSV, as can the bands
with their notes. You can compare any two plants side by side, and check your result against the
gel's true duplicates. `?` lists the shortcuts. Undo goes back 200 steps, until you reload, open
another gel, or change this one in another tab. Start over asks first, clears only the open gel, and
can be undone.

The table also gives the share of plants that have each band, and says who alone carries one, which
shows what to propagate first.

If a lane failed or has gaps, **Rerun plants** runs the plants that you choose on a second gel. Score
it in the same way, switching between First run and Rerun, and the results read both together.

**A double click's second half never acts on something that its first half brought under the
pointer.** If a click scrolls the page, opens or closes a dialog, or moves the gel, another within
half a second and 10 screen pixels (30 for a finger) does nothing. Quick clicks on a control that
stays put all count.

## The rules

From the brief:

- **Uncertain bands and failed lanes are missing data (`?`), and never absence (`0`).**
- **Each marked band belongs to at most one size group.**
- **A band beyond the reference range has no size,** and so no group.

Where the brief is silent, these hold. They're for a plant with one lane, and Reruns, below, says
how two are read together.

- A plant is absent from a group only if it has no mark within the tolerance of that group. So a
  boundary between two groups can't tell plants apart. A band that's beyond the range counts as near
  the groups that are within the tolerance of that end, since its size isn't known.
- A lane with no certain band in the range is missing data too. In any other lane, an unmarked band
  counts as absent, so the lane is flagged if the photograph shows one in the range.
- A group's largest and smallest sizes differ by no more than the tolerance, which starts at 3%.
  Uncertain bands are grouped like the rest, and a failed lane's bands aren't sized at all.
- The tolerance is from 2.5% to 10%, since a finer one reads one band as two. A scoring that was
  saved with less opens at 2.5%, with all else kept.
- A reference's marks get its ladder's sizes in order, so it's used only if it has one mark for each.
  **An uncertain ladder mark is never measured from,** though it keeps the others in step.
- A run's reference range goes from the largest to the smallest of the sizes that are certain in
  every reference that's used. A size inside it stays in use if any of them has it certain. Where
  it's uncertain, it's *placed* between the nearest sizes that are certain in all of them, at the
  average fraction of the way that its certain marks have, to the nearest pixel.
- A size can't be placed, and is left out of its run, if no reference has it certain, or if in some
  reference it would be level with another size or on the wrong side of one. So is a size that one of
  the ladders lacks. The run is then sized across the wider gap, which can be several percent out.
  With a rerun, one band can then be read as two.
- A reference that's used is flagged if it has an uncertain mark. Unless it has another flag, the
  warning says which of its doubted sizes are placed from the others, and which are left out of this
  run. If one inside the range is left out and there's a rerun, it adds that the runs' sizes may
  disagree. It suggests failing the lane only if no range is left.
- A lane to the left or right of all the references is sized by the nearest one, and is flagged.
  One between the only two is flagged too, since it takes three to follow the gel's curve.
- Two plants can't be told apart if there's no group where one is present and the other absent. If
  they share no band, or have data for under half of the groups, the pair has "too little data".
  Such pairs are always exported, but are listed only on request, and aren't counted as duplicates.
- An end of the range is *shortened* if it would lie farther out were every reference's marks
  certain. If either plant has a mark beyond such an end, certain or not, a pair that would be
  "identical" is a "match with gaps", with the same counts, and the comparison says why.
- A lane has the number of the well nearest its middle, or the left one on a tie. That's so on the
  page and in the files, and a plant with no name is called "Lane N".
- Each lane of a run is one plant, even if two have the same name or number.
- A lane is flagged if it isn't over just one well, has no name or another well's, or is labeled
  as a ladder that the loading sheet doesn't have there.
- A lane is flagged as a likely failure if it's empty, smeared, or has under half the usual bands.
- A flag changes no result, since only you can say that a lane failed. But **every exported row that
  names a plant has its warnings,** in the last column, or the last two for a pair. The cell has the
  lane's own warning, and then `Check reference lane N.` for each flagged reference, from the left.
- In the comparison, every group has its symbol, and no size overlaps another. Where they crowd, the
  sizes at which both plants are absent are all left out before any other is, and a difference goes
  last. A narrow screen shows no sizes.

## Reruns

These must always hold:

- **A plant is never absent from a group that either lane has a mark near,** and a conflict never
  tells plants apart or counts as agreement.
- **Nothing that you do on one run changes a mark or a band's size on the other.**
- **Each plant lane is in exactly one row,** and wells that hold different plants never share one.

**Making one.** A gel has one rerun at most, of at least one plant. Those with any `?`, a flagged lane
or no row start ticked. The ladders keep their wells, and the chosen plants fill the others from the
left, in the loading sheet's order. Outline all skips the empty wells. No lane fails, and no band is
faint. The rerun curves as much as the first run, but has its own tilt and travels farther. The same
choice always makes the same picture.

**Scoring it.** Each run has its own loading sheet, steps and flags, and Next doubt keeps to the open
one. The rerun's lanes are R1 to R20. A band is sized only by its own run's references, and both
runs' sizes form one set of groups, at one tolerance.

**Joining.** A plant's two lanes share a row, under the first lane's name, with a lane such as
`19+R10`. They join by their numbers, whatever they're named, and only if each run has just one plant
lane with that plant's well number. A rerun lane that can't join gets its own row after the others,
and is flagged. As with any flag, saying that the lane failed settles it.

**Reading two lanes.** A failed lane says nothing, and nor does one whose run has no range. So their
marks have no size, and are near no group. Any other lane shows presence and absence by the rules
above, with two additions. It shows absence only from a group that's wholly within its own run's
range, and a mark beyond that range is also near every group that reaches past that end. The plant is:

- `1` if one lane shows presence, and the other doesn't show absence;
- `0` if one shows absence, and the other has no mark near;
- otherwise `?`. Presence against absence is a *conflict*, whose `?` looks different and says why.
  The results ask you to check both lanes, though neither is flagged for it.

**Results.** The table, pairs, answer key and exports use the joined rows, whichever run is open. A
mark beyond a shortened end, on either run, bars "Identical". The comparison shows each of a plant's
lanes, labeled and lined up by size. What's beyond a run's range is dimmed, and a lane whose run has
no range is named but not drawn. The bands file gives each mark its own lane. A warning cell has the
first lane's warning, the rerun lane's, `The runs disagree.` if there's a conflict, and then both
runs' flagged references, the first run's first.

**Keeping it.** The rerun is saved with its gel, which always opens at its first run. Remove rerun
asks first, and Start over removes it too. Undo covers making, scoring and removing it, and goes back
to the run that was open at the time.

## Shares and unique bands

These must always hold:

- **The shares, the counts and the sentences follow the table as it stands,** whichever run is open
  and however it's sorted.
- **No band is unique to two plants.**
- **The page never denies that a plant has a band of its own while missing data leaves that open.**

Each row is one plant, even if it has two lanes. A `?` of any kind is missing data here too, and
never counts as lacking a band.

**Share,** at the foot of the table, is the plants that have a `1` in a group, out of those that have
a `1` or a `0` there. It's a whole percent, with a half rounded up, or `?` if no plant has data.

**Unique** counts the groups where a plant has a `1` and every other plant has a `0`. So one `?` keeps
a band from being unique, and no band is unique while any plant's lanes have all failed. In a table
of one plant, none is unique.

Below the table, each plant that has any gets a sentence, in lane order, with its largest size first.
Then each group with just one `1` and any `?` gets one, in the same order, which says that its plant
*may be* the only one with it, and names every plant with that `?`, in lane order. With no sentence
of either kind, the page says that no plant *is known to* have a band of its own if the table has any
`?`, and otherwise that none has. It also says "is known to" if a plant has a mark beyond a shortened
end, since a doubted ladder mark may then hide such a band without leaving a `?`.

Any warning about lanes to check is repeated just above the sentences, and if the table has a `?`, a
note below them says how that's counted. With one plant, there's none of this. None is exported.

## Saved work

**Damage to one gel's scoring, or work on it, never costs you another gel's.** Each is saved by
itself. One that can't be read opens blank and says so, and its data is kept until you change that
gel. The first release saved all gels together. That text is never written again, and each gel is
read from it until you change that gel.

Work can still be lost in these ways:

- The browser's data for the site is cleared, or a private window is closed.
- A browser that's killed can lose about the last minute.
- If two tabs change the same gel in the same instant, only one of the changes is kept.
- While storage is full or blocked, changes last only until the tab is closed or reloaded, or
  another tab saves that gel. The page says so, and tries again at each change.
- A damaged scoring isn't repaired. Your first change to that gel replaces it, even if you undo that.
- Damage that leaves valid data, such as one changed digit, isn't noticed.
- If the first release's text is cut short, the gels after the cut go with it. If damage there may
  have hidden a gel, every gel that has no scoring says so.
- The first release doesn't see this one's saves. If it's still open in a tab, what you do there to a
  gel that you've changed here is ignored.
- Any other earlier release takes this one's saves for damaged ones. If it's still open in a tab,
  changing such a gel there replaces your work, so reload any old tab.

## What's proved, and what's tested

The proofs are for every input, and go from a scoring to the sizes, table, pairs, shares and
unique bands that the page is given. Working those out never panics. The proofs stop there: no claim
says what the page lists, counts or draws, or what's written to a file. The claims about editing cover
only calls that don't panic.

**The proofs are about your scoring, and not about the plants themselves.** In all that follows:

- A lane has *failed* only if you've said so. Until then, even a smeared lane can show absence.
- A *band* is a mark, with the size that's measured for it, and *like size* means within the
  tolerance. If a mark is a few pixels off, a lane has no reference on one side, or a size is left
  out of just one run, one real band can be read as two. It can then tell true duplicates apart, or
  be called unique to each of two plants.
- A *plant* is a row of the table. One that has no outlined lane isn't counted.

**Sizes,** on each run, from that run's lanes alone. A *rung* is the depth of a known size in a lane.

- The references in use are just those that didn't fail and have a mark for each size. Their marks
  get the ladder's sizes in order. Moving an uncertain one changes no rung of any lane.
- The ends of the range are the largest and smallest sizes that are certain in all of them. If there
  are two such sizes, every lane has a scale with a rung for each. Any other rung is between the
  ends, in order, and for a size that's certain in some reference. **That such a size stays in use,
  and where it's placed, is only tested.**
- A band has a size just when its lane worked and it lies between the first and last rungs of that
  lane's own scale. The size never contradicts a rung, and is never outside the reference range.
- To one side of all the references, the rungs are the nearest one's, which are at its marks wherever
  those are certain. Between just two, they're on the straight line from one to the other, to the
  nearest pixel.
- Between three or more, as on a fully labeled gel, the rungs are only proved to be in order. So
  **that a band there gets the right size, or is rightly left without one, is only tested.**

**The table and the pairs**

- Each plant lane, on either run, is in just one row, with the marks that were made in it, and a
  reference is in none. A row whose lanes all failed is all missing data.
- Two lanes share a row just when they're on different runs, and each is the only plant lane with
  the number of the same plant's well. A rerun lane that's by itself comes after the others. That the
  rerun's picture has that plant in that well is only tested.
- A row's lane number is that of the nearest well, or the left one on a tie. That the page and the
  files show this number is only tested.
- Groups never overlap, and each band that has a size is in exactly one. No group is wider than the
  scoring's tolerance, and no two neighbors could be joined within it.
- A plant is present, absent or in conflict just as "Reading two lanes" says, where:
  - a lane shows presence if it worked and has a certain band in the group;
  - it shows absence if it worked, has a certain band in its run's range, and has no mark within the
    tolerance of a group that's wholly in that range. A mark that's beyond the range counts as being
    at that end, or anywhere past it.
- Only an absence is given the symbol `0`. A lane that failed, or whose run has no range, leaves the
  symbols as the plant's other lane would have them alone.
- A pair is in the full list, once, just when no group has one plant present and the other absent.
  It has "too little data" just as the rules above say, and is "identical" just when the two share a
  band, have no missing data, and have no mark beyond a shortened end of either run.
- No two of the sizes that are chosen for the comparison overlap, given their places and widths.
  Which are left out, and that they're drawn there, is only tested.

**Shares and unique bands,** for any table

- A group's share is its `1`s out of its `1`s and `0`s, to the nearest percent, with a half rounded
  up. It has none just when no plant has data for it.
- A plant's unique bands are just the groups where it has a `1`, and there are other plants, which
  all have a `0`. Each is listed once, from the largest down.
- The bands that may be unique are just the groups with one `1` and any `?`, each with that plant
  and just those that have the `?`. Their order is only tested.
- Unique bands are ruled out just when the table has no `?`, none is unique, and no plant has a mark
  beyond a shortened end.
- That the page shows these for the current table, in the right column, row and sentence, with
  either run open and in any order, is only tested. site/src/shares.tests and views/unique_bands.tests have
  cases from end to end.

**Harms that can't happen,** which are in rules/harms.stet

- A marked band, however uncertain, is never taken for an absence of a size like its own. If it's
  beyond the range, that holds whatever its real size is. The one exception is a mark in a lane that
  says nothing, when the plant's other lane shows absence.
- Two plants are never told apart if each one's certain bands in the range have marks of like size
  in the other. The pair may still have "too little data".
- Two plants are never "identical" if one has a certain band in the range, and the other has no mark
  that could be within twice the tolerance of it (6.09% for 3%). Nor are they a "match with gaps",
  unless there's a rerun and either the runs disagree about that band, or its group reaches beyond
  the range of each of the other plant's scored lanes.
- Two plants are never "identical" while a doubted rung leaves one of their marks beyond a
  shortened end.
- A plant whose lanes all failed is never ruled out as a duplicate, and never counted as one.
- A conflict never tells two plants apart, and never counts as agreement.
- No size group is unique to two plants.
- A band is never called unique while another plant's lanes have all failed, or while another plant
  has a mark of like size, however uncertain.
- Unique bands are never ruled out while some way of filling the table's gaps would give one of
  several plants a group of its own, or while a doubted rung leaves a mark beyond a shortened end.
  Bands that are beyond the ladders themselves aren't considered.
- A share is under 100% only if some lane shows absence. A `?` can still make a band look rarer or
  commoner than it is, since that plant is left out.
- Whatever a tool does to one run's lanes, the other run's plant lanes keep their marks and sizes.

**Editing**

- Lanes never overlap, and a lane never has two marks at one depth.
- Adding, moving, annotating, doubting or removing a mark changes nothing else in its lane. A moved
  mark keeps its uncertainty and its note. Adding, changing or removing a lane changes no other.
- No press or drag on the gel, and none of the helping buttons, changes a mark's uncertainty or
  note, or whether a lane failed. That they do their jobs, and on the right mark, is only tested.
- The mark that's chosen for a click is certain only if the lane's trace has a clear peak there.
  Measuring the peaks, and adding that mark, are only tested. It stays certain wherever you drag it.
- Landing a mark puts it on a band that's within 6 pixels and has no other mark that close, or leaves
  it alone if there's none. Finding the bands, that it takes the nearest, and that a drag lands its
  mark while a click or a key doesn't, are only tested.
- Changing one run's lanes changes neither the other run's nor which plants were rerun. Making or
  removing a rerun leaves the first run as it was, and making one never replaces another.
- Neither Start over nor Remove rerun runs without a yes to its question.
- The compiler checks that every control saves through the editor, which keeps Undo's history. Only
  Start over, and making or removing a rerun, ask it to replace the whole scoring.

**Checked at run time:** when a saved scoring is loaded, its lanes and marks must be in order, and so
must its rerun's plants.

**Only tested**

- The curve through three or more references, by examples that were worked out by hand, and against
  the true sizes for every choice of ladders.
- That a row has its first lane's name, and that each exported row has its plant's warnings.
- That a scoring that's untrue to the gel is flagged, for the mistakes in gel/warnings.tests. A mark
  that you've confirmed where there's no band isn't flagged, and nor is a mark that you've nudged up
  to 6 pixels off its band.
- Where an uncertain size is placed, the sizes between rungs, which neighboring groups are joined
  first, and the three CSV files. These are compared with plain models on generated input.
- That doubting a size which is still certain in another ladder moves no band's size by over 2%, on
  either run of generated gels.
- That each control changes what it should and nothing else, with saving, Undo and a second tab.
  That the selection and the open run are there are `tested claim`s, tried after each event of a
  test.
- That a double click's second half is dropped, for fourteen kinds of click at two window sizes.
- Which plants start ticked, the rerun's picture, that each tool and link goes to the right run, and
  that the comparison's strips line up. site/src/rerun.tests has seven reruns from end to end.
- That damage to one gel, or a save of it, leaves the others alone, and that old saves still open.
- Finding bands, the warnings, the answer key, and all that the page draws. The page tests that need
  a canvas or layout run in Chromium.
- That the whole method is accurate at a tolerance of 3%. One test scores 45 generated gels from their
  photographs, and expects every band to be found, every size to be within 3% of the truth, and every
  true duplicate to be listed. Another reruns the doubtful plants of 20 gels, and expects no gap or
  conflict, and just the true duplicates. Every tolerance is tried on 15 gels, and the finest on
  generated gels with reruns, where no plant may be absent from a band that it really has.

## The code

| In site/src | |
|-|-|
| rules/ | Lanes, sizing, joining two runs, groups, the table, pairs, shares and exports, as plain functions with their claims |
| gel/ | Making up a gel or its rerun, photographing it, finding its bands, flagging lanes and straightening it |
| state/ | What's saved, selected and being dragged, double clicks, and Undo |
| views/ | What's drawn |

Saved marks are positions on a generated picture. So a change to gel/gel.stet or gel/plants.stet
that moves any band also needs new storage keys in state/notebook.stet. A test in gel/gel.tests
fails if the bands of fifteen sample gels move, and another if three sample reruns' pictures change.

The page uses Stet's look, icons, data_table, zoomable, undo, dialog, tabs, toasts, tooltips and
shortcuts. It leaves out extra/panes, because the gel's shape sets the size of the panel beside it,
and widgets/menus, because the few exports all fit in view. It leaves out widgets/combobox too: a gel
has only sixteen plants, so two are compared with plain selects, and a rerun's are ticked in a list
that shows them all.
