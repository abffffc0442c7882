// The reasons why a lane can be flagged, and what the page says about each.
import ../rules/scale { BasePairs }
import ../wording { listed }

pub type Concern =
  // Any lane can have this one.
  | off_well
  // These are a reference's.
  | miscounted(marked: Int, expected: Int)
  | misspaced  // The gaps between its marks don't fit the ladder.
  | off_band   // The gaps fit, but one of its bands has no mark on it.
  | mislabeled
  | too_uncertain
  | doubted(placed: List<BasePairs>, left_out: List<BasePairs>, may_disagree: Bool)
  // These are a plant's.
  | unlabeled_ladder
  | empty_well
  | unnamed(loaded: Text)
  | misnamed(loaded: Text)
  | unjoined
  | empty
  | sparse
  | smeared
  | unmarked(bands: Int)
  | uncorrected
  | uncurved

pub fn Concern.advice(self) -> Text {
  match self {
    :off_well =>
      "This outline isn't over the middle of just one well, so it's unclear whose bands these are."
    :miscounted(marked, expected) => "This ladder has {expected} bands, but the lane has {marked.with_noun("mark", "marks")}. It isn't used until they agree."
    // Both are signs of one mistake, so they get the same advice.
    :misspaced | :off_band => "These marks aren't spaced as this ladder's bands should be. One may be on the wrong band, which would throw off the sizes."
    :mislabeled =>
      "The loading sheet doesn't have this ladder here. If the label is wrong, so are the sizes."
    :too_uncertain => "Nothing can be sized until two bands are certain in every reference. Confirm more of these, or say that the lane failed."
    :doubted(placed, left_out, may_disagree) => advice_on_doubts(placed, left_out, may_disagree)
    :unlabeled_ladder => "The loading sheet has a ladder here, but it's being scored as a plant."
    :empty_well => "The loading sheet has nothing in this well, so this lane has a row of its own."
    :unnamed(loaded) => "The loading sheet has {loaded} here, but this lane has no name."
    :misnamed(loaded) =>
      "The loading sheet has {loaded} here, but this lane has another well's name."
    :unjoined => "This lane can't join its plant's first lane, so it has a row of its own. Each run needs just one plant lane at that plant's well."
    :empty => "There's no certain band in the reference range, so this counts as missing data. Did the lane fail?"
    :sparse => "There are far fewer bands than usual. If the lane failed, say so, or its gaps count as absences."
    :smeared => "This lane is smeared, so it may have lost bands. If it failed, say so, or its gaps count as absences."
    :unmarked(bands) => "The photograph shows {bands.with_noun("band", "bands")} with no mark. An unmarked band counts as absent, so if in doubt, mark it as uncertain."
    :uncorrected => "There's no reference on one side, so uneven running isn't corrected here."
    :uncurved => "Two references can't show how the gel curves, so the sizes here may be well out. Use a third."
  }
}

fn advice_on_doubts(placed: [BasePairs], left_out: [BasePairs], may_disagree: Bool) -> Text {
  var advice = sentence_on(placed, "placed from the other references")
  advice += sentence_on(left_out, "left out of this run")
  if may_disagree { advice += "The runs' sizes may disagree. " }
  "{advice}Confirm {if placed.size + left_out.size == 1 { "it" } else { "them" }} if you can."
}

fn sentence_on(sizes: [BasePairs], fate: Str) -> Text {
  match sizes {
    [] => ""
    [size] => "The mark for {size} bp is uncertain, so that size is {fate}. "
    else => {
      numbers = listed(sizes.map(size => "{size}"))
      "The marks for {numbers} bp are uncertain, so those sizes are {fate}. "
    }
  }
}
