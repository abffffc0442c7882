// Chooses which sizes the comparison has room to print. Lengths are in the photograph's pixels.
import ../rules/pairs { Agreement }

pub data Label { text: Text, middle: Int, width: Int, agreement: Agreement }

// Without a gap, two sizes would read as one number.
const gap = 1

spec fn are_apart(a: Label, b: Label) -> Bool {
  2 * a.middle + a.width < 2 * b.middle - b.width or 2 * b.middle + b.width < 2 * a.middle - a.width
}

// The positions of the labels to print. A difference gets room first, and a group that both plants
// lack gets it only if no other has been left out.
pub fn that_fit(labels: [Label]) -> List<Int> {
  claim every a in result {
    every b in result { a == b or are_apart(labels[a], labels[b]) }
  }

  var shown = List<Int>()
  for kind in [Agreement.differ, :both_present, :unknown, :both_absent] {
    if kind == :both_absent and shown.size < labels.count(it => it.agreement != kind) { break }
    for at, label in labels {
      if label.agreement == kind and shown.all(other => has_room(label, labels[other])) {
        shown.push(at)
      }
    }
  }

  shown
}

fn has_room(a: Label, b: Label) -> Bool {
  2 * (a.middle - b.middle).abs() >= a.width + b.width + 2 * gap
}

test "where there's room for one size, it's the difference" {
  labels = Agreement.all.map(agreement => Label { text: "500", middle: 100, width: 13, agreement })
  expect that_fit(labels).map(at => labels[at].agreement) == [:differ]
}
