// Wording that the page's sentences share.

// Lists one or more, as in "500, 300 and 150".
pub fn listed(items: [Text]) -> Text {
  require not items.is_empty()

  last = items.size - 1
  if last == 0 { items[0] } else { "{items[..last].join(", ")} and {items[last]}" }
}

expect listed(["Ash"]) == "Ash"
expect listed(["Ash", "Oak"]) == "Ash and Oak"
expect listed(["Ash", "Oak", "Yew"]) == "Ash, Oak and Yew"
