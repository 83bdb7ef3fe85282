// The two pages of rules.
import ../test_helpers/sitting { screen_after }

test "the rules open on their first page, and Space turns to the other" {
  first = screen_after(1, "?")
  expect first.contains("Page 1 of 2   Space next page")
  expect screen_after(1, "? ").contains("Page 2 of 2   Space first page")
  expect screen_after(1, each("?  ", "? ??")) == first
  expect screen_after(1, "? {each("?", "\r", "\x1b")}") == screen_after(1, "")
}

test "each paragraph of the rules is whole, and has a blank line on either side" {
  (keys, start, end) = each(
    ("?", "A fall does", "and which way."),
    ("? ", "A step, a strap", "take it back."),
    ("? ", "To run, press Shift with an arrow, or a capital H, J, K or L.", "the whole run."),
    ("? ", "Your score is", "under par."),
  )
  paragraphs = screen_after(1, keys).split_text("\n\n").map(each => each.words().list().join(" "))
  expect paragraphs.any(paragraph => paragraph.starts_with(start) and paragraph.ends_with(end))
}

test "the rules explain marks and trails" {
  rules = screen_after(1, "?").words().list().join(" ")
  expect rules.contains("A mark shows where a thing will end up")
    and rules.contains("or ╭A2╮ above")
  expect rules.contains("A trail, ►►, shows where it falls from and which way.")
}

test "the rules explain the score" {
  rules = screen_after(1, "? ").words().list().join(" ")
  expect rules.contains(
    "Your score is all the damage, dents too, and your moves: steps, and straps"
  )
  expect rules.contains("Each earns a star at or under par.")
}

test "the rules give the real weights and limits" {
  rules = screen_after(1, "?").lines().map(line => line.words().list().join(" ")).join("\n")
  for fact in ["deckhand, weight 1", "eggs, weight 1", "box, weight 2", "crate, weight 5"] {
    expect rules.contains(fact)
  }

  expect rules.contains("/\\ can take 9 damage") and rules.contains("═╛ can take 2 damage")
}
