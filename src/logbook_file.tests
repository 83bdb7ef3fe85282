import ./test_helpers/solutions { attempt_of, played }

const moment = Moment.from_ms(1_800_000_000_123) + 456us

// Flight 2 has two different records, and flight 1 is under way.
fn sample() -> Logbook {
  var book = Logbook.new()
  _ = book.records.enter(attempt_of(:gentle_2))
  fastest = attempt_of(:quick_2)
  records_set = book.records.enter(fastest)
  book.put_place(Dated { value: Position { attempt: played(1, ">>>.^") }, at: moment })
  book.put_place(Dated { value: Position { attempt: fastest, records_set }, at: moment + 1s })
  book.last_flight = Dated { value: 1, at: moment + 1s }
  book.mark_saved()
  book
}

test "a logbook reads back as it was" {
  book = each(Logbook.new(), sample())
  expect decode(encode(book).bytes) == Reading { book }
}

// Whatever the damage, nothing is made up.
fn expect_only_sound_entries(book: Logbook) {
  whole = sample()
  for level_index, position in book.places { expect whole.places.get(level_index) == position }
  expect book.last_flight is none or book.last_flight == whole.last_flight
  expect whole.merged_into(book, moment).records == whole.records
}

test "a changed byte is noticed, and costs no more than the lines that it touches" (
  at: Size,
  flips: u8,
) {
  var contents = encode(sample()).into_bytes()
  contents[at % contents.size] ^= max(flips, 1)
  Reading { book, is_damaged } = decode(contents)
  expect is_damaged and book.places.size > 0 and book.records.get(1, :moves) is not none
  expect_only_sound_entries(book)
}

test "a file that's cut short is noticed" (at: Size) {
  contents = encode(sample()).into_bytes()
  Reading { book, is_damaged } = decode(contents[..at % contents.size])
  expect is_damaged
  expect_only_sound_entries(book)
}

test "a lost line is noticed, and the others are kept" {
  text = encode(sample())
  var lines = text.lines()
  _ = lines.remove(each(0..lines.size))
  Reading { book, is_damaged } = decode(concat([lines.join("\n"), "\n"]))
  expect is_damaged and book.places.size > 0
  expect book.records.get(1, :moves) == sample().records.get(1, :moves)
  expect_only_sound_entries(book)
}

test "junk is damage, and spares what's around it" (junk: List<u8>) {
  expect decode(junk) == Reading { book: Logbook.new(), is_damaged: true }
  expect decode(concat([junk, "\n", encode(sample())]))
    == Reading { book: sample(), is_damaged: true }
}

type LineEnd = lf | cr_lf | lost | byte(u8) | char(Char)

fn LineEnd.bytes(self) -> List<u8> {
  match self {
    :lf => concat(["\n"])
    :cr_lf => concat(["\r\n"])
    :lost => []
    :byte(byte) => [byte]
    :char(char) => concat(["{char}"])
  }
}

fn expect_line_ends_cost_nothing(ends: [LineEnd]) {
  text = encode(sample())
  expect text.lines().size == ends.size

  var contents = List<u8>()
  for index, line in text.lines() { contents.extend(concat([line, ends[index].bytes()])) }
  is_damaged = ends.any(end => end.bytes().utf8() is not some("\n" | "\r\n"))
  expect decode(contents) == Reading { book: sample(), is_damaged }
}

test "every entry is kept whatever its line ends are, and all but LF and CR LF are damage" (
  ends: [LineEnd; 6],
) {
  expect_line_ends_cost_nothing(ends)
}

test "any one line end can be CR LF, lost, or any byte" {
  var ends = [LineEnd.lf; 6]
  odd = [LineEnd.cr_lf, LineEnd.lost] + List.filled_by(256, byte => LineEnd.byte(u8(byte)))
  at = each(0..ends.size)
  for end in odd {
    ends[at] = end
    expect_line_ends_cost_nothing(ends)
  }
}

test "an entry outlives its line end even if the one beside it is spoiled" (at: Size, flips: u8) {
  text = encode(sample())
  var lines = text.lines().map(line => copy line.bytes)

  // This is the moves record, which flight 2's place makes up for.
  edit spoiled = lines[2]
  spoiled[at % spoiled.size] ^= max(flips, 1)
  expect decode(lines.join(each("", " ", "\r").bytes))
    == Reading { book: sample(), is_damaged: true }
}

test "blank lines at the end aren't damage" {
  expect decode(concat([encode(sample()), each("\n", "\r\n", " \n ")]))
    == Reading { book: sample() }
}

test "an empty file is damaged" { expect decode([]).is_damaged }

fn file_with(entry: Str) -> List<u8> { concat([line_for(entry), line_for(`{"end":1}`)]) }

fn place_entry(level_index: Int, actions: Str, records_set: Str = "") -> Text {
  `{"place":{"level_index":`
    + "{level_index},\"actions\":[{actions}],\"records_set\":[{records_set}],"
    + `"at":"2027-01-08T00:00:00.000Z"}}`
}

fn waits(turns: Size) -> Text { List.filled(turns, `"wait"`).join(",") }

test "what the rules couldn't have produced is damage, even with the right checksum" {
  expect not decode(file_with(place_entry(0, waits(16)))).is_damaged

  entry = each(
    place_entry(0, waits(17)),  // The eggs are crushed on turn 16.
    place_entry(0, `{"walk":"up"}`),
    place_entry(0, `{"strap":"left"}`),
    place_entry(0, waits(16), records_set: `"moves"`),
    place_entry(each(-1, 8), ""),
    json.encode(Entry.win(Win { level_index: 0, actions: List.filled(each(0, 16), Action.wait) })),
    json.encode(Entry.win(Win { level_index: 1, actions: attempt_of(:best_1).actions })),
  )
  expect decode(file_with(entry)) == Reading { book: Logbook.new(), is_damaged: true }
}
