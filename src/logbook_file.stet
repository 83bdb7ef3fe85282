// The logbook as it's saved. Each entry is a line with its own checksum, so that damage to one
// spares the rest. Only actions are saved, and the rules work out the holds and scores again.
import crc
import json { Json }
import ./attempt { Attempt }
import ./flight { Action }
import ./levels
import ./logbook { Dated, Logbook }
import ./place { Position }
import ./score { Measure }

// The last entry counts the others, so that a lost line is noticed.
type Entry = win(Win) | place(SavedPlace) | last_flight(LastFlight) | end(Size)

data Win { level_index: levels.Index, actions: List<Action> }

data SavedPlace {
  level_index: levels.Index,
  actions: List<Action>,
  records_set: List<Measure>,
  at: Moment,
}

data LastFlight { level_index: levels.Index, at: Moment }

Entry is Json { is_saved = true }

const checksum_size = 8

// What was sound, and whether anything wasn't.
pub data Reading { book: Logbook, is_damaged: Bool = false }

pub fn encode(book: Logbook) -> Text {
  var entries = List<Entry>()
  for level_index in 0..levels.all.size {
    for measure in Measure.all {
      if book.records.get(level_index, measure) is some(record) {
        entries.push_unique(:win(Win { level_index, actions: record.actions }))
      }
    }

    if book.places.get(level_index)
        is some(Dated { value: Position { attempt, records_set }, at, .. }) {
      entries.push(:place(SavedPlace { level_index, actions: attempt.actions, records_set, at }))
    }
  }

  if book.last_flight is some(last) {
    entries.push(:last_flight(LastFlight { level_index: last.value, at: last.at }))
  }

  entries.push(:end(entries.size))
  entries.map(entry => line_for(json.encode(entry))).join("")
}

fn line_for(entry: Str) -> Text { "{checksum(entry.bytes)} {entry}\n" }

fn checksum(entry: [u8]) -> Text { crc.crc32(0, entry).hex(checksum_size) }

pub fn decode(contents: [u8]) -> Reading {
  var book = Logbook.new(), lines = 0, restored = 0, promised: Size? = none
  written = contents.trim_end()
  for line in written.split('\n') {
    lines += 1
    entry = entry_in(line.strip_suffix("\r") else line) else {
      salvage(edit book, line)
      continue
    }

    if entry is :end(count) { promised = count }
    if restore(edit book, entry) { restored += 1 }
  }

  has_last_line_end = contents[written.size..].has('\n')
  Reading { book, is_damaged: restored < lines or promised != lines - 1 or not has_last_line_end }
}

// Restores the intact entries in a damaged line, which has several if line ends were lost or
// changed. An entry's only space is the one after its checksum.
fn salvage(edit book: Logbook, line: [u8]) {
  var previous = line[..0]
  for word in line.split(' ') {
    if previous.size >= checksum_size
        and leading_object(word) is some(object)
        and verified(previous.last_items(checksum_size), object) is some(entry) {
      _ = restore(edit book, entry)
    }

    previous = word
  }
}

// Returns as far as the brace that closes the first byte. No string in an entry has a brace.
fn leading_object(text: [u8]) -> [u8]? {
  if not text.starts_with("\{") { return none }

  var depth = 0
  for at, byte in text {
    if byte == '{' { depth += 1 }
    if byte == '}' { depth -= 1 }
    if depth == 0 { return text[..at + 1] }
  }

  none
}

fn entry_in(line: [u8]) -> Entry? {
  (sum, some(entry)) = line.cut(' ') else return none
  verified(sum, entry)
}

fn verified(sum: [u8], entry: [u8]) -> Entry? {
  if sum != checksum(entry).bytes { return none }
  json.decode_saved<Entry>(entry) catch _ { none }
}

// Returns false, and changes nothing, if the rules couldn't have produced the entry.
fn restore(edit book: Logbook, entry: Entry) -> Bool {
  match entry {
    :win(Win { level_index, actions }) => {
      attempt = Attempt.replayed(level_index, actions) else return false
      if not attempt.is_won() { return false }
      _ = book.records.enter(attempt)
    }
    :place(SavedPlace { level_index, actions, records_set, at }) => {
      attempt = Attempt.replayed(level_index, actions) else return false
      if records_set
          != Measure.all.filter(measure => attempt.is_won() and records_set.has(measure)) {
        return false
      }

      // If the flight's records were lost, this may be the best win that's left.
      _ = book.records.enter(attempt)
      book.put_place(Dated { value: Position { attempt, records_set }, at, is_saved: true })
    }
    :last_flight(LastFlight { level_index, at }) => book.last_flight = Dated {
      value: level_index,
      at,
      is_saved: true,
    }
    :end(_) => {}
  }

  true
}
