// What a sender can ask of `serve`, and how a line of its input says so.
import ./answer_sheet { Seat, questions, seats }
import ./page { Change, PageNumber }

// This doesn't count the line's ending.
pub const max_line_bytes = 65_536

pub table Mistake | message: Str {
  bad_request     | "bad request"
  out_of_range    | "out of range"
}

pub type Request =
  | save(List<Change>)
  | get(PageNumber, Seat)
  | progress(PageNumber)
  | status
  | mistaken(Mistake)

// The rooms that it names, in the order of its line.
pub fn Request.rooms(self) -> List<PageNumber> {
  match self {
    :save(changes) => changes.map(change => change.page)
    :get(room, _) | :progress(room) => [room]
    :status | :mistaken(_) => []
  }
}

// `line` comes without its ending. Returns none if it's blank.
pub fn parse(line: [u8], rooms: Size) -> Request? {
  // No line can reach a room that isn't there, or spill from one seat into the next.
  claim if result is some(:get(room, _) | :progress(room)) { room < rooms }
  claim if result is some(:save(changes)) {
    every change in changes { is_in_one_seat(change, rooms) }
  }

  if line.size > max_line_bytes { return :mistaken(:bad_request) }

  words = line.split(' ').filter(word => not word.is_empty())
  verb = try words.first()
  rest = words[1..]

  // All of the line's form is checked before any of its numbers, since that refusal comes first.
  if verb == "status" and rest.is_empty() { return :status }
  if verb == "get" and rest.size == 2 and rest.all(is_number) {
    return parse_get(rest, rooms) else :mistaken(:out_of_range)
  }

  if verb == "progress" and rest.size == 1 and is_number(rest[0]) {
    room = number_below(rooms, rest[0]) else return :mistaken(:out_of_range)
    return :progress(room)
  }

  if verb == "save" and not rest.is_empty() and rest.chunks(4).all(is_group) {
    return parse_save(rest, rooms) else :mistaken(:out_of_range)
  }

  :mistaken(:bad_request)
}

spec fn is_in_one_seat(change: Change, rooms: Int) -> Bool {
  change.page < rooms
    and change.offset < 34 * 120
    and change.offset % 120 + change.bytes.size <= 120
}

fn is_number(word: [u8]) -> Bool { word.all(byte => byte.is_digit()) }

fn is_group(words: [[u8]]) -> Bool {
  words.size == 4 and words[..3].all(is_number) and words[3].all(byte => byte is 'A'..='Z' | '.')
}

// A number that's too large for an Int is over any limit.
fn number_below(limit: Int, digits: [u8]) -> Int? {
  number = try digits.parse_digits(10)
  if number < limit { number } else { none }
}

fn parse_get(words: [[u8]], rooms: Size) -> Request? {
  :get(try number_below(rooms, words[0]), try number_below(seats, words[1]))
}

fn parse_save(words: [[u8]], rooms: Size) -> Request? {
  var changes = List<Change>()
  for group in words.chunks(4) {
    room = try number_below(rooms, group[0])
    seat = try number_below(seats, group[1])
    question = try number_below(questions, group[2])
    if question + group[3].size > questions { return none }

    bytes = group[3].map(letter => if letter == '.' { u8(0) } else { letter })
    changes.push(Change { page: room, offset: answer_sheet.offset_of(seat, question), bytes })
  }

  :save(changes)
}
