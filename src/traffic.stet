// Made-up traffic from a week of testing. Only the replay uses it.
import random
import ./answer_sheet { Question, Seat, questions, seats }
import ./page { Change, PageNumber }
import ./page_file { PageCount }

pub data Answer { room: PageNumber, seat: Seat, question: Question, letter: u8 }

// A student saves an answer, or a teacher reviews the room's sheet.
pub type Request = save(Answer) | review(PageNumber)

pub fn Answer.change(self) -> Change {
  Change { page: @room, offset: answer_sheet.offset_of(@seat, @question), bytes: [@letter] }
}

pub fn Request.room(self) -> PageNumber {
  match self {
    :save(answer) => answer.room
    :review(room) => room
  }
}

pub fn Request.describe(self) -> Text {
  match self {
    :save(Answer { room, seat, question, letter }) =>
      "room {room} seat {seat} question {question}: {Char(letter)}"
    :review(room) => "room {room} review"
  }
}

pub type Traffic { rng: random.Rng, rooms: PageCount }

pub fn Traffic.new(seed: Int, rooms: PageCount) -> Traffic {
  Traffic { rng: random.new(seed), rooms }
}

// Half of the traffic comes from the busiest hundredth of the rooms.
fn Traffic.next_room(edit self) -> PageNumber {
  among = if @rng.below(2) == 0 { @rooms.ceil_div(100) } else { @rooms }
  @rng.below(among)
}

pub fn Traffic.next_answer(edit self) -> Answer {
  Answer {
    room: @next_room(),
    seat: @rng.below(seats),
    question: @rng.below(questions),
    letter: u8('A') + u8(@rng.below(4)),
  }
}

pub fn Traffic.next_request(edit self) -> Request {
  if @rng.below(4) == 0 { :review(@next_room()) } else { :save(@next_answer()) }
}

// The answers that the store has acknowledged, kept apart from it so that it can be checked.
pub type Acknowledged { by_room: Map<PageNumber, List<Answer>> = Map() }

pub fn Acknowledged.new() -> Acknowledged { Acknowledged {} }

pub fn Acknowledged.add(edit self, answer: Answer) {
  @by_room.get_or_insert(answer.room, []).push(answer)
}

// This works out its own offsets, so that it can catch a mistake in those of the changes.
pub fn Acknowledged.sheet(self, room: PageNumber) -> [u8; page.body_size] {
  var sheet = [u8(0); page.body_size]
  if @by_room.get(room) is some(answers) {
    for answer in answers {
      sheet[answer.seat * questions + answer.question] = answer.letter
    }
  }

  sheet
}
