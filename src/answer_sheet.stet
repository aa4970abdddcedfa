// Each room has one page, which is its answer sheet: a row for each seat, with a letter or a zero
// for each question.
import ./page { Offset }

pub const seats = 34
pub const questions = page.body_size / seats

pub type Seat = Int where 0 <= it < seats
pub type Question = Int where 0 <= it < questions

pub fn offset_of(seat: Seat, question: Question) -> Offset { seat * questions + question }

pub fn row(sheet: [u8; page.body_size], seat: Seat) -> [u8] {
  sheet[offset_of(seat, 0)..][..questions]
}

// Has a line for each seat.
pub fn draw(sheet: [u8; page.body_size]) -> Text {
  var drawn = ""
  for seat in 0..seats {
    drawn.add("seat {seat.zero_pad(2)} {draw_row(row(sheet, seat))}\n")
  }

  drawn
}

// Has a dot for each question that the seat hasn't answered.
pub fn draw_row(answers: [u8]) -> Text {
  var drawn = ""
  for letter in answers {
    drawn.push_char(if letter == 0 { '.' } else if letter.is_letter() { Char(letter) } else { '?' })
  }

  drawn
}
