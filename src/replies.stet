// What each request gets, and what it changes, given the sheets that could be read.
import ./answer_sheet { Seat, seats }
import ./page { Change, Page, PageNumber }
import ./protocol { Mistake, Request }

pub type Reply =
  | saved
  | row(List<u8>)
  | counts(List<Size>)
  | status
  | mistaken(Mistake)
  | unavailable(PageNumber)

// A room that isn't here is unavailable.
pub type Sheets = Map<PageNumber, Page>

// The replies may only be sent once the changes are durable.
pub data Outcome { replies: List<Reply> = [], changes: List<Change> = [] }

// The changes of each save whose rooms are all available, in order.
spec fn accepted(requests: [Request], sheets: Sheets) -> [Change] {
  claim result.size == 0 or any request in requests { request is :save(_) }

  last = requests.last() else return []
  before = accepted(requests[..requests.size - 1], sheets)
  if last is :save(changes) and are_available(changes, sheets) { before + changes } else { before }
}

spec fn are_available(changes: [Change], sheets: Sheets) -> Bool {
  every change in changes { sheets.has(change.page) }
}

// A byte of a room is what the latest change that covers it says, or else what it `was`.
spec fn byte_after(changes: [Change], room: Int, at: Int, was: u8) -> u8 {
  latest = changes.last() else return was
  before = byte_after(changes[..changes.size - 1], room, at, was)
  if latest.page == room { latest.bytes.get(at - latest.offset) else before } else { before }
}

// How many of a seat's questions hold a letter, once these changes are made.
spec fn letters_after(changes: [Change], sheet: Page, seat: Seat) -> Int {
  range_list(seat * 120, seat * 120 + 120)
    .count(at => byte_after(changes, sheet.number, at, sheet.body[at]).is_letter())
}

// `earlier` has the changes that were accepted before this request.
spec fn is_right(reply: Reply, request: Request, earlier: [Change], sheets: Sheets) -> Bool {
  match request {
    :save(changes) => if are_available(changes, sheets) {
      reply is :saved
    } else {
      reply is :unavailable(room) and not sheets.has(room) and any first, change in changes {
        change.page == room and are_available(changes[..first], sheets)
      }
    }
    :get(room, seat) => if sheets.get(room) is some(sheet) {
      reply is :row(answers) and answers.size == 120 and every question in 0..120 {
        at = seat * 120 + question
        answers[question] == byte_after(earlier, room, at, sheet.body[at])
      }
    } else {
      reply == :unavailable(room)
    }
    :progress(room) => if sheets.get(room) is some(sheet) {
      reply is :counts(counts)
        and counts.size == 34
        and every seat in 0..34 { counts[seat] == letters_after(earlier, sheet, seat) }
    } else {
      reply == :unavailable(room)
    }
    :status => reply is :status
    :mistaken(mistake) => reply == :mistaken(mistake)
  }
}

pub fn work_out(requests: [Request], sheets: Sheets) -> Outcome {
  proved require every room, sheet in sheets { sheet.number == room }
  claim result.changes == accepted(requests, sheets)
  claim result.replies.size == requests.size and every at, request in requests {
    is_right(result.replies[at], request, accepted(requests[..at], sheets), sheets)
  }

  var replies = List<Reply>(), changes = List<Change>()
  for done, request in requests {
    invariant changes == accepted(requests[..done], sheets)
    invariant replies.size == done and every at in 0..done {
      is_right(replies[at], requests[at], accepted(requests[..at], sheets), sheets)
    }

    if request.rooms().first_where(room => not sheets.has(room)) is some(room) {
      replies.push(:unavailable(room))
      continue
    }

    replies.push(match request {
      :save(more) => {
        changes.extend(more)
        :saved
      }
      :get(room, seat) => {
        sheet = with_changes(sheets[room], changes)
        :row(answer_sheet.row(sheet.body, seat))
      }
      :progress(room) => :counts(count_letters(with_changes(sheets[room], changes)))
      :status => :status
      :mistaken(mistake) => :mistaken(mistake)
    })
  }

  Outcome { replies, changes }
}

fn with_changes(take sheet: Page, changes: [Change]) -> Page {
  claim every at in 0..page.body_size {
    result.body[at] == byte_after(changes, (old sheet).number, at, (old sheet).body[at])
  }

  for change in changes {
    if change.page == sheet.number { sheet.apply(change) }
  }

  sheet
}

// Has a count for each seat.
fn count_letters(sheet: Page) -> List<Size> {
  List.filled_by(seats, seat => {
    answer_sheet.row(sheet.body, seat).count(answer => answer.is_letter())
  })
}
