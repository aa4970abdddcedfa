// What each request gets, and what it changes, given the sheets that could be read.
import ./page { Change, Page, PageNumber }
import ./protocol { Mistake, Request }
import ./traffic { questions }

pub type Reply = saved | row(List<u8>) | status | mistaken(Mistake) | unavailable(PageNumber)

// A room that isn't here is unavailable.
pub type Sheets = Map<PageNumber, Page>

// The replies may only be sent once the changes are durable.
pub data Outcome { replies: List<Reply> = [], changes: List<Change> = [] }

pub fn work_out(requests: [Request], sheets: Sheets) -> Outcome {
  var replies = List<Reply>(), changes = List<Change>()
  for request in requests {
    if request.rooms().first_where(room => not sheets.has(room)) is some(room) {
      replies.push(:unavailable(room))
      continue
    }

    replies.push(match request {
      :save(more) => {
        changes.extend(more)
        :saved
      }
      :get(room, seat) => {
        sheet = with_changes(sheets[room], changes)
        :row(sheet.body[seat * questions..][..questions])
      }
      :status => :status
      :mistaken(mistake) => :mistaken(mistake)
    })
  }

  Outcome { replies, changes }
}

fn with_changes(take sheet: Page, changes: [Change]) -> Page {
  for change in changes {
    if change.page == sheet.number { sheet.apply(change) }
  }

  sheet
}
