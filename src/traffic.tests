fn requests(seed: Int, rooms: PageCount) -> List<Request> {
  var traffic = Traffic(seed, rooms)
  List.filled_by(100, _ => traffic.next_request())
}

test "a seed repeats its traffic, which stays in the district" (seed: Int, rooms: PageCount) {
  made = requests(seed, rooms)
  expect made == requests(seed, rooms)
  expect made.all(request => request.room() < rooms)
  expect made.any(request => request is :save(_)) and made.any(request => request is :review(_))
}

test "a sheet has each seat's latest answers" {
  var acknowledged = Acknowledged()
  last = Answer { room: 1, seat: 33, question: 119, letter: 'B' }
  acknowledged.add(Answer { ..last, letter: 'A' })
  acknowledged.add(last)
  acknowledged.add(Answer { ..last, room: 2, letter: 'C' })

  sheet = acknowledged.sheet(1)
  expect sheet[4079] == 'B' and sheet.count(letter => letter != 0) == 1
  expect last.change() == Change { page: 1, offset: 4079, bytes: ['B'] }
  expect Request.save(last).describe() == "room 1 seat 33 question 119: B"
}
