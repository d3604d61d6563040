import ./attempt { Step, finished, played }

test "a ride is resumed just as it was left" (number: RideNumber) {
  attempt = finished(number)
  var progress = Progress {}
  expect progress.resume(number).ride == tour.puzzle(number).start
  progress.remember(attempt)
  expect json.decode<Progress>(json.encode(progress)).resume(number) == attempt
}

type Few = RideNumber where 11 <= it <= 14

test "several rides, in any state, come back from their saved text" (
  visits: List<(Few, List<Step>)>,
) {
  var progress = Progress {}, latest = Map<Int, Attempt>()
  for (number, steps) in visits {
    latest[number] = played(number, steps)
    progress.remember(latest[number])
  }

  loaded = json.decode<Progress>(json.encode(progress))
  expect loaded == progress and loaded.records.size == latest.size
  for _, attempt in latest { expect loaded.resume(attempt.number) == attempt }
}

test "a record that puts an animal on a broken mount is ignored" {
  start = Attempt(2)
  var progress = Progress {}
  progress.remember(start)
  progress.records[0].seats[0] = start.ride.broken[0]
  expect progress.resume(2) == start
}

test "text with a bad record is read without it, and text that isn't a saved game isn't read" {
  progress = Progress.read(
    `{"last_ride":3,"records":[{"ride":0},{"ride":3,"seats":[7],"turns":[1],"has_passed":true}]}`
  )
  expect progress == Progress { last_ride: 3, records: [Record { ride: 3, has_passed: true }] }
  expect Progress.read(`{"records":[`) is none and Progress.read(`{"records":7}`) is none
}

test "no record can add or lose an animal" (record: Record) {
  ride = Progress { records: [record] }.resume(record.ride).ride
  expect ride.animals.size == tour.puzzle(record.ride).answer.size
}

test "one new mystery ride is always on offer" {
  var progress = Progress {}
  expect progress.mysteries() == [13]
  for number in [15, 13] { progress.remember(Attempt(number)) }
  expect progress.mysteries() == [13, 14, 15]
}

test "only starting a balanced ride earns a pass, which outlasts a reset and a failed start" {
  var progress = Progress {}
  progress.remember(finished(3))
  progress.remember_start(Attempt(4))
  expect not progress.has_passed(3) and not progress.has_passed(4)

  progress.remember_start(finished(3))
  progress.remember(Attempt(3))
  progress.remember_start(Attempt(3))
  expect progress.has_passed(3) and not progress.has_passed(4)
}

test "once every mystery ride has been opened, all are on offer and no more" {
  var progress = Progress {}
  for ride in 13..=998 { progress.records.push(Record { ride }) }
  expect progress.mysteries().size == 987 and progress.mysteries().last() == 999
  progress.remember(Attempt(999))
  expect progress.mysteries().size == 987 and progress.mysteries().last() == 999
}

test "a game that's laid over an older one has the newer arrangements, and the passes of both" {
  var older = Progress {}, newer = Progress {}
  for number in [1, 2] { older.remember_start(finished(number)) }
  newer.remember_start(finished(3))
  newer.remember(Attempt(2))
  both = newer.over(older)
  expect both.last_ride == 2 and both.pass_count() == 3
  expect [1, 2, 3].map(number => both.resume(number)) == [finished(1), Attempt(2), finished(3)]
  expect both.over(older) == both and both.over(both) == both
}

test "a ride that an earlier version saved is helped, unless it's just as it starts" {
  var progress = Progress {}
  for attempt in [finished(1), Attempt(2).after(:turn(:top, 1)), Attempt(3)] {
    progress.remember(attempt)
  }

  expect [1, 2, 3].all(number => not progress.resume(number).is_helped)
  for edit record in progress.records { record.is_helped = none }

  expect [1, 2, 3, 4].map(number => progress.resume(number).is_helped) == [true, true, false, false]
}
