import ./puzzle { solved }

test "a ride is resumed just as it was left" (number: RideNumber) {
  ride = solved(tour.puzzle(number))
  var progress = Progress {}
  expect progress.resume(number) == tour.puzzle(number).start
  progress.remember(number, ride, false)
  expect json.decode<Progress>(json.encode(progress)).resume(number) == ride
}

test "a record that puts an animal on a broken mount is ignored" {
  start = tour.puzzle(2).start
  var progress = Progress {}
  progress.remember(2, start, false)
  progress.records[0].seats[0] = start.broken[0]
  expect progress.resume(2) == start
}

test "no record can add or lose an animal" (record: Record) {
  ride = Progress { records: [record] }.resume(record.ride)
  expect ride.animals.size == tour.puzzle(record.ride).answer.size
}

test "one new mystery ride is always on offer" {
  var progress = Progress {}
  expect progress.mysteries() == [13]
  for number in [15, 13] { progress.remember(number, tour.puzzle(number).start, false) }
  expect progress.mysteries() == [13, 14, 15]
}
