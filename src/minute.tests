test "reads back what it prints" (minute: Minute) {
  expect Minute.read("{minute}") == minute
  expect minute.start() == time.parse("{minute}:00Z")
}

test "refuses any other form" {
  expect Minute.read(
    each(
      "",
      "2027-01-08",
      "14:30",
      "2027-01-08T",
      "2027-01-08 14:30",
      "2027-01-08t14:30",
      "2027-01-08T14:30Z",
      "2027-01-08T14:30:00",
      "2027-01-08T14:30 ",
      "2027-01-08T1430",
      "2027-01-08T4:30",
      "2027-01-08T+4:30",
      "2027-01-08T24:00",
      "2027-01-08T14:60",
      "2027-1-8T14:30",
      "2027-02-29T14:30",
    )
  ) is none
}

test "a moment's seconds are dropped, and not rounded" {
  moment = time.parse("2027-01-08T23:59:59.999Z") else panic("not a time")
  expect containing(moment).start() == time.parse("2027-01-08T23:59:00Z")
  expect containing(moment) == last_of(time.date(moment))
}
