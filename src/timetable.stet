// Which households get a transfer on which paydays.

pub type Timetable { paydays_by_household: List<List<Size>> }

pub fn Timetable.new(household_count: Size) -> Timetable {
  Timetable { paydays_by_household: List.filled(household_count, []) }
}

pub fn Timetable.add(edit self, household: Size, payday: Size) {
  @paydays_by_household[household].push_unique(payday)
}

// A request goes in the last transfer that's in time for it. An earlier one would only spend the
// same money sooner.
pub fn Timetable.last_transfer(self, household: Size, last_chance: Size) -> Size? {
  var last: Size? = none
  for payday in @paydays_by_household[household] {
    if (last else 0) <= payday <= last_chance { last = payday }
  }

  last
}

test "a request goes in the last transfer to its household that's in time" {
  var timetable = Timetable.new(2)
  for payday in [5, 1, 3] { timetable.add(0, payday) }
  expect timetable.last_transfer(0, last_chance: each(3, 4)) == 3
  expect timetable.last_transfer(0, last_chance: 0) is none
  expect timetable.last_transfer(1, last_chance: 9) is none
}
