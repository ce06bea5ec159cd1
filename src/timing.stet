// Which paydays a request's money may leave on: those that are in time, and not too early.
part of budget

// The day on which a transfer that leaves on this payday arrives, as a `Date.day_number`.
pub fn Budget.arrival_day(self, payday: Size, household: Size) -> Int {
  require payday < @paydays.size, household < @households.size

  Int(@paydays[payday].date.day_number()) + Int(@households[household].days_to_arrive)
}

// Money that arrives on the due date is in time.
pub fn Budget.is_in_time(self, payday: Size, request: Request) -> Bool {
  require payday < @paydays.size, request.household < @households.size

  @arrival_day(payday, request.household) <= request.due.day_number()
}

// The rule for `is_in_time`, stated apart from the code.
pub spec fn Budget.reaches(self, payday: Int, request: Request) -> Bool {
  0 <= payday < @paydays.size
    and request.household < @households.size
    and @paydays[payday].date.day_number() + @households[request.household].days_to_arrive
      <= request.due.day_number()
}

// The last payday that's in time for the request, or -1 if there's none.
pub spec fn Budget.last_payday(self, request: Request) -> Int {
  claim result == -1 or @reaches(result, request)
  claim every payday in result + 1..@paydays.size { not @reaches(payday, request) }

  for payday in reverse 0..@paydays.size {
    if @reaches(payday, request) { return payday }
  }

  -1
}

// Returns the last payday whose transfer would arrive in time, or none if even the first is too
// late.
pub fn Budget.last_chance(self, request: Request) -> Size? {
  claim if result is some(payday) {
    payday == @last_payday(request)
  } else {
    @last_payday(request) == -1
  }

  for payday in reverse 0..@paydays.size {
    if @is_in_time(payday, request) { return payday }
  }

  none
}

// The last payday that's in time for a request is never too early for it. Any other is, if there's
// no flat fee to save.
pub fn Budget.is_too_early(self, payday: Size, request: Request) -> Bool {
  require payday < @paydays.size, request.household < @households.size

  should_wait = @households[request.household].tariff.flat_fee == 0
    or request.days_early is some(days)
      and @arrival_day(payday, request.household) + days < request.due.day_number()
  should_wait and payday + 1 < @paydays.size and @is_in_time(payday + 1, request)
}

// Returns the first payday that isn't too early for the request.
pub fn Budget.first_chance(self, request: Request) -> Size {
  require request.household < @households.size

  var payday: Size = 0
  while payday < @paydays.size and @is_too_early(payday, request) { payday += 1 }
  payday
}
