// The order in which requests are served.
part of budget

// Bills come before flexible needs, and then the higher rank. Within a rank, what's due sooner
// comes first, and then what she listed first.
pub spec fn Budget.is_ahead(self, request: Int, other: Int) -> Bool {
  if not (0 <= request < @requests.size and 0 <= other < @requests.size) { return false }
  (this, that) = (@requests[request], @requests[other])
  if this.kind != that.kind { return this.kind == :bill }
  if this.rank != that.rank { return this.rank < that.rank }
  if this.due.day_number() != that.due.day_number() {
    return this.due.day_number() < that.due.day_number()
  }

  request < other
}

// The positions of all the requests of one kind, in order of priority.
pub fn Budget.by_priority(self, kind: Kind) -> List<Size> {
  claim every at in result { at < @requests.size and @requests[at].kind == kind }
  claim every at in 0..@requests.size {
    if @requests[at].kind == kind { result.has(at) }
  }

  claim every later in 0..result.size {
    every earlier in 0..later { @is_ahead(result[earlier], result[later]) }
  }

  var positions = List<Size>()
  for at, request in @requests {
    invariant every position in positions { position < at }
    invariant every later in 0..positions.size {
      every earlier in 0..later { positions[earlier] < positions[later] }
    }

    if request.kind == kind { positions.push(at) }
  }

  positions.sorted_by(at => (@requests[at].rank, @requests[at].due.day_number()))
}
