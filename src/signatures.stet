// The signatures on parts that are still waiting for another origin's.
import ./changes { Change }

// Runs may give a case different parts, and each has its own signatures.
data Signed { part: Change, origins: Set<Text> }

pub type Signatures { by_case: Map<Text, List<Signed>> }

pub fn Signatures.new() -> Signatures { Signatures { by_case: Map() } }

pub spec fn Signatures.has(self, id: Text, part: Change, origin: Text) -> Bool {
  @by_case.get(id) is some(standing) and is_among(standing, part, origin)
}

spec fn is_among(standing: [Signed], part: Change, origin: Text) -> Bool {
  any signed in standing { signed.part == part and signed.origins.has(origin) }
}

// The origins that have been signed for exactly this part of the case.
pub fn Signatures.on(self, id: Text, part: Change) -> Set<Text> {
  claim every origin: Text { result.has(origin) == @has(id, part, origin) }

  var origins = Set<Text>()
  standing = @by_case.get(id) else return origins
  for at, signed in standing {
    invariant every origin: Text {
      origins.has(origin) == is_among(standing[..at], part, origin)
    }

    if signed.part == part { origins.add_all(signed.origins) }
  }

  origins
}

pub fn Signatures.add(edit self, id: Text, part: Change, origin: Text) {
  claim every case: Text {
    every change: Change {
      every figure: Text {
        @has(case, change, figure)
          == ((old self).has(case, change, figure)
            or (case == id and change == part and figure == origin))
      }
    }
  }

  add_to(edit @by_case.get_or_insert(id, []), part, origin)
}

fn add_to(edit standing: List<Signed>, part: Change, origin: Text) {
  claim every change: Change {
    every figure: Text {
      is_among(standing, change, figure)
        == (is_among(old standing, change, figure) or (change == part and figure == origin))
    }
  }

  if standing.find_where(signed => signed.part == part) is some(at) {
    prove every change: Change { (standing[at].part == change) == (change == part) } by {
      equals_agree(standing[at].part, part, change)
    }

    standing[at].origins.add(origin)
  } else {
    standing.push(Signed { part, origins: Set.of([origin]) })
  }
}

proof fn equals_agree(one: Change, other: Change, third: Change) {
  claim if one == other { (one == third) == (third == other) }
}

// An approval for a case ends a part's signatures if it has other inputs, or any of its figures.
pub spec fn is_ended_by(part: Change, approval: Change) -> Bool {
  approval.inputs != part.inputs or any figure, _ in approval.moves { part.moves.has(figure) }
}

fn ends(approval: Change, part: Change) -> Bool {
  claim result == is_ended_by(part, approval)

  approval.inputs != part.inputs or part.moves.any((figure, _) => approval.moves.has(figure))
}

// Whether the signature still counts after those approvals.
pub spec fn Signatures.keeps(
  self,
  id: Text,
  part: Change,
  origin: Text,
  approved: Map<Text, Change>,
) -> Bool {
  @has(id, part, origin)
    and not (approved.get(id) is some(approval) and is_ended_by(part, approval))
}

// They're forgotten, so they won't count again if the case goes back to its old amounts.
pub fn Signatures.end(edit self, approved: Map<Text, Change>) {
  claim every id: Text {
    every part: Change {
      every origin: Text {
        @has(id, part, origin) == (old self).keeps(id, part, origin, approved)
      }
    }
  }

  for case, approval in approved {
    invariant every id: Text {
      every part: Change {
        every origin: Text {
          @has(id, part, origin)
            == if _rest.has(id) {
              (old self).has(id, part, origin)
            } else {
              (old self).keeps(id, part, origin, approved)
            }
        }
      }
    }

    @end_in_case(case, approval)
  }
}

fn Signatures.end_in_case(edit self, case: Text, approval: Change) {
  claim every id: Text {
    every part: Change {
      every origin: Text {
        @has(id, part, origin)
          == ((old self).has(id, part, origin) and not (id == case and is_ended_by(part, approval)))
      }
    }
  }

  if edit @by_case.get(case) is some(standing) {
    standing.retain(signed => not ends(approval, signed.part))
  }
}
