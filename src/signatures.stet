// The signatures on parts that are still waiting for another origin's.
import ./changes { Change }

// Runs may give a case different parts, and each has its own signatures.
data Signed { part: Change, origins: Set<Text> }

pub type Signatures { by_case: Map<Text, List<Signed>> }

pub fn Signatures.new() -> Signatures { Signatures { by_case: Map() } }

// The origins that have been signed for exactly this part of the case.
pub fn Signatures.on(self, id: Text, part: Change) -> Set<Text> {
  var origins = Set<Text>()
  standing = @by_case.get(id) else return origins
  for signed in standing {
    if signed.part == part { origins.add_all(signed.origins) }
  }

  origins
}

pub fn Signatures.add(edit self, id: Text, part: Change, origin: Text) {
  edit standing = @by_case.get_or_insert(id, [])
  if standing.find_where(signed => signed.part == part) is some(at) {
    standing[at].origins.add(origin)
  } else {
    standing.push(Signed { part, origins: Set.of([origin]) })
  }
}

// An approval for a case ends a part's signatures if it has other inputs, or any of its figures.
pub fn ends(approval: Change, part: Change) -> Bool {
  approval.inputs != part.inputs or part.moves.any((figure, _) => approval.moves.has(figure))
}

// They're forgotten, so they won't count again if the case goes back to its old amounts.
pub fn Signatures.end(edit self, approved: Map<Text, Change>) {
  for id, approval in approved {
    if edit @by_case.get(id) is some(standing) {
      standing.retain(signed => not ends(approval, signed.part))
    }
  }
}
