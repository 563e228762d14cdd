// Sorts a run's differences into the groups that reviewers accept.
import ./changes { Change }
import ./figures { FigureMap }
import ./ids
import ./origins
import ./quoting

// What the cases of a group have in common. The names are sorted.
pub type Cause =
  | new_cases
  | other_inputs(inputs: List<Text>, origins: List<Text>)
  | calculation(origins: List<Text>)

pub fn Cause.origins(self) -> [Text] {
  match self {
    :new_cases => []
    :other_inputs(_, starts) | :calculation(starts) => starts
  }
}

pub fn Cause.title(self) -> Text {
  match self {
    :new_cases => "new cases"
    :other_inputs(inputs, []) => "inputs changed ({quoting.names(inputs)})"
    :other_inputs(inputs, starts) =>
      "inputs changed ({quoting.names(inputs)}), then begins at {starts.join(" and ")}"
    :calculation(starts) => "begins at {starts.join(" and ")}"
  }
}

// A piece of a "begins at" group has an origin, and holds the move of each of its origins.
pub spec fn Cause.fits(self, piece: Change) -> Bool {
  if self is :calculation(starts) {
    starts.size > 0 and every start in starts { piece.moves.has(start) }
  }
}

// `id` is a digest of the changes, so it names just these cases, inputs and amounts. The keys of
// `changes` are the cases' ids, in order.
pub type Group {
  pub readonly id: Text,
  pub readonly cause: Cause,
  pub readonly changes: Map<Text, Change>,
}
  // A group's id is made from all that accepting it would approve.
  claim @id == ids.of_changes(@changes)
  claim every _, piece in @changes { @cause.fits(piece) }

// Whether accepting the group would approve this amount.
pub spec fn Group.holds(self, id: Text, figure: Text) -> Bool {
  @changes.get(id) is some(piece) and piece.moves.has(figure)
}

// The piece has the case's inputs and some of its moves. If those inputs aren't approved yet, it
// has all of them.
pub spec fn is_piece_of(piece: Change, whole: Change) -> Bool {
  identical(piece.approved_inputs, whole.approved_inputs)
    and identical(piece.approved_amounts, whole.approved_amounts)
    and identical(piece.inputs, whole.inputs)
    and (whole.approved_inputs == whole.inputs or identical(piece.moves, whole.moves))
    and every figure, move in piece.moves { whole.moves.get(figure) == move }
}

// Two pieces of one case share no amount, and accepting the first leaves the inputs as they were.
pub spec fn are_apart(one: Change, other: Change) -> Bool {
  one.approved_inputs == one.inputs and every figure, _ in one.moves { not other.moves.has(figure) }
}

pub spec fn Group.is_apart_from(self, other: Group) -> Bool {
  every id, piece in @changes {
    if other.changes.get(id) is some(second) { are_apart(piece, second) }
  }
}

// No difference is in two of the groups.
pub spec fn are_separate(groups: [Group]) -> Bool {
  every i, one in groups {
    every j, other in groups { i == j or one.is_apart_from(other) }
  }
}

// The largest group is first.
pub fn by_cause(changed: Map<Text, Change>, map: FigureMap) -> List<Group> {
  // A group has nothing but pieces of those changes.
  claim every group in result {
    every id, piece in group.changes {
      changed.get(id) is some(whole) and is_piece_of(piece, whole)
    }
  }

  // Each amount that differs is in exactly one group, and so is each case whose inputs do.
  claim every id, change in changed {
    every figure, _ in change.moves {
      any group in result { group.holds(id, figure) }
    }
  }

  claim every id, change in changed {
    change.approved_inputs == change.inputs or any group in result { group.changes.has(id) }
  }

  claim are_separate(result)

  members = members_by_cause(changed, map)
  groups = largest_first(members)
  prove every group in groups {
    every id, piece in group.changes {
      changed.has(id) and identical(piece_for(members, group.cause, id), piece)
    }
  }

  groups
}

// For each cause, the pieces that have it, by their cases' ids.
type Members = Map<Cause, Map<Text, Change>>

spec fn piece_for(members: Members, cause: Cause, id: Text) -> Change? {
  if members.get(cause) is some(pieces) { pieces.get(id) } else { none }
}

fn largest_first(members: Members) -> List<Group> {
  proved require every cause, pieces in members {
    every _, piece in pieces { cause.fits(piece) }
  }

  claim every group in result { identical(members.get(group.cause), group.changes) }
  claim every cause, _ in members {
    any group in result { group.cause == cause }
  }

  claim every i, one in result {
    every j, other in result { i == j or one.cause != other.cause }
  }

  var groups =
    members.map((cause, pieces) => Group { id: ids.of_changes(pieces), cause, changes: pieces })
  groups.sort_by(group => (-group.changes.size, group.cause.title()))
  groups
}

// The case's pieces are apart, and together they make the whole change.
spec fn is_shared_out(members: Members, id: Text, whole: Change) -> Bool {
  (every cause: Cause {
    if piece_for(members, cause, id) is some(piece) {
      is_piece_of(piece, whole) and cause.fits(piece)
    }
  })
    and (every one: Cause {
      every other: Cause {
        if one != other
            and piece_for(members, one, id) is some(piece)
            and piece_for(members, other, id) is some(second) {
          are_apart(piece, second)
        }
      }
    })
    and (every figure, _ in whole.moves {
      any cause: Cause {
        piece_for(members, cause, id) is some(piece) and piece.moves.has(figure)
      }
    })
    and (whole.approved_inputs == whole.inputs
      or any cause: Cause { piece_for(members, cause, id) is not none })
}

fn members_by_cause(changed: Map<Text, Change>, map: FigureMap) -> Members {
  claim every id, change in changed { is_shared_out(result, id, change) }
  claim every cause: Cause {
    every id: Text { changed.has(id) or piece_for(result, cause, id) is none }
  }

  var members: Members = Map()
  in_turn = changed.keys().sorted()
  for at, id in in_turn {
    invariant every done in in_turn[..at] {
      changed.get(done) is some(whole) and is_shared_out(members, done, whole)
    }

    invariant every cause: Cause {
      every other: Text {
        in_turn[..at].has(other) or piece_for(members, cause, other) is none
      }
    }

    prove not in_turn[..at].has(id)
    change = changed[id]
    add_case(edit members, id, divide(change, map))
    prove is_shared_out(members, id, change)
  }

  members
}

// Two pieces with one cause would have the same place, and one would be lost.
fn add_case(edit members: Members, id: Text, take pieces: List<(Cause, Change)>) {
  proved require every i, one in pieces {
    every j, other in pieces { i == j or one.0 != other.0 }
  }

  claim every added in old pieces { identical(piece_for(members, added.0, id), added.1) }
  claim every cause: Cause {
    every other: Text {
      (other == id and any added in old pieces { added.0 == cause })
        or identical(piece_for(members, cause, other), piece_for(old members, cause, other))
    }
  }

  for (cause, piece) in take pieces { members.get_or_insert(cause, Map())[id] = piece }
}

// A case with other inputs stays in one piece. Accepting a part of it would approve old amounts for
// inputs that they were never calculated from.
fn divide(change: Change, map: FigureMap) -> List<(Cause, Change)> {
  claim every part in result { is_piece_of(part.1, change) and part.0.fits(part.1) }
  claim every figure, _ in change.moves {
    any part in result { part.1.moves.has(figure) }
  }

  claim change.approved_inputs == change.inputs or result.size == 1
  claim every i, one in result {
    every j, other in result { i == j or (one.0 != other.0 and are_apart(one.1, other.1)) }
  }

  if change.approved_inputs is none { return [(:new_cases, change)] }

  traces = origins.traces(change.moves, map)
  if not change.has_same_inputs() {
    starts = traces.flat_map(found => found.origins).sorted()
    return [(:other_inputs(change.changed_inputs(), starts), change)]
  }

  traces.map(
    found => (Cause.calculation(found.origins.sorted()), Change { ..change, moves: found.moves })
  )
}
