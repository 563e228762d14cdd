// Decides which figures a group or a block gets "Careful" for. A change to a figure can pass for
// the effect of a feeder that moved, or of new inputs. The only sign of it is that the figure is an
// origin in other cases.
import ./changes { moves_in_any_case, moves_in_approved_case }
import ./groups { Group }
import ./outlines { Outline }

// The figures where a run's differences begin, in the order of its groups. `with_same_inputs` has
// just those of the "begins at" groups.
pub type RunOrigins { all: List<Text>, with_same_inputs: Set<Text> }

pub fn RunOrigins.new(open: [Group]) -> RunOrigins {
  var all = Set<Text>(), with_same_inputs = Set<Text>()
  for group in open {
    all.extend(group.cause.origins())
    if group.cause is :calculation(starts) { with_same_inputs.extend(starts) }
  }

  RunOrigins { all: all.keys(), with_same_inputs }
}

pub fn RunOrigins.suspects_in_group(self, group: Group) -> List<Text> {
  has_new_inputs = group.cause is not :calculation(_)
  @all.filter(figure => {
    is_knock_on =
      not group.cause.origins().has(figure) and moves_in_approved_case(group.changes, figure)
    is_knock_on
      or (has_new_inputs
        and @with_same_inputs.has(figure)
        and moves_in_any_case(group.changes, figure))
  })
}

// A block's cases all have their approved inputs, so only its knock-on effects are in doubt.
pub fn RunOrigins.suspects_in_block(self, outline: Outline) -> List<Text> {
  @all.filter(figure => figure != outline.origin and outline.effects.has(figure))
}
