// The record of reviewers' decisions, saved as a line of JSON for each. The approved results aren't
// saved apart from it, so every approved amount comes from a decision that has a reason.
import codec
import json { Json }
import time
import unicode
import ./baseline { Baseline }
import ./blocks { Block }
import ./changes { Change }
import ./expectations { Awaited, Expectation, Expectations }
import ./figures { Tolerances }
import ./fulfilment { Source, is_moved_in_approved_case, is_moved_with_same_inputs }
import ./ids
import ./money { Tolerance }
import ./problem { Problem }
import ./signatures { Signatures }

pub type Words = Text where not unicode.trim(it).is_empty(), "can't be blank"

pub data Decision { on: time.Date, by: Words, reason: Words, action: Action }
pub Decision is Json { is_saved = true }

pub type Action =
  | accepted(Approval)
  | expected(Expectation)
  | withdrew(number: Int)
  | tolerated(figure: Text, tolerance: Tolerance)
  | signed(Signing)

// `group` and `title` are as the reviewer saw them. The keys of `changes` are the cases' ids.
// `fulfils` has the numbers of the expected changes that the reviewer says this is.
pub data Approval {
  group: Text,
  title: Text,
  fulfils: List<Int> = [],

  // The map's tolerances for the figures that had none on record. Older ledgers don't have this.
  tolerances: Tolerances = Map(),
  changes: Map<Text, Change>,
}

// The early ids, of 16 digits, were made in another way, and are taken on trust.
fn Approval.matches_id(self) -> Bool {
  is_early = @group.size == 16 and codec.from_hex(@group) is not none
  is_early or @group == ids.of_changes(@changes)
}

// One origin's decision. It records which parts it left waiting, so that a merge of ledgers can't
// approve a part that no decision did. `fulfils` and `tolerances` are as in an Approval.
pub data Signing { fulfils: List<Int>, tolerances: Tolerances, block: Block }

// Whether it approves or signs anything for this case.
pub spec fn Action.covers(self, id: Text) -> Bool {
  match self {
    :accepted(approval) => approval.changes.has(id)
    :signed(signing) => signing.block.parts.has(id)
    :expected(_) | :withdrew(_) | :tolerated(_, _) => false
  }
}

// It accepts a group or an origin, with just these expected changes and tolerances.
pub spec fn Action.records(self, fulfils: [Int], tolerances: Tolerances) -> Bool {
  match self {
    :accepted(approval) =>
      approval.fulfils == fulfils and identical(approval.tolerances, tolerances)
    :signed(signing) => signing.fulfils == fulfils and identical(signing.tolerances, tolerances)
    :expected(_) | :withdrew(_) | :tolerated(_, _) => false
  }
}

// Whether it names this expected change as fulfilled or withdrawn.
spec fn Action.closes(self, number: Int) -> Bool {
  match self {
    :accepted(approval) => approval.fulfils.has(number)
    :signed(signing) => signing.fulfils.has(number)
    :expected(_) | :tolerated(_, _) => false
    :withdrew(withdrawn) => withdrawn == number
  }
}

// The calculator has made each of the open changes that the action says it fulfils.
pub spec fn Action.fulfils_only_what_was_made(self, open: [Awaited]) -> Bool {
  every awaited in open {
    Expectation { number, figure, .. } = awaited.expected
    match self {
      :accepted(approval) =>
        not approval.fulfils.has(number) or is_moved_with_same_inputs(approval.changes, figure)
      :signed(signing) => not signing.fulfils.has(number)
        or is_moved_with_same_inputs(signing.block.completed(), figure)
      :expected(_) | :withdrew(_) | :tolerated(_, _) => true
    }
  }
}

spec fn has_other_signatures(block: Block, standing: Signatures) -> Bool {
  every id, part in block.parts {
    part.waits() or every origin in part.origins {
      origin == block.origin or standing.has(id, part.change, origin)
    }
  }
}

// The block is this origin's, and has this part waiting, with the amounts that are approved now.
pub spec fn leaves_waiting(
  block: Block,
  id: Text,
  change: Change,
  origin: Text,
  approved: Baseline,
) -> Bool {
  origin == block.origin
    and block.parts.get(id) is some(part)
    and part.waits()
    and part.change == change
    and baseline.starts_from(approved.cases, id, part.change)
}

// Where things stand after some decisions. Only proofs keep the list of them.
pub type Ledger {
  pub readonly approved: Baseline,
  pub readonly expectations: Expectations,
  pub readonly tolerances: Tolerances,
  pub readonly signatures: Signatures,
  decisions: ProofOnly<List<Decision>>,
}
  // Unless it has an early id, an approval counts only for the changes that its id was made from.
  claim every decision in @decisions {
    if decision.action is :accepted(approval) {
      approval.group.size == 16 or approval.group == ids.of_changes(approval.changes)
    }
  }

  claim every decision in @decisions {
    if decision.action is :signed(signing) {
      signing.block.id == ids.of_changes(blocks.changes_in(signing.block.parts))
    }
  }

pub fn Ledger.new() -> Ledger {
  claim every id: Text {
    every part: Change {
      every origin: Text { not result.signatures.has(id, part, origin) }
    }
  }

  Ledger {
    approved: Baseline(),
    expectations: Expectations(),
    tolerances: Map(),
    signatures: Signatures(),
    decisions: proof_only([]),
  }
}

pub fn Ledger.apply(edit self, decision: Decision, source: Source = :made_now) fails Problem {
  claim if succeeds { identical(@decisions, old @decisions + [decision]) }

  // No decision makes a missing case go away, and only `accept` changes what's approved.
  claim every id, _ in old @approved.cases { @approved.cases.has(id) }
  claim decision.action is :accepted(_) | :signed(_) or identical(@approved, old @approved)

  // An approval changes just the cases and amounts that it lists.
  claim if succeeds and decision.action is :accepted(approval) {
    baseline.is_after_approving(old @approved.cases, @approved.cases, approval.changes)
  }

  // Accepting an origin approves just the parts that don't wait, and only if they're up to date and
  // each of their other origins has been signed for that very part.
  claim if succeeds and decision.action is :signed(Signing { block, .. }) {
    baseline.is_after_approving(old @approved.cases, @approved.cases, block.completed())
      and has_other_signatures(block, old @signatures)
      and every id, change in block.completed() {
        baseline.starts_from(old @approved.cases, id, change)
      }
  }

  // A signature comes only from its own origin's decision, and lasts until an approval ends it.
  claim if succeeds {
    every id: Text {
      every part: Change {
        every origin: Text {
          @signatures.has(id, part, origin) == match decision.action {
            :accepted(approval) => (old @signatures).keeps(id, part, origin, approval.changes)
            :signed(Signing { block, .. }) => (old @signatures).keeps(
              id,
              part,
              origin,
              block.completed(),
            ) or leaves_waiting(block, id, part, origin, @approved)
            else => (old @signatures).has(id, part, origin)
          }
        }
      }
    }
  }

  // An approval is refused if it's out of date or doesn't match its id. If it fulfils nothing,
  // those are the only reasons.
  claim if decision.action is :accepted(approval) {
    is_current = every id, change in approval.changes {
      baseline.starts_from(old @approved.cases, id, change)
    }

    is_sound = is_current and approval.matches_id()
    if approval.fulfils.is_empty() { succeeds == is_sound } else { fails or is_sound }
  }

  // An expected change stays open, as it was, unless this decision fulfils or withdraws it.
  claim every awaited in old @expectations.open {
    decision.action.closes(awaited.expected.number) or @expectations.open.has(awaited)
  }

  claim if succeeds {
    every awaited in @expectations.open { not decision.action.closes(awaited.expected.number) }
  }

  // A new decision fulfils it only through a case with unchanged inputs.
  claim if succeeds and source == :made_now {
    decision.action.fulfils_only_what_was_made(old @expectations.open)
  }

  // Even a saved one has to change its figure in an approved case.
  claim if decision.action is :accepted(approval) {
    every awaited in old @expectations.open {
      is_moved_in_approved_case(approval.changes, awaited.expected.figure)
        or @expectations.open.has(awaited)
    }
  }

  claim if decision.action is :signed(signing) {
    every awaited in old @expectations.open {
      is_moved_in_approved_case(signing.block.completed(), awaited.expected.figure)
        or @expectations.open.has(awaited)
    }
  }

  // Expecting a change opens it, and nothing else opens one.
  claim if succeeds and decision.action is :expected(expected) {
    @expectations.open
      == old @expectations.open + [Awaited { expected, by: decision.by, reason: decision.reason }]
  } else {
    every awaited in @expectations.open { (old @expectations.open).has(awaited) }
  }

  // An approval can record a figure's first tolerance. Only a decision to set it can change it.
  claim if succeeds {
    every figure: Text {
      match decision.action {
        :accepted(approval) if not (old @tolerances).has(figure) =>
          @tolerances.get(figure) == approval.tolerances.get(figure)
        :signed(signing) if not (old @tolerances).has(figure) =>
          @tolerances.get(figure) == signing.tolerances.get(figure)
        :tolerated(named, tolerance) if named == figure => @tolerances.get(figure) == tolerance
        else => @tolerances.get(figure) == (old @tolerances).get(figure)
      }
    }
  }

  match decision.action {
    :accepted(approval) => @accept(approval, source)
    :signed(signing) => @sign(signing, source)
    :expected(expected) =>
      @expectations.add(Awaited { expected, by: decision.by, reason: decision.reason })
    :withdrew(number) => @expectations.close(number)
    :tolerated(figure, tolerance) => @tolerances[figure] = tolerance
  }

  @decisions = proof_only(@decisions + [decision])
}

fn Ledger.accept(edit self, approval: Approval, source: Source) {
  if not approval.matches_id() {
    fail Problem {
      message: "the approval's cases, inputs or amounts aren't those of group {approval.group}",
    }
  }

  check_follows_from(@approved, approval.changes)
  fulfilment.check(approval.fulfils, approval.changes, @expectations, :group, source)

  @approve(approval.changes, approval.fulfils)
  add_first_tolerances(edit @tolerances, approval.tolerances)
}

fn Ledger.sign(edit self, signing: Signing, source: Source) {
  block = signing.block
  if not block.matches_id() {
    fail Problem {
      message: "the signature's cases, inputs or amounts aren't those of origin {block.name()}",
    }
  }

  check_other_origins(block, @signatures)
  completed = block.completed()
  check_follows_from(@approved, completed)
  fulfilment.check(signing.fulfils, completed, @expectations, :origin, source)

  @approve(completed, signing.fulfils)
  add_first_tolerances(edit @tolerances, signing.tolerances)
  add_signatures(edit @signatures, block, @approved)
}

fn add_signatures(edit standing: Signatures, block: Block, approved: Baseline) {
  claim every id: Text {
    every part: Change {
      every origin: Text {
        standing.has(id, part, origin)
          == ((old standing).has(id, part, origin)
            or leaves_waiting(block, id, part, origin, approved))
      }
    }
  }

  for id, part in block.parts {
    invariant every case: Text {
      every change: Change {
        every origin: Text {
          standing.has(case, change, origin)
            == ((old standing).has(case, change, origin)
              or (not _rest.has(case) and leaves_waiting(block, case, change, origin, approved)))
        }
      }
    }

    // After a merge, the approval that ends a signature may come before it.
    if part.waits() and approved.is_start_of(id, part.change) {
      standing.add(id, part.change, block.origin)
    }
  }
}

// This catches a signature that was deleted, or that another branch's approval has ended.
fn check_other_origins(block: Block, standing: Signatures) {
  claim succeeds == has_other_signatures(block, standing)

  for id, part in block.parts {
    if part.waits() { continue }

    signed = standing.on(id, part.change)
    if part.origins.first_where(other => other != block.origin and not signed.has(other))
        is some(origin) {
      fail Problem { message: "the approval of case {id} needs an earlier signature for {origin}" }
    }
  }
}

// This catches a line that was deleted, or two that a merge of branches has put together.
fn check_follows_from(approved: Baseline, reviewed: Map<Text, Change>) {
  claim succeeds
    == every id, change in reviewed { baseline.starts_from(approved.cases, id, change) }

  for id, change in reviewed {
    if not approved.is_start_of(id, change) {
      fail Problem { message: "the approval of case {id} doesn't follow from the earlier ones" }
    }
  }
}

fn Ledger.approve(edit self, reviewed: Map<Text, Change>, fulfils: [Int]) {
  claim if succeeds {
    every awaited in @expectations.open { not fulfils.has(awaited.expected.number) }
  }

  for number in fulfils { @expectations.close(number) }
  @approved.approve(reviewed)
  @signatures.end(reviewed)
}

// Two branches may each record a figure's first tolerance. After a merge, the earlier one stands.
fn add_first_tolerances(edit recorded: Tolerances, offered: Tolerances) {
  claim every figure: Text {
    recorded.get(figure) == ((old recorded).get(figure) else offered.get(figure))
  }

  for figure, tolerance in offered {
    if not recorded.has(figure) { recorded[figure] = tolerance }
  }
}

spec fn filled(lines: [[u8]]) -> [[u8]] { lines.filter(line => line.trim().size > 0) }
spec fn decision_lines(saved: [u8]) -> [[u8]] { filled(saved.parts('\n')) }

spec fn are_read_from(decisions: [Decision], lines: [[u8]]) -> Bool {
  decisions.size == lines.size and every at, line in lines {
    json.decode_saved<Decision>(line) returns decision and identical(decision, decisions[at])
  }
}

// Applies the saved decisions in order, and shows each to `visit`.
pub fn replay(saved: [u8], visit: fn(Decision)) -> Ledger fails Problem {
  // No line is skipped, repeated or taken out of turn.
  claim if succeeds { are_read_from(result.decisions, decision_lines(saved)) }

  var ledger = Ledger(), line_number = 0
  for line in saved.split('\n') {
    spec lines = saved.parts('\n')

    invariant 0 <= line_number <= lines.size and _rest.remaining() == lines[line_number..]
    invariant are_read_from(ledger.decisions, filled(lines[..line_number]))

    line_number += 1
    if line.trim().is_empty() { continue }

    decision = json.decode_saved<Decision>(line) catch e {
      fail problem.on_line(line_number, "{e}")
    }

    ledger.apply(decision, :saved) catch e { fail problem.on_line(line_number, e.message) }
    visit(decision)
  }

  ledger
}

pub fn parse(saved: [u8]) -> Ledger fails Problem {
  claim if succeeds { are_read_from(result.decisions, decision_lines(saved)) }

  replay(saved, _ => {})
}

pub fn appended(saved: [u8], decision: Decision) -> List<u8> {
  claim result.starts_with(saved)

  // The decision gets a line of its own, after all the earlier ones.
  claim decision_lines(result) == decision_lines(saved) + [json.encode(decision).bytes]

  var bytes = copy saved
  if saved.last() is some(last) and last != '\n' { bytes.push('\n') }
  spec ended = bytes
  line = json.encode(decision)
  bytes.extend(line)
  bytes.push('\n')

  prove line.bytes.trim().size > 0
  proof newline_adds_nothing(saved)
  proof line_is_added(ended, line.bytes)
  bytes
}

proof fn newline_adds_nothing(saved: [u8]) {
  claim decision_lines(saved + ['\n']) == decision_lines(saved)
}

proof fn line_is_added(ended: [u8], line: [u8]) {
  require ended.size == 0 or ended[ended.size - 1] == '\n'
  require not line.has('\n'), line.trim().size > 0

  claim decision_lines(ended + line + ['\n']) == decision_lines(ended) + [line]

  newline_adds_nothing(ended + line)
  parts_one(line, '\n')
  if ended.size > 0 {
    earlier = ended[..ended.size - 1]
    prove ended == earlier + ['\n']
  }
}

pub proof fn a_decision_reads_back(decision: Decision) {
  claim json.decode_saved<Decision>(json.encode(decision)) == decision
}
