// There's more work waiting than the kiln can hold: however a job is stacked, some pot is left on
// the rack or else some pot fuses. The reason is that there isn't enough floor and shelf to go
// round.
import ./counting { debts_within_means, lengths_count_columns, lone_term, terms_within_sum }
import ./firing { fire, has_clearance }
import ./jobs { jobs }
import ./kilns { Kiln }
import ./parts { Part }
import ./stack { Stack, posts_have_their_shelfs_id }
import ./work { Work }

part proofs/capacity

pub proof fn no_firing_takes_an_overfull_rack(work: Work, stack: Stack) {
  require work.owns(stack)
  claim if is_overfull(work)
      and work.waiting(stack) returns waiting
      and fire(stack) returns results {
    waiting.any(piece => piece.is_pot()) or results.any(fired => fired.outcome == :fused)
  }

  if work.stock() returns stock
      and work.waiting(stack) returns waiting
      and fire(stack) returns results {
    if not waiting.any(piece => piece.is_pot())
        and not results.any(fired => fired.outcome == :fused) {
      whole_rack_needs_no_more(stack, stock)
    }
  }
}

// The build works this out, so a job with too little on its rack fails the proof.
const are_all_overfull: Bool = jobs.all(job => is_overfull(job.work))

pub proof fn every_rack_is_overfull() { claim are_all_overfull }

fn is_overfull(work: Work) -> Bool { shortfall(work.kiln, work.stock()) > 0 }

// The least by which the floor and the shelves are too short for these pieces, in columns. All the
// bare bowls might go in one nest.
fn shortfall(kiln: Kiln, pieces: [Part]) -> Int {
  nest = if pieces.any(is_bare_bowl) { narrowest_bowl } else { 0 }
  pieces.sum(columns_needed) + nest - kiln.width
}

const narrowest_bowl = 3

fn is_bare_bowl(part: Part) -> Bool { part.is_bowl() and not part.is_glazed() }

// A glazed pot needs a clear column to its right. A shelf gives its own columns, and the clear one
// past its end, but its posts take two.
fn columns_needed(piece: Part) -> Int {
  if piece.is_shelf() { return 2 - (piece.width() + 1) }
  if piece.is_post() or is_bare_bowl(piece) { return 0 }
  if piece.is_glazed() { piece.width() + 1 } else { piece.width() }
}
