// The package's laws: the rules that span several calls, each as a function that makes the real
// calls. Users can't import this file.
//
//   Rule                                   Where it's claimed
//   The same candidates come back          `Picks.rerank`
//   A pick never lowers its item           laws/picking.stet
//   Forgetting leaves no influence         laws/erasing.stet
//   Memories stay within the limit         `Picks.memory_count`
//   The leader holds, and then gives way   laws/leading.stet
//   Habits rise, and fade                  laws/picking.stet and laws/weights.stet
//   Nothing weighs more than fresh         laws/weights.stet
//   At most 500 characters are kept        the types `Prompt` and `Spelling`
//   A spelling is only for showing         laws/spelling.stet
//   Undo gives back the list               laws/undoing.stet
//   Erasing takes just what's listed       laws/erasing.stet and `Picks.erase`
part laws/erasing, laws/leading, laws/picking, laws/spelling, laws/undoing, laws/weights

import ./fading { Count, Time, one_pick }
import ./memories { Memories }
import ./ordering
import ./prompts { Prompt, Spelling }
import ./remembered_picks { Candidate, Entry, Picks, Selection, Settings }

// A standing is in 1024ths of a point. The laws don't take that from ordering.stet, so that a slip
// there can't change what they say.
const point = 1024

// The arguments of a call to `pick`.
pub data Pick { query: Text, item: Text, context: Text, at: Moment }

// The arguments of a call to `rerank`.
pub data Showing { query: Text, context: Text, candidates: List<Candidate>, at: Moment }

// Whether no rival stands more than this many points above the candidate.
spec fn is_within(
  picks: Picks,
  prompt: Prompt,
  now: Moment,
  candidate: Candidate,
  rivals: [Candidate],
  points: Int,
) -> Bool {
  every rival in rivals {
    picks.standing(rival, prompt, now) <= picks.standing(candidate, prompt, now) + point * points
  }
}
