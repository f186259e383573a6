// Keeps what it takes to undo the pick that was reported last.
import bytes { Bytes }
import ./leaders { Leader, Leaders }
import ./memories { Change }
import ./prompts { Prompt }

pub type LastPick {
  pub readonly item: Text,
  pub readonly prompt: Prompt,
  pub readonly change: Change,
  // The leader at its prompt just before the pick, which `old_leader` returns. It isn't one
  // `Leader?` because this is the saved layout: saves from before waits have just the item here.
  pub readonly leader: Text?,
  pub readonly behind_since: Moment? = none,
  // Where the item leads now, but hasn't led without a break since before the pick.
  pub readonly new_leads: Set<Prompt>,
}

pub LastPick is Bytes

pub fn LastPick.new(
  item: Str,
  take prompt: Prompt,
  take change: Change,
  leaders: Leaders,
) -> LastPick {
  claim result.old_leader() == leaders.get(old prompt)

  leader = leaders.get(prompt)
  LastPick {
    item,
    prompt,
    change,
    leader: leader?.item,
    behind_since: leader?.behind_since,
    new_leads: Set(),
  }
}

fn LastPick.old_leader(self) -> Leader? {
  Leader { prompt: @prompt, item: try @leader, behind_since: @behind_since }
}

// Call this whenever an item comes first where it wasn't the leader.
pub fn LastPick.note_new_leader(edit self, prompt: Prompt, item: Str) {
  if item == @item { @new_leads.add(prompt) } else { @new_leads.swap_remove(prompt) }
}

// Call this whenever a leader is dropped, so that its query isn't kept or saved any longer.
pub fn LastPick.note_dropped_leader(edit self, prompt: Prompt) { @new_leads.swap_remove(prompt) }

// Takes away the item's new leads, and puts back the leader at the pick's prompt.
pub fn LastPick.restore_leaders(self, edit leaders: Leaders) {
  claim leaders.get(@prompt) == @old_leader() and leaders.limit == old leaders.limit
  claim every lead in leaders.all {
    if lead.prompt == @prompt {
      lead == @old_leader()
    } else {
      (old leaders.all).has(lead) and not @new_leads.has(lead.prompt)
    }
  }

  // These go first, since that can make room.
  leaders.remove_at(@new_leads)
  if @old_leader() is some(leader) {
    _ = leaders.set(leader)
  } else {
    leaders.remove_at(Set.of([@prompt]))
  }
}
