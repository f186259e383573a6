// Remembers which item was shown first at each of the prompts that were shown most recently.
import bytes { Bytes }
import ./memories { Limit }
import ./prompts { Prompt }

pub data Leader { prompt: Prompt, item: Text }

// The most recently shown is last.
pub type Leaders { pub readonly limit: Limit, pub readonly all: List<Leader> }
  claim @all.size <= @limit

pub Leaders is Bytes

pub fn Leaders.new(limit: Limit) -> Leaders { Leaders { limit, all: [] } }

pub fn Leaders.get(self, prompt: Prompt) -> Text? {
  @all.first_where(leader => leader.prompt == prompt)?.item
}

pub fn Leaders.set(edit self, prompt: Prompt, item: Str) {
  claim @get(prompt) == item

  @all.retain(leader => leader.prompt != prompt)
  if @all.size == @limit { _ = @all.remove(0) }
  @all.push(Leader { prompt, item })
}

pub fn Leaders.forget(edit self, item: Str) { @all.retain(leader => leader.item != item) }
