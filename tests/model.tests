// A slow, plain model of the package, which shares no code with it. See comparisons.tests.
import remembered_picks { Entry }
import ./inputs { Choice, Context, Item, Score }

// What counts of a query, and where it was typed. Queries here are of small ASCII letters.
pub data Prompt { query: Text, context: Context }

pub fn counted(typed: Str, context: Context) -> Prompt {
  Prompt { query: typed[..min(typed.size, 500)], context }
}

// The model keeps the time of every pick, in milliseconds. The latest is first. Picks are numbered,
// and `began` is the one that made the habit.
pub data Habit { prompt: Prompt, item: Item, typed: Text, times: List<Int>, began: Int }

// How things were just before a pick. `held` is the leads that have lasted ever since.
pub data Before {
  prompt: Prompt,
  item: Item,
  habits: List<Habit>,
  leader: Item?,
  behind_since: Int?,
  held: List<(Prompt, Item)>,
}

pub data Model {
  limit: Int,
  half_life: Int,
  pick_points: Int,
  lead_margin: Int,
  now: Int,
  pick_count: Int = 0,
  habits: List<Habit> = [],
  leaders: List<(Prompt, Item)> = [],
  // When each leader's wait began. One at a prompt that has no leader means nothing.
  waits: Map<Prompt, Int> = Map(),
  before: Before? = none,
}

fn thousandths(a: Prompt, b: Prompt) -> Int {
  short = min(a.query.size, b.query.size)
  long = max(a.query.size, b.query.size)
  if a.query[..short] != b.query[..short] { return 0 }
  share = if short == long { 1000 } else { 500 * (short + 1) / (long + 1) }
  share / (if a.context == b.context { 1 } else { 4 })
}

fn Model.period(self, time: Int) -> Int { time.floor_div(@half_life) }

fn Model.periods_since(self, time: Int) -> Int { @period(@now) - @period(time) }

// This climbs from 1024 toward 2048 during each period.
fn Model.phase(self, time: Int) -> Int { 1024 + 1024 * time.floor_mod(@half_life) / @half_life }

// A fresh pick weighs 2^20. Each is faded by itself, with 60 bits to spare until the end.
fn Model.weight(self, habit: Habit) -> Int {
  var sum = i128(0)
  for time in habit.times {
    var weight = i128(@phase(time)) * Int(2).pow(10) * Int(2).pow(60)
    for _ in 0..@periods_since(time) { weight /= 2 }
    sum += weight
  }

  Int(sum / Int(2).pow(60)) * 1024 / @phase(@now)
}

fn Model.end_period(self, habit: Habit) -> Int {
  var later = Model { ..self, now: @period(habit.times[0]) * @half_life }
  while later.weight(habit) > 0 { later.now += @half_life }
  @period(later.now)
}

// Returns the index of the oldest habit that a pick can join.
pub fn Model.habit_for(self, prompt: Prompt, item: Item, time: Int) -> Int? {
  near = @habits.filter(habit => {
    periods = @period(time) - @period(habit.times[0])
    habit.prompt == prompt and habit.item == item and -1 <= periods <= 16
  })

  @habits.find(try near.min_by(habit => habit.began))
}

pub fn Model.pick(edit self, prompt: Prompt, whole: Str, item: Item, time: Int) {
  typed = if whole.size <= 500 { whole } else { whole.trim().first_bytes(500) }
  leader = @leaders.first_where(lead => lead.0 == prompt).map(lead => lead.1)
  behind_since = @waits.get(prompt)
  @before = Before { prompt, item, habits: @habits, leader, behind_since, held: @leaders }
  @pick_count += 1
  if @habit_for(prompt, item, time) is some(at) {
    @habits[at].times = (@habits[at].times + [time]).sorted().reversed()
    @habits[at].typed = typed
  } else if @habits.size < @limit {
    @habits.push(Habit { prompt, item, typed, times: [time], began: @pick_count })
  } else {
    weakest = List
      .filled_by(@habits.size, at => at)
      .sorted_by(at => {
        habit = @habits[at]
        (@weight(habit), @end_period(habit), @period(habit.times[0]), habit.began)
      })[0]

    var times: List<Int> = [time]
    if @habits[weakest].item == item and thousandths(@habits[weakest].prompt, prompt) > 0 {
      times.extend(@habits[weakest].times)
    }

    @habits[weakest] = Habit { prompt, item, typed, times, began: @pick_count }
  }
}

// This is in 1024ths of a point.
fn Model.total(self, prompt: Prompt, entry: (Item, Score)) -> Int {
  own = @habits.filter(habit => habit.item == entry.0)
  weight = own.sum(habit => @weight(habit) * thousandths(habit.prompt, prompt) / 1000)
  1024 * entry.1 + @pick_points * weight.isqrt()
}

pub fn Model.rerank(edit self, prompt: Prompt, entries: [(Item, Score)]) -> List<(Item, Score)> {
  var ranked = entries.sorted_by(entry => -@total(prompt, entry))
  if ranked.is_empty() { return ranked }

  since = @waits.swap_remove(prompt) else @now
  if ranked.find_where(entry => @leaders.has((prompt, entry.0))) is some(at) {
    gap = @total(prompt, ranked[0]) - @total(prompt, ranked[at])
    if gap == 0 or (gap <= @lead_margin * 1024 and @now < since + @half_life) {
      leader = ranked.remove(at)
      ranked.insert(0, leader)
      if gap > 0 { @waits[prompt] = min(since, @now) }
    }
  }

  others = @leaders.filter(leader => leader.0 != prompt)
  @leaders = copy others.last_items(@limit - 1)
  @leaders.push((prompt, ranked[0].0))
  if edit @before is some(before) { before.held.retain(lead => @leaders.has(lead)) }
  ranked
}

pub fn Model.undo(edit self) -> Bool {
  before = @before.take() else return false
  @habits = before.habits
  @leaders.retain(lead => lead.0 != before.prompt)
  @leaders.retain(lead => lead.1 != before.item or before.held.has(lead))
  if before.leader is some(leader) { _ = @rerank(before.prompt, [(leader, 0)]) }
  if before.behind_since is some(since) { @waits[before.prompt] = since }
  true
}

fn is_chosen(choice: Choice, item: Item, prompt: Prompt, stem: Str) -> Bool {
  if choice.item is not none and choice.item != item { return false }
  if choice.context is not none and choice.context != prompt.context { return false }
  (way, query, _) = choice.query else return true
  given = counted(stem + query.text, prompt.context).query
  short = min(given.size, prompt.query.size)
  given[..short] == prompt.query[..short] and match way {
    :exactly => given.size == prompt.query.size
    :starting_with => given.size <= prompt.query.size
    :related_to => true
  }
}

pub fn Model.list(self, choice: Choice, stem: Str) -> List<Entry> {
  chosen = @habits.filter(habit => is_chosen(choice, habit.item, habit.prompt, stem))
  entries = chosen.sorted_by(habit => habit.began).map(habit => Entry {
    item: habit.item.name,
    query: habit.prompt.query,
    typed: habit.typed,
    context: habit.prompt.context.name,
    weight: @weight(habit) * 1000 / Int(2).pow(20),
  })

  entries.sorted_by(entry => (-entry.weight, "{entry.item} {entry.query} {entry.context}"))
}

pub fn Model.erase(edit self, choice: Choice, stem: Str) {
  for habit in @habits.filter(habit => is_chosen(choice, habit.item, habit.prompt, stem)) {
    if choice.query is none { continue }
    for length in 0..=habit.prompt.query.size {
      start = counted(habit.prompt.query[..length], habit.prompt.context)
      @leaders.retain(lead => lead.0 != start)
    }
  }

  @habits.retain(habit => not is_chosen(choice, habit.item, habit.prompt, stem))
  @leaders.retain(lead => not is_chosen(choice, lead.1, lead.0, stem))
  @before = none
}

pub fn Model.forget(edit self, item: Item) {
  @habits.retain(habit => habit.item != item)
  @leaders.retain(leader => leader.1 != item)
  @before = none
}
