// Runs generated sessions on the package, and on a slow model that shares no code with it.
import bytes { Bytes }
import remembered_picks { Candidate, Entry, Picks, Selection, Settings }
import ./helpers { load, reloaded, xs }
import ./inputs {
  Context, HalfLifeMs, Item, Place, Query, Score, SmallLimit, SmallPoints, StartMs, Style,
}
import ./layout { Save, SavedLeader, SavedPrompt }

// A wait is in hundredths of a half-life. The longest is too long for a memory to take a pick.
type Wait = Int where 0 <= it <= 1800

// So is how late a pick is reported.
type Delay = Int where 0 <= it <= 250

type Step =
  | pick(Place, Style, Item)
  | late_pick(Place, Style, Item, Delay)
  | rerank(Place, Style, List<(Item, Score)>)
  | forget(Item)
  | wait(Wait)

// What counts of a query, and where it was typed. Queries here are of small ASCII letters.
data Prompt { query: Text, context: Context }

fn counted(typed: Str, context: Context) -> Prompt {
  Prompt { query: typed[..min(typed.size, 500)], context }
}

// The model keeps the time of every pick, in milliseconds. The latest is first. Picks are numbered,
// and `began` is the one that made the habit.
data Habit { prompt: Prompt, item: Item, typed: Text, times: List<Int>, began: Int }

// How things were just before a pick. `held` is the leads that have lasted ever since.
data Before {
  prompt: Prompt,
  item: Item,
  habits: List<Habit>,
  leader: Item?,
  behind_since: Int?,
  held: List<(Prompt, Item)>,
}

type Model {
  limit: Int,
  half_life: Int,
  pick_points: Int,
  lead_margin: Int,
  now: Int,
  pick_count: Int = 0,
  habits: List<Habit> = [],
  leaders: List<(Prompt, Item)> = [],
  // When each leader's wait began. One at a prompt that has no leader means nothing.
  waits: Map<Prompt, Int> = Map(),
  before: Before? = none,
}

fn thousandths(a: Prompt, b: Prompt) -> Int {
  short = min(a.query.size, b.query.size)
  long = max(a.query.size, b.query.size)
  if a.query[..short] != b.query[..short] { return 0 }
  share = if short == long { 1000 } else { 500 * (short + 1) / (long + 1) }
  share / (if a.context == b.context { 1 } else { 4 })
}

fn Model.period(self, time: Int) -> Int { time.floor_div(@half_life) }

fn Model.periods_since(self, time: Int) -> Int { @period(@now) - @period(time) }

// This climbs from 1024 toward 2048 during each period.
fn Model.phase(self, time: Int) -> Int { 1024 + 1024 * time.floor_mod(@half_life) / @half_life }

// A fresh pick weighs 2^20. Each is faded by itself, with 60 bits to spare until the end.
fn Model.weight(self, habit: Habit) -> Int {
  var sum = i128(0)
  for time in habit.times {
    var weight = i128(@phase(time)) * Int(2).pow(10) * Int(2).pow(60)
    for _ in 0..@periods_since(time) { weight /= 2 }
    sum += weight
  }

  Int(sum / Int(2).pow(60)) * 1024 / @phase(@now)
}

fn Model.end_period(self, habit: Habit) -> Int {
  var later = Model { ..self, now: @period(habit.times[0]) * @half_life }
  while later.weight(habit) > 0 { later.now += @half_life }
  @period(later.now)
}

// Returns the index of the oldest habit that a pick can join.
fn Model.habit_for(self, prompt: Prompt, item: Item, time: Int) -> Int? {
  near = @habits.filter(habit => {
    periods = @period(time) - @period(habit.times[0])
    habit.prompt == prompt and habit.item == item and -1 <= periods <= 16
  })

  @habits.find(try near.min_by(habit => habit.began))
}

fn Model.pick(edit self, prompt: Prompt, whole: Str, item: Item, time: Int) {
  typed = if whole.size <= 500 { whole } else { whole.trim().first_bytes(500) }
  leader = @leaders.first_where(lead => lead.0 == prompt).map(lead => lead.1)
  behind_since = @waits.get(prompt)
  @before = Before { prompt, item, habits: @habits, leader, behind_since, held: @leaders }
  @pick_count += 1
  if @habit_for(prompt, item, time) is some(at) {
    @habits[at].times = (@habits[at].times + [time]).sorted().reversed()
    @habits[at].typed = typed
  } else if @habits.size < @limit {
    @habits.push(Habit { prompt, item, typed, times: [time], began: @pick_count })
  } else {
    weakest = List
      .filled_by(@habits.size, at => at)
      .sorted_by(at => {
        habit = @habits[at]
        (@weight(habit), @end_period(habit), @period(habit.times[0]), habit.began)
      })[0]

    var times: List<Int> = [time]
    if @habits[weakest].item == item and thousandths(@habits[weakest].prompt, prompt) > 0 {
      times.extend(@habits[weakest].times)
    }

    @habits[weakest] = Habit { prompt, item, typed, times, began: @pick_count }
  }
}

// This is in 1024ths of a point.
fn Model.total(self, prompt: Prompt, entry: (Item, Score)) -> Int {
  own = @habits.filter(habit => habit.item == entry.0)
  weight = own.sum(habit => @weight(habit) * thousandths(habit.prompt, prompt) / 1000)
  1024 * entry.1 + @pick_points * weight.isqrt()
}

fn Model.rerank(edit self, prompt: Prompt, entries: [(Item, Score)]) -> List<(Item, Score)> {
  var ranked = entries.sorted_by(entry => -@total(prompt, entry))
  if ranked.is_empty() { return ranked }

  since = @waits.swap_remove(prompt) else @now
  if ranked.find_where(entry => @leaders.has((prompt, entry.0))) is some(at) {
    gap = @total(prompt, ranked[0]) - @total(prompt, ranked[at])
    if gap == 0 or (gap <= @lead_margin * 1024 and @now < since + @half_life) {
      leader = ranked.remove(at)
      ranked.insert(0, leader)
      if gap > 0 { @waits[prompt] = min(since, @now) }
    }
  }

  others = @leaders.filter(leader => leader.0 != prompt)
  @leaders = copy others.last_items(@limit - 1)
  @leaders.push((prompt, ranked[0].0))
  if edit @before is some(before) { before.held.retain(lead => @leaders.has(lead)) }
  ranked
}

fn Model.undo(edit self) -> Bool {
  before = @before.take() else return false
  @habits = before.habits
  @leaders.retain(lead => lead.0 != before.prompt)
  @leaders.retain(lead => lead.1 != before.item or before.held.has(lead))
  if before.leader is some(leader) { _ = @rerank(before.prompt, [(leader, 0)]) }
  if before.behind_since is some(since) { @waits[before.prompt] = since }
  true
}

type Way = exactly | starting_with | related_to
data Choice { item: Item?, context: Context?, query: (Way, Query, Style)? }

fn Choice.has(self, item: Item, prompt: Prompt, stem: Str) -> Bool {
  if @item is not none and @item != item { return false }
  if @context is not none and @context != prompt.context { return false }
  (way, query, _) = @query else return true
  given = counted(stem + query.text, prompt.context).query
  short = min(given.size, prompt.query.size)
  given[..short] == prompt.query[..short] and match way {
    :exactly => given.size == prompt.query.size
    :starting_with => given.size <= prompt.query.size
    :related_to => true
  }
}

fn Model.list(self, choice: Choice, stem: Str) -> List<Entry> {
  chosen = @habits.filter(habit => choice.has(habit.item, habit.prompt, stem))
  entries = chosen.sorted_by(habit => habit.began).map(habit => Entry {
    item: habit.item.name,
    query: habit.prompt.query,
    typed: habit.typed,
    context: habit.prompt.context.name,
    weight: @weight(habit) * 1000 / Int(2).pow(20),
  })

  entries.sorted_by(entry => (-entry.weight, "{entry.item} {entry.query} {entry.context}"))
}

fn Model.erase(edit self, choice: Choice, stem: Str) {
  for habit in @habits.filter(habit => choice.has(habit.item, habit.prompt, stem)) {
    if choice.query is none { continue }
    for length in 0..=habit.prompt.query.size {
      start = counted(habit.prompt.query[..length], habit.prompt.context)
      @leaders.retain(lead => lead.0 != start)
    }
  }

  @habits.retain(habit => not choice.has(habit.item, habit.prompt, stem))
  @leaders.retain(lead => not choice.has(lead.1, lead.0, stem))
  @before = none
}

fn candidates(entries: [(Item, Score)]) -> List<Candidate> {
  entries.map(((item, score)) => Candidate { id: item.name, score })
}

// Takes each step in the package and in the model. Every query begins with the stem.
fn compare(edit picks: Picks, edit model: Model, steps: [Step], stem: Str) {
  for step in steps {
    now = Moment.from_ms(model.now)
    match step {
      :pick(place, style, item) => {
        query = stem + place.query.text
        picks.pick(style.spell(query), item.name, place.context.name, now)
        model.pick(counted(query, place.context), style.spell(query), item, model.now)
      }
      :late_pick(place, style, item, delay) => {
        query = stem + place.query.text
        prompt = counted(query, place.context)
        time = model.now - model.half_life * delay / 100

        // The model can't weigh habits as of an earlier date, so dates.tests tries the late picks
        // that have to discard one.
        is_full = model.habits.size == model.limit
        if is_full and model.habit_for(prompt, item, time) is none { continue }
        picks.pick(style.spell(query), item.name, place.context.name, Moment.from_ms(time))
        model.pick(prompt, style.spell(query), item, time)
      }
      :rerank(place, style, entries) => {
        query = stem + place.query.text
        expect picks.rerank(style.spell(query), candidates(entries), place.context.name, now)
          == candidates(model.rerank(counted(query, place.context), entries))
      }
      :forget(item) => {
        picks.forget(item.name)
        model.habits.retain(habit => habit.item != item)
        model.leaders.retain(leader => leader.1 != item)
        model.before = none
      }
      :wait(hundredths) => model.now += model.half_life * hundredths / 100
    }

    expect picks.memory_count() == model.habits.size
  }
}

// After such a stem, the 500th character can fall anywhere in a query, or before it.
type StemLength = Int where 497 <= it <= 501

test "it ranks just as the model does" (
  limit: SmallLimit,
  half_life: HalfLifeMs,
  pick_points: SmallPoints,
  lead_margin: SmallPoints,
  start: StartMs,
  stem_length: StemLength,
  steps: List<Step>,
) {
  settings = Settings { limit, half_life: Duration.from_ms(half_life), pick_points, lead_margin }
  for stem in ["", xs(stem_length)] {
    var picks = Picks.new(settings)
    var model = Model { limit, half_life, pick_points, lead_margin, now: start }
    compare(edit picks, edit model, steps, stem)
  }
}

// Scores and dates are close together, so that leaders are often behind, and waits just run out.
type CloseScore = Int where 0 <= it <= 3
type CloseMs = Int where -6 <= it <= 6

test "whatever the clock does, a leader waits just as in the model" (
  half_life: SmallLimit,
  lead_margin: CloseScore,
  lists: List<(CloseMs, [CloseScore; 3], Bool)>,
) {
  var picks = Picks.new(Settings { half_life: Duration.from_ms(half_life), lead_margin })
  var model = Model { limit: 1000, half_life, pick_points: 20, lead_margin, now: 0 }
  place = Place { query: :fi, context: :editor }
  for (now, scores, should_pick_and_undo) in lists {
    model.now = now
    entries: List<(Item, Score)> = [(:a, scores[0]), (:b, scores[1]), (:c, scores[2])]
    rerank = Step.rerank(place, :plain, entries)
    compare(edit picks, edit model, [rerank], "")
    if should_pick_and_undo {
      compare(edit picks, edit model, [:pick(place, :plain, :b), rerank], "")
      picks = reloaded(picks)
      expect picks.undo() and model.undo()
    }
  }
}

// This is the layout of the saves that kept whole queries.
data OldSave is Bytes {
  half_life: Duration,
  pick_points: Int,
  lead_margin: Int,
  memories: OldMemories,
  leaders: OldLeaders,
}

data OldMemories { limit: Int, all: List<OldMemory> }
data OldMemory { item: Text, prompt: OldPrompt, picks: OldCount }
data OldCount { weight: Int, period: Int, past: OldPast? = none }
data OldPast { weight: Int, period: Int, peak: Int, first_period: Int }
data OldLeaders { limit: Int, all: List<OldLeader> }
data OldLeader { prompt: OldPrompt, item: Text }
data OldPrompt { query: Text, context: Text }

fn whole_prompt(place: Place, stem: Str) -> OldPrompt {
  OldPrompt { query: stem + place.query.text, context: place.context.name }
}

fn Model.saved_leaders(self) -> List<SavedLeader> {
  @leaders.map(((prompt, item)) => SavedLeader {
    prompt: SavedPrompt { query: prompt.query, context: prompt.context.name },
    item: item.name,
    behind_since: @waits.get(prompt).map(since => Moment.from_ms(since)),
  })
}

type PickCount = Int where 1 <= it <= 9

test "after an earlier save is loaded, it ranks just as the model does" (
  limit: SmallLimit,
  lead_margin: SmallPoints,
  stem_length: StemLength,
  picked: List<(Place, Item, PickCount)>,
  shown: List<(Place, Item)>,
  steps: List<Step>,
) {
  stem = xs(stem_length)
  var model = Model { limit, half_life: 1000, pick_points: 20, lead_margin, now: 0 }
  var memories = OldMemories { limit, all: [] }, leaders = OldLeaders { limit, all: [] }

  // Every memory stays, with its picks, and is spelled as its kept query.
  for (place, item, count) in picked.first_items(limit) {
    picks = OldCount { weight: count << 20, period: 0 }
    memories.all.push(OldMemory { item: item.name, prompt: whole_prompt(place, stem), picks })
    prompt = counted(stem + place.query.text, place.context)
    model.pick_count += 1
    times = List.filled(count, 0)
    model.habits.push(Habit { prompt, item, typed: prompt.query, times, began: model.pick_count })
  }

  // Of the leaders that now have the same prompt, the last one stays.
  for (place, item) in shown.first_items(limit) {
    leaders.all.retain(leader => leader.prompt != whole_prompt(place, stem))
    leaders.all.push(OldLeader { prompt: whole_prompt(place, stem), item: item.name })
    _ = model.rerank(counted(stem + place.query.text, place.context), [(item, 0)])
  }

  saved = bytes.encode(OldSave { half_life: 1s, pick_points: 20, lead_margin, memories, leaders })
  var picks = load(saved)
  saved_again = Save.of(picks)
  expect saved_again.last_pick is none
  expect saved_again.leaders.all == model.saved_leaders()
  expect not picks.undo()

  compare(edit picks, edit model, steps, stem)
  expect_same_state(picks, model)
}

fn Choice.selection(self, stem: Str) -> Selection {
  var selection = Selection {}
  if @item is some(item) { selection.item = item.name }
  if @context is some(context) { selection.context = context.name }
  if @query is some((way, query, style)) {
    typed = style.spell(stem + query.text)
    selection.query = match way {
      :exactly => :exactly(typed)
      :starting_with => :starting_with(typed)
      :related_to => :related_to(typed)
    }
  }

  selection
}

fn expect_same_state(picks: Picks, model: Model) {
  everything = Choice { item: none, context: none, query: none }
  expect picks.list(Selection {}, Moment.from_ms(model.now)) == model.list(everything, "")
  expect Save.without_undo(picks).leaders.all == model.saved_leaders()
}

type Ending = undo | list(Choice) | erase(Choice) | step(Step)

// A wait, a pick, the items that are then shown alone, and what's done after that.
data Round {
  wait: Wait,
  pick: (Place, Style, Item),
  shown: [(Place, Style, Item)?; 4],
  should_reload: Bool,
  endings: [Ending?; 2],
}

test "it lists, erases and undoes just as the model does" (
  limit: SmallLimit,
  half_life: HalfLifeMs,
  start: StartMs,
  stem_length: StemLength?,
  rounds: List<Round>,
) {
  stem = xs(stem_length else 0)
  var picks = Picks.new(Settings { limit, half_life: Duration.from_ms(half_life) })
  var model = Model { limit, half_life, pick_points: 20, lead_margin: 10, now: start }
  for round in rounds {
    pick = Step.pick(round.pick.0, round.pick.1, round.pick.2)
    compare(edit picks, edit model, [:wait(round.wait), pick], stem)
    for shown in round.shown {
      (place, style, item) = shown else continue
      compare(edit picks, edit model, [:rerank(place, style, [(item, 0)])], stem)
    }

    if round.should_reload { picks = reloaded(picks) }

    // However the round ends, try undoing it in a copy.
    var undone = copy picks, undone_model = copy model
    expect undone.undo() and undone_model.undo()
    expect_same_state(undone, undone_model)

    for ending in round.endings.filter_map(ending => ending) {
      match ending {
        :undo => expect picks.undo() == model.undo()
        :list(choice) => {
          expect picks.list(choice.selection(stem), Moment.from_ms(model.now))
            == model.list(choice, stem)
        }
        :erase(choice) => {
          expect picks.erase(choice.selection(stem)) == model.list(choice, stem).size
          model.erase(choice, stem)
        }
        :step(step) => compare(edit picks, edit model, [step], stem)
      }

      expect_same_state(picks, model)
    }
  }
}

test "a memory whose picks span two half-lives is undone just as in the model" {
  var picks = Picks.new(Settings { limit: 2, half_life: 1ms })
  var model = Model { limit: 2, half_life: 1, pick_points: 20, lead_margin: 10, now: 0 }
  steps: List<Step> = [
    :pick(Place { query: :empty, context: :shell }, :plain, :a),
    :pick(Place { query: :fi, context: :editor }, :plain, :d),
    :wait(100),
    :pick(Place { query: :empty, context: :editor }, :plain, :a),
    :pick(Place { query: :empty, context: :editor }, :plain, :a),
  ]

  compare(edit picks, edit model, steps, "")
  expect picks.undo() and model.undo()
  expect_same_state(picks, model)
}
