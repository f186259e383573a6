// Takes generated steps in the package and in the model, and expects the same answers.
import remembered_picks { Candidate, Picks, Selection, Settings }
import ./helpers { reloaded, xs }
import ./inputs { Choice, HalfLifeMs, Item, Place, Score, SmallLimit, SmallPoints, StartMs, Style }
import ./layout { Save, SavedLeader, SavedPrompt }
import ./model { Model, counted }

// A pause is in hundredths of a half-life. The longest is too long for a memory to take a pick.
type Pause = Int where 0 <= it <= 1800

// So is how late a pick is reported.
type Delay = Int where 0 <= it <= 250

pub type Step =
  | pick(Place, Style, Item)
  | late_pick(Place, Style, Item, Delay)
  | rerank(Place, Style, List<(Item, Score)>)
  | forget(Item)
  | pause(Pause)

fn candidates(entries: [(Item, Score)]) -> List<Candidate> {
  entries.map(((item, score)) => Candidate { id: item.name, score })
}

// Takes each step in the package and in the model. Every query begins with the stem.
pub fn compare(edit picks: Picks, edit model: Model, steps: [Step], stem: Str) {
  for step in steps {
    now = Moment.from_ms(model.now)
    match step {
      :pick(place, style, item) => {
        query = stem + place.query.text
        picks.pick(style.spell(query), item.name, place.context.name, now)
        model.pick(counted(query, place.context), style.spell(query), item, model.now)
      }
      :late_pick(place, style, item, delay) => {
        query = stem + place.query.text
        prompt = counted(query, place.context)
        time = model.now - model.half_life * delay / 100

        // The model can't weigh habits as of an earlier date, so dates.tests tries the late picks
        // that have to discard one.
        is_full = model.habits.size == model.limit
        if is_full and model.habit_for(prompt, item, time) is none { continue }
        picks.pick(style.spell(query), item.name, place.context.name, Moment.from_ms(time))
        model.pick(prompt, style.spell(query), item, time)
      }
      :rerank(place, style, entries) => {
        query = stem + place.query.text
        expect picks.rerank(style.spell(query), candidates(entries), place.context.name, now)
          == candidates(model.rerank(counted(query, place.context), entries))
      }
      :forget(item) => {
        picks.forget(item.name)
        model.forget(item)
      }
      :pause(hundredths) => model.now += model.half_life * hundredths / 100
    }

    expect picks.memory_count() == model.habits.size
  }
}

pub fn expect_same_state(picks: Picks, model: Model) {
  everything = Choice { item: none, context: none, query: none }
  expect picks.list(Selection {}, Moment.from_ms(model.now)) == model.list(everything, "")
  expect Save.without_undo(picks).leaders.all == saved_leaders(model)
}

pub fn saved_leaders(model: Model) -> List<SavedLeader> {
  model.leaders.map(((prompt, item)) => SavedLeader {
    prompt: SavedPrompt { query: prompt.query, context: prompt.context.name },
    item: item.name,
    behind_since: model.waits.get(prompt).map(since => Moment.from_ms(since)),
  })
}

// After such a stem, the 500th character can fall anywhere in a query, or before it.
pub type StemLength = Int where 497 <= it <= 501

test "it ranks just as the model does" (
  limit: SmallLimit,
  half_life: HalfLifeMs,
  pick_points: SmallPoints,
  lead_margin: SmallPoints,
  start: StartMs,
  stem_length: StemLength,
  steps: List<Step>,
) {
  settings = Settings { limit, half_life: Duration.from_ms(half_life), pick_points, lead_margin }
  for stem in ["", xs(stem_length)] {
    var picks = Picks.new(settings)
    var model = Model { limit, half_life, pick_points, lead_margin, now: start }
    compare(edit picks, edit model, steps, stem)
  }
}

// Scores and dates are close together, so that leaders are often behind, and waits just run out.
type CloseScore = Int where 0 <= it <= 3
type CloseMs = Int where -6 <= it <= 6
type ShortHalfLifeMs = Int where 1 <= it <= 6

test "whatever the clock does, a leader waits just as in the model" (
  half_life: ShortHalfLifeMs,
  lead_margin: CloseScore,
  lists: List<(CloseMs, [CloseScore; 3], Bool)>,
) {
  var picks = Picks.new(Settings { half_life: Duration.from_ms(half_life), lead_margin })
  var model = Model { limit: 1000, half_life, pick_points: 20, lead_margin, now: 0 }
  place = Place { query: :fi, context: :editor }
  for (now, scores, should_pick_and_undo) in lists {
    model.now = now
    entries: List<(Item, Score)> = [(:a, scores[0]), (:b, scores[1]), (:c, scores[2])]
    rerank = Step.rerank(place, :plain, entries)
    compare(edit picks, edit model, [rerank], "")
    if should_pick_and_undo {
      compare(edit picks, edit model, [:pick(place, :plain, :b), rerank], "")
      picks = reloaded(picks)
      expect picks.undo() and model.undo()
    }
  }
}

fn selection_of(choice: Choice, stem: Str) -> Selection {
  var selection = Selection {}
  if choice.item is some(item) { selection.item = item.name }
  if choice.context is some(context) { selection.context = context.name }
  if choice.query is some((way, query, style)) {
    typed = style.spell(stem + query.text)
    selection.query = match way {
      :exactly => :exactly(typed)
      :starting_with => :starting_with(typed)
      :related_to => :related_to(typed)
    }
  }

  selection
}

type Ending = undo | list(Choice) | erase(Choice) | step(Step)

// A pause, a pick, the items that are then shown alone, and what's done after that.
data Round {
  pause: Pause,
  pick: (Place, Style, Item),
  shown: [(Place, Style, Item)?; 4],
  should_reload: Bool,
  endings: [Ending?; 2],
}

test "it lists, erases and undoes just as the model does" (
  limit: SmallLimit,
  half_life: HalfLifeMs,
  start: StartMs,
  stem_length: StemLength?,
  rounds: List<Round>,
) {
  stem = xs(stem_length else 0)
  var picks = Picks.new(Settings { limit, half_life: Duration.from_ms(half_life) })
  var model = Model { limit, half_life, pick_points: 20, lead_margin: 10, now: start }
  for round in rounds {
    pick = Step.pick(round.pick.0, round.pick.1, round.pick.2)
    compare(edit picks, edit model, [:pause(round.pause), pick], stem)
    for shown in round.shown {
      (place, style, item) = shown else continue
      compare(edit picks, edit model, [:rerank(place, style, [(item, 0)])], stem)
    }

    if round.should_reload { picks = reloaded(picks) }

    // However the round ends, try undoing it in a copy.
    var undone = copy picks, undone_model = copy model
    expect undone.undo() and undone_model.undo()
    expect_same_state(undone, undone_model)

    for ending in round.endings.filter_map(ending => ending) {
      match ending {
        :undo => expect picks.undo() == model.undo()
        :list(choice) => {
          expect picks.list(selection_of(choice, stem), Moment.from_ms(model.now))
            == model.list(choice, stem)
        }
        :erase(choice) => {
          expect picks.erase(selection_of(choice, stem)) == model.list(choice, stem).size
          model.erase(choice, stem)
        }
        :step(step) => compare(edit picks, edit model, [step], stem)
      }

      expect_same_state(picks, model)
    }
  }
}

test "a memory whose picks span two half-lives is undone just as in the model" {
  var picks = Picks.new(Settings { limit: 2, half_life: 1ms })
  var model = Model { limit: 2, half_life: 1, pick_points: 20, lead_margin: 10, now: 0 }
  steps: List<Step> = [
    :pick(Place { query: :empty, context: :shell }, :plain, :a),
    :pick(Place { query: :fi, context: :editor }, :plain, :d),
    :pause(100),
    :pick(Place { query: :empty, context: :editor }, :plain, :a),
    :pick(Place { query: :empty, context: :editor }, :plain, :a),
  ]

  compare(edit picks, edit model, steps, "")
  expect picks.undo() and model.undo()
  expect_same_state(picks, model)
}
