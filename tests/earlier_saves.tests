// Loads what each earlier version saved. They're numbered like the files in saved/.
//
// Version 7 is today's, and its bytes are in saves.tests. Move those here when the layout changes.
import bytes { Bytes }
import codec
import remembered_picks { Picks, Settings }
import ./comparisons { StemLength, Step, compare, expect_same_state, saved_leaders }
import ./helpers { day, lead, listed, load, load_hex, pick_times, reloaded, shown, xs }
import ./inputs { Item, Place, SmallLimit, SmallPoints }
import ./layout { Save }
import ./model { Habit, Model, counted }

// The picks in the saves of versions 1 to 3 were made at this moment.
fn early_saves_date() -> Moment { day(8) - 4h }

// Version 1 kept no past with a count.

test "bytes that the first version saved still load" {
  loaded = load_hex(
    "857d03c684dfa0ebba93f2021c0060d71d14181e82e158eeeba2031971dd96deac8219cecdde1a0050551961"
      + "51822d8dfb9c42666946656469746f724466696e648219cecdde1a005415196151822d8dfb9c417a40447a6f"
      + "6f6d0782e158eeeba102dd96deac822d8dfb9c417140416107"
  )

  var picks = Picks.new(Settings { limit: 7, half_life: 24h, pick_points: 30, lead_margin: 2 })
  pick_times(edit picks, 4, "fi", "find", "editor", early_saves_date())
  picks.pick("z", "zoom", "", early_saves_date())
  lead(edit picks, "q", "a")

  // An earlier save has nothing to undo, and doesn't say how many picks each memory has had.
  var expected = Save.without_undo(picks)
  for edit memory in expected.memories.all { memory.picks.ceiling = 1 << 50 }
  expect loaded.limit() == 7 and Save.of(loaded) == expected
}

// Version 2 was the last to keep whole queries.

// It had picked "b" at X1 and at X2, and then shown "c" at X1 and "d" at X2, where X is 500 x's.
fn with_whole_queries() -> Picks {
  hex = "857d03c684dfa0ebba93f20a1d0040c7a119011482e158eeeba2031971dd96deac8319cecdde67fc1a00841119"
    + "d005e0822d8dfb9c59f501X314041628319cecdde67fc1a00841119d005e0822d8dfb9c59f501X3240416219e8"
    + "0382e158eeeba202dd96deac822d8dfb9c59f501X31404163822d8dfb9c59f501X3240416419e803"
  load_hex(hex.replace("X", codec.hex(xs(500))))
}

test "an earlier save keeps every memory, and the leader that was shown last" {
  var picks = with_whole_queries()
  expect picks.memory_count() == 2
  expect reloaded(picks) == picks
  expect shown(edit picks, xs(500), [("c", 55), ("d", 50)], now: early_saves_date()) == "d c"
  expect shown(edit picks, xs(500), [("a", 90), ("b", 65)], now: early_saves_date()) == "b a"
}

test "forgetting an earlier save's last leader doesn't uncover the one before it" {
  var picks = with_whole_queries()
  for item in ["b", "d"] { picks.forget(item) }
  expect bytes.encode(picks) == bytes.encode(Picks.new())
}

// This is its layout, for generating other saves.
data V2Save is Bytes {
  half_life: Duration,
  pick_points: Int,
  lead_margin: Int,
  memories: V2Memories,
  leaders: V2Leaders,
}

data V2Memories { limit: Int, all: List<V2Memory> }
data V2Memory { item: Text, prompt: V2Prompt, picks: V2Count }
data V2Count { weight: Int, period: Int, past: V2Past? = none }
data V2Past { weight: Int, period: Int, peak: Int, first_period: Int }
data V2Leaders { limit: Int, all: List<V2Leader> }
data V2Leader { prompt: V2Prompt, item: Text }
data V2Prompt { query: Text, context: Text }

fn whole_prompt(place: Place, stem: Str) -> V2Prompt {
  V2Prompt { query: stem + place.query.text, context: place.context.name }
}

type PickCount = Int where 1 <= it <= 9

test "after an earlier save is loaded, it ranks just as the model does" (
  limit: SmallLimit,
  lead_margin: SmallPoints,
  stem_length: StemLength,
  picked: List<(Place, Item, PickCount)>,
  shown: List<(Place, Item)>,
  steps: List<Step>,
) {
  stem = xs(stem_length)
  var model = Model { limit, half_life: 1000, pick_points: 20, lead_margin, now: 0 }
  var memories = V2Memories { limit, all: [] }, leaders = V2Leaders { limit, all: [] }

  // Every memory stays, with its picks, and is spelled as its kept query.
  for (place, item, count) in picked.first_items(limit) {
    picks = V2Count { weight: count << 20, period: 0 }
    memories.all.push(V2Memory { item: item.name, prompt: whole_prompt(place, stem), picks })
    prompt = counted(stem + place.query.text, place.context)
    model.pick_count += 1
    times = List.filled(count, 0)
    model.habits.push(Habit { prompt, item, typed: prompt.query, times, began: model.pick_count })
  }

  // Of the leaders that now have the same prompt, the last one stays.
  for (place, item) in shown.first_items(limit) {
    leaders.all.retain(leader => leader.prompt != whole_prompt(place, stem))
    leaders.all.push(V2Leader { prompt: whole_prompt(place, stem), item: item.name })
    _ = model.rerank(counted(stem + place.query.text, place.context), [(item, 0)])
  }

  saved = bytes.encode(V2Save { half_life: 1s, pick_points: 20, lead_margin, memories, leaders })
  var picks = load(saved)
  saved_again = Save.of(picks)
  expect saved_again.last_pick is none
  expect saved_again.leaders.all == saved_leaders(model)
  expect not picks.undo()

  compare(edit picks, edit model, steps, stem)
  expect_same_state(picks, model)
}

// Version 3 was the last without undo.

// With a limit of 1, it had picked a at "secret" and then b at "go".
test "an earlier version's save has nothing to undo" {
  var picks = load_hex(
    "857d03c684dfa0ebba93f20a1d0040c7a119011482e158eeeba1031971dd96deac8319cecdde67fc1a008411"
      + "19d005e0822d8dfb9c42676f4041620182e158eeeb6001"
  )

  expect not picks.undo()
  expect listed(picks, now: early_saves_date()) == "b/go/go/ 1000"
}

// Version 4 was the last without spellings.

// It had picked at "FI" twice.
test "an earlier save's memory is spelled as its kept query, until it's picked again" {
  var picks = load_hex(
    "867d03c684d99adfa0ebba93f20a1d0040c7a119018531389c6f2073dd96deace060c24d19008319cecdde67fc"
      + "1a00901819cf05e0822d8dfb9c4266694041621482e158eeeba1031971dd96deac8319cecdde67fc1a002031"
      + "19cf05e0822d8dfb9c42666940416219e80382e158eeeb6019e803"
  )

  expect listed(picks) == "b/fi/fi/ 2000"
  expect picks.undo()
  expect listed(picks) == "b/fi/fi/ 1000"
  picks.pick("Fi", "b", "", day(0))
  expect listed(picks) == "b/fi/Fi/ 2000"
}

// It had picked at "GO" and then at "FI".
test "an earlier save's last pick can be undone if it added a memory" {
  var picks = load_hex(
    "867d03c684d99adfa0ebba93f20a1d0040c7a119018531389c6f2073dd96deace060c0c35d822d8dfb9c426669"
      + "4041621482e158eeeba2031971dd96deac8319cecdde67fc1a00901819cf05e0822d8dfb9c42676f40416283"
      + "19cecdde67fc1a00901819cf05e0822d8dfb9c42666940416219e80382e158eeeb6019e803"
  )

  expect listed(picks) == "b/fi/fi/ 1000, b/go/go/ 1000"
  expect picks.undo()
  expect listed(picks) == "b/go/go/ 1000"
}

// With a limit of 1, it had picked at "File" twice and then at "FI".
test "an earlier save's last pick can be undone if it took over a memory" {
  var picks = load_hex(
    "867d03c684d99adfa0ebba93f20a1d0040c7a119018531389c6f2073dd96deace060c21da000831971dd96deac"
      + "8319cecdde67fc1a00203119cf05e0822d8dfb9c4466696c65404162822d8dfb9c4266694041621482e158ee"
      + "eba1031971dd96deac8319cecdde67fc1a00b04919cf05e0822d8dfb9c4266694041620182e158eeeb6001"
  )

  expect listed(picks) == "b/fi/fi/ 3000"
  expect picks.undo()
  expect listed(picks) == "b/file/file/ 2000"
}

// Version 5 was the last without waits.

// It had shown b alone, and a 90, b 82 on day 1, and had then picked c at "go".
test "an earlier save's leader has no wait yet" {
  var picks = load_hex(
    "867d03c684d99adfa0ebba93f20a1d0040c7a119018531389c6f2073dd96deace060c0c35d822d8dfb9c42676f"
      + "4041631482e158eeeba10481421971dd96deace08319cecdde67fc1a00b41919cf05e0822d8dfb9c42676f40"
      + "416319e80382e158eeeba102dd96deac822d8dfb9c42666940416219e803"
  )

  expect picks.undo() and picks.memory_count() == 0
  expect shown(edit picks, "fi", [("a", 90), ("b", 82)], now: day(100)) == "b a"
  expect shown(edit picks, "fi", [("a", 90), ("b", 82)], now: day(114)) == "a b"
}

// It had shown the same lists, and had then picked b at "fi".
test "nor has the leader that an earlier save kept for undo" {
  var picks = load_hex(
    "867d03c684d99adfa0ebba93f20a1d0040c7a119018531389c6f2073dd96deac416260c0c35d822d8dfb9c4266"
      + "694041621482e158eeeba10481421971dd96deace08319cecdde67fc1a00b41919cf05e0822d8dfb9c426669"
      + "40416219e80382e158eeeba102dd96deac822d8dfb9c42666940416219e803"
  )

  expect shown(edit picks, "fi", [("a", 90)], now: day(1)) == "a"
  expect picks.undo() and picks.memory_count() == 0
  expect shown(edit picks, "fi", [("a", 90), ("b", 82)], now: day(100)) == "b a"
  expect shown(edit picks, "fi", [("a", 90), ("b", 82)], now: day(114)) == "a b"
}

// Version 6 was the last without ceilings.

// It had picked b three times on day 0, and once on day 20.
test "an earlier save's memory weighs as it did, and its last pick can be undone" {
  var picks = load_hex(
    "867d03c684d99adfa0ebba93f20a1d0040c7a119018531389c6f2073dd96deace060c24d19008319cecdde67fc"
      + "1a00b04919cf05e0822d8dfb9c4266694041621482e158eeeba10481421971dd96deace08319cecdde67fc1a"
      + "00444419d005840d2c164919cecdde1a00b04919cf051a00b04919cf05822d8dfb9c42666940416219e80382"
      + "e158eeeb6019e803"
  )

  expect listed(picks) == "b/fi/fi/ 4266" and listed(picks, now: day(20)) == "b/fi/fi/ 2172"
  expect picks.undo()
  expect listed(picks) == "b/fi/fi/ 3000"
}
