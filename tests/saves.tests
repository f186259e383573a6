// Saving and loading today's layout. For the others, see earlier_saves.tests.
import bytes
import codec
import remembered_picks { Picks, Settings }
import ./helpers { commands, day, lead, listed, load_hex, pick_times, reloaded, scored, shown }

test "today's save has just these bytes, with a wait, two spellings and a pick to undo" {
  hex = "867d03c684d99adfa0ebba93f20a1d0040c7a11901863138b4399c6f2073dd96deace0e060c31a2000846521"
    + "19cecdde67fc1a0000101a00901819cf05e042474f822d8dfb9c42676f4041631482e158eeeba10481421971"
    + "dd96deac42476f84652119cecdde67fc1a0000201a00203119cf05e0822d8dfb9c42676f40416319e80382e1"
    + "58eeeba103b439dd96deac1e00102c94796406822d8dfb9c42666940416219e803"

  var made = Picks.new()
  expect shown(edit made, "fi", [("b", 82)]) == "b"
  expect shown(edit made, "fi", [("a", 90), ("b", 82)]) == "b a"
  for query in ["GO", "Go"] { made.pick(query, "c", "", day(0)) }
  expect codec.hex(bytes.encode(made)) == hex

  var picks = load_hex(hex)
  expect listed(picks) == "c/go/Go/ 2000"
  expect picks.undo()
  expect listed(picks) == "c/go/GO/ 1000"
  expect shown(edit picks, "fi", [("a", 90), ("b", 82)], now: day(14)) == "a b"
}

test "saving and loading keeps the memories, the leaders and the settings" {
  var picks = Picks.new(Settings { limit: 7, half_life: 1h, pick_points: 30, lead_margin: 2 })
  pick_times(edit picks, 4, "fi", "find", context: "editor")
  for hours in 0..3 { picks.pick("z", "zoom", "", day(0) + 1h * hours) }
  lead(edit picks, "q", "a")
  var loaded = reloaded(picks)
  expect loaded == picks
  expect shown(edit loaded, "fi", commands, context: "editor") == "find file filter"
  expect shown(edit loaded, "q", [("a", 50), ("b", 51)]) == "a b"
}

test "damaged bytes are either refused or safe to use" {
  var picks = Picks.new(Settings { limit: 2 })
  for item in ["file", "find"] { pick_times(edit picks, 2, "fi", item) }
  expect shown(edit picks, "fi", commands) == "file find filter"
  pick_times(edit picks, 1, "fi", "find", at: day(30))

  // The last pick joins a memory, replaces one or adds one.
  change = each("join", "replace", "add")
  if change == "add" { picks.forget("file") }
  if change != "join" { pick_times(edit picks, 1, "z", "zoom") }
  should_undo = each(false, true)
  saved = bytes.encode(picks)
  for at in 0..saved.size {
    expect bytes.try_decode<Picks>(saved[..at]) is none
    for byte in 0..256 {
      var damaged = copy saved
      damaged[at] = u8(byte)
      var loaded = bytes.try_decode<Picks>(damaged) else continue
      if should_undo { _ = loaded.undo() }
      pick_times(edit loaded, 1, "f", "filter")
      expect loaded.rerank("fi", scored(commands), "", day(0)).size == 3
      expect loaded.memory_count() <= loaded.limit()
    }
  }
}
