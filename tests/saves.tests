// Saving and loading.
import bytes
import codec
import remembered_picks { Picks }
import ./helpers { day, listed, load_hex, shown }

test "today's save has just these bytes, with a wait, two spellings and a pick to undo" {
  hex = "867d03c684d99adfa0ebba93f20a1d0040c7a11901863138b4399c6f2073dd96deace0e060c31a2000846521"
    + "19cecdde67fc1a0000101a00901819cf05e042474f822d8dfb9c42676f4041631482e158eeeba10481421971"
    + "dd96deac42476f84652119cecdde67fc1a0000201a00203119cf05e0822d8dfb9c42676f40416319e80382e1"
    + "58eeeba103b439dd96deac1e00102c94796406822d8dfb9c42666940416219e803"

  var made = Picks.new()
  expect shown(edit made, "fi", [("b", 82)]) == "b"
  expect shown(edit made, "fi", [("a", 90), ("b", 82)]) == "b a"
  for query in ["GO", "Go"] { made.pick(query, "c", "", day(0)) }
  expect codec.hex(bytes.encode(made)) == hex

  var picks = load_hex(hex)
  expect listed(picks) == "c/go/Go/ 2000"
  expect picks.undo()
  expect listed(picks) == "c/go/GO/ 1000"
  expect shown(edit picks, "fi", [("a", 90), ("b", 82)], now: day(14)) == "a b"
}
