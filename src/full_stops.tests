// Full stops that don't end a sentence.
import ./editing { after_keys, open, shown }

test "a title or a list's number doesn't hide the rest of its sentence" {
  both = shown("Tuesday at 5 pm") + shown("Tuesday at 5 pm Denver time")
  expect shown("In Denver time, can you meet Mr. Cohen on Tuesday at 5 pm?") == both
  expect shown("Pick a slot in your time, e.g. Tuesday at 5 pm.") == both

  list = "Options (Mountain time):\n1. Tuesday at 5 pm\n2. Wednesday at 5 pm"
  expect shown(list) == both and shown(list, 1).size == 2
  expect after_keys(open(list), "\x07").1.contains("Wrote out 0. Left for you: 2.")
  expect shown("We spoke to Dr. Levi on Monday.") == shown("11 January") + shown("4 January 2027")
  expect shown("We spoke to Levi. Call on Monday.") == shown("11 January")
}
