// A phrase whose day depends on the one before it, because it ends that one or says it again.
import ./editing { rewritten, shown }

test "the end of a span is offered after its start" {
  expect shown("I'm away Monday to Friday.", 1).has(shown("15 January")[0])
  expect shown("Tuesday from 11 pm EST to 1 am EST", 1).has(shown("Wednesday at 1 am EST")[0])
}

test "a time that's said again on another clock is offered on that clock's day" {
  expect shown("Tuesday at 8 am my time, 11 pm your time", 1)
    .has(shown("Monday at 11 pm your time")[0])
  expect rewritten("Tuesday at 8 am (10 pm your time)", choice: 2) == rewritten("Tuesday at 7 am")
}
