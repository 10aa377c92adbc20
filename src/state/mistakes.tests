// Commands that are badly formed, or are repeated.
import /src/helpers { key_in }
import /src/state { Harbor }
import /src/wording
import ./replies { counting_down }
import ./setups { red_pair_seated }

test "a badly formed command gets advice, even on a connection with no seat" {
  var harbor = Harbor()
  _ = harbor.ask("stranger", "")
  (line, advice) = each(
    ("dig Q1", "Name one square, from A1 to P12."),
    ("erase all", "Give the line's number, as in `erase 1`."),
    ("read", "Name one team, as in `read red`."),
    ("dismiss", "Name one hired hand, as in `dismiss polly`."),
    ("write two paces from the palm", "That isn't a phrase. Type `phrases` for the list."),
  )
  expect harbor.ask("stranger", line) == "{advice}\n"
  expect harbor.ask("stranger", "phrases") == "{wording.guide}\n"
}

test "a seated player can't take a second seat, and isn't cut off for trying" {
  var harbor = red_pair_seated()
  bobs_key = key_in(harbor.receive("bob"))
  harbor.clear_output()
  harbor.send("ann", each("join eve gold", "rejoin {bobs_key}"))
  reply = harbor.take_output("ann")
  expect reply.text == "You've already joined.\n" and not reply.is_last
  expect harbor.receive("bob") == ""
}

test "a player who is ready twice is announced once" {
  var harbor = red_pair_seated()
  harbor.clear_output()
  expect harbor.ask("ann", "ready") == "You're ready.\n{counting_down}"
  expect harbor.ask("ann", "ready") == "You're ready.\n"
  expect harbor.receive("bob") == "* ann (red) is ready.\n{counting_down}"
}
