import ./samples { edited }

// Writes each entry's members, as in "c b | a".
fn outline(entries: [Entry]) -> Text { entries.map(entry => entry.members.join(" ")).join(" | ") }

test "no events make an empty digest" { expect fold([]).is_empty() }

test "entries come newest first, and the id settles a tie" {
  events = [edited("b", 5, "Ann", "x"), edited("a", 9, "Bo", "y"), edited("c", 5, "Cy", "z")]
  expect outline(fold(events)) == "a | c | b"
}

test "two events with one id are refused" {
  events = [edited("a", 1, "Ann", "x"), edited("b", 2, "Ann", "x"), edited("a", 3, "Bo", "y")]
  expect fold(events) fails :repeated_event("a")
}
