// The members that an entry shows, and its count of the others.
import digests { Event, RepresentativeLimit }
import ./samples { by_file, edited, minute }

// Folds edits of one file, a minute apart, and writes their entry, as in "Bo Ann +2".
fn shown_actors(actors: [Str], max_representatives: RepresentativeLimit) -> Text {
  events = List.filled_by(actors.size, n => edited("e{n}", n, actors[n], "x"))
  entry = digests.fold(events, [by_file()], max_representatives: max_representatives)[0]
  names = entry.representatives.filter_map(event => event.traits.get("actor"))
  "{names.join(" ")} +{entry.other_count()}"
}

test "an entry shows its newest members, and counts the others" {
  expect shown_actors(["Ann", "Bo", "Cy", "Di", "Ed"], 3) == "Ed Di Cy +2"
  expect shown_actors(["Ann", "Bo"], 1) == "Bo +1"
  expect shown_actors(["Ann", "Bo"], Int.max_value()) == "Bo Ann +0"
  expect shown_actors(["Ann"], 3) == "Ann +0"
}

test "a member that reads like one already shown is counted, and not shown" {
  expect shown_actors(["Bo", "Ann", "Ann", "Ann"], 3) == "Ann Bo +2"
}

test "the order of an event's traits doesn't make it look different" {
  swapped = Map<Text, Text>.of_pairs([("file", "x"), ("actor", "Ann")])
  events = [edited("a", 1, "Ann", "x"), Event { id: "b", at: minute(2), traits: swapped }]
  expect digests.fold(events, [by_file()])[0].representatives == [events[1]]
}
