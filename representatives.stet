// Chooses the members that an entry shows.
import ./digests { Event, RepresentativeLimit }

// Returns copies of the first few members that differ in some trait. If Ann edited a file three
// times and Bo did once, the caller can then write "Ann and Bo", and not "Ann, Ann and Ann".
pub fn choose(events: [read Event], members: [Size], limit: RepresentativeLimit) -> List<Event> {
  proved require events.all_distinct(event => event.id),
    every position in members { position < events.size }
  claim result.size <= limit and result.all_distinct(event => event.id)
  claim result.size <= members.size
  claim if members.size > 0 { result.size > 0 and identical(result[0], events[members[0]]) }
  claim every event in result {
    any position in members { identical(event, events[position]) }
  }

  var chosen = List<Event>(), shown = Set<List<(Str, Str)>>()
  for position in members {
    invariant every event in chosen {
      any other in members {
        identical(event, events[other]) and shown.has(sorted_traits(events[other]))
      }
    }

    if chosen.size == limit { break }
    traits = sorted_traits(events[position])
    if shown.has(traits) { continue }
    shown.add(traits)
    chosen.push(events[position])
  }

  chosen
}

fn sorted_traits(event: Event) -> List<(Str, Str)> {
  var traits = List<(Str, Str)>()
  for name, value in event.traits { traits.push((name, value)) }
  traits.sort()
  traits
}
