// Chooses the members that an entry shows.
import ./digests {
  Event, RepresentativeLimit, are_alike, are_newest_unlike, is_accounted_for, is_older,
}
import ./tallies { counted_value }

part proofs/representatives

// Returns copies of the first few members that differ in some trait. If Ann edited a file three
// times and Bo did once, the caller can then write "Ann and Bo", and not "Ann, Ann and Ann". If
// a trait is counted, they have to differ in that one.
internal fn choose(
  events: [read Event],
  members: [Size],
  counted: Str?,
  max_representatives: RepresentativeLimit,
) -> List<Event> {
  proved require events.all_distinct(event => event.id),
    every position in members { position < events.size }
  proved require every later, position in members {
    every earlier in 0..later { is_older(events[position], events[members[earlier]]) }
  }

  proved require if counted is some(name) {
    every position in members { events[position].traits.has(name) }
  }

  claim result.size <= max_representatives and result.all_distinct(event => event.id)
  claim result.size <= members.size
  claim if members.size > 0 { result.size > 0 and identical(result[0], events[members[0]]) }
  claim every event in result {
    any position in members { identical(event, events[position]) }
  }

  claim are_newest_unlike(result, counted)
  claim every position in members {
    is_accounted_for(events[position], result, counted, max_representatives)
  }

  // One member has no other to be compared with.
  if members.size == 1 { return [events[members[0]]] }

  var chosen = List<Event>(), shown = Set<List<(Str, Str)>>()
  for at, position in members {
    invariant chosen.size <= max_representatives and are_newest_unlike(chosen, counted)
    invariant every event in chosen {
      (any earlier in 0..at { identical(event, events[members[earlier]]) })
        and any key in shown { lists_compared(key, event, counted) }
    }

    invariant every key in shown {
      any event in chosen { lists_compared(key, event, counted) }
    }

    invariant every earlier in 0..at {
      any event in chosen {
        are_alike(event, events[members[earlier]], counted)
          and not is_older(event, events[members[earlier]])
      }
    }

    if chosen.size == max_representatives { break }
    traits = compared_traits(events[position], counted)
    prove every event in chosen {
      every key in shown {
        if lists_compared(key, event, counted) {
          (key == traits) == are_alike(event, events[position], counted)
        }
      }
    } by {
      alike_events_list_alike(key, event, traits, events[position], counted)
    }

    if shown.has(traits) { continue }
    prove every event in chosen {
      not are_alike(event, events[position], counted) and is_older(events[position], event)
    }

    shown.add(traits)
    chosen.push(events[position])
  }

  chosen
}

fn compared_traits(event: Event, counted: Str?) -> List<(Str, Str)> {
  proved require if counted is some(name) { event.traits.has(name) }
  claim lists_compared(result, event, counted)

  name = counted else return sorted_traits(event)
  [(name, counted_value(event, name))]
}

fn sorted_traits(event: Event) -> List<(Str, Str)> {
  claim lists_traits(result, event)

  var traits = List<(Str, Str)>()
  for name, value in event.traits { traits.push((name, value)) }
  prove traits.all_distinct(pair => pair.0)
  traits.sort()
  traits
}
