// Gives the seen entries back, and raises those that would hide an alarm.
part of digests

// Marks each entry as seen, unless it shows one event as calm that's now urgent.
fn keep_or_raise(seen: [Entry], events: [read Event]) -> List<Entry> {
  claim are_kept_or_raised(result, seen, events)

  var alarms = Map<Str, read Event>()
  for at, event in events {
    invariant every id, alarm in alarms {
      alarm.id == id and alarm.is_urgent and any other in events { identical(other, alarm) }
    }

    invariant every other in events[..at] { not other.is_urgent or alarms.has(other.id) }

    if event.is_urgent { alarms[event.id] = event }
  }

  seen.map(entry => {
    is_calm_and_alone = entry.members.size == 1 and not entry.representatives[0].is_urgent
    if is_calm_and_alone and alarms.get(entry.members[0]) is some(alarm) {
      assemble([alarm], [0], counted: none, max_representatives: 1)
    } else {
      Entry { ..entry, is_seen: true }
    }
  })
}

// The claims above, and those of `fold`, are written in these terms.

pub spec fn was_seen_urgent(id: Str, seen: [Entry]) -> Bool {
  any entry in seen {
    any shown in entry.representatives { shown.id == id and shown.is_urgent }
  }
}

// Whether an entry has one member, and shows it as calm though it's now urgent.
pub spec fn hides_alarm(entry: Entry, events: [Event]) -> Bool {
  entry.members.size == 1
    and not entry.representatives[0].is_urgent
    and any event in events { event.id == entry.members[0] and event.is_urgent }
}

// Whether an entry is unseen, and shows just this event as it is now.
pub spec fn is_new_and_alone(entry: Entry, event: Event) -> Bool {
  not entry.is_seen
    and entry.group is none
    and entry.tally is none
    and not entry.is_rest
    and entry.members.size == 1
    and entry.members[0] == event.id
    and identical(entry.representatives[0], event)
    and entry.earliest == event.at
    and entry.latest == event.at
}
