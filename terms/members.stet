// The terms that say which entries hold which events.
part of digests

pub spec fn times_listed(entries: [Entry], id: Str) -> Int {
  entries.sum(entry => entry.members.count_of(id))
}

pub spec fn urgent_stand_alone(entries: [Entry], events: [Event]) -> Bool {
  every entry in entries {
    every event in events {
      if event.is_urgent and entry.members.has(event.id) { entry.members.size == 1 }
    }
  }
}

pub spec fn none_shown_twice(entries: [Entry]) -> Bool {
  opaque
  every later, entry in entries {
    every earlier in 0..later {
      every shown in entry.representatives {
        every other in entries[earlier].representatives { shown.id != other.id }
      }
    }
  }
}

pub spec fn are_unseen(events: [Event], seen: [Entry]) -> Bool {
  every event in events { times_listed(seen, event.id) == 0 }
}

pub spec fn are_all_single(events: [Event], entries: [Entry]) -> Bool {
  opaque
  every event in events {
    any entry in entries {
      entry.group is none and not entry.is_rest and entry.members.has(event.id)
    }
  }
}

pub spec fn is_part_of(part: [Event], events: [Event]) -> Bool {
  every member in part {
    any event in events { identical(event, member) }
  }
}

spec fn has_known_members(entry: Entry, events: [Event]) -> Bool {
  every id in entry.members {
    any event in events { event.id == id }
  }
}
