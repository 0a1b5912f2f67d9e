# Reviews

## 2027-01-08, at 95314d6
**No bug found.**

### What I tried
All of it went through a built program that had added the package, and that saved and read its seen entries as JSON.
- The ticket's seven cases, README.md's examples, and limits of 0 and -1.
- 21,000 random calls, compared field by field with a model of my own. They came in histories where events arrive, move, vanish and turn urgent, the ways and limits change, and only some entries are seen. Each history began with entries from three earlier versions. They had many ties, missing traits, odd text (empty, NUL, quotes, emoji, two spellings of é), and limits and minimums from 1 to the largest Int.
- The first and last times that there are, with a span that just reaches and one a microsecond short.
- Large inputs: a million events, all times equal, long ids that are nearly alike, 100,000 traits, 400 ways, and a rest of nearly a million saved and given as seen. No event was lost or told twice, and four times the events or ways took under five times as long.

With three ways, 250,000 events in random order took 1.1 s, or 2.3 s if each way asked for several values. README.md said "up to about a second", which I've corrected.

### For the owner to decide
README.md or NOTES.md allows each of these, but they could hurt a user. I ran them all. "The seven" are the calm events a x 0, b x 1, c x 2, d y 3, e y 4, f z 5 and g w 6 (id, file, minute), with one way that shares the file within an hour. With a limit of 2, they fold into the rest of g, f, e and d, and the group of c, b and a.

1. **An urgent event in a seen rest stops the whole digest.** Give those two entries as seen, make f urgent, and add an urgent event h. The call fails with `:urgent_in_seen_group("f")`, so neither alarm is shown. Had the first call had no limit, f would be raised and h shown. Releasing the rest gets a digest, but tells of g, e and d again. A seen group does the same, but a rest can hold most of a week's events. Should the event be raised out of the rest instead?
2. **A second alarm for one event isn't shown.** See the event a as urgent. Fold it calm, and then urgent again, with a later time and another file. Only the old entry comes back, marked as seen. Should the second alarm be new?
3. **A reused id hides a new event.** Give the two entries as seen, with the calm event g q 500. It's taken for the old g, and nothing shows the file q or that time. Should it be refused where the saved entry shows that it differs?
4. **Urgent events can take a digest over its limit.** Fold the seven with f and g urgent, and a limit of 2. There are three new entries: g, f and the rest. A caller who cuts that to two lines loses five events. The ticket would gather f, and SPEC.md forbids it. This is the open question in NOTES.md.
5. **Some damage to saved entries passes without warning.** Remove d from the saved rest's members, and d is told again as new. Add h to them, and a new calm event h counts as seen. Mark a saved single entry's copy as urgent, and its alarm is never raised. A changed shared value, or swapped counts in a tally, come back as they were given. Is it enough to trust the caller's storage?
6. **Going back a version fails once a rest has been saved.** The two versions before this one refuse that rest as damaged, so they give no digest until it's dropped. Do callers need to be able to go back?
