# Reviews

## 2027-01-08, at 95314d6
**No bug found.**

### What I tried
All of it went through a built program that had added the package, and that saved and read its seen entries as JSON.
- The ticket's seven cases, README.md's examples, and limits of 0 and -1.
- 21,000 random calls, compared field by field with a model of my own. They came in histories where events arrive, move, vanish and turn urgent, the ways and limits change, and only some entries are seen. Each history began with entries from three earlier versions. They had many ties, missing traits, odd text (empty, NUL, quotes, emoji, two spellings of é), and limits and minimums from 1 to the largest Int.
- The first and last times that there are, with a span that just reaches and one a microsecond short.
- Large inputs: a million events, all times equal, long ids that are nearly alike, 100,000 traits, 400 ways, and a rest of nearly a million saved and given as seen. No event was lost or told twice, and four times the events or ways took under five times as long.

With three ways, 250,000 events in random order took 1.1 s, or 2.3 s if each way asked for several values. README.md said "up to about a second", which I've corrected.

### For the owner to decide
README.md or NOTES.md allows each of these, but they could hurt a user. I ran them all. "The seven" are the calm events a x 0, b x 1, c x 2, d y 3, e y 4, f z 5 and g w 6 (id, file, minute), with one way that shares the file within an hour. With a limit of 2, they fold into the rest of g, f, e and d, and the group of c, b and a.

1. **An urgent event in a seen rest stops the whole digest.** Give those two entries as seen, make f urgent, and add an urgent event h. The call fails with `:urgent_in_seen_group("f")`, so neither alarm is shown. Had the first call had no limit, f would be raised and h shown. Releasing the rest gets a digest, but tells of g, e and d again. A seen group does the same, but a rest can hold most of a week's events. Should the event be raised out of the rest instead?
2. **A second alarm for one event isn't shown.** See the event a as urgent. Fold it calm, and then urgent again, with a later time and another file. Only the old entry comes back, marked as seen. Should the second alarm be new?
3. **A reused id hides a new event.** Give the two entries as seen, with the calm event g q 500. It's taken for the old g, and nothing shows the file q or that time. Should it be refused where the saved entry shows that it differs?
4. **Urgent events can take a digest over its limit.** Fold the seven with f and g urgent, and a limit of 2. There are three new entries: g, f and the rest. A caller who cuts that to two lines loses five events. The ticket would gather f, and SPEC.md forbids it. This is the open question in NOTES.md.
5. **Some damage to saved entries passes without warning.** Remove d from the saved rest's members, and d is told again as new. Add h to them, and a new calm event h counts as seen. Mark a saved single entry's copy as urgent, and its alarm is never raised. A changed shared value, or swapped counts in a tally, come back as they were given. Is it enough to trust the caller's storage?
6. **Going back a version fails once a rest has been saved.** The two versions before this one refuse that rest as damaged, so they give no digest until it's dropped. Do callers need to be able to go back?

## 2027-01-08, at a14c0af
**No bug found.** This second review looked where the first didn't.

### What I tried
All of it went through callers that I didn't commit.
- Every input of four events over three times, two files and two actors, with two rival ways in each order, and with no limit or one of 2 or 3. That's 124,416 calls. Their members, ways and order matched a model of my own.
- JavaScript and WebAssembly builds. On 3,000 random calls they gave the native build's answers byte for byte, and those matched the model. The inputs had ids that sort differently in UTF-16, names such as `__proto__`, text that looks like JSON, a trait shared twice, and times around the years 0 and 10000.
- What storage may do to saved entries. Reordered, indented and with sorted keys, they came back the same. A digest was refused when cut short at each of its 1,142 bytes, saved twice, nested, or given a repeated key. Of 7,994 single flipped bits, none caused a panic, or left an event in no entry or in two. But 1,791 were accepted, as gap 5 above allows.
- Eight shapes of 100,000 events that are hard on a hash or a sort, such as permuted values, ids that differ only in the middle, and times that rise and fall. The slowest took 1.1 s natively, 1.6 s as WebAssembly and 13 s as JavaScript, JSON included. Four times the events took under six times as long.
- Shipping. The package releases and publishes, a caller releases, and a caller can prove its own claims from those of `fold`.
- README.md's helper functions, on inputs other than their own.

### For the owner to decide
None of these breaks a stated rule, but they could hurt a user. I ran them all. The numbers, "the seven" and their way carry on from the review above.

7. **Releasing a seen rest lets old events push out new ones.** Fold the seven with a limit of 1, and give that rest as seen. Add h q 7 and i q 8, with a limit of 3, and they get their own line. Now make f urgent, and release the rest as README.md says. The entries are a rest of i, h, g, e and d; f; and the group of c, b and a. So the reader is told again of x, and the news of q is mixed with old events. Should released members give way to new ones?
8. **README.md's wording for tallies hides a rest.** Use the ways and `in_words` from "Counting people and files", with a limit of 2. Ann and Bo edit x, and then Cy edits y, Di z and Ed w, a minute apart. It prints "Ed edited w" and "Bo and Ann edited x", with no sign of Cy or Di. The entries are right, but the example takes any entry with no tally for one event. Should it handle the rest, since callers will copy it?
9. **Passing back an unread alarm marks it as seen.** Raise a, and give that digest back as `seen`, as a caller might whose mail had failed. The entry says `is_seen: false`, but comes back seen. And if a turns calm before the raised entry is read, the old seen entry comes back with no sign of the alarm. Should README.md warn callers to keep an undelivered digest, and send it again?
10. **A harmless repeat stops every alarm.** Fold a x 0 twice, as exact copies, with an urgent event h. The call fails with `:repeated_event("a")`, so h isn't shown. A queue that delivers twice would cause that. Should exact copies count as one?
11. **A program with `must not panic` can't release a call of `fold`.** README.md says that no call panics, but `stet release` says "`fold` may panic". `must only panic explicitly` releases, and the caller's own `claim never panics` is proved. Also, `stet publish` passes, but prints seven `malformed-claim` errors, and says that importers will have to prove the claims that they rely on. Do importers need either of those mended?
