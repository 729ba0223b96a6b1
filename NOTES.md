# Notes

## Rules that must always hold
1. If I get a plan, it converts every valid old value, and what comes out is valid under the new
   schema. Like every rule here, that holds for schemas with marks and catch-alls too.
2. My data arrives intact: each field and case goes where its name or alias says, a default only
   fills a field that the old schema lacks, and only the lossless widenings that I permitted happen.
   If my old value is wrapped, it's inside exactly once, read by the usual rules.
3. Between identical schemas I always get a plan, and it changes nothing.
4. If I get an example, it really is valid under the old schema and unreadable under the new, and
   its path leads to the trouble. A type with no finite values never causes a false alarm.
5. Checking always ends, even on recursive types.
6. A malformed schema is refused, and an ambiguous alias is never settled by a guess.
7. Marks only turn breaks into plans. If I get a plan with the marks taken off, then with them I get
   the same changes and the same converted values.
8. A catch-all discards only what it has to, and every case that it catches is listed. It never
   catches a case that the new variant answers to, so trouble in that case's payload still breaks.
   It never catches all of a variant's cases that have finite values, and never changes a plan that
   works without it.
9. If a plan lists no drop, catch or merge, two different old values never become the same new one.
   All NaNs count as one value.
10. Two types written at different spots in a schema never have the same place, and a change prints
    as one line, which means that it has no ASCII line break.

## Other rules
- Primitives are compared by type and not by value: `int32` to `int8` breaks even for data that
  happens to be small.
- Widenings don't chain. Permitting `int8` to `int16` and `int16` to `int32` doesn't permit `int8` to
  `int32`.
- Only the new schema's aliases and defaults count. A default never stands in for an old field of
  the wrong type, or for one that's missing from a value.
- An alias can't be a sibling's name, so two fields can't swap names in one revision. An alias that
  is repeated, or is the member's own name, is ignored.
- A definition that the root doesn't use still has to be well formed, but isn't compared.
- An old type with no finite values isn't wrapped, so no wrap is listed for it (rule 7).
- A wrap's new place is the wrapper's, and not that of the type inside it. It's listed before the
  defaults beside it.
- A catch-all may have aliases, and may be the marked case. An old case that it answers to is read
  as the empty record by the usual rules, so that's listed as a rename or as drops, and not a catch.
- If an alias answers to an old case with no finite values, that case is listed as renamed.
- An old case is listed as caught once for each new variant that catches it. A variant's catches and
  renames come in the order of the old cases.
- A variant's merges follow its renames and catches, in the order of their first old cases. An old
  case with no finite values doesn't count toward that order.
- A converted record has its fields in the new schema's order, unless the plan is an identity. So
  does one that wraps a value. A default keeps the order that it was written in.
