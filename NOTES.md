# Notes

## Open questions about the spec
- **Is removing a field a breaking change?** The spec asks for lossless widenings, but only that old
  data be *readable*. Here a removed field is dropped, as in Avro, and the plan says so. A rename
  whose alias was forgotten therefore passes if the field has a default, as a drop and an addition.
- **May two old cases merge into one new case?** Here they may, if the new case's aliases ask for
  it, since each old value still has just one reading. Two old *fields* may not.
- **Should every record that comes out be in the new schema's order?** Here a default isn't, and nor
  is a value whose schema only reordered its fields. An encoder that wrote fields by position would
  swap them without warning. The alternative is to rebuild those records too.
- **Should a change's place be data, and not text?** Names are written into it as they are, so a
  field named `a.b` and the field `b` inside `a` are both `$.a.b`, and a policy that tests places
  can't tell them apart. Quoting odd names would settle that. A `Pair` in each change would too, and
  would spare writing out a long place for each change in a deeply nested type.

## Rules that must always hold
1. If I get a plan, it converts every valid old value, and what comes out is valid under the new
   schema.
2. My data arrives intact: each field and case goes where its name or alias says, a default only
   fills a field that the old schema lacks, and only the lossless widenings that I permitted happen.
3. Between identical schemas I always get a plan, and it changes nothing.
4. If I get an example, it really is valid under the old schema and unreadable under the new, and
   its path leads to the trouble.
5. A type with no finite values never causes a false alarm.
6. Checking always ends, even on recursive types.
7. A malformed schema is refused, and an ambiguous alias is never settled by a guess.

## Other rules
- Primitives are compared by type and not by value: `int32` to `int8` breaks even for data that
  happens to be small. The example holds a value that the new type would lose, where there is one.
- Widenings don't chain. Permitting `int8` to `int16` and `int16` to `int32` doesn't permit `int8` to
  `int32`.
- Only the new schema's aliases and defaults count. A default never stands in for an old field of
  the wrong type, or for one that's missing from a value.
- An alias can't be a sibling's name, so two fields can't swap names in one revision. An alias that
  is repeated, or is the member's own name, is ignored.
- A definition that the root doesn't use still has to be well formed, but isn't compared.
- If several things would break, the example shows one that's nearest the root.
- A converted record has its fields in the new schema's order, unless the plan is an identity. A
  default keeps the order that it was written in.
