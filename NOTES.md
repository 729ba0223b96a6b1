# Notes

## Open questions about the spec
- **Is removing a field a breaking change?** The spec asks for lossless widenings, but only that old
  data be *readable*. Here a removed field is dropped, as in Avro, and the plan says so. A rename
  whose alias was forgotten therefore passes if the field has a default, as a drop and an addition.
- **May two old cases merge into one new case?** Here they may, if the new case's aliases ask for
  it, since each old value still has just one reading. Two old *fields* may not.

## Rules that must always hold
1. If I get a plan, it converts every valid old value, and what comes out is valid under the new
   schema.
2. My data arrives intact: each field and case goes where its name or alias says, a default only
   fills a field that the old schema lacks, and only the lossless widenings that I permitted happen.
3. Between identical schemas I always get a plan, and it changes nothing.
4. If I get an example, it really is valid under the old schema and unreadable under the new, and
   its path leads to the trouble.
5. A type with no finite values never causes a false alarm.
6. Checking always ends, even on recursive types.
7. A malformed schema is refused, and an ambiguous alias is never settled by a guess.
