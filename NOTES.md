# Notes

## Open questions about the spec
The spec is silent on these. Each says what the program does until the owner decides.

1. **When does a file stop "being kept"?** Only when it's on the same list as the file that it needs, or its town has signed for it. Being due isn't enough, since the officer may still extend it.
2. **Does a link to a case mean that either file needs the other?** No. The link starts a period, and a hold on the case also covers the files that name it. A need is stated in the inventory's `needs` column.
3. **Can links cross towns?** No. Towns sign separately, so one town's list can't count on another's. A link to a file that the town doesn't have is refused. Use a hold in the other town.
4. **May a file go on the last day of its period?** No, the day after. The same goes for the day that a hold is released.
5. **Do periods wait for the end of a calendar or fiscal year?** No. They run from the trigger's own date.

## Rules that must always hold
1. A file under a hold is never listed for destruction.
2. A file that's needed by a file still being kept is never listed, however long the chain between them.
3. A file with a missing trigger date stays.
4. When several periods apply, the one ending latest wins. A file comes due the day after, and no sooner or later.
5. Nothing is listed unless I approved it, and nothing that I extended or kept permanently is listed against that decision.
6. A decision that the screen confirmed is never lost.
7. A mistake in my tables is shown to me, and never read as permission to destroy.
