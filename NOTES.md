# Notes

## Open questions
SPEC.md leaves these open. Each says what the service does until the owner decides.

- **Which chief may attest?** One whom the office has named as a chief of that vessel, for any of
  its dates. The service doesn't check that the chief was aboard at the time.
- **Which record counts when two cover the same day?** Time at sea that earns anything is preferred
  to time in dock, since it has no cap, and then the higher rate. So a half day at sea displaces a
  whole day in dock, even while the cap has room.
- **Does a forecast count the past days of a posting that's under way?** No. The past only counts
  once it's attested, so an engineer who is aboard should submit their time so far.

## Rules that must always hold
1. No calendar day counts twice toward one requirement.
2. Nobody attests to their own service.
3. Dock time never contributes more than its cap.
4. A forecast allows for old service dropping out of the window: on the date that it gives, every
   requirement is met, and on no earlier one.
5. Only service that a chief has attested counts, and it can't be altered afterward.
6. The posting that's recommended is the one that makes me ready soonest.
7. Another engineer can't see or change my record, except that a chief sees service on their vessels.
