# Notes

## Open questions about the spec
- **What does a cap cover?** It's taken to limit one kind of work across the whole program, under all requirements together. A cap under one requirement alone, or one that several kinds share, can't be written.
- **What is "on time"?** The spec gives no dates, so each apprentice has a start and a due date. She is on track if keeping up her signed hours so far, in the same mix of work, would meet every requirement by the due date. Someone whose rotation hasn't reached a required kind of work yet is therefore shown as behind.
- **Which requirement is short, when two compete for the same hours?** The total is the same either way. The one that's listed first is filled first.
- **What is a signature?** The program trusts a record's `signed` cell. It doesn't know who may sign.
- **What did a placement "offer"?** An employer has offered a kind of work if some apprentice, in this class or an earlier one, has signed hours of it there.

## Rules that must always hold
1. No hour is credited twice.
2. Unsigned hours are never credited.
3. Hours count only toward a requirement that they qualify for, and never past a cap or past what the requirement asks.
4. Each apprentice gets the greatest total credit that's permitted, so she is never shown as short when some permitted allocation would meet every requirement.
5. Credited and unused hours add up exactly to the signed hours.
6. Each shortfall lists the employers whose past placements offered that work, and no others.
