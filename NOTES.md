# Notes

## Open questions about the spec
- **Can an offer hurry a tenant who may renew or expand?** We say no. They are asked in their turn
  and may waive early, but their deadline stays the last day for notice in their contract.
- **Do rights on different suites of one request wait for each other?** We say yes. A reservation
  has one open offer at a time, strictly by seniority. To clear suites apart, request them apart.
- **What makes a right senior?** The earlier `granted_on` date, and on a tie, being recorded first.
- **May notice be backdated?** We say no. It counts on the day that a manager records it, because
  the space may have been promised to somebody else since.

## Rules that must always hold
1. No suite has two occupants on any day, whoever exercises an option.
2. A reservation becomes firm only after every conflicting right has expired or been waived.
3. A senior right is offered before a junior one, and a junior can't take its space by giving notice
   first.
4. A tenant gets all of their time to answer, and can't claim space outside their dates.
5. Space that's reported as promisable has no occupant, right or earlier reservation in its way.
6. Only a property's own people can see it, and only its managers can record or give up a right.
