# fairq
A TCP job queue that shares worker time among customers and their users by weight. SPEC.md says
what it's for.
