# Race Up the Sleeping Leg

A game for anyone with a line-by-line TCP client. SPEC.md describes it.
