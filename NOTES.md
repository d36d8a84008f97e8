# Notes

## Open questions
- **Is the witness a tie-breaker, or does it judge every split?** Here it only breaks ties, so that its own outage can't stop a side that has a majority.
- **Should a split that heals have to settle too?** Here it doesn't. A node stays as soon as no link is reported broken, or one flapping node would run the whole cluster into its deadline.

## Rules that must always hold
1. Two sides of a split never both stay, even when they're equal, or disagree about who has finished joining or leaving.
2. A cluster doesn't stop for nothing: when it breaks cleanly in two, and nobody is joining or leaving, one side stays.
3. Two nodes that can't hear each other, even in one direction, never both stay.
4. Nothing is decided until the picture has been still for the settling period, and any change in reachability restarts that period.
5. A node that hasn't decided by its deadline stops, and a node that was told to stop is never told anything else.
6. Nobody takes over a node's work while that node may still be doing it.
