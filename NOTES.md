# Notes

## Open questions about the spec
- **Does a healthy report go stale?** Here it doesn't. It's a report that arrived, so it counts until
  a fault report replaces it. A fault that strikes after the soak, and also silences the laptop, can
  therefore reach everyone while the team sees only good news.
- **Should long silence halt a rollout?** Here it only keeps the rollout from widening, since the
  team can't tell a broken laptop from one that's on leave.
- **What does a halt undo?** Here nothing. There's no rollback, and a halt is never lifted.

## Rules that must always hold
1. The team decides only from reports that have arrived.
2. Silence never counts as success.
3. A laptop carries on until it hears the halt, and after that it never downloads or installs.
4. No laptop installs an incomplete download.
5. Nobody postpones a restart more often than the policy allows.
6. A seed gives the same laptops, with the same days and the same fault, under every policy.
