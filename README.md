# One Wedge, Two Snowflakes

A paper-cutting duel for the terminal, written in Stet. SPEC.md describes it.
