# Notes

## Open questions
- **Is a guard such as `if not game_over: return` a path through the restart?** SPEC.md says every
  path, so it is, and the patch resets the state there too. A crew that calls its restart on every
  frame should move the guard to the caller.
- **How is state marked to persist?** SPEC.md doesn't say. It's a `# persist` comment on a line that
  assigns it, or `--persist NAME`.

## Rules that must always hold
1. If play can leave something changed for the next round, I'm told, even when it changed it through
   another name.
2. Nothing counts as reset unless every path through my restart gives it its starting value.
3. What I marked to persist is never listed as a leftover, and the patch never resets it.
4. Each proposed line comes after the values it depends on.
5. The patch only adds to my code, it applies, and it fixes each leftover that it says it fixes.
6. My game is never run, and my files are never changed.
