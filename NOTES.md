# Notes

## Open questions
- **Does backlight count?** The spec doesn't say which way an actor faces. A lamp gives a mark what a
  face turned toward that lamp would get, so a mark that's lit only from behind can pass.
- **Which lamps "reach" a dim mark?** Both readings are served: every lamp whose cone and shutters
  admit the mark is listed, and those that are off in the cue say so.
- **Which side is the edge on?** The dark side. A point exactly on a cone's edge or a shutter's cut
  gets nothing, so two lamps that are cut to the very same line leave that line dark.

## Rules that must always hold
1. A total is the exact sum of what each lamp gives, in whole millilux, whatever order the lamps are
   listed in.
2. Nothing is lit beyond a lamp's shutters or its beam angle, however soft its edge is.
3. Nothing is lit behind a lamp.
4. A mark is flagged exactly when its total is below the cue's level. Brightening the picture never
   changes that.
5. A dim mark is listed with every lamp that reaches it, and with no other.
6. The plan shows at each spot the same light that a mark on that spot would get.
