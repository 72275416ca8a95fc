# Notes

## Open questions about the spec
- **What gives way when no permitted cut is enough?** The fixed start wins. A program that's on air, has a fixed start of its own, or is live with no `shortest`, is cut there. Any other program is left out whole, since it can then be shown another day.
- **Does a live program end by itself?** No. It stays on air until its end is reported, or until it has to be cut.
- **Does a fixed start still hold if its own media has failed?** Yes. What's before it is cut as usual, and what follows it moves up to that frame.

## Rules that must always hold
1. Every frame has exactly one source, and it's the holding picture only when nothing else fits.
2. The news starts on time: a fixed start is met to the frame, and only an operator moves it.
3. No program is cut or left out while an optional item takes up time that it needs.
4. Viewers never see a trailer for a program that has already started.
5. We never switch to a source that hasn't had time to get ready, or whose media has failed.
6. A call that's refused changes nothing.
