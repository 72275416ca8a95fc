# Reviews

## 2027-01-07, of d6e1c90
I read the code, and drove the released C library from a daemon of my own that checks each instruction.
- 60,000 random evenings with reports, faults, edits and takes, and prerolls from 0 up. Each ran three ways: advancing every frame, advancing as seldom as is allowed, and with a harmless call at every frame. No source was switched to before it was ready, no item aired twice, and no trailer aired after its program had started. In the evenings with no restored media, every rest resumed at the right frame.
- 280,000 random gaps, foreseen and sudden, with and without `promotes`, and with and without an unrelated call during the gap. The three bugs came from these.
- Speed. With 3,000 fillers the slowest call took 140 ms, and with 300 it took 14 ms. With 100,000 items, an `advance` took up to 15 ms, and one after a day's stall about 3 s.

In the cases below the preroll is 50, the notice 125 and the horizon 90,000, and the daemon advances every frame from 0. Unless it says otherwise, a film of 1,000 frames is fixed at 100, the news is a recording of 1,000, and the fillers are given at 0, in the order listed, with no `shortest`. A trailer is for the news.

### Bugs, worst first
**1. A trailer repeats in a gap that needs no repeat, after a call that has nothing to do with the gap.**
- Input: the news is fixed at 2,600. The fillers are Fjord, Ferry and a trailer, of 500 each. At 1,800 the daemon calls `fail_media` for media that nothing uses. Or it only ever calls `advance`, and another program is fixed at 91,800, which comes within the horizon then.
- Right: the trailer at 1,100, Fjord at 1,600 and Ferry at 2,100, as airs without that call. The ticket says that a plain filler that closes the gap exactly beats a trailer that would need a repeat. NOTES.md says "A gap that can be closed exactly without a repeat gets none."
- Got: the trailer, Fjord, and **the trailer again** at 2,100.
- It adds up. Take a gap from 1,100 to 16,100, and 20 plain fillers and one trailer, of 1,500 each. With such a call every 1,500 frames from 1,800, the trailer airs five times, where it should air once.
- Plain fillers do it too, though rarely. The news is at 2,400, and the fillers are A of 200 with a `shortest` of 100, B of 300, C of 600 and D of 200. A, B, C, D air without the call, and A, B, C, **A** with it at 1,600.

**2. Favoring a trailer spoils a gap's exact fit,** against the ticket's first must-hold and rule 11 in NOTES.md.
- Input: in place of the film, live skiing is fixed at 100 and expected to last 3,600. The news is fixed at 3,700. The fillers are Fjord of 400, Ferry of 700 and a trailer of 400. At 1,100 the daemon calls `end_live` with an end of 1,100.
- Right: no holding picture. If the third clip names no program, the same calls air Fjord, Ferry, that clip, Fjord and Ferry, up to 3,700 exactly.
- Got: the trailer, Fjord, the trailer, Ferry, the trailer, and **the holding picture from 3,400 to 3,700**. Of 120,000 sudden gaps, 48 lost their exact fit like this, and 43 more got a longer holding picture.
- It also happens in a gap that's foreseen. After the film, the news is fixed at 3,200 and another program at 92,000. The fillers are Fjord of 800, a trailer of 500 and Ferry of 600. If the clip names no program, Fjord, the clip and Fjord close the gap. As a trailer, it leaves the holding picture from 3,000 to 3,200.

**3. A gap that's planned to the frame gets the holding picture, after a call that has nothing to do with it.**
- Input: the news is fixed at 6,500, and another program at 92,425. The fillers are Fjord of 300, Ferry of 1,200 and a trailer of 1,100. The daemon only calls `advance`.
- Right: the trailer, Fjord, Ferry, the trailer, Fjord, the trailer and Fjord, up to 6,500 exactly. That's what airs without the distant program, and nothing has happened to rule it out. SPEC.md has the holding picture only "when nothing fits". NOTES.md lets a fit fall short of the best, but this one had been found already.
- Got: Ferry at 5,100, and **the holding picture from 6,300 to 6,500**.
- Plain fillers do it too. The news is at 4,800, the other program at 93,450, and the fillers last 1,200, 1,000, 800, 900, 200 and 1,100. The holding picture airs from 4,700, and doesn't without that program.

### For the owner to decide
README.md or NOTES.md names each of these, so they aren't counted as bugs. I tried each, and it could hurt viewers.
- **A take forgets a live program's reported end.** Skiing is reported to end at 2,000. A flash of 1,500 is taken at 1,000, with a rest. The channel goes back to the skiing feed at 2,550, though it's known to be over, and stays there until the next fixed start, at 9,000. A film that was waiting never airs. A second `end_live` under the skiing's id is refused as `already_over`, of which the header says that the daemon needn't do anything.
- **A fault of two frames loses the whole news.** Its feed fails one frame before its fixed start, and is restored one frame after. Fillers take its half hour.
- **A live program that's called off still cuts the one before it.** One that's fixed at 2,000 is reported as ended at 500. A film of 5,000 is still cut at 2,000, for fillers, though the next fixed start is at 9,000.
- **Two trailers can take all of a long gap.** In a gap of 15,000, with two plain fillers of 3,000 and two trailers of 500, the trailers air 15 times each, and the plain fillers never.
- **A trailer can spoil the next gap.** The gaps are from 1,100 to 1,600 and from 1,700 to 2,000. The fillers are Fjord of 500, and a trailer of 500 with a `shortest` of 300, for the program after both. The second gap is all holding picture. If the clip names no program, both gaps are closed.
- **Giving the same fillers again forgets which have aired.** With Fjord and Ferry and two gaps of 500, Fjord fills both if `set_fillers` is called between them. A daemon now has reason to call it often, to change its trailers.
- **A program that's one frame too long is left out whole,** if it has no `shortest`. A program of 8,000 with room for 7,999 doesn't air at all.
- **A trailer on air is cut off at once if its program is removed.** One of 500, with no `shortest`, aired for 5 frames.
- **When the running order runs out, viewers get the holding picture,** though there are fillers.
