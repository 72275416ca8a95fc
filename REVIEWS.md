# Reviews

## 2027-01-07, of d6e1c90
I read the code, and drove the released C library from a daemon of my own that checks each instruction.
- 60,000 random evenings with reports, faults, edits and takes, and prerolls from 0 up. Each ran three ways: advancing every frame, advancing as seldom as is allowed, and with a harmless call at every frame. No source was switched to before it was ready, no item aired twice, and no trailer aired after its program had started. In the evenings with no restored media, every rest resumed at the right frame.
- 280,000 random gaps, foreseen and sudden, with and without `promotes`, and with and without an unrelated call during the gap. The three bugs came from these.
- Speed. With 3,000 fillers the slowest call took 140 ms, and with 300 it took 14 ms. With 100,000 items, an `advance` took up to 15 ms, and one after a day's stall about 3 s.

In the cases below the preroll is 50, the notice 125 and the horizon 90,000, and the daemon advances every frame from 0. Unless it says otherwise, a film of 1,000 frames is fixed at 100, the news is a recording of 1,000, and the fillers are given at 0, in the order listed, with no `shortest`. A trailer is for the news.

### Bugs, worst first
**1. A trailer repeats in a gap that needs no repeat, after a call that has nothing to do with the gap.**
- Input: the news is fixed at 2,600. The fillers are Fjord, Ferry and a trailer, of 500 each. At 1,800 the daemon calls `fail_media` for media that nothing uses. Or it only ever calls `advance`, and another program is fixed at 91,800, which comes within the horizon then.
- Right: the trailer at 1,100, Fjord at 1,600 and Ferry at 2,100, as airs without that call. The ticket says that a plain filler that closes the gap exactly beats a trailer that would need a repeat. NOTES.md says "A gap that can be closed exactly without a repeat gets none."
- Got: the trailer, Fjord, and **the trailer again** at 2,100.
- It adds up. Take a gap from 1,100 to 16,100, and 20 plain fillers and one trailer, of 1,500 each. With such a call every 1,500 frames from 1,800, the trailer airs five times, where it should air once.
- Plain fillers do it too, though rarely. The news is at 2,400, and the fillers are A of 200 with a `shortest` of 100, B of 300, C of 600 and D of 200. A, B, C, D air without the call, and A, B, C, **A** with it at 1,600.

**2. Favoring a trailer spoils a gap's exact fit,** against the ticket's first must-hold and rule 11 in NOTES.md.
- Input: in place of the film, live skiing is fixed at 100 and expected to last 3,600. The news is fixed at 3,700. The fillers are Fjord of 400, Ferry of 700 and a trailer of 400. At 1,100 the daemon calls `end_live` with an end of 1,100.
- Right: no holding picture. If the third clip names no program, the same calls air Fjord, Ferry, that clip, Fjord and Ferry, up to 3,700 exactly.
- Got: the trailer, Fjord, the trailer, Ferry, the trailer, and **the holding picture from 3,400 to 3,700**. Of 120,000 sudden gaps, 48 lost their exact fit like this, and 43 more got a longer holding picture.
- It also happens in a gap that's foreseen. After the film, the news is fixed at 3,200 and another program at 92,000. The fillers are Fjord of 800, a trailer of 500 and Ferry of 600. If the clip names no program, Fjord, the clip and Fjord close the gap. As a trailer, it leaves the holding picture from 3,000 to 3,200.

**3. A gap that's planned to the frame gets the holding picture, after a call that has nothing to do with it.**
- Input: the news is fixed at 6,500, and another program at 92,425. The fillers are Fjord of 300, Ferry of 1,200 and a trailer of 1,100. The daemon only calls `advance`.
- Right: the trailer, Fjord, Ferry, the trailer, Fjord, the trailer and Fjord, up to 6,500 exactly. That's what airs without the distant program, and nothing has happened to rule it out. SPEC.md has the holding picture only "when nothing fits". NOTES.md lets a fit fall short of the best, but this one had been found already.
- Got: Ferry at 5,100, and **the holding picture from 6,300 to 6,500**.
- Plain fillers do it too. The news is at 4,800, the other program at 93,450, and the fillers last 1,200, 1,000, 800, 900, 200 and 1,100. The holding picture airs from 4,700, and doesn't without that program.

### For the owner to decide
README.md or NOTES.md names each of these, so they aren't counted as bugs. I tried each, and it could hurt viewers.
- **A take forgets a live program's reported end.** Skiing is reported to end at 2,000. A flash of 1,500 is taken at 1,000, with a rest. The channel goes back to the skiing feed at 2,550, though it's known to be over, and stays there until the next fixed start, at 9,000. A film that was waiting never airs. A second `end_live` under the skiing's id is refused as `already_over`, of which the header says that the daemon needn't do anything.
- **A fault of two frames loses the whole news.** Its feed fails one frame before its fixed start, and is restored one frame after. Fillers take its half hour.
- **A live program that's called off still cuts the one before it.** One that's fixed at 2,000 is reported as ended at 500. A film of 5,000 is still cut at 2,000, for fillers, though the next fixed start is at 9,000.
- **Two trailers can take all of a long gap.** In a gap of 15,000, with two plain fillers of 3,000 and two trailers of 500, the trailers air 15 times each, and the plain fillers never.
- **A trailer can spoil the next gap.** The gaps are from 1,100 to 1,600 and from 1,700 to 2,000. The fillers are Fjord of 500, and a trailer of 500 with a `shortest` of 300, for the program after both. The second gap is all holding picture. If the clip names no program, both gaps are closed.
- **Giving the same fillers again forgets which have aired.** With Fjord and Ferry and two gaps of 500, Fjord fills both if `set_fillers` is called between them. A daemon now has reason to call it often, to change its trailers.
- **A program that's one frame too long is left out whole,** if it has no `shortest`. A program of 8,000 with room for 7,999 doesn't air at all.
- **A trailer on air is cut off at once if its program is removed.** One of 500, with no `shortest`, aired for 5 frames.
- **When the running order runs out, viewers get the holding picture,** though there are fillers.

## 2027-01-07, of 6378f2c
The code is the same as in the review above, whose three bugs are still open. I looked where it didn't, again through the released C library, and found one more bug, which is rare. **The first question for the owner matters more: with a long filler that can be shortened, trailers hardly ever air.**
- The ticket's second must-hold. With no `promotes`, 20,000 random evenings and 1,500 overnight gaps gave the very same instructions as the library from before trailers (34929c1).
- `losses`. In 20,000 evenings, each item that was dropped or shortened was listed, with the frames that it got.
- Rests. In 100,000 evenings with media failing and coming back around a fixed start, a quarter of them with a take that asked for a rest, each rest resumed at the right frame.
- Pairs of evenings, with and without a stall, with and without fillers, and with a live end reported ahead or at the last moment. The bug and the second question came from these.
- Gaps of 200,000 to 900,000 frames. Each filler kept its lengths and its rest. In 17 of 1,500, favoring trailers left more holding picture, as in bug 2 above. With a gap of 855,871, a filler of 337 and a trailer of 287, that's 80 frames in place of 30.
- 40,000 runs of calls with extreme ids, lengths, settings and frames. None aborted, and the slowest call took at most 21 ms. Four channels ran side by side, each passed through 20,000 threads, in under 5 MB.
- An overrun, which is planned again at every frame. With 300 fillers and a week's order, a frame took 1 ms with an hour's horizon, and 22 ms with a week's.
- The third open question in NOTES.md. The skipped program does get a rest, from its first frame, and I saw no harm in it.

The cases below have the same settings and defaults as those above.

### Bug
**4. After a stall, a program is left out that the plan had whole.**
- Input: a live studio program of 1,000, with a `shortest` of 500, is fixed at 1,000. A recorded magazine of 2,000 follows, and the news is fixed at 4,000. There's no film and no filler. The daemon advances every frame up to 1,000, stalls, and next calls `advance` at 2,100.
- Right: a switch to the magazine for frame 2,000, to be joined in progress. The plan had it from 2,000 to 4,000, and nothing was reported. NOTES.md says "If the daemon stalls, the plan runs on without it", and so does the header. That's what happens if the stall begins at 1,001, or if the studio program is a recording.
- Got: **the magazine never airs,** and is listed as lost for `no_time`. The studio stays on air until 4,000.
- I saw it only with a stall that covers the live program's whole time on air.

### For the owner to decide
- **Should a trailer share a gap with a plain filler that could close it alone?** Today it doesn't, which undoes most of what the ticket is for. The fillers are Ferry of 7,500 with a `shortest` of 250, and ten trailers of 750.
  - A gap of 3,000 after the film gets four trailers. A gap of 3,001 gets only Ferry, though three trailers and Ferry would close it exactly. Of the 6,501 gaps from 1,000 to 7,500, just nine had a trailer.
  - When live skiing ends without warning, which is the ticket's own story, none of those 6,501 gaps had one.
  - The sample daemon's fillers do it too. A sudden gap of 20 seconds to two minutes is all Aurora, and never has the drama promo.
  - It isn't counted as a bug, since the ticket favors trailers "in just the way" of the fillers that aired longest ago, and those were passed over like this before. But README.md and NOTES.md don't warn of it.

README.md or NOTES.md names each of the rest. I tried each, and it could hurt viewers.
- **A program that fits can be left out for not being ready.** Live skiing of 1,000 is fixed at 100, programs of 1,000 and 980 follow, and the news is at 3,100. The skiing ends without warning at 2,101, which leaves 999 frames. Neither program airs. The shorter one was prepared at 1,975 and released at 1,995, and does air if that end is reported ahead. A program was lost like this in 14 of 100,000 random ends.
- **A restart loses the viewers' place in a recording.** A new channel at 2,000 refuses a film of 5,000 that's fixed at 100, as `too_soon`. Given with no fixed start, it's played again from its first frame. NOTES.md mentions only the preroll of holding picture.
- **A live program with no fixed start goes on air however early its turn comes.** When skiing ends 4,000 frames early, the live studio after it is switched to at once, whether or not anyone is there. Fillers don't get that time.
- **A program whose media has failed still cuts the one before it.** It's fixed at 2,000, and its feed has been down since 500. Live skiing of 5,000 is still cut at 2,000, for fillers, though the next fixed start is at 9,000.
- **A program that's missed in a stall is never listed as a loss.** One of 500 follows the film, and the daemon stalls from 900 to 1,700. It counts as aired, and `losses` is empty.
