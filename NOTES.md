# Notes
README.md explains the words that are used here.

## Rules that must always hold
1. Every frame has exactly one source. It's the holding picture only when nothing else fits or is ready, so never in a gap while a filler could be played.
2. The news starts on time: a program that's still to come meets its fixed start to the frame whenever its media has worked for the whole preroll before it, and only an operator moves that start.
3. No program is cut or left out while an optional item takes up time that it needs.
4. Viewers never see a trailer for a program that has already started or ended, whether it's an item or a filler.
5. We never switch to a source whose media has failed, and while the daemon calls on time, never to one that hasn't had time to get ready.
6. A call that's refused changes nothing.
7. A program that joins late is never switched to before it's ready, and delays nothing after it.
8. An interrupted recording resumes at the very frame where it left, so viewers see no frame twice, and miss none but those cut from its end.
9. An edit or a take keeps the other items' order and fixed starts.
10. Favoring a trailer never spoils a gap's exact fit. That's kept for each gap, with the fillers as they stand when it opens.
11. Viewers are never sent back to a live program whose reported end has come.
12. A call that has nothing to do with a gap never makes it worse.

## Other rules
### The running order
- An item without a fixed start follows the one before it at once, so it can start early, even if it's live. When the running order runs out, the channel shows the holding picture and no fillers.
- Only a program can have a fixed start. Fixed starts have to be in order once a call is done, and at least the preroll away when they're given or their program gets new media.
- An item's id can't be used twice on a channel, and nor can one that was given to `new` as started. The channel remembers every id until it's freed.
- A live program stays on air until its end is reported, or until it has to be cut. With no reported end, it's planned to last for more than the notice from now. So the plan shows an overrun that long before it begins, and an end that's reported on time undoes it.
- An item that has left the air is over, unless a take gave it a rest. So a live feed that fails on air isn't rejoined by itself. The operator can insert a new item on that feed, and take it.
- A trailer, as an item or a filler, is also stale once its program has been removed or has missed its turn, or is live and has ended before its turn. If it's on air then, it's cut off. Until then it airs, even if that program's media has failed.

### Too little time
- When no permitted cut is enough, the fixed start wins. A program that's left out goes whole, even if it's one frame too long, since it can then be shown another day.
- Among optional items of one priority, the later goes first. A short one may stay where a longer one of higher priority can't fit. One that's on air goes last, and is cut off only as far as it must be to keep the programs whole, or at once if they can't be.
- An item that was dropped comes back if there's time for it again, until a later item or a filler has started, or the next fixed start has passed.
- Optional items don't take the place of a program that's left out, so that time gets fillers or the holding picture. Once the program has missed its turn they may, but only a later call brings them back, and not one that would otherwise leave a gap as it was and better filled.

### Getting sources ready
- These are kept prepared besides the sources that are due: the next item and the next program in the plan, the item and the program that would follow a sudden end, and the shortest filler. That's five at most, and one more for each program after a sudden end that would be over within the preroll. While a take is pending, they're the ones after the taken program, and the ones that would follow if the take lapsed.
- A trailer is that shortest filler only while there's time to play it before its program. It wins a tie with a plain filler, unless that one can play for longer.
- No extra player is kept for a trailer behind an item that's shorter than the preroll. So if a live program ends suddenly, such trailers are lost to a program or a filler, though there's time. `losses` gives that as `no_time`.
- A program that would be shortened, or the filler on air, plays on through the wait for a program that isn't ready. The holding picture covers what's left of the wait, and no optional item does if the wait cuts that program. An optional item that isn't ready is dropped, unless the holding picture would be up by its turn anyway.
- A new channel can't take over the program on air, so if the daemon restarts, viewers get the holding picture for the preroll.
- If the daemon stalls, the plan runs on without it, and the items that it missed count as aired. One limit is a stall that covers the whole time on air of a live program with a `shortest`. That program can then stay on air, and the one after it be left out, though the plan had it whole.

### Failed media and late programs
- A fixed start holds even if its own media has failed. What's before it is cut as usual, and what follows it moves up to that frame. Once that frame has aired with the media failed, the program is over.
- A program can join late even if its media is restored at the very frame of its fixed start. What's before it ends at that start, the holding picture covers the wait, and its switch comes in the same list as its `prepare`. If an operator moves or lifts its start first, it's no longer late, and plays from its first frame.
- A late program ends where it would have ended, so a live one's length counts from its fixed start. `losses` lists it with the frames that it gets, for `failed_media`.
- A late program is skipped if it would have ended by the time that it's ready, even by shortening it for other programs, or by an end that's reported during its wait. A live one doesn't end at its expected length, so that alone never skips it. Until its fixed start has aired, a skipped one comes back if a report makes time for it, and takes a new preroll.
- A late program counts as started during its wait. So its start can't be moved, an end that's still to come can be reported, and if its media fails again it's over.

### Fillers
- Fillers come last before a fixed start, and those that aired longest ago are favored. A new list of fillers sets that order afresh.
- A filler *pauses* for the notice after each airing. If it's still pausing when a gap opens, it comes after the others, or for a trailer once its pause is over, and the gap isn't held open for it.
- A gap that can be closed exactly without a repeat gets none. Otherwise fillers repeat wherever that leaves less holding picture, and each airing keeps the rules for lengths, preroll and pause. The fit needn't be the best possible, but it's never worse than the one without a repeat.
- No holding picture is left where one more filler could be played, even by shortening the waiting fillers before it as they permit. The last of those is shortened first. Where a cut would itself bring up the holding picture during a filler's pause, it's made only if that's found to leave less in all.
- A filler that has aired in a gap is a repeat there, and has had its turn in that round, even if the fillers are given again. So has a plain filler that opens a sudden gap, and one that's added during a gap joins the present round. An item or a fixed start ends the gap.
- A call has to do with a gap if it moves either end of it, offers it a filler that it didn't have, or takes away one that it was to play. After any other call, the gap keeps its fillers unless a new fit is as good for holding picture, repeats, trailers and turns.
- A call that has to do with one gap has to do with all the later ones, since it changes whose turn it is there. So when skiing ends early, a later gap is fitted afresh, and may get more holding picture.
- A filler that's on air keeps its planned end, unless another length that it permits leaves less holding picture, closes the gap without a repeat or makes room for a trailer. If there's to be as much holding picture either way, it plays for longer. It keeps the lengths that it began with, even if the fillers are replaced.
- A filler airs for less than its `shortest` only once it's on air: if its media fails, if a fixed start is brought forward into it, if a program is taken, if programs will use its time, or if it's a trailer that has gone stale.

### Fillers that are trailers
- One keeps a filler's rules, is favored however recently it aired, and is never a loss. Its program needn't be in the running order, and no id is refused.
- One is chosen only for the gaps that come before its program in the running order, or for any gap while that program is unknown. So it isn't played in the time of a program that's left out.
- If the fillers are replaced while one is on air, it's cut off once it's stale by either the program that it began with or the one that it names now.
- A gap gets the fillers that it would if none were a trailer, if that leaves less holding picture or saves a repeat. Plain fillers, even one on air, are then shortened, dropped or exchanged for each trailer in turn that they can make room for, with no more holding picture and no added repeat. No trailer is shortened for that. If there's to be holding picture anyway, it may come first, while the trailers get ready.
- Trailers come first in each round as far as they're ready, unless a filler that repeats would then lose its pause. A trailer misses the last round if that lets the plain fillers keep their turns, and comes round ahead of them only for less holding picture.
- The rounds give way to an exact fit. In the last whole round of a gap with both kinds of filler, and in what follows that round, a filler misses its turn if the gap couldn't be closed after it. So if only trailers can close a gap of less than two rounds, they loop, and the plain fillers don't air.

### The limits of the searches
- A gap of more than 216,000 frames needs no exact fit. Fillers are taken as they come until that much is left, so a short filler can crowd out one that's hours long and would have fitted exactly. Plain fillers that take more than that make room only for all of the trailers at once.
- The search for an exact fit with any repeats covers up to 216,000 frames too. It can miss a fit among many fillers that are shorter than the notice.
- A gap is planned as far as one airing for each filler and 2,000 more. `plan` shows what's beyond as the holding picture, and no repeats in the later gaps, until `advance` puts them there, about 1,000 airings ahead.
- Fillers that are shorter than the preroll can't always be chained at short notice, so a report can still cost up to the preroll of them.

### Edits
- An edit makes its changes in order, and the instructions give only the net change. Each names an item that's waiting, or inserts a new one.
- An item that's removed isn't a loss, and its id stays used.
- A live program that has ended before its turn is over, so an edit can't name it. If it has a fixed start, `set_fixed_start` can still lift that.
- Moving an item before itself changes nothing.
- A replacement can change anything but the id, even from a program to an optional item. It keeps its place and its trailers, and its length replaces any forecast.
- An item is released and prepared afresh only if its media differs once the whole edit is done. A switch to it that's still for the same frame isn't given again.

### Takes
- A take puts its program ahead of all the waiting items. It's refused for an optional item, for a program with a fixed start or failed media, while another take is pending, or if a fixed start would come by the frame at which the program is ready.
- A take interrupts the source of the last frame that aired, so an item whose switch is due at that very frame is still waiting.
- What's on air plays until the taken program is ready, even if it's a trailer and the take shortens a later program. If it ends sooner, the holding picture covers the wait, and no other item or filler starts in it.
- A pending take lapses as soon as it would be refused, or its program is removed or ends. What's on air then carries on, and the take doesn't come back.
- A program whose take lapses waits in its own place in the order. While the take is pending, an edit that moves it, or puts an item before it, is about that place. If an edit gives it new media, it goes on air once that's ready.
- Once it's on air, a taken program can be shortened for other programs like any other, as far as its `shortest`.
- A program that's cut by a take and has no rest is listed as a loss for `no_time`, until it has left the air.

### Rests
- A rest has its program's media, and waits directly after the taken program. It's in the plan from the take on, can be moved or removed at once, and can be interrupted again. No trailer airs for it under either id.
- A live program is rejoined for what was left of it, and from the cut on, its end is reported under the rest's id. An end that was reported already holds for the rest. If that has come by its turn, the rest doesn't air and isn't a loss.
- Until the cut, a rest follows the reports about the program on air, and there's none if that ends or fails first. A forecast under the rest's own id outranks a forecast under the program's. Otherwise the later report holds, until an end has come.
- An end that's still to come can be reported for any live rest, even while it waits. Once that end has come the rest is over, and it can't be taken for that frame or a later one.
- A rest with a reported end takes up any time before that end. So the programs before it aren't shortened into that time for the programs after it, unless the rest has a `shortest` and is cut first.
- A rest can't be replaced or given a fixed start. Both are refused as `already_started`.
- If the frame of the cut moves, a recording's rest is released and prepared again.
- A rest's id has to be new. It stays used if a program was on air at the take, even if there turns out to be no rest, and is left free otherwise.
- A rest whose program has already aired for its `shortest` may be shortened to one frame.
- A late recording that's cut before viewers have joined it resumes from its first frame. So may one that has just been skipped, if it would have ended at the very frame when it's ready.
- `losses` lists a rest in place of its program, with only the frames that it gets under its own id.
