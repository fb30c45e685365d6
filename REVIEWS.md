# Reviews

## 2027-01-09, at a16d73c
No wrong score, place or due time was found, and no way to read a sealed prediction. The three bugs are all on the page.

**Tried in scenes:** editing a course, a wave, a start, a time or an entry while someone else has it open; a desk with no signal, two tabs, full storage, a disabled account, final results or a power cut; odd bibs, times, distances and names; the spreadsheet; and an invited person who joins or resets their password instead.

**Tried on the built server, with Chromium:** taps 0.15 s apart, a phone that's seven minutes slow, a slow connection, and a visitor's calls for results. With 1,000 runners, a desk kept 1,000 taps without a signal, and sent them in under a minute. With 42 checkpoints and 900 runners asking for their result every two seconds, a time was still saved within 0.04 s.

The races below are Olga's River Marathon, as in src/helpers.tests: it starts at 10:00, Tim times it, and its checkpoints are Bridge (10 km), Mill (20), Park (30) and Finish (42.195).

### Bugs, worst first
**1. If a checkpoint is removed or moved while a runner is typing, their times go to the wrong sections.**
- **Input:** Nobody has entered. Ann types 50:00, 51:00, 52:00 and 1:05:00, and hasn't sealed them. Olga removes Mill. Ann then types 1:43:00 for Bridge → Park and 1:06:00 for Park → Finish, and presses **Seal and enter**.
- **Right:** Each time stays with the section that it was typed for, or is cleared. Her form adds up to 3:39:00, and what's sealed is 50:00, 1:43:00 and 1:06:00, since her score goes by it.
- **Seen:** As soon as Mill goes, and with no notice, Bridge → Park has Mill's 51:00 and Park → Finish has Park's 52:00. Once she has retyped them, **Elapsed** ends at 3:39:00 but **Predicted finish** says 4:44:00. Sealing is stopped, and she's asked to choose:
  - After **Keep mine**, sealing is refused with "That prediction isn't for this course", although the form shows this course.
  - After **Use theirs**, the form has 50:00, 1:06:00 and 1:05:00, and the next press seals that. Her 1:43:00 is gone, and her time for the last section is now her time for the 20 km before it.
- Moving Mill to 25 km shifts them too: Mill is blank, Park has 51:00 and Finish has 52:00.

**2. A time that's discarded in a second tab is saved anyway.**
- **Input:** Tim has Bridge's desk and Mill's open in one browser. At 11:00 he loses his signal, and taps Ann at Bridge by mistake. Two seconds later he presses **Discard** for it in Mill's tab, which lists it. The signal comes back.
- **Right:** Either the time isn't saved, or **Discard** isn't offered while it's being sent, as it isn't in the first tab. NOTES.md has a time stay "until the server has it or the timekeeper discards it".
- **Seen:** **Discard** is accepted, and Ann then has 1:00:00 saved at Bridge.

**3. A refused time that's being sent again shows nowhere, and its runner can be tapped.**
- **Input:** At 10:55 Tim types 59:00 for Ann at Bridge, which is refused as not having come yet. He loses his signal, and presses **Send again**.
- **Right:** Her tile says "59:00 unsaved" and is off, as for any other time that's on its way. NOTES.md says that a runner can't be tapped while a time of theirs is waiting to be saved.
- **Seen:** Ten seconds later the list of unsaved times is gone, as if it had been saved, and her tile says "Due 1:00:00" and can be tapped.

### For the owner to decide
Each of these was seen, and may be as you want it.
- **Being missed helps a runner.** Ann and Bo both predict 4:15:00 and run it. Bo is only timed at the finish, and wins with 0:00. Ann is ten minutes fast to Bridge and ten slow to Mill, and gets 20:00. The spec merges sections, and the podium says that he was missed, but nothing limits how many a winner may miss.
- **One press of Change ends a desk that has no signal.** The list of checkpoints opens, but neither Back nor the same checkpoint's link brings the desk back, so no more times can be taken until there's a signal. README.md only warns against moving to another checkpoint, and the page doesn't ask first.
- **Send again also sends every refused time, oldest first.** Tim mistypes 59:00 for Ann at 10:55, and leaves the refusal on the list. He taps her at 1:01:02 without a signal, and later presses **Send again**. The mistake is saved, and the tap is refused. Discarding the mistake first is the only way to send just the tap.
- **A tap is lost if the page doesn't know the race clock.** If every answer takes over two seconds, each tap gets "The race clock isn't known yet. Type the time.", and its moment isn't kept. On a link of 20 KB a second, the tiles also showed about four seconds before they worked, and four taps in that time were lost, with one such notice.
- **A press of Now is lost if someone else has changed that start** since the screen was opened, even a minute before. The page says that it wasn't saved, but doesn't give the time of the press, as it does when there's no signal.
- **An admin who's running can act against rivals.** Before the start, one disabled another entrant, who then couldn't change her prediction. He also withdrew, removed a second rival's entry, and entered again. Only the crew is protected.
- **The log of times goes by a name that its maker can change.** Tim records a time and renames himself Olga. The log then says that Olga recorded it, and shows nothing to tell them apart.
- **A race that's rained off at the line can't be called off,** once its advertised time has passed, even with no times recorded.
