# Reviews

Bugs 1 to 4 have since been fixed, and bug 5 stands. Of the points for the owner, a tap that was never sent by itself and a desk that one press ended have been changed. The rest stay as they are.

## 2027-01-09, at a16d73c
No wrong score, place or due time was found, and no way to read a sealed prediction. The three bugs are all on the page.

**Tried in scenes:** editing a course, a wave, a start, a time or an entry while someone else has it open; a desk with no signal, two tabs, full storage, a disabled account, final results or a power cut; odd bibs, times, distances and names; the spreadsheet; and an invited person who joins or resets their password instead.

**Tried on the built server, with Chromium:** taps 0.15 s apart, a phone that's seven minutes slow, a slow connection, and a visitor's calls for results. With 1,000 runners, a desk kept 1,000 taps without a signal, and sent them in under a minute. With 42 checkpoints and 900 runners asking for their result every two seconds, a time was still saved within 0.04 s.

The races below are Olga's River Marathon, as in src/helpers.tests: it starts at 10:00, Tim times it, and its checkpoints are Bridge (10 km), Mill (20), Park (30) and Finish (42.195).

### Bugs, worst first
**1. If a checkpoint is removed or moved while a runner is typing, their times go to the wrong sections.**
- **Input:** Nobody has entered. Ann types 50:00, 51:00, 52:00 and 1:05:00, and hasn't sealed them. Olga removes Mill. Ann then types 1:43:00 for Bridge → Park and 1:06:00 for Park → Finish, and presses **Seal and enter**.
- **Right:** Each time stays with the section that it was typed for, or is cleared. Her form adds up to 3:39:00, and what's sealed is 50:00, 1:43:00 and 1:06:00, since her score goes by it.
- **Seen:** As soon as Mill goes, and with no notice, Bridge → Park has Mill's 51:00 and Park → Finish has Park's 52:00. Once she has retyped them, **Elapsed** ends at 3:39:00 but **Predicted finish** says 4:44:00. Sealing is stopped, and she's asked to choose:
  - After **Keep mine**, sealing is refused with "That prediction isn't for this course", although the form shows this course.
  - After **Use theirs**, the form has 50:00, 1:06:00 and 1:05:00, and the next press seals that. Her 1:43:00 is gone, and her time for the last section is now her time for the 20 km before it.
- Moving Mill to 25 km shifts them too: Mill is blank, Park has 51:00 and Finish has 52:00.

**2. A time that's discarded in a second tab is saved anyway.**
- **Input:** Tim has Bridge's desk and Mill's open in one browser. At 11:00 he loses his signal, and taps Ann at Bridge by mistake. Two seconds later he presses **Discard** for it in Mill's tab, which lists it. The signal comes back.
- **Right:** Either the time isn't saved, or **Discard** isn't offered while it's being sent, as it isn't in the first tab. NOTES.md has a time stay "until the server has it or the timekeeper discards it".
- **Seen:** **Discard** is accepted, and Ann then has 1:00:00 saved at Bridge.

**3. A refused time that's being sent again shows nowhere, and its runner can be tapped.**
- **Input:** At 10:55 Tim types 59:00 for Ann at Bridge, which is refused as not having come yet. He loses his signal, and presses **Send again**.
- **Right:** Her tile says "59:00 unsaved" and is off, as for any other time that's on its way. NOTES.md says that a runner can't be tapped while a time of theirs is waiting to be saved.
- **Seen:** Ten seconds later the list of unsaved times is gone, as if it had been saved, and her tile says "Due 1:00:00" and can be tapped.

### For the owner to decide
Each of these was seen, and may be as you want it.
- **Being missed helps a runner.** Ann and Bo both predict 4:15:00 and run it. Bo is only timed at the finish, and wins with 0:00. Ann is ten minutes fast to Bridge and ten slow to Mill, and gets 20:00. The spec merges sections, and the podium says that he was missed, but nothing limits how many a winner may miss.
- **One press of Change ends a desk that has no signal.** The list of checkpoints opens, but neither Back nor the same checkpoint's link brings the desk back, so no more times can be taken until there's a signal. README.md only warns against moving to another checkpoint, and the page doesn't ask first.
- **Send again also sends every refused time, oldest first.** Tim mistypes 59:00 for Ann at 10:55, and leaves the refusal on the list. He taps her at 1:01:02 without a signal, and later presses **Send again**. The mistake is saved, and the tap is refused. Discarding the mistake first is the only way to send just the tap.
- **A tap is lost if the page doesn't know the race clock.** If every answer takes over two seconds, each tap gets "The race clock isn't known yet. Type the time.", and its moment isn't kept. On a link of 20 KB a second, the tiles also showed about four seconds before they worked, and four taps in that time were lost, with one such notice.
- **A press of Now is lost if someone else has changed that start** since the screen was opened, even a minute before. The page says that it wasn't saved, but doesn't give the time of the press, as it does when there's no signal.
- **An admin who's running can act against rivals.** Before the start, one disabled another entrant, who then couldn't change her prediction. He also withdrew, removed a second rival's entry, and entered again. Only the crew is protected.
- **The log of times goes by a name that its maker can change.** Tim records a time and renames himself Olga. The log then says that Olga recorded it, and shows nothing to tell them apart.
- **A race that's rained off at the line can't be called off,** once its advertised time has passed, even with no times recorded.

## 2027-01-09, a second review, at 20b2bf6
This looked where the first didn't, and found two more bugs, both on the page. The code hasn't changed, so the three above stand. The race is the same.

**Tried in scenes:** **Start now**, setting the gun and two separate starts without a signal; a seal that crosses the start; reloading a half-typed prediction or course; sorting and searching the standings; a start on the night that the clocks change; a session that ends at a desk; disqualifying from an old screen; and what one organizer can do to another's people.

**Tried on the built server, with Chromium:** taps on a phone-sized screen before and after the race's first hour, bibs typed at full speed, long names, and a runner's page with 50 checkpoints. A tap outlasted a proxy that answered 200, 403, 404 or 502 in the server's place. Data saved at 60df717, the first commit to record its saved types, was upgraded with the same scores and places, and outlasted a kill. A second server on the same data was refused. With 1,000 connections following the standings or their own result as a page does, a time was saved within 0.03 s. No real phone or backup was tried.

### Bugs, worst first
**4. After the first hour, a desk's tiles move under the finger, and a tap is saved for the wrong runner.**
- **Input:** There are 60 runners, and the race clock reads 1:01:00. Bridge's desk is 390 by 844 pixels, with the first row of tiles at the top. With no signal, the timekeeper taps bibs 1, 4 and 7, and then aims at the middle of bib 11. The signal comes back, and those three are saved a tenth of a second before the finger lands.
- **Right:** Bib 11 gets the time. The ticket has tiles keep their order, and site/src/runner_tiles.stet says why: "so that none moves under a timekeeper's finger".
- **Seen:** The row, which is 90 pixels high, jumps up by 56. Bib 14 is saved at 1:01:06 and bib 11 has no time, with no notice.
- It also happens while the signal stays off. Five taps half a second apart, at where bibs 2, 5, 8, 12 and 13 were before the first, saved 2, 5, 8, **9** and **10**.
- Both went right at about 26:00 on the race clock. A tile that says "1:01:00 unsaved" is taller at widths of 375, 384, 390, 393 and 768 pixels, and not at 320, 360, 412, 430 or 1280.

**5. If the first runner enters while the course is being edited, the race's form can't be saved or put right.**
- **Input:** Nobody has entered. Under **Manage**, Olga presses **Add a checkpoint**, and changes the start to 11:00. Ann enters. Olga presses **Save changes**.
- **Right:** The course can't change now, but Olga can drop the new row and save the start, which NOTES.md lets her move until its last minute.
- **Seen:** The row's distance says "This is required." but is read-only, and its Remove button is off. The form has no Undo, so the start stays at 10:00. Reloading frees the form, and she has to type the start again.
- Removing Mill, or moving it to 21 km, ends alike: each save is refused, and Mill can't be put back.

### For the owner to decide
Each of these was seen, and may be as you want it.
- **Start now counts from when it reaches the server, and that can't be corrected.** Olga confirms it as the gun goes at 09:56:00, with her signal gone for 20 seconds. The race starts at 09:56:20, and she isn't told that it's late. Ann and Bo both predict 4:15:00, and are only timed at the finish. Ann runs just that and gets 0:20, and Bo is 20 seconds slow and wins with 0:00. The gun can't be set before the start, nor a real start before the gun.
- **A tap that was over half a minute without signal is never sent by itself, and is easy to forget.** README.md says to press **Send again**, but only the timing screens show that it's waiting. Olga tapped the winner at the finish, got her signal back, and made the results final in that same tab. She was only told that one runner had no finish time, and the winner is shown as "Did not finish". **Sign out** gives no warning either.
- **A tap on a runner whom another timekeeper has just recorded costs the next tap.** Made 0.3 s after theirs, it opens **Correct a time** over the tiles, and a tap meant for the next runner then records nothing. A tap on a runner who's wrongly "Missed", as after a mistyped bib farther on, opens it blank, and that moment isn't kept.
- **A second Enter on Set the race clock undoes the first.** At 10:05 Olga types 3:00 and presses Enter twice, 0.7 s apart. The field is blank by then, which means now, so the gun is put at 10:05 and not 10:02. Without a signal, a blank press fails without giving its moment, as **Now** does for a wave.
- **A real start that's far from its plan isn't questioned.** For a wave that's planned at 1:00:00 and leaves at 11:02, typing "1:02" sets 62 seconds, and "11:02" sets 11 minutes. Either would add most of an hour to each of its runners' first sections.
- **Any organizer can stop another's desk.** Eve, who has no part in the race, disabled Tim while it was under way, and his next time was refused. She can also enable a member whom an admin has disabled.
- **Disqualifying and reinstating don't go by what was shown.** While Olga's screen still said "Watch", an admin reinstated that runner and disqualified them for taking a bus. Her **Reinstate** undid that, and they were first again. Her open **Disqualify** dialog also replaces someone else's reason without asking.
- **A desk doesn't say which distance it's at.** An out-and-back course can have two checkpoints called Bridge, and neither the list nor the desk gives their kilometers. A desk's address goes by position too, so Mill's became Park's when Bridge was removed before anyone had entered.
