# Notes

## Open questions
None.

## Rules that always hold
### Who may see and do what
- **A visitor** can join and sign in, and sees no race.
- **A member** sees every race, its course and who has entered. From its start they see every prediction, time and score. They can enter a race, and change their prediction or their wave, or withdraw, until it starts.
- **A timekeeper** is a member whom an organizer has appointed to one race. They record, correct and remove its times, set its real starts, and can read every change to either.
- **An organizer** creates races and manages their own: the details, the course, the waves, the timekeepers, the start list, the start, disqualifications and making the results final. They can time their races too, and invite or disable members.
- **An admin** gives out roles, and can manage any race that they aren't running in.
- **A runner,** whatever their role, can't take away the access of their own race's organizer or timekeepers until it's final or called off. They can't disable them, change their roles or delete their invitations, and the refusal names the race. They can still enable them.

### Predictions
- Until the start, nobody but you can see your prediction: not the organizer, and not an admin.
- Nobody but you can make, change or withdraw your prediction, and from the start neither can you. The one exception is that whoever manages the race can remove your entry, and your prediction goes with it.
- Removing an entry tells nobody anything about its prediction, and changes no other entry or prediction.
- It removes only the runner who was shown, even if their bib has since gone to someone else. Other runners never see the reason.
- From the start, no entry or prediction is removed, by anyone. Nor is one in a race that's called off.
- Every entrant has a prediction, with one time for each section.
- What's sealed is what the form showed, section by section, and adds up to the predicted finish that it showed.
- While anyone is entered, no checkpoint can be added, removed or moved.
- Predictions lock at the advertised time, or at an early start, however late the gun is.
- A start is never put in the past.
- A race that has started stays started, even if the server's clock is set back. Its start time, its course and its planned waves can't change.

### Waves and starts
- A race has 1 to 10 waves, with different names. One leaves at the gun, and each other a different whole number of minutes after it, up to 360.
- Every entrant is in one of their race's waves. Only they choose or change it, and only before the start. A wave that anyone is in can't be removed.
- "The start" is the race's, for every wave: entries close then, and all predictions lock and are shown.
- A runner's start is their separate start if they have one, or else their wave's real start if that's set, or else their wave's planned one.
- Each of a runner's times is after their start. A time or a change of start that would break this is refused whole.
- Only those who may time a race set or take back a real start, and only while it's under way. So while the results are final, no start changes.
- A real start is from 0:00 to a minute ahead of the race clock, and only replaces the start that its sender saw. It changes no time on the race clock.
- While any real start is set, the gun can't be.
- Every change to a start is logged for good, with its maker, its moment, the old start and the new. Only those who may time the race can read that.

### Times
- Only a race's timekeepers and those who manage it can change its times, and only between the start and the results being made final.
- Whatever a desk believes about the start, no time is saved before it, and no prediction is shown before it or changed after it.
- A tapped time is the time from the real gun to the tap, however long the signal was gone.
- No change to a runner's time moves any of a desk's tiles. They keep their size and place at any width and any hour, and each shows its whole time.
- Every time that a desk takes is saved once, or discarded, or still shown there as unsaved.
- A waiting time is sent by itself within a minute of the signal's return, on any screen while its timekeeper is signed in. A refused one is only sent again by **Send again**, and no tab sends one that's been discarded.
- Sending a time twice does no harm, even if it was corrected or removed in between.
- Nobody times or manages a race that they're running in.
- A runner passes the checkpoints in order, so each of their times is later than the one before.
- No two runners in a race have the same bib.
- Every change to a time is logged with who made it, and the log can't be altered.
- Every change to a time can be traced by those who may time the race, and by no other member.

### Who's due
- A runner is still to come at a checkpoint if they have no saved time there or at a later one, even if they're disqualified. So every entrant who has no finish time is counted as still to come at the finish, even in a race that's final or called off.
- They're due there at their latest saved time, or at their own start if they have none, plus their predicted times for the sections in between. So they're due at each checkpoint later than at the one before.
- A due time is never saved as a time, and changes no score or place.
- A due time shows a prediction, so there's none until the start is saved, or in a race that's called off.

### Scores
- A runner's score is the sum of their errors, section by section. Running fast in one section never cancels running slow in another.
- A missed checkpoint merges the sections on either side of it, for that runner alone, with no penalty. They're then scored as one section.
- A runner's first section and finish time count from their own start, so a finisher's section times add up to the time from their start to the finish.
- Two runners with the same prediction, who take the same times over the same sections, get the same score, whenever each started. All waves are ranked together.
- Only finishers are ranked, by the smallest total. Nobody is placed behind someone with a larger total, and equal totals share a place.
- While the results are final, no time, score or place changes.

## Other rules that a user would notice
- A course has 1 to 50 checkpoints at different distances, up to 250 km. The farthest is the finish.
- A start is in the future and within five years. It can't be moved in its last minute, so that the desks have time to hear of a change.
- A race can be called off until it starts, for good. Its predictions are never revealed, and it leaves the list a day after it would have started.
- Spreading a finish time evenly leaves a section blank if its share rounds to no seconds.
- Sealing a prediction is how you enter. Its sections add up to less than 100 hours, and no pace is too slow or too fast.
- A new entrant's bib is one more than the highest in the race, and stays theirs unless they withdraw or are removed.
- Removing an entry needs a confirmation, and a reason of up to 200 characters. It's refused if that runner's bib or name has changed since it was shown.
- Each of a race's screens tells a member who was removed from it, and why, until they enter again. They can do that from a blank form, as any new entrant.
- If the course changes while a prediction is being typed, a section that begins and ends at the same distances as before keeps its time, and any other is blank. The form says so until it's sealed, and keeps the chosen wave. Renaming a checkpoint clears nothing. Until they're sealed, times that were carried over don't outlast a reload, and nor do those that were spread evenly.
- Checkpoints can still be renamed after someone has entered.
- A race begins with one wave, called Wave 1. Waves are listed in the order that they leave, and are saved together, so the one at the gun can be removed or put later if another takes its place. Two names that differ only in case or in the spaces around them count as the same.
- A wave's name has up to 30 characters. A longer one from before that limit stays as it is, and has to be shortened when the race's waves are next saved.
- With several waves, a runner has to choose one, and none is chosen for them. If theirs is removed before they seal, they're refused and asked to choose again, even if only one is left.
- The start list only names waves if there are several. So does a runner's banner, unless their start isn't at the gun. It gives their own start, in the time of day, and once that has come it says that they started then.
- A race starts by itself at its advertised time, or earlier if its organizer says so. The race clock is the server's, whatever a device's own clock says.
- Predictions are shown, and times are accepted, once the server has saved the start, which normally takes a moment.
- An open desk starts at the start time that it last heard of, with or without a signal, and takes no times before then. The banner above each of a race's screens does the same. Both go by the server's clock, or by the device's if the server has never told it the time.
- After a late gun, the organizer can set the race clock back, but not to before the start, and only while no time has been recorded and no real start is set. After that, they set when each wave really left.
- Real starts are set under **Starts**. **Now** is the whole seconds from the gun to the press, however long it takes to arrive.
- A real start that equals the planned one still counts as set, until it's put back. A separate start stays where it is when its wave's moves.
- A time can be typed with colons, dots or commas, or as digits alone. One that mixes those marks is refused in every field, which says that times are in whole seconds.
- Times are whole seconds since the gun, whatever a runner's wave. One that's more than a minute ahead of the race clock is refused. So is one that isn't after the runner's start, and the refusal gives that start on the race clock.
- Recording never overwrites a time. If two timekeepers record the same runner, the first stands and the second is told.
- A tap, or a bib without a time, is saved as the whole seconds to the press from the gun that the server has when it saves it. A press that isn't at least a second after that gun is refused. A typed time is saved as typed.
- A time stays on the device until the server has it or the timekeeper discards it, and a refused one keeps its reason. Someone who may no longer time the race sees theirs on each of its screens. Meanwhile a press is shown by the gun that the desk last heard of, with a minus if it was before that.
- An unsaved time is listed with **Discard** at once if it's refused, if no tile shows it or if the desk has no signal, and otherwise five seconds after the last time was taken. **Discard** is off, in every tab, while that time is being sent.
- **Send again** makes every time on the list a waiting one, even without a signal. A runner's waiting times are sent oldest first. A refusal brings a notice, and a try that fails doesn't.
- While a desk has no signal, a link, Back, a reload or signing out asks before leaving it.
- A runner can't be tapped while a time of theirs is waiting to be saved, and can be once it's refused.
- The tile of a runner who's still to come says when they're due, on the race clock, even once that has passed. It says **Not yet** while the desk has no due time for them.
- Under **Which checkpoint are you at?**, each checkpoint says how many are to come, and the earliest and latest that they're due, or just one if they read the same. Those are times of day with the seconds dropped, and have the date if it isn't the start's, in the reader's time zone.
- A desk lists its checkpoint's last twelve changes. Every change to one runner's time there is shown on opening that time, or on finding the runner under **Who changed a time?**, which also works for a removed time and once the results are final. Reading them records nothing.
- A pace under two minutes a kilometer is flagged as a likely mistake, in a prediction or at a checkpoint, but isn't refused. At a runner's first recorded checkpoint, it counts from their own start.
- A finisher is anyone with a time at the last checkpoint. The others are listed after them by how far they got, with their error so far in brackets. The standings and the podium show how many checkpoints each runner was missed at, on a phone too.
- Until a runner's start comes, the standings give its time of day. A runner's page and the spreadsheet give their wave, and their start on the race clock, even in a race with one wave. The spreadsheet's times count from that start, and the page's **Race clock** column from the gun.
- An organizer can disqualify a runner, as for wearing a watch, with a reason that every member sees. The runner keeps their times and gets no place. That can be undone.
- Results are provisional until the organizer makes them final. The organizer can reopen them, which unlocks the times and never the predictions.
- Manage marks each timekeeper whose account is disabled.
- A runner who's staff can send their race's timekeeper a new invitation, which replaces the old link, but not with another role.
- A member can change their name at any time, and past results and changes to times then show the new one.
