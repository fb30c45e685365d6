# Notes

## Open questions
None.

## Rules that always hold
### Who may see and do what
- **A visitor** can join and sign in, and sees no race.
- **A member** sees every race, its course and who has entered. From its start they see every prediction, time and score. They can enter a race, and change their prediction or withdraw until it starts.
- **A timekeeper** is a member whom an organizer has appointed to one race. They record, correct and remove its times, and can read every change to each one.
- **An organizer** creates races and manages their own: the details, the course, the timekeepers, the start list, the start, disqualifications and making the results final. They can time their races too, and invite or disable members.
- **An admin** gives out roles, and can manage any race that they aren't running in.
- **A runner,** whatever their role, can't take away the access of their own race's organizer or timekeepers until it's final or called off. They can't disable them, change their roles or delete their invitations, and the refusal names the race. They can still enable them.

### Predictions
- Until the start, nobody but you can see your prediction: not the organizer, and not an admin.
- Nobody but you can make, change or withdraw your prediction, and from the start neither can you. The one exception is that whoever manages the race can remove your entry, and your prediction goes with it.
- Removing an entry tells nobody anything about its prediction, and changes no other entry or prediction.
- It removes only the runner who was shown, even if their bib has since gone to someone else. Other runners never see the reason.
- From the start, no entry or prediction is removed, by anyone. Nor is one in a race that's called off.
- Every entrant has a prediction, with one time for each section.
- While anyone is entered, no checkpoint can be added, removed or moved.
- Predictions lock at the advertised time, or at an early start, however late the gun is.
- A start is never put in the past.
- A race that has started stays started, even if the server's clock is set back. Its start time and its course can't change.

### Times
- Only a race's timekeepers and those who manage it can change its times, and only between the start and the results being made final.
- Whatever a desk believes about the start, no time is saved before it, and no prediction is shown before it or changed after it.
- A tapped time is the time from the real gun to the tap, however long the signal was gone.
- Sending a time twice does no harm, even if it was corrected or removed in between.
- Nobody times or manages a race that they're running in.
- A runner passes the checkpoints in order, so each of their times is later than the one before.
- No two runners in a race have the same bib.
- Every change to a time is logged with who made it, and the log can't be altered.
- Every change to a time can be traced by those who may time the race, and by no other member.

### Scores
- A runner's score is the sum of their errors, section by section. Running fast in one section never cancels running slow in another.
- A missed checkpoint merges the sections on either side of it, for that runner alone, with no penalty. They're then scored as one section.
- A finisher's section times add up to their finish time.
- Only finishers are ranked, by the smallest total. Nobody is placed behind someone with a larger total, and equal totals share a place.
- While the results are final, no time, score or place changes.

## Other rules that a user would notice
- A course has 1 to 50 checkpoints at different distances, up to 250 km. The farthest is the finish.
- A start is in the future and within five years. It can't be moved in its last minute, so that the desks have time to hear of a change.
- A race can be called off until it starts, for good. Its predictions are never revealed, and it leaves the list a day after it would have started.
- Spreading a finish time evenly leaves a section blank if its share rounds to no seconds.
- Sealing a prediction is how you enter. Its sections add up to less than 100 hours, and no pace is too slow or too fast.
- A new entrant's bib is one more than the highest in the race, and stays theirs unless they withdraw or are removed.
- Removing an entry needs a confirmation, and a reason of up to 200 characters. It's refused if that runner's bib or name has changed since it was shown.
- Each of a race's screens tells a member who was removed from it, and why, until they enter again. They can do that from a blank form, as any new entrant.
- Checkpoints can still be renamed after someone has entered.
- A race starts by itself at its advertised time, or earlier if its organizer says so. The race clock is the server's, whatever a device's own clock says.
- Predictions are shown, and times are accepted, once the server has saved the start, which normally takes a moment.
- An open desk starts at the start time that it last heard of, with or without a signal, and takes no times before then. The banner above each of a race's screens does the same. Both go by the server's clock, or by the device's if the server has never told it the time.
- After a late gun, the organizer can set the race clock back, but not to before the start, and only while no time has been recorded.
- Times are whole seconds since the gun. One that's more than a minute ahead of the race clock is refused.
- Recording never overwrites a time. If two timekeepers record the same runner, the first stands and the second is told.
- A tap, or a bib without a time, is saved as the whole seconds to the press from the gun that the server has when it saves it. A press that isn't at least a second after that gun is refused. A typed time is saved as typed.
- A time stays on the device until the server has it or the timekeeper discards it, and a refused one keeps its reason. Someone who may no longer time the race sees theirs on each of its screens. Meanwhile a press is shown by the gun that the desk last heard of, with a minus if it was before that.
- A runner can't be tapped while a time of theirs is waiting to be saved, and can be once it's refused.
- A desk lists its checkpoint's last twelve changes. Every change to one runner's time there is shown on opening that time, or on finding the runner under **Who changed a time?**, which also works for a removed time and once the results are final. Reading them records nothing.
- A pace under two minutes a kilometer is flagged as a likely mistake, in a prediction or at a checkpoint, but isn't refused.
- A finisher is anyone with a time at the last checkpoint. The others are listed after them by how far they got, with their error so far in brackets. The standings show how many checkpoints each runner was missed at.
- An organizer can disqualify a runner, as for wearing a watch, with a reason that every member sees. The runner keeps their times and gets no place. That can be undone.
- Results are provisional until the organizer makes them final. The organizer can reopen them, which unlocks the times and never the predictions.
- Manage marks each timekeeper whose account is disabled.
- A runner who's staff can send their race's timekeeper a new invitation, which replaces the old link, but not with another role.
- A member can change their name at any time, and past results and changes to times then show the new one.
