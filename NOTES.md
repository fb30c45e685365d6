# Notes

## Open questions
None.

## Rules that always hold
### Who may see and do what
- **A visitor** can join and sign in, and sees no race.
- **A member** sees every race, its course and who has entered. From its start they see every prediction, time and score.
- **A timekeeper** is a member whom an organizer has appointed to one race. They record, correct and remove its times, and set its real starts.
- **An organizer** creates races and manages their own: the details, the course, the waves, the timekeepers, the start list, the start, disqualifications and making the results final. They can time their races too, and invite or disable members.
- **An admin** gives out roles, and can manage and time any race.
- **A runner,** whatever their role, never times or manages a race that they're running in. Until it's final or called off, they can't disable its organizer or timekeepers, change their roles or delete their invitations, and the refusal names the race. They can still enable them.

### The start
- A race has one start for all of its waves: its advertised time, or earlier if its organizer says so, however late the gun is. Entries close and predictions lock then. Predictions are shown, and times are accepted, once the server has saved the start, whatever a desk believes.
- A start is never put in the past. A race that has started stays started, even if the server's clock is set back, and its start time, its course and its planned waves can't change.
- The gun can be set to a moment from the start until now, but only while the race is under way and has no time and no real start.

### Entries and predictions
- Until the start, nobody but you can see your prediction: not the organizer, and not an admin. In a race that's called off, nobody else ever can.
- Only you can make, change or withdraw your prediction, or choose your wave. The one exception is that whoever manages the race can remove your entry, and your prediction goes with it. None of that happens from the start, or in a race that's called off.
- A removal takes just the runner who was shown, even if their bib has since gone to someone else. It tells nobody anything about their prediction, and other runners never see the reason.
- Every entrant has a prediction with one time for each section, a bib that nobody else in the race has, and one of the race's waves. So while anyone is entered no checkpoint can be added, removed or moved, and a wave that anyone is in can't be removed.
- What's sealed is what the form showed, section by section, and adds up to the predicted finish that it showed.

### Waves and real starts
- A race has 1 to 10 waves, with different names. One leaves at the gun, and each other a different whole number of minutes after it, up to 360.
- A runner's start is their separate start if they have one, or else their wave's real start if that's set, or else their wave's planned one.
- A real start is from 0:00 to a minute ahead of the race clock, and only replaces the start that its sender saw. It changes no time on the race clock.

### Times
- Only those who may time a race change its times or its real starts, and only while it's under way. So while the results are final, no time, start, score or place changes.
- Each of a runner's times is after their start, and later than their time before. A time or a change of start that would break this is refused whole.
- A tapped time is the whole seconds from the real gun to the tap, however long the signal was gone.
- Every change to a time or a start is logged for good, with its maker, its moment, the old value and the new. Those who may time the race can trace each one, and no other member can.
- Every time that a desk takes is saved once, or discarded, or still shown there as unsaved. One that's waiting is sent by itself within a minute of the signal's return, on any screen while its timekeeper is signed in. One that was refused is only sent again by **Send again**, and no tab sends one that was discarded. Sending a time twice does no harm, even if it was corrected or removed in between.
- No change to a runner's time moves any of a desk's tiles. They keep their size and place at any width and any hour, and each shows its whole time.

### Who's due
- A runner is still to come at a checkpoint if they have no saved time there or at a later one, even if they're disqualified. So the finish counts every entrant who has no finish time, even in a race that's final or called off.
- They're due there at their latest saved time, or at their own start if they have none, plus their predicted times for the sections in between. So they're due at each checkpoint later than at the one before.
- A due time is never saved as a time, and changes no score or place. It gives away a prediction, so there's none while predictions are hidden.

### Scores
- A runner's score is the sum of their errors, section by section. Running fast in one section never cancels running slow in another.
- A missed checkpoint merges the sections on either side of it into one, for that runner alone, with no penalty.
- A runner's first section and finish time count from their own start, so a finisher's section times add up to the time from their start to the finish. Two runners with the same prediction, who take the same times over the same sections, get the same score, whenever each started.
- Only finishers are ranked, by the smallest total, and all waves together. Nobody is placed behind someone with a larger total, and equal totals share a place.

## Other rules that a user would notice
### Planning a race
- A course has 1 to 50 checkpoints at different distances, up to 250 km. The farthest is the finish.
- A start is within five years. It can't be moved in its last minute, so that the desks have time to hear of a change.
- Calling a race off is for good. It leaves the list a day after it would have started.
- A race begins with one wave, called Wave 1. Waves are listed in the order that they leave, and are saved together, so the one at the gun can be removed or put later if another takes its place.
- A wave's name has up to 30 characters, and two that differ only in case or in the spaces around them count as the same. A longer one from before that limit has to be shortened when the race's waves are next saved.

### Entering
- A prediction's sections add up to less than 100 hours, and no pace is too slow or too fast.
- Spreading a finish time evenly leaves a section blank if its share rounds to no seconds.
- A new entrant's bib is one more than the highest in the race, and stays theirs unless they withdraw or are removed.
- With several waves, a runner has to choose one, and none is chosen for them. If theirs is removed before they seal, they're refused and asked to choose again, even if only one is left.
- If the course changes while a prediction is being typed, a section that begins and ends at the same distances as before keeps its time, and any other is blank. The form says so until it's sealed, and keeps the chosen wave.
- Removing an entry needs a confirmation, and a reason of up to 200 characters. It's refused if that runner's bib or name has changed since it was shown, but not if their wave has. Each of the race's screens then tells them why, until they enter again from a blank form.
- The start list only names waves if there are several. So does a runner's banner, unless their start isn't at the gun. It gives their own start, in the time of day, and once that has come it says that they started then.

### Timing
- The race clock is the server's, whatever a device's own clock says. The banner above each of a race's screens starts by itself as a desk does, with or without a signal. Both only go by the device's clock for that if the server has never told them the time.
- A time that isn't after its runner's start is refused with that start on the race clock. If they start at the gun, the refusal says that a press has to be at least a second after it.
- A typed time that mixes colons, dots or commas is refused in every field, which says that times are in whole seconds.
- If two timekeepers record the same runner, the first time stands and the second timekeeper is told. A correction only replaces the time that its sender saw.
- **Now**, under **Starts**, is the whole seconds from the gun to the press, however long it takes to arrive. A real start that equals the planned one still counts as set, until it's put back. A separate start stays where it is when its wave's moves.
- A pace under two minutes a kilometer is flagged as a likely mistake, in a prediction or at a checkpoint, but isn't refused. At a runner's first recorded checkpoint, it counts from their own start.
- A tile gives its due time on the race clock, even once that has passed. It says **Not yet** while the desk has none for that runner.
- Under **Which checkpoint are you at?**, each checkpoint says how many are to come, and the earliest and latest that they're due, or just one if they read the same. Those are times of day with the seconds dropped, and have the date if it isn't the start's, in the reader's time zone.
- A desk lists its checkpoint's last twelve changes. Every change to one runner's time there is shown on opening that time, or on finding the runner under **Who changed a time?**, which also works for a removed time and once the results are final. Reading them records nothing.

### Unsaved times
- An unsaved time is listed with **Discard** at once if it's refused, if no tile shows it or if the desk has no signal, and otherwise five seconds after the last time was taken. Someone who may no longer time the race sees theirs on each of its screens. A press is shown by the gun that the desk last heard of, with a minus if it was before that.
- A runner's waiting times are sent oldest first, and their tile can't be tapped meanwhile. **Discard** is off, in every tab, while that time is being sent. A try that fails brings no notice.
- A refusal brings a notice, and frees the tile. **Send again** makes every time on the list a waiting one, even without a signal.
- One of a browser's tabs does all the sending, which is the last to have been opened or to have taken a time.

### Results
- A finisher is anyone with a time at the last checkpoint. The others are listed after them by how far they got, with their error so far in brackets. The standings and the podium show how many checkpoints each runner was missed at, on a phone too.
- Until a runner's start comes, the standings give its time of day. A runner's page and the spreadsheet give their wave, and their start on the race clock, even in a race with one wave. The spreadsheet's times count from that start, and the page's **Race clock** column from the gun.
- Disqualifying a runner needs a reason of up to 200 characters, which every member sees. The runner keeps their times and gets no place. That can be undone.
- Making the results final is refused if the winners, or the number of runners with no finish time, have changed since the organizer saw them.

### Accounts
- Deleting someone's invitation ends their appointments as a timekeeper, in anyone's race.
- A runner who's staff can send their race's timekeeper a new invitation, which replaces the old link, but not with another role.
- Only an organizer or an admin sets someone else's name.
