# Predict Your Own Marathon

A race that its slowest runner could win. Each entrant seals a predicted time for every section of the course, and runs without a watch. Timekeepers record who passes each checkpoint, and the finisher with the smallest total error wins. The app ranks the field as the times come in, and charts each runner's prediction against their real pace.

## Starting it
It's written in Stet, and needs Node 22.15 or later to test or develop, and Chromium to test.

    ADMIN_EMAIL=you@example.com ADMIN_PASSWORD=a-long-password stet run --watch

Open http://127.0.0.1:8081, sign in as that admin, and press **New race**. Runners create their own accounts, with a code that `stet run` prints in place of mailing it. Appoint timekeepers under the race's **Manage**, and other organizers under **People**. Admins can demote or disable each other. Until the start, whoever manages a race can remove an entry from its start list.

Someone who's entered in a race can't disable its organizer or its timekeepers, change their roles or delete their invitations, until it's final or called off. That goes by the account, so a second account or a friend isn't stopped. Nor is a runner who does it before entering, so look under **Manage**, which marks each timekeeper whose account is disabled.

To start in waves, add them under **Manage** before the start, and each runner then chooses one. There's still one race clock, but everyone is timed from their own start. If a wave or a runner leaves at another time, or the gun was late and times are already saved, set the real start under **Starts**.

From the start, **Timing** says how many runners are still to come at each checkpoint and between what times of day, and a desk says when each is due on the race clock. That's their latest time, or else their start, plus what they predicted from there. Before the start there's only the number, since predictions are sealed.

Times are in whole seconds. A phone's number pad has no colon, so 57.30, 57,30 and 5730 are all 57:30. A stopwatch's 57:30.25 is refused, since it mixes its marks, but 57.30.25 doesn't, and still means over 57 hours.

To try a whole race in a few minutes, enter from a second account, since nobody runs in a race that they organize. Give the course a few checkpoints 0.1 km apart, predict about 0:30 for each, press **Start now**, and tap the runner under **Timing**. A time that's over a minute ahead of the race clock is refused.

[NOTES.md](NOTES.md) has the rules.

## A desk without signal
Timekeepers should open their checkpoint while they have a signal, and leave it open. It then starts by itself at the start time that it last heard of, and keeps taps and typed times on the device. They're sent by themselves once the signal is back, from any screen and after a reload, and the server decides on each. One that it refuses waits for **Send again** or **Discard**. Without a signal, the desk can't:
- Be opened afresh, reloaded or moved to another checkpoint. Times that it has already taken are kept.
- Hear of an early start, or of one that was moved. It takes no times until the start that it knows, so use paper for runners who pass before that.
- Hear of a late gun, a race that's called off or made final, a new entrant, a real start, or another timekeeper's times. Its race clock and its unsaved taps may then read wrong. A tap is still saved from the real gun, but a typed time is saved as typed, so don't copy one from that clock.
- Get new due times. It keeps those that it has, and has none if it lost its signal before the start, so its tiles then say **Not yet**.
- Correct or remove a saved time, or look up who changed one.
- Take taps, if the server never answered it within two seconds. It doesn't know the race clock then, and asks for typed times.

**Discard** takes back a mistaken tap, and no tab sends it after that. It's off during a try, which lasts up to 20 seconds. It can't undo a try that the server has already had, or that's still on its way there, as when just the reply was lost. That time is then saved, and shows on its tile once there's a signal, where it can be corrected or removed.

A browser's storage has no lock, so if two of its tabs change the unsaved times within a few milliseconds, one change can be lost. To make that rare, one tab does all the sending, which is the last to have been opened or to have taken a time.

Only an open page sends anything, and a phone may pause one that isn't showing. So before making the results final, check that each timekeeper has had the app open with a signal. If the server answers everything but saves, a time is tried about once a minute, and Stet's own warning that it may not have been saved comes back with each try.

Leaving a desk that has no signal asks first. A desk notices at once if the phone knows that it's offline, and otherwise within 20 seconds, since it asks the server every ten. Until then nothing asks, and a phone's browser may never ask at a reload.

Setting a real start needs a signal, and isn't kept on the device as a time is. The page tries for about half a minute, and then says that it wasn't saved. If that was a press of **Now**, it gives the race clock's time to type in later. Until a start is corrected, a time that isn't after the old one is refused, and stays on the desk for **Send again**.

## What's proved
`stet prove` shows these for every input, and for calls that don't panic. It takes Stet's store and sign-in at their word.

Apart from **The desk** below, the proofs are about the server: what it does with a call, and what it sends back. That the page sends what you typed or pressed, for the section, runner or start that it showed, and that it shows what it's sent, is only tested. [REVIEWS.md](REVIEWS.md) has the one known bug, in the form that edits a course.

Predictions lock when the server's clock reaches the start. The server then saves that the race has started, and only from that save are they shown and times accepted. That it makes the save promptly, and after a restart, is only tested.

**No mutation can break these,** including one that's added later (src/rules.stet). They're about changes, so they don't vouch for data that an earlier release saved.
- Only a runner can make, change or withdraw their prediction, except that whoever may manage the race can remove it along with their entry. None of that happens from the start, or in a race that's called off. Every entrant has a prediction, with a time for each section. A new entrant gets a bib that nobody else in the race has, and keeps it.
- A runner who is removed is left a reason, which stays until they enter again, and goes then.
- A start is never put in the past, or put off in its last minute.
- While anyone is entered, no checkpoint moves. Once a race has started, its start and its course don't change, and it can't be called off.
- A race's planned waves only change before its start. Every entrant is in one of them, which only they change, and only before the start.
- The gun is only set while a race is under way and has no times or real starts, and to a moment between its start and now.
- Only an organizer or an admin creates a race. Apart from its starting by itself, only its own organizer or an admin changes it, chooses its timekeepers or disqualifies a runner, and never while they're entered in it.
- Every timekeeper is on the list of members' names. Anyone who's taken off that list stops being a timekeeper, even in another organizer's race, which is the one exception to the line above. That deleting an invitation takes them off it is only tested.
- Only a race's organizer, its timekeepers or an admin changes its times, only while it's under way, and never while they're entered in it. Its organizer and its timekeepers can't enter it.
- Each time that changes adds a row to the log. Each new row has the runner's bib, the checkpoint, the old time, the new time, its maker and its moment, and no row is ever altered.
- Only those who may change a race's times change its real starts, and only while it's under way, so no start changes while the results are final. One is never set more than a minute ahead of the race clock. Each change adds a row to a log, with its maker, its moment, the old start and the new, and no row is ever altered.
- Each of a runner's times is after their start, whichever of the two changes.
- Only an organizer or an admin sets someone else's name.

**These calls are accepted when they should be, and save what was asked:**
- A prediction with a time for each section, from someone who may enter, is saved as it was sent, in that race alone, and they get those times back. They're put in the wave that they chose, and needn't choose if there's only one. It can be refused if their entry, the waves or the course has changed since they saw it. A runner can withdraw until the start.
- Whoever may manage a race can remove an entry while entries are open, unless that runner's bib or name has changed since they saw it. That runner's entry and prediction go, they're sent the reason, and no other entry or prediction changes.
- A typed time, a tap or a correction needs a sender who may time the race, a race that's under way, and a bib and a checkpoint that exist. A new time also has to be after the runner's start, in order with their others, and at most a minute ahead of the race clock. Unless the next line refuses it, it's then saved for that runner at that checkpoint, and no other time changes.
- A tap is saved as the whole seconds from the gun, as the server has it, to the tap. It's refused if that's under a second or at least 100 hours. Recording never overwrites a time, and a correction only replaces the one that its sender saw.
- Once a desk's time has been accepted, sending it again succeeds and changes nothing, whatever has happened since. The two lines above are about its first acceptance.
- Setting or taking back a real start works just if its sender may time the race, it's under way, the start is the one that they saw, the new one is from 0:00 to a minute ahead of the race clock, and everyone's times would be after their start. A press of **Now** counts from the gun, as a tap does. No other real start changes, and nor does any time or the gun.
- The history of a race's starts gives its timekeepers every row of that log, with its own figures, and no others. Their order, and the name of each one's wave or runner, are only tested.
- A race can be called off until its start. Starting early sets the start to now, and setting the gun sets it to the moment that was sent, or to now if that's sooner. Disqualifying or reinstating changes just that runner's entry.
- Results are made final just if the organizer saw the current winners and number of unfinished runners. A winner has a score that nobody beats, and an unfinished runner has no finish time and isn't disqualified. Reopening the results puts the race back under way.

**A race's crew** (src/people.stet):
- No call disables someone, sets their role or deletes their invitation if they organize or time a race that its sender is entered in, unless that race is final or called off. That includes inviting them again with another role. src/main.stet keeps any other code from doing those things, or from removing an account, ending its sessions or setting its password or address as staff.
- That check refuses nobody else. That the calls then work, that the refusal names the race, and what People and Manage show, are only tested.

**Scoring** (share/scoring.stet):
- A runner's times are counted from their start. A run is cut at just the checkpoints where it was timed, and each piece is compared with the predictions for all of the sections in it. A finisher's pieces add up to their finish time.
- The score adds up each piece's error, fast or slow, so no piece cancels another. A missed checkpoint makes two sections one piece, and within that, fast and slow do cancel. Only finishers who aren't disqualified have a score.
- Spreading a finish time evenly gives sections that add up to it, each less than a second from its exact share.

**The standings, as the server sends them** (src/results.stet):
- Once the start is saved, they have each entrant once, with the score of their own prediction, start, times and any disqualification. That start is their separate one, or else their wave's real one, or else its planned one.
- A finisher's sections add up to the time from their start to the finish. Two runners with the same prediction, who take the same times over the same sections, get the same score, whenever each started, unless one is disqualified.
- A place is one more than the number of smaller scores, so equal scores share one. Those with a place come first, in its order. The order of the rest is only tested.
- A runner's page has their row of the standings, and their own prediction.

**Who's due, as the server sends it** (src/desk.stet and src/due.stet):
- A checkpoint's count is of just the entrants who have no saved time there or at a later one. So the finish counts every entrant who has no finish time. The counts are sent to just those who may time the race.
- Once the start is saved, a desk has a due time for just those runners. It's their latest saved time, or else their own start, plus their own predictions for the sections in between. A checkpoint gives the earliest and the latest of these. That a desk opens for the race's timekeepers, and for nobody else, is only tested.
- A runner who is due at a checkpoint is due at the next one too, and later.
- The server only works out due times for the desks and the checkpoints' counts, so it neither saves one nor scores by one. What a desk is sent as a runner's time is their saved one. That the page never sends a due time back as a time is only tested.

**Secrecy** (src/secrecy.stet):
- Besides the rules, only two functions can look inside a saved prediction. One gives a user their own, and the other refuses before the start.
- Until the start is saved, or if the race is called off, someone else's prediction makes no difference to the reply or the refusal of any query about that race, or to the list of races.
- At any time, those queries tell someone who may not time a race nothing of its logs of times and starts. They tell nobody why someone else was removed.
- Both lines cover the queries that src/secrecy.stet lists, which are all of today's that read a race. For the list of people, that's just its part about races. That writes, and queries about other races, give nothing away is only tested. How long a reply takes isn't checked.
- Once a prediction can be shown, it can't be changed or withdrawn, and its race can't be moved or called off, whatever the clock does and however slow the disk is.

**The desk,** whose first three lines are about the page, where Stet's proofs are experimental:
- Given the server's time, a page works out whether a race has started just as the server does, unless the race has changed since it last heard. That it has the right time, and that the desk opens by that answer, is only tested.
- Apart from the list of unsaved times, which has **Discard**, the page only discards a time once the server has accepted that very time. That discarding takes just that one off the device, that nothing else takes one off, and that a tap is given the right moment, is only tested.
- The function that sends a desk's time is only called once the page has checked that it's still waiting, and has marked it as being sent. That this check is right and up to date, that the mark turns off **Discard** in every tab, that no other code sends a time, and that a waiting one is tried at all, is only tested.
- Tracing a time gives a timekeeper every row of the log for that runner and checkpoint, with its own figures, and no others. Their order, and a desk's last twelve changes, are only tested.

## What's checked at run time
Each save checks that a runner's times are in order, and that a race has 1 to 10 waves with different names and minutes, one of them at the gun. The store checks that no two runners in a race share a bib. The rules above are also checked on every change.

## What's only tested
- That creating and editing a race, and choosing its timekeepers, are accepted and saved as they were typed.
- That a change to the waves is accepted when it should be. That it's then saved as typed, with no name over 30 characters, is proved.
- How the page writes due times, with their times of day and their days, and that it keeps them up to date.
- The pace warning, what a runner's banner says, and who the standings say is still to start.
- The rest of accounts, invitations and roles, and that only staff can tell a member's email address.
- Reading a typed time, and the wording of each refusal.
- That a desk's tiles stay put, that it asks before it's left without a signal, and that every time it takes is saved once, discarded or still shown.
- That a prediction's times stay with their sections when the course changes, and that what's sealed is what the form showed.
- The rest of the page: the figures, the charts, the spreadsheet, and the timekeeper's desk with a bad network or a restart. The sum that corrects a phone's wrong clock is tested, but not on such a phone. A phone whose clock is changed puts its taps out by that much until it next hears the server's time, which takes up to a minute even with a signal.
- Crashes, disk faults, screens that are out of date, and people acting at once.

`stet test --scripts` runs them all, but for two tests of layout that need `--browser`. It also runs test/big_race.py, which checks every score and due time of a race with 50 checkpoints and 10 waves through the built server. With `RUNNERS=1000`, its standings took under a tenth of a second, and setting a start, reading a desk or counting who's to come took 3 or 4 ms.

## Finding your way
- share/ has what both sides use: the scoring, the course, the waves and clock times.
- src/ is the server. state.stet has the tables, rules.stet what every change has to obey, and access.stet who may see and do what. secrecy.stet is only a proof.
- site/src/ is the page, which starts in app.stet.

The page uses Stet's look, data tables, dialogs, toasts, icons and combobox. It leaves three parts that might have fit. A race's tabs are links and not widgets/tabs, since each is a screen with its own address. Checkpoints and waves aren't in extra/sortable, since their distances and minutes decide their order. The prediction form isn't extra/data_table's grid, since it's sealed as a whole and has to be easy on a phone.

## Putting it online
Stet's pages are experimental, and `stet doc KNOWN.pages` lists their known bugs.

For a hosting service, run `stet release --verify --target x86_64-linux-gnu` and then `stet deploy docker`, which adds a Dockerfile and out/backup. Ship everything in out/, and give it these settings. `stet doc DEPLOY BACKUPS` has the rest.
- The machine's clock has to be right, since it's the race clock. If it jumps past a race's start, that race starts for good.
- HOST=0.0.0.0 serves other machines, and PORT is 8080 by default. HOSTS lists the names that people call it by, separated by commas, such as notes.example.com or a router's nas.lan or nas.fritz.box. The server refuses any other, apart from an address or a local name such as localhost.
- STET_BEHIND_PROXY=https says that a proxy in front of it handles TLS. With no proxy, as on a local network, set it to `none`. Passwords and cookies then travel unencrypted.
- DATA is the folder that it saves in, which has to be on a disk that lasts. After the first start, set DATA_THERE=1, so that it won't start empty if that disk is missing. Back it up with `out/backup --from FOLDER --to NEW_FOLDER`, and never with cp.
- ADMIN_EMAIL and ADMIN_PASSWORD add an admin. Use an address that's yours, since its mail can reset the password. If no admin can sign in, a new address adds another.
- SMTP is the mail relay's HOST:PORT, and SMTP_LOGIN is user:password@HOST if it needs a login. MAIL_FROM is the sender's address, and SITE_URL is where a mail's links lead.
