# Predict Your Own Marathon

This web app runs a race that its slowest runner could win. Each entrant seals a predicted time for every section of the course, and runs without a watch. Timekeepers record who passes each checkpoint, and the finisher who predicted best wins. The app ranks the field as the times come in, and charts each runner's prediction against their real pace.

## How a score is worked out
A runner's score is the sum of their errors, section by section, and the smallest score wins. Running fast in one section doesn't make up for running slow in another. So this runner finishes exactly on time, and still scores 8:00.

| Section | Predicted | Ran | Error |
|-|-|-|-|
| Start → Bridge | 42:00 | 40:00 | 2:00 |
| Bridge → Mill | 42:00 | 40:00 | 2:00 |
| Mill → Park | 42:00 | 43:00 | 1:00 |
| Park → Finish | 54:00 | 57:00 | 3:00 |
| Total | 3:00:00 | 3:00:00 | **8:00** |

If a runner isn't timed at a checkpoint, the sections on either side of it count as one. Everyone is timed from their own start. Only finishers get a place, and equal scores share one.

## Starting it
The app is written in Stet, and needs Node 22.15 or later. Run this in the project's folder, and wait for it to print `Open http://127.0.0.1:8081`.

    ADMIN_EMAIL=you@example.com ADMIN_PASSWORD=a-long-password stet run --watch

It saves everything in the folder data/, and prints any mail in the terminal in place of sending it.

### A whole race in five minutes
You'll be the organizer in one browser window, and a runner called Ann in a private one, since nobody may run in their own race.

1. Open http://127.0.0.1:8081, and sign in as `you@example.com` with the password `a-long-password`.
2. Press **New race**. Name it `Garden Dash`, give `Home` as its place, and choose any start tomorrow.
3. Under **Course**, press **10 km**, and remove the first two checkpoints. Change the two that are left to `Bridge` at `0.1` km and `Finish` at `0.2` km. Press **Create the race**.
4. Open the same address in a private window, and press **Create an account**. Type `ann@example.com`, `Ann` and `a-long-password`, and press **Join**. Copy the code that the terminal prints into **Code**, and press **Join** again.
5. As Ann, open **Garden Dash** and press **Predict and enter**. Type `0:30` for both sections, and press **Seal and enter**. She gets bib 1.
6. As the organizer, open **Manage**, press **Start now**, and confirm with **Start the race**.
7. Open **Timing** and choose **Bridge**. Type `1` as the bib and `0:25` as the time, and press **Record**.
8. Press **Change** and choose **Finish**. Record bib `1` at `1:00` in the same way.
9. Open **Manage**, press **Make the results final**, and confirm with **Make them final**.

**Standings** now has Ann first, with a total error of **0:10**. She was five seconds fast to Bridge, and five seconds slow from there to Finish. Press her name to see her chart.

### Holding a real race
**Before the day,** an organizer creates the race, and appoints its timekeepers under **Manage**. An admin can make other people organizers under **People**. Runners create their own accounts, and enter by sealing a prediction. Settle the course first, since its checkpoints can only be renamed once anyone has entered. If runners are to leave in waves, add those under **Manage**, and each runner then chooses one. Until the start, runners can change their predictions or withdraw, and the organizer can remove an entry from the start list.

**At the start,** which comes by itself at the advertised time, the predictions are locked and shown to every member. If the gun is late, set the race clock under **Manage** before any time is recorded. If it's too late for that, or if a wave or a runner leaves at another time, set their real start under **Starts**.

**During the race,** each timekeeper opens **Timing**, which says how many runners are still to come at each checkpoint, and when. Choosing a checkpoint opens its *desk*, which has a tile for each runner that says when they're due. Tap the tile as they pass, or type their bib and press Enter. Tap it again to correct or remove the time.

To copy a time from paper, type it beside the bib. It's always the race clock's time in whole seconds, whatever the runner's wave, and it's refused if it's over a minute ahead of that clock. A phone's number pad has no colon, so `57.30`, `57,30` and `5730` all mean 57:30.

**Afterward,** the organizer can disqualify a runner from that runner's page. The results are provisional until the organizer makes them final under **Manage**. Reopening them there lets times be corrected again, but never the predictions.

## If a timekeeper loses the signal
Open your desk while you have a signal, and leave it open, since it can't be opened or reloaded without one. It asks before you leave it by a link, Back, a reload or signing out.

Carry on tapping and typing as usual. The desk starts by itself at the start time that it last heard of, and keeps each time on the device, marked as unsaved. A tap is saved as the moment that you made it, however much later it's sent.

Those times are sent by themselves within a minute of the signal's return, from any of the app's screens and even after a reload, so long as you're signed in. Only an open page sends anything, and a phone may pause one that isn't showing. So before the results are made final, have the app showing with a signal, and check that no time is still listed as unsaved.

If the server refuses a time, it stays on that list with the reason. Put the cause right and press **Send again**, or press **Discard** to drop it. **Discard** also takes back a mistaken tap that's still waiting, though it's off for up to 20 seconds while that time is being sent.

Take paper too, for the few things under [Known limits](#known-limits) that a desk can't do without a signal.

## What's proved and what's tested
`stet prove` shows that the following hold for every input, in any call that doesn't panic. All but the last are about the server: what it does with a call, and what it sends back. The proofs take Stet's store and sign-in at their word. The rules about changes don't vouch for data that an earlier release saved.

- **Secrecy.** Until the start is saved, or if the race is called off, someone else's prediction makes no difference to the reply to any query about that race. Only those who may time a race can read its logs, and only a removed runner can read why they were removed. That covers the queries listed in src/secrecy.stet, and not how long a reply takes.
- **Predictions.** A valid prediction from someone who may enter is saved as it was sent, unless their entry, the waves or the course has changed since they saw it. Only its runner can change it, and only they or a manager of the race can remove it. Nobody can do either from the start.
- **Who changes what.** Only a race's organizer or an admin can edit it, appoint its timekeepers or disqualify a runner. Only they or its timekeepers change its times and real starts, and only while it's under way. Nobody does so in a race that they're running in. A runner can't disable or demote their own race's crew until it's final or called off.
- **Times.** A valid time is saved for just that runner at that checkpoint, and a tap counts from the gun. Recording never overwrites a time, and a desk's time that was accepted changes nothing if it's sent again. Every time is after its runner's start. Each change to a time or a real start is logged, and no log is ever altered.
- **Scores.** Once the start is saved, the standings have each entrant once, scored as above from their own prediction, start and times. A place is one more than the number of smaller scores. Results are only made final if the organizer saw the current winners.
- **Due times.** A runner who is still to come is due at their latest time, or else their start, plus their predictions from there. The server never saves a due time or scores by one.
- **The desk.** The page's code for sending only discards a time once the server has accepted it. Stet's proofs about pages are experimental.

src/rules.stet and the claims beside each function say exactly what's proved, which includes more rules about waves, starts and entries. Every save also checks the rules in that file, and that a runner's times are in order and no two runners share a bib.

Nearly all of the page is only tested. That includes whether it sends what you typed or pressed, whether it shows what it's sent, and the rest of what a desk does without a signal. So are reading a typed time, creating and editing a race, choosing its timekeepers, and the rest of accounts and roles. Tests alone show that a race starts promptly by itself, and that writes and queries about other races give no prediction away. They also try crashes, disk faults, screens that are out of date, and people acting at once.

`stet test --scripts` runs them, and needs Chromium. Add `--browser` for two more that check the layout. One script checks every score and due time of a race with 50 checkpoints and 10 waves. With `RUNNERS=1000`, its standings took under a tenth of a second.

## Known limits
### Organizing
- If the first runner enters while you're changing the course under **Manage**, that form locks and can't be saved. Reload the page, and type any other changes again.
- **Start now** counts from when it reaches the server, so a poor signal makes the start late, and that can't be corrected. Press it before the gun, and then set the race clock as the gun goes.
- Pressing **Set the race clock** a second time puts the gun at that moment, since its field is blank by then. Set it again before any time is recorded.
- Setting the race clock needs a signal, and a press that fails doesn't keep its moment. Start a watch at the gun, and type its reading later.
- A race can't be called off once its start has passed, even if nobody ran. Call it off or move it beforehand.
- Nothing warns the organizer that a desk still has unsaved times. Ask each timekeeper before making the results final, or reopen them afterward.
- Disqualifying or reinstating a runner replaces another manager's decision without asking. Reload the runner's page first.
- Being missed at a checkpoint can improve a score, since fast and slow cancel within the merged section. The standings say who was missed, but nothing limits how often.
- A prediction's times that were spread evenly, or carried over from an earlier course, are lost at a reload. Seal them first.

### Timing
- A desk doesn't say which distance it's at, so give each checkpoint a different name.
- A desk's address goes by its place on the course, so choose your checkpoint again if the course has changed.
- Tapping a runner whom another timekeeper has just recorded opens **Correct a time**, which swallows your next tap. Cancel it, and type the next runner's time.
- Tapping a runner who is wrongly marked as missed opens that dialog blank, and doesn't keep the moment. Type the race clock's time into it.
- A stopwatch's `57:30.25` is refused, but `57.30.25` is read as over 57 hours. Leave out the hundredths.
- A real start that's far from its plan isn't questioned, so type the race clock's time, and not the time of day.
- A press of **Now** under **Starts** is lost if someone else has changed that start since you opened the screen. Note the race clock, and type it.
- Changing a phone's clock puts its taps out by that much, until it next hears the server's time. That takes up to a minute with a signal.

### Without a signal
- A desk can't be opened, reloaded or moved to another checkpoint, though the times that it has taken are kept. Carry on with paper.
- A desk doesn't hear of an early or a moved start, and takes no times until the one that it knows. Use paper for runners who pass before that.
- A desk doesn't hear of a late gun, so its race clock may be wrong. Taps are still saved from the real gun, but don't type a time from that clock.
- A desk doesn't hear of new entrants, real starts, other timekeepers' times, or a race that's final or called off. Its due times stay as they were, and it has none if it lost its signal before the start.
- A saved time can't be corrected, removed or traced until the signal is back.
- A tap is lost if the server has never answered the desk within two seconds, since it doesn't know the race clock. Type the time, as it asks.
- A real start isn't kept on the device. The page gives up after about half a minute, and gives the time of a press of **Now** for you to type later.
- **Send again** sends every time on the list, oldest first, so an old mistake can be saved in place of a later tap. Discard the mistake first.
- **Discard** can't undo a time that has already reached the server, or is on its way there. Remove that one from its tile once there's a signal.
- A desk can take 20 seconds to notice a lost signal, and doesn't ask before it's left until then. A phone's browser may never ask at a reload.
- If two tabs change the unsaved times within a few milliseconds, one change can be lost. Take times in one tab.
- If the server answers everything but saves, Stet's warning that a time may not have been saved comes back with each try, about once a minute.

### Trust
- A runner who is staff can still disable their race's crew before entering, or through another account. Look under **Manage**, which marks each timekeeper whose account is disabled.
- Any organizer can disable another race's timekeeper, or enable a member whom an admin has disabled, and admins can demote or disable each other. Give those roles only to people whom you trust.
- An admin who is running can disable a rival, or withdraw, remove a rival's entry and enter again.
- Results and logs show each person's current name, which they can change at any time, even to someone else's.
- Stet's pages are experimental, and this one has been tried in Chromium but not on a real phone.

## Putting it online
Run `stet release --verify --target x86_64-linux-gnu`, which builds the server as out/main, with the page inside it. Then run `stet deploy docker`, which adds a Dockerfile and out/backup. `--verify` and `stet deploy` need Stet's extra tools, which are a separate download.

Ship everything in out/, and run the Dockerfile's image or out/main itself. The machine's clock has to be right, since it's the race clock, and a race starts for good if it jumps past the start. Give the server these environment variables:
- HOST=0.0.0.0 lets other machines reach it, and PORT is 8080 by default.
- HOSTS lists the names that people call it by, such as race.example.com, separated by commas. The server refuses any other, apart from an address or a local name such as localhost.
- STET_BEHIND_PROXY=https says that a proxy in front of it handles TLS. With no proxy, as on a local network, set it to `none`. Passwords and cookies then travel unencrypted.
- DATA is the folder that it saves in, which has to be on a disk that lasts. After the first start, set DATA_THERE=1, so that it won't start empty if that disk is missing.
- ADMIN_EMAIL and ADMIN_PASSWORD add an admin. Use an address that's yours, since its mail can reset the password. If no admin can sign in, a new address adds another.
- SMTP is the mail relay's HOST:PORT, and SMTP_LOGIN is user:password@HOST if it needs a login. MAIL_FROM is the sender's address, and SITE_URL is where a mail's links lead. Without mail, nobody can join.

Back up the data with `out/backup --from FOLDER --to NEW_FOLDER`, which works while the server runs, and never with cp. Keep the copy on another machine.

## Changing the code
[NOTES.md](NOTES.md) has the rules that the program keeps, and [AGENTS.md](AGENTS.md) says where things are.

The page uses Stet's look, data tables, dialogs, toasts, icons and combobox. It leaves three parts that might have fit. A race's tabs are links and not widgets/tabs, since each is a screen with its own address. Checkpoints and waves aren't in extra/sortable, since their distances and minutes decide their order. The prediction form isn't extra/data_table's grid, since it's sealed as a whole and has to be easy on a phone.
