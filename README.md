# Predict Your Own Marathon

A race that its slowest runner could win. Each entrant seals a predicted time for every section of the course, and runs without a watch. Timekeepers record who passes each checkpoint, and the finisher with the smallest total error wins. The app ranks the field as the times come in, and charts each runner's prediction against their real pace.

## Starting it
It's written in Stet, and needs Node 22.15 or later to test or develop.

    ADMIN_EMAIL=you@example.com ADMIN_PASSWORD=a-long-password stet run --watch

Open http://127.0.0.1:8081, sign in as that admin, and press **New race**. Runners create their own accounts, with a code that `stet run` prints in place of mailing it. Appoint timekeepers under the race's **Manage**, and other organizers under **People**. Admins can demote or disable each other.

To try a whole race in a few minutes, enter from a second account, since nobody runs in a race that they organize. Give the course a few checkpoints 0.1 km apart, predict about 0:30 for each, press **Start now**, and tap the runner under **Timing**. A time that the race clock hasn't reached is refused.

[NOTES.md](NOTES.md) has the rules.

## A desk without signal
Timekeepers should open their checkpoint while they have a signal, and leave it open. It then starts by itself at the start time that it last heard of, and keeps taps and typed times on the device. Once the signal is back, **Send again** sends any that are still waiting, and the server decides on each. Until then, the desk can't:
- Be opened afresh, reloaded or moved to another checkpoint. Times that it has already taken are kept.
- Hear of an early start, or of one that was moved. It takes no times until the start that it knows, so use paper for runners who pass before that.
- Hear of a late gun, a race that's called off or made final, a new entrant, or another timekeeper's times. Its race clock and its unsaved taps may then read wrong. A tap is still saved from the real gun, but a typed time is saved as typed, so don't copy one from that clock.
- Correct or remove a saved time, or look up who changed one.
- Take taps, if the server never answered it within two seconds. It doesn't know the race clock then, and asks for typed times.

## What's proved
`stet prove` shows these for every input. It takes Stet's store at its word, and "the start" is by the server's clock, so keep that right.

**No mutation can break these,** including one that's added later (src/rules.stet):
- Only a runner can make, change or withdraw their prediction, and only before the start. Every entrant has one, with a time for each section.
- Once someone has entered, no checkpoint moves. Once a race has started, its start and its course don't change, and it can't be called off.
- Only an organizer or an admin creates a race. Only its own organizer or an admin changes it, chooses its timekeepers or disqualifies a runner, and never while they're entered in it.
- Only they and its timekeepers change its times, and only while it's under way. Its organizer and its timekeepers can't enter it.
- Each change to a runner's times adds a row to the log in its maker's name, and no row is ever altered. That the row has the right figures is only tested.

**Secrecy.** Besides the rules, only two functions can look inside a saved prediction. One gives just the prediction of the user that it's passed, and the other refuses before the start. Until then, the standings are empty and a runner's page is refused. That no other reply depends on a prediction is only tested, by comparing what rivals, the organizer and an admin are sent for two different ones. That test doesn't reach the writes that only work after the start.

**Scoring** (share/scoring.stet):
- A run is cut at just the checkpoints where it was timed, and each piece is compared with the predictions for all of the sections in it. A finisher's pieces add up to their finish time.
- The score is all the time that they were fast plus all the time that they were slow, so neither cancels the other. Only finishers who aren't disqualified have one.
- A place is one more than the number of smaller scores, and in the standings a smaller score always has a better place. That each runner is paired with their own prediction, times and any disqualification is only tested.

**The desk:**
- Given the server's time, a page works out whether a race has started just as the server does, unless the race has changed since it last heard. That it has the right time, and that the desk opens by that answer, is only tested.
- The sum that turns a press into a time gives the whole seconds since the gun, and refuses just a press that's under a second or at least 100 hours after it. That it's given the right moment and race, and that its answer is what's saved, is only tested.
- The two functions that show the log refuse anyone who may not time the race. That they show timekeepers the right changes, and that no other reply says who made one, is only tested.

## What's only tested
- That what the rules allow is accepted, and saved as it was typed. Reading a typed time, and the wording of each refusal.
- That bibs are unique and a runner's times are in order. Both are checked on every save.
- Everything on the page: the figures, the charts, the spreadsheet, and the timekeeper's desk with a bad network or a restart. The sum that corrects a phone's wrong clock is tested, but not on such a phone. A phone whose clock is changed while it has no signal puts its taps out by that much.
- Crashes, disk faults, screens that are out of date, and people acting at once.

`stet test --scripts` runs them all, but for one test of layout that needs `--browser`. That includes test/big_race.py, which checks every score of a race with 50 checkpoints through the built server. With `RUNNERS=1000`, its standings took a tenth of a second.

## Finding your way
- share/ has what both sides use: the scoring, the course and clock times.
- src/ is the server. state.stet has the tables, rules.stet what every change has to obey, and access.stet who may see and do what.
- site/src/ is the page, which starts in app.stet.

The page uses Stet's look, data tables, dialogs, toasts, icons and combobox. It leaves three parts that might have fit. A race's tabs are links and not widgets/tabs, since each is a screen with its own address. Checkpoints aren't in extra/sortable, since their distances decide their order. The prediction form isn't extra/data_table's grid, since it's sealed as a whole and has to be easy on a phone.

## Putting it online
Stet's pages are experimental, and `stet doc KNOWN.pages` lists their known bugs.

For a hosting service, run `stet release --verify --target x86_64-linux-gnu` and then `stet deploy docker`, which adds a Dockerfile and out/backup. Ship everything in out/, and give it these settings. `stet doc DEPLOY BACKUPS` has the rest.
- HOST=0.0.0.0 serves other machines, and PORT is 8080 by default. HOSTS lists the names that people call it by, separated by commas, such as notes.example.com or a router's nas.lan or nas.fritz.box. The server refuses any other, apart from an address or a local name such as localhost.
- STET_BEHIND_PROXY=https says that a proxy in front of it handles TLS. With no proxy, as on a local network, set it to `none`. Passwords and cookies then travel unencrypted.
- DATA is the folder that it saves in, which has to be on a disk that lasts. After the first start, set DATA_THERE=1, so that it won't start empty if that disk is missing. Back it up with `out/backup --from FOLDER --to NEW_FOLDER`, and never with cp.
- ADMIN_EMAIL and ADMIN_PASSWORD add an admin. Use an address that's yours, since its mail can reset the password. If no admin can sign in, a new address adds another.
- SMTP is the mail relay's HOST:PORT, and SMTP_LOGIN is user:password@HOST if it needs a login. MAIL_FROM is the sender's address, and SITE_URL is where a mail's links lead.
