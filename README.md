# Keep the Runner-Up

This is a hiring shortlist that works out how long your first choice can consider an offer before the backups are lost to other employers.

A hiring manager ranks the finalists for a job. A recruiter records the date by which each must hear back, and how many days each needs to decide. Before an offer is saved, the app lays those days end to end, and shows which backups each reply date would lose. The recruiter then logs the answer, and the next in line comes up.

## From starting it to a saved offer

You need Stet, and Node 22.15 or later. Start the app from this folder:

    ADMIN_EMAIL=you@example.com ADMIN_PASSWORD='a long password' stet run --watch

Open http://127.0.0.1:8081, and sign in with that address and password. An admin can be both the recruiter and the hiring manager, so you can try this example alone. It works on any day, so long as you leave Working days unset until you've finished.

1. Press **New shortlist**. Enter "Designer" as the job title, leave one opening, choose Admin under "Who ranks the finalists", and press **Start shortlist**.
2. For each of these people in turn, press **Add finalist**, fill in the form, and press **Add to the line**. The last column is what their row then says.

   | Name | Must hear back by | Days to decide | Their row |
   |-|-|-|-|
   | Ada | 2 days from today | 5 | Safe by 2 days |
   | Ben | 8 days from today | 4 | Safe by 3 days |
   | Cleo | 10 days from today | 2 | Safe by 1 day |

3. The card at the top says that Ada can have until the date 5 days from today. Under that it says, "That's 6 days, and they need 5. Any later, and you'd lose Cleo." Press **Plan the offer**.
4. The offer screen starts on the date 4 days from today, when Ada's own days would run out, and says "Every backup is safe." On its calendar, pick the date 6 days from today. It now says "You'd lose Cleo."
5. Pick the date 5 days from today, and press **Save offer**. You're back on the shortlist, where the card says that Ada has until that date. She is "Deciding", Ben is "Safe by 2 days", and Cleo is "Safe, just in time".

When Ada answers, press **Accepted** or **Declined** on her card. If that was a mistake, the menu beside her name under Settled has **Undo**.

## Using it with a team

People join only by invitation. Invite recruiters and hiring managers under People, and `stet run` prints the links that it would mail them. Recruiters and admins see every shortlist, and a hiring manager sees only their own. Admins can demote or disable each other.

Set your weekdays and holidays under Working days. Until you do, every day counts as a working day.

The forecast supposes that everyone ahead uses all their days and then says no. With several openings, a yes can therefore lose a backup who was safe, and the offer screen warns of that.

The hiring manager ranks the finalists by dragging them, which only rearranges those who are in line. Anyone who has an offer, has answered or has left keeps their numbered place among all the finalists, so **someone who comes back may have different people ahead of them.** If Ben is gone from Ada, Ben, Cleo, and Ada is dragged below Cleo, he comes back to Cleo, Ben, Ada.

If a finalist is up for another job, a hint under their name says so, such as "Has accepted Engineer". **It's only a hint,** and each shortlist still plans for them on its own. People are matched by name, so two who share one look like the same person, and one who is spelled two ways is missed. A hiring manager gets hints only from the shortlists that they manage, so for them, no hint doesn't mean no other job.

NOTES.md has the rest of the rules.

## What's proved

The brief's two rules are proved:

- **Live and accepted offers never outnumber the openings.** That holds even when two recruiters act together, since the store saves one change at a time.
- **A backup counts as safe only if their turn would begin by their own deadline, with everyone ahead using all their days.** Each turn begins on the first working day that an opening would be free for it. A backup whose turn is in time does count as safe, unless someone ahead has no dates.

So are these, among others:

- The last safe reply date loses nobody whom a reply today would keep, and every later date loses someone more.
- No reply dates for the live offers would keep someone who is found to be "lost whatever the date".
- While an opening is free, the first screen's next step is due before waiting would lose anyone more.
- An offer never skips someone who is ahead in line. It's saved with the date that the page sent, and only if the finalists, the openings, the calendar and today's date are still the ones that the page sent with it.
- An offer, an answer or an undo changes only its own finalist. An undo brings back exactly what the answer replaced.
- A drag puts its finalist where they were dropped, keeps the rest of the line in order, and moves nobody who isn't in line.
- A calendar is saved only if it's the one that was previewed, and the list of whom it would lose hasn't changed. Saving it moves no deadline or reply date.
- Each hint is true of the shortlist that it names, and names only one that its reader may open.
- A hiring manager can't list, open or change someone else's shortlist. If they ask for it, its history or its hints, the reply is the same whether or not it exists.
- Only a shortlist's hiring manager moves a finalist ahead of another. Only recruiters and admins record dates, offers and answers, or change the calendar.
- A shortlist doesn't close with a live offer, and nothing on it changes while it's closed.
- Each change to a shortlist adds an entry to its history, under its author's name. No entry is changed or removed until the shortlist is deleted.

The proofs take Stet's store and sign-in on trust, and say nothing of a call that panics or never ends.

## What's only tested

- What the page draws, words and sends is only tested. That includes keeping a chosen date, and stopping the first Save after a change.
- Putting the advice together is only tested. That includes finding who has a chance, who is held up by another offer, whom a yes would lose, and everyone who is lost whatever the date.
- It's only tested that no hint is left out, that a calendar's preview checks every shortlist under the old calendar and the new, that no step is due too soon, and that an entry in the history says the right thing.
- The proofs say what a change may save. That the server accepts each change that it should is only tested, as is what people are told after a race, a lost reply or a crash.
- Accounts and roles, today's date, which names count as the same, and opening older data are only tested.
- That a hiring manager learns nothing in other ways, such as from a refused change, is only tested. How long a reply takes isn't checked.

## Known limits

- A Turkish dotted or dotless i, or an apostrophe that's curled to the left, can make two names of one. A shortlist then takes both "Ayşe Yılmaz" and "AYŞE YILMAZ", and no hint links them.
- Two right-to-left names in a row are drawn in each other's place, as they can be in the advice.
- Working days can warn of unsaved changes when there are none. It also drops any unsaved holidays when you leave it, without asking.
- Inviting someone again replaces their role. An invitation looks sent while the mail relay is down, and only the server's log says that it failed.
- A user's name can't be corrected once they've joined, and an admin from ADMIN_EMAIL is always called "Admin".
- Recruiters are trusted with the ranking. One can get another order by swapping two names, by removing someone and adding them again, or by taking over the shortlist. A hiring manager can likewise erase the dates of someone in line by removing them and adding them again. The history shows each step.

## Working on it

To check a change, run `stet prove --thorough` and `stet test --thorough --scripts`. Some tests need Chromium. AGENTS.md says what else a change needs.

- share/ has the rules that the server and the page both use. Start with lineup.stet, and then read forecast.stet and reply_dates.stet. stakes.stet gathers what the advice says, and proofs/delays.stet proves what a delay does to a forecast.
- src/ is the server. state.stet has the saved data and lists its rules, access.stet says who may do what, and privacy.stet proves that a refused query gives nothing away. src/scenes/ tests the page against the server.
- site/ is the page, which starts in site/src/app.stet.

The page uses Stet's look, data table, sortable list, dialogs, menus, tabs, toasts and icons. The timeline is a sortable list and not a data table, since its order is the ranking and a table's rows can't be dragged. People is the starter's list. So are the holidays and a calendar's losses, since each has one order, and a data table's pages would hide part of what's about to be saved. A hiring manager is chosen from a plain select and not a combobox, since one organization's list is short. There are no tooltips, since each row spells out its dates, and holidays are named in text that a phone shows too.

## Putting it online

Stet's pages are experimental. For a hosting service, run `stet release --verify --target x86_64-linux-gnu` and then `stet deploy docker`, which adds a Dockerfile and out/backup. Ship everything in out/, and give it these settings. `stet doc DEPLOY BACKUPS` has the rest.
- HOST=0.0.0.0 serves other machines, and PORT is 8080 by default. HOSTS lists the names that people call it by, separated by commas, such as notes.example.com or a router's nas.lan or nas.fritz.box. The server refuses any other, apart from an address or a local name such as localhost.
- STET_BEHIND_PROXY=https says that a proxy in front of it handles TLS. With no proxy, as on a local network, set it to `none`. Passwords and cookies then travel unencrypted.
- DATA is the folder that it saves in, which has to be on a disk that lasts. After the first start, set DATA_THERE=1, so that it won't start empty if that disk is missing. Back it up with `out/backup --from FOLDER --to NEW_FOLDER`, and never with cp.
- ADMIN_EMAIL and ADMIN_PASSWORD add an admin. Use an address that's yours, since its mail can reset the password. If no admin can sign in, a new address adds another.
- TZ is your time zone, such as America/New_York. It decides when a day ends, and so when a deadline has passed. The default is the machine's zone, which on a hosting service is often UTC.
- SMTP is the mail relay's HOST:PORT, and SMTP_LOGIN is user:password@HOST if it needs a login. MAIL_FROM is the sender's address, and SITE_URL is where a mail's links lead.
