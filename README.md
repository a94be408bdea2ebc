# Keep the Runner-Up

A hiring shortlist that works out how long your first choice can consider an offer before the backups are lost to other employers.

A hiring manager drags the finalists into order. A recruiter records when each must hear back and how many days each needs, and logs offers and answers, or undoes a mistaken answer. Before an offer is saved, a calendar shows what each reply date would cost, above a timeline of everyone's turns. Turns are planned around the weekends and holidays that a recruiter sets under Working days. NOTES.md has the rules.

A drag only rearranges those who are in line. Anyone who has an offer, has answered or has left keeps their numbered place among all the finalists, so **someone who comes back may have different people ahead of them.** If Ben is gone from Ada, Ben, Cleo, and Ada is dragged below Cleo, he comes back to Cleo, Ben, Ada.

If a finalist is up for another job, a line under their name says so, such as "Has accepted Engineer". **It's only a hint:** people are matched by name, so two who share one look like the same person, and one who is spelled two ways is missed. It changes no verdict. A hiring manager gets lines only for the shortlists that they manage, so for them, no line doesn't mean no other job.

## Starting it

    ADMIN_EMAIL=you@example.com ADMIN_PASSWORD='a long password' stet run --watch

Open http://127.0.0.1:8081, and sign in with those. Invite recruiters and hiring managers under People, and `stet run` prints the links that it would mail them. To try it alone, start a shortlist with yourself as its hiring manager. Admins can demote or disable each other.

It needs Node 22.15 or later, and some tests need Chromium. To check a change, run `stet prove --thorough` and `stet test --thorough --scripts`.

## What's proved, and what's only tested

These limits apply to all of the proofs:

- They take Stet's store and sign-in on trust, and say nothing of a call that panics or never ends.
- What the page draws, words and sends is only tested. So are finding today's date, and who has which role.
- They say what a change may save. That the server accepts a change that it should is only tested.
- Which names count as the same is only tested, and REVIEWS.md has some that are missed.

Proved of the forecast, which supposes that everyone ahead uses all their days and then says no. With several openings, a yes can therefore lose a backup who was safe. The offer screen warns of that, and finding whom it names is only tested.

- A backup is safe exactly when their turn begins by their deadline and nobody ahead lacks dates. They're lost exactly when it begins after their deadline.
- Each turn begins on the first working day, from today, on which an opening would be free for it. It lasts for all the days that its finalist needs, or for one if they have no dates.
- A working day is one of the calendar's weekdays that isn't a holiday. With no saved calendar, every day is one.
- "Safe by" counts the working days after a turn's first day, up to the deadline. "Lost by" counts all the days from the deadline to the turn.
- Waiting never brings a turn forward. If there are no days off, a day's wait uses up at most one of anyone's spare days.
- The last safe reply date, for a new offer or a live one, loses nobody whom a reply today would keep. Nor does any earlier date, and every later one loses someone. The advice names just those whom one more day would lose. If it gives no such date, none that can be chosen loses anyone more.
- No reply dates for the live offers, from today on, would keep anyone who is found to be "lost whatever the date". That all such people are found, and who is named as needing an earlier reply to another offer, are only tested.
- When the advice says that some backups "would have a chance" by a date, waiting until then loses none of them. One more day loses one, unless that's over 90 days ahead. Finding who has a chance, and who is passed over for them, is only tested.
- While an opening is free, the first screen's next step is due before waiting would lose anyone more. It's never due after a live offer's reply date. That it isn't due too soon is only tested.

Proved of offers, answers and the ranking:

- Live and accepted offers never outnumber a shortlist's openings. It has at most 30 finalists.
- Making an offer never skips someone who is ahead in line.
- A reply date is from today to 90 days ahead. With such a date, the rules allow an offer to the first in line if an opening is free, and a change to a live offer. They allow a yes or a no just when there's a live offer.
- An offer or a new reply date is saved only if the finalists, the openings, the calendar and today's date are the ones that the recruiter's page sent with it. That the page keeps a chosen date, and stops the first Save after a change, is only tested.
- A saved offer has the reply date that was chosen. An answer is saved as it was given, and only if its finalist is still as shown. Neither changes another finalist or another shortlist.
- An undo brings back exactly the offer, acceptance or wait in line that the last answer replaced. It changes nobody else, and is saved only if its finalist is still as shown. The rules allow it unless there's nothing to undo, or it needs an opening and none is free.
- Putting someone back in line leaves nothing to undo.
- A moved finalist is saved just ahead of the one chosen in the line, or else last in it, and the rest of the line keep their order.
- Anyone who isn't in line keeps their numbered place through every change to the finalists, apart from a removal, which closes its gap. They come back at that place.
- Adding, describing, dating or removing a finalist saves what was asked, and changes nobody else.
- A finalist's dates are saved only if they still have the name that the page sent. That it sends the name from when the form was opened is only tested.
- No change to the finalists ends a live offer, apart from logging an answer. Editing the job, closing and reopening change no finalist.
- A shortlist is closed or deleted only if its finalists and openings are the ones that the page sent.

Proved of changing the calendar:

- A calendar is saved only if it's the one that was previewed, and neither the saved calendar nor the list of who would be lost has changed since. Saving it changes no shortlist.
- That list has a shortlist exactly when it's open, and someone on it would be newly lost or no longer lost. Just those people are named. That every shortlist is checked for the list, under the old calendar and the new, is only tested.
- Each shortlist on the list gets an entry in its history, under the recruiter's name, which names only its own finalists. No other shortlist gets one.
- The rule for holidays refuses just a date that's listed twice, and a new holiday that isn't from today to 730 days ahead or whose name has over 80 characters. It puts the rest in order. That the server and the form apply it is only tested, and so are the limits of one weekday and 200 holidays.

Proved of the lines about a finalist's other jobs:

- Each line is true of the shortlist that it names. Someone with the same name has accepted there, has an offer until that date, or is in line while it's open.
- Only an open shortlist has lines, and only for those who are in line or have a live offer.
- The search never misses an acceptance on a shortlist that it's given. That it's given every shortlist that the reader may see is only tested. So is finding the other two kinds of line, giving just one for each shortlist, and their order.
- Finding the lines can't save anything. That they change no verdict on the page, and stop no offer, is only tested.

Proved of every change that the server can make, and also checked on each one as it runs:

- A hiring manager can't change someone else's shortlist. Nor can they start, edit the job of, hand over, close, reopen or delete any.
- Only a shortlist's hiring manager can move a finalist ahead of another. A recruiter can still get another order by renaming, by removing and adding again, or by taking over the shortlist. Recruiters are trusted, and the history shows it.
- Only recruiters and admins record dates, offers and answers, or undo an answer. A hiring manager can still remove someone who is in line, along with their dates.
- Only recruiters and admins can rename a finalist who has dates, or who isn't in line.
- A shortlist doesn't close with a live offer. Once it's closed, nothing on it changes until it's reopened. Only an admin deletes a shortlist, and only a closed one.
- Each change to a shortlist, apart from deleting it, adds an entry to its history under its author's name. No entry is changed, or removed while its shortlist remains. What an entry says is only tested.
- Only recruiters and admins change the calendar.
- A hiring manager can't add to a history that has 2,000 entries.

Proved of who sees what:

- Only recruiters, admins and a shortlist's own hiring manager can open it or its history. A history has only its own shortlist's entries.
- A hiring manager's list has only their own shortlists, and the lines that they get name only those.
- If they ask for someone else's shortlist, its history or its lines, the reply is the same whatever it holds, and whether or not it exists. Reading the calendar, or asking whom a change to it would lose, tells them nothing of any shortlist.
- That nothing leaks in another way, such as through a refused change, the lines that they do get or the id of an entry, is only tested. How long a reply takes isn't checked.
- A history is read at most 100 entries at a time. That its pages reach every entry is only tested.
- Deleting a shortlist removes its history too, though not at once from the disk.

Checked on every change as the server runs, and tested: only recruiters and admins set the name on someone else's account.

Also only tested: what two recruiters are told when they act at once; lost replies, crashes and restarts; opening a shortlist that was saved before there was Undo, or working days; opening a calendar that has a longer holiday name; refusing a repeated name, a deadline that's out of range or an edit from a stale screen; and accounts.

## Where things are

- share/ has the rules that the server and the page both use. Start with lineup.stet, and then read forecast.stet, reply_dates.stet, chances.stet, acceptances.stet and due_dates.stet. calendars.stet has the calendar, and workdays.stet counts its days. proofs/delays.stet proves what a delay does to a forecast.
- src/ is the server. state.stet has the saved data and its rules, access.stet says who may do what, and privacy.stet proves that a refused query gives nothing away. other_jobs.stet finds the lines under a finalist's name. src/scenes/ tests the page against the server.
- site/ is the page, which starts in site/src/app.stet.

The page uses Stet's look, data table, sortable list, dialogs, menus, tabs, toasts and icons. The timeline is a sortable list and not a data table, since its order is the ranking and a table's rows can't be dragged. People is the starter's list. So are the holidays and a calendar's losses, since each has one order, and a data table's pages would hide part of what's about to be saved. A hiring manager is chosen from a plain select and not a combobox, since one organization's list is short. There are no tooltips, since each row spells out its dates, and holidays are named in text that a phone shows too.

## Putting it online
Stet's pages are experimental, and `stet doc KNOWN.pages` lists their known bugs.

For a hosting service, run `stet release --verify --target x86_64-linux-gnu` and then `stet deploy docker`, which adds a Dockerfile and out/backup. Ship everything in out/, and give it these settings. `stet doc DEPLOY BACKUPS` has the rest.
- HOST=0.0.0.0 serves other machines, and PORT is 8080 by default. HOSTS lists the names that people call it by, separated by commas, such as notes.example.com or a router's nas.lan or nas.fritz.box. The server refuses any other, apart from an address or a local name such as localhost.
- STET_BEHIND_PROXY=https says that a proxy in front of it handles TLS. With no proxy, as on a local network, set it to `none`. Passwords and cookies then travel unencrypted.
- DATA is the folder that it saves in, which has to be on a disk that lasts. After the first start, set DATA_THERE=1, so that it won't start empty if that disk is missing. Back it up with `out/backup --from FOLDER --to NEW_FOLDER`, and never with cp.
- ADMIN_EMAIL and ADMIN_PASSWORD add an admin. Use an address that's yours, since its mail can reset the password. If no admin can sign in, a new address adds another.
- TZ is your time zone, such as America/New_York. It decides when a day ends, and so when a deadline has passed. The default is the machine's zone, which on a hosting service is often UTC.
- SMTP is the mail relay's HOST:PORT, and SMTP_LOGIN is user:password@HOST if it needs a login. MAIL_FROM is the sender's address, and SITE_URL is where a mail's links lead.
