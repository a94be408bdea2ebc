# Keep the Runner-Up

A hiring shortlist that works out how long your first choice can consider an offer before the backups are lost to other employers.

A hiring manager drags the finalists into order. A recruiter records when each must hear back and how many days each needs, and logs offers and answers, or undoes a mistaken answer. Before an offer is saved, a calendar shows what each reply date would cost, above a timeline of everyone's turns. Turns are planned around the weekends and holidays that a recruiter sets under Working days. NOTES.md has the rules, and the questions that are still open.

If a finalist is up for another job, a line under their name says so, such as "Has accepted Engineer". **It's only a hint:** people are matched by name, so two who share one look like the same person, and one who is spelled two ways is missed. It changes no verdict. A hiring manager gets lines only for the shortlists that they manage, so for them, no line doesn't mean no other job (NOTES.md, question 20).

## Starting it

    ADMIN_EMAIL=you@example.com ADMIN_PASSWORD='a long password' stet run --watch

Open http://127.0.0.1:8081, and sign in with those. Invite recruiters and hiring managers under People, and `stet run` prints the links that it would mail them. To try it alone, start a shortlist with yourself as its hiring manager. Admins can demote or disable each other.

It needs Node 22.15 or later, and some tests need Chromium. To check a change, run `stet prove --thorough` and `stet test --thorough --scripts`.

## What's proved, and what's only tested

The proofs take Stet's store and sign-in on trust, and say nothing of a call that panics or never ends. What the page draws and sends is only tested. So is finding today's date.

Proved of the forecast:

- A backup is safe exactly when their turn begins by their deadline and nobody ahead lacks dates, and lost exactly when it begins after. Everyone in line gets all their days, of either kind, and each turn begins on the first working day, from today, on which an opening would be free for it.
- A working day is one of the calendar's weekdays that isn't a holiday. With no saved calendar, every day is one.
- "Safe by" is the working days after a turn's first day, up to its deadline, and "lost by" is all the days between the two. A wait never brings a turn forward. If there are no days off, a day's wait uses up at most one of anyone's spare days.
- No reply date up to the last safe one loses anyone whom a reply today would keep, and every later one does. Those it names are the ones whom one more day would lose. If there's no limit, no date that can be chosen loses anyone more. That holds for a new offer and for a live one.
- The advice also names backups who would have a chance without others who can't be reached. The search for their date gives one that can be chosen, up to which no delay loses any of them, and after which the next day does, if it can be chosen. Finding who has a chance, who is passed over and the line without them is only tested, against a model on drawn lines, and so is the wording.
- Putting off the next offer until its due date loses nobody more, and any longer does. While an opening is free, the step that's chosen for the first screen is due no later than that. It's never due after a live offer's reply date. That it isn't due too soon is only tested, and so is its wording.

Proved of offers, answers and the ranking:

- Live and accepted offers never outnumber a shortlist's openings. It has at most 30 finalists.
- Making an offer never skips someone who is ahead in line.
- An offer or a new reply date is saved only if the finalists, the openings, the calendar and today's date are the ones that the recruiter's page sent with it.
- A saved offer has the reply date that was chosen. An answer is saved as it was given, and only if its finalist is still as shown. Neither changes another finalist or another shortlist.
- An undo brings back exactly what the finalist's last answer replaced, whatever else has been edited since, and changes no other finalist or shortlist. It's saved only if they're still as shown. Putting someone back in line leaves nothing to undo.
- A lineup refuses an undo only if there's nothing to undo, or it needs an opening and none is free. That the server then accepts a recruiter's call is only tested.
- A shortlist is closed or deleted only if its finalists and openings are the ones that the page sent.
- A moved finalist is saved just ahead of the one chosen, or else last, and the rest keep their order.
- A lineup takes an offer to the first in line if an opening is free, a new date for a live offer, and a yes or no to one. A reply date has to be from today to 90 days ahead. That the server then accepts a recruiter's call is only tested.
- Of the ways to edit a lineup, only logging an answer ends a live offer. Editing the job, closing and reopening change no finalist.
- Adding, describing, dating or removing a finalist saves what was asked, and changes nobody else.
- A finalist's dates are saved only if they still have the name that the page sent. That it sends the one from when the form was opened is only tested.

Proved of changing the calendar:

- A calendar is saved only if it's the one in the preview that the page sent, and the saved calendar and the list of losses are still as that preview has them. Saving it changes no shortlist.
- A shortlist that's looked at is put on that list exactly when it's open, and someone on it would be newly lost or no longer lost. Just those are named. That every shortlist is looked at, under the old calendar and the new, is only tested.
- Each shortlist on the list gets an entry in the recruiter's name, which names only its own finalists. No other shortlist gets one.
- The check of the holidays refuses just a date that's listed twice, or a new holiday that isn't from today to 730 days ahead or whose name has over 80 characters, and otherwise puts them in order. That the server and the form use it is only tested, and so are the limits of one weekday and 200 holidays.

Proved of the lines about a finalist's other jobs:

- Each line that the server sends is true of the other shortlist that it names. That has the line's title, and someone with the same name who has accepted, has an offer until that date, or is in line while it's open. Which names count as the same is only tested.
- Lines are sent only for an open shortlist, and only for those who are in line or have a live offer.
- If such a person's name has accepted on another shortlist that's looked at, they get that line. That every shortlist that the reader may see is looked at is only tested. So are the other two kinds of line never being missed, there being just one for each shortlist, and their order.
- The lines come from a query, which can't save anything. That they change no verdict on the page, and stop no offer, is only tested.

Proved of every change that the server can make, and also checked on each one as it runs:

- A hiring manager can't change someone else's shortlist, or start, edit, hand over, close, reopen or delete one.
- Only a shortlist's hiring manager can move a finalist ahead of another, and only recruiters and admins record dates, offers and answers, or undo an answer. That's about one change at a time, and knows a finalist by their row and not their name. A recruiter can still change the order by renaming, removing and adding again, or taking over a shortlist (NOTES.md, question 8).
- Only recruiters and admins can rename a finalist who has dates, or who isn't in line. That a hiring manager can still rename the others, and edit any note, is only tested.
- A shortlist doesn't close with a live offer. Once closed, it can only be reopened, or deleted by an admin. An open one can't be deleted.
- Each change to a shortlist adds an entry to its history, under its author's name, unless it deletes the shortlist. No entry is changed, or removed while its shortlist remains. What an entry says is only tested.
- Only recruiters and admins change the calendar.
- A hiring manager can't add to a history that has 2,000 entries.

Proved of who sees what:

- The functions that open a saved shortlist or its history do so only for recruiters, admins and its own hiring manager, and a history has only its own shortlist's entries. The compiler checks that nothing else can open one, apart from the store's rules.
- A history is read at most 100 entries at a time. That its pages reach every entry is only tested.
- A hiring manager's list has only their own shortlists. If they ask for another, for its history or for its finalists' other jobs, the reply is the same whatever it holds, and whether or not it exists. A line about another job only ever names a shortlist of their own. If they read the calendar, or ask whom a change to it would lose, the reply doesn't depend on any shortlist. That nothing leaks in any other way, such as through a refused change, the lines that they do get or the id of a calendar's entry, is only tested. How long a reply takes isn't checked.
- Deleting a shortlist removes its history too, though not at once from the disk (NOTES.md, question 12).

Checked on every change as the server runs, and tested: only recruiters and admins set someone else's name.

Also only tested: what two recruiters are told when they act at once; lost replies, crashes and restarts; opening a lineup that was saved before there was Undo, or working days; opening a calendar that has a longer holiday name; refusing a repeated name, a deadline that's out of range or an edit from a stale screen; and accounts.

## Where things are

- share/ has the rules that the server and the page both use. Start with lineup.stet, and then read forecast.stet, reply_dates.stet, chances.stet and due_dates.stet. calendars.stet has the calendar, and workdays.stet counts its days. proofs/delays.stet proves what a delay does to a forecast.
- src/ is the server. state.stet has the saved data and its rules, access.stet says who may do what, and privacy.stet proves that a refused query gives nothing away. other_jobs.stet finds the lines under a finalist's name. src/scenes/ tests the page against the server.
- site/ is the page, which starts in site/src/app.stet.

The page uses Stet's look, data table, sortable list, dialogs, menus, tabs, toasts and icons. The timeline is a sortable list and not a data table, since its order is the ranking and a table's rows can't be dragged. People is the starter's list. So are the holidays and a calendar's losses, since each has one order, and a data table's pages would hide part of what's about to be saved. A hiring manager is chosen from a plain select and not a combobox, since one organization's list is short. There are no tooltips, since each row spells out its dates, and holidays are named in text that a phone shows too.

## Putting it online
Stet's pages are experimental, and `stet doc KNOWN.pages` lists their known bugs.

For a hosting service, run `stet release --verify --target x86_64-linux-gnu` and then `stet deploy docker`, which adds a Dockerfile and out/backup. Ship everything in out/, and give it these settings. `stet doc DEPLOY BACKUPS` has the rest.
- HOST=0.0.0.0 serves other machines, and PORT is 8080 by default. HOSTS lists the names that people call it by, separated by commas, such as notes.example.com or a router's nas.lan or nas.fritz.box. The server refuses any other, apart from an address or a local name such as localhost.
- STET_BEHIND_PROXY=https says that a proxy in front of it handles TLS. With no proxy, as on a local network, set it to `none`. Passwords and cookies then travel unencrypted.
- DATA is the folder that it saves in, which has to be on a disk that lasts. After the first start, set DATA_THERE=1, so that it won't start empty if that disk is missing. Back it up with `out/backup --from FOLDER --to NEW_FOLDER`, and never with cp.
- ADMIN_EMAIL and ADMIN_PASSWORD add an admin. Use an address that's yours, since its mail can reset the password. If no admin can sign in, a new address adds another.
- TZ is your time zone, such as America/New_York. It decides when a day ends, and so when a deadline has passed. The default is the machine's zone, which on a hosting service is often UTC.
- SMTP is the mail relay's HOST:PORT, and SMTP_LOGIN is user:password@HOST if it needs a login. MAIL_FROM is the sender's address, and SITE_URL is where a mail's links lead.
