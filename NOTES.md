# Notes

These are the rules that must always hold, and then the others that neither SPEC.md nor README.md gives. What's said of recruiters goes for admins too.

## Rules that always hold

Offers and answers:

- Live and accepted offers never outnumber the openings, even when two recruiters act together, or one of them undoes an answer or lowers the number of openings.
- A live offer holds its opening until a recruiter logs what happened, even after its reply date.
- An offer or a new reply date is saved only with the date that the recruiter chose, and only if the line, its dates, the calendar and today's date are still as they saw them.
- An offer, an answer or an undo changes no other finalist. An undo restores exactly what the answer replaced.

The forecast:

- A backup is called safe only if their turn would begin on a working day, by their own deadline, with everyone ahead using all their days, of either kind. Nobody is called safe while their dates, or those of anyone ahead, are missing.
- Nobody is called "lost whatever the date" if earlier reply dates for the live offers, and for the one being planned, could keep them.
- Each hint about a finalist's other job is true of the shortlist that it names. A hint never changes a verdict, a date or a history, and never stops an offer from being saved.

Who sees and changes what:

- Only recruiters and a shortlist's own hiring manager can see it or change it. A hiring manager learns nothing of anyone else's shortlists, even through the calendar or a hint.
- Only a shortlist's hiring manager moves a finalist ahead of another, and a drag never changes the place of anyone who isn't in line.
- Only recruiters record dates, offers, acceptances and refusals, or put another name on any of those.
- Only recruiters change the calendar, and only if it, and the list of whom the change would lose or no longer lose, are still as they saw them. The change never moves a deadline or a saved reply date.
- A shortlist is closed or deleted only if its job and its finalists are still as that person saw them. It can't be closed while an offer is live, and can then be read but not changed.
- Every change to a shortlist goes in its history, under the name of whoever made it. The history is never rewritten, and goes only when its shortlist is deleted.

## Other rules

### People

- One server serves one organization.
- A **hiring manager** adds, describes, ranks and removes the finalists on their shortlists, and can try out reply dates without saving them. They can read the calendar, but can't ask whom a change to it would lose.
- A **recruiter** starts, edits, hands over, closes and reopens shortlists, and adds, describes and removes finalists. They also invite and disable hiring managers.
- An **admin** also gives out roles, and deletes closed shortlists.
- Anyone with an account that isn't disabled can be named as a hiring manager, including a recruiter. An invitation can't be withdrawn while its invitee manages a shortlist.

### Shortlists and finalists

- A shortlist has 1 to 20 openings, and up to 30 finalists, no two with the same name. Case, extra spaces, invisible marks and a curled apostrophe don't make a name different, but accents do. README.md's known limits have the exceptions.
- A new finalist joins the end of the line. Only one who is in line can be removed. Everyone behind them then moves up one, in line or not, so that a recruiter's removal doesn't change the ranking.
- A drag changes nothing if its finalist has just left the line. If the one whom they were dropped above has, they go just ahead of whoever is next in line after that one.
- Only recruiters rename a finalist who has dates, or who isn't in line, even to mend a capital. The hiring manager can edit anyone's note, and their form says why the name is fixed. A refused rename saves nothing, even the note.
- Dates are refused if the finalist was renamed while that form was open. The form says so, and keeps the old name in its heading. It has to be opened again to save dates under the new one.
- Once a shortlist has had 2,000 changes, only recruiters can change it. They have no limit, so one could fill the server, and an admin would have to delete their shortlists.
- A deleted shortlist's names stay in the store's log until that's next rewritten, and in any backup, though nobody can see them in the app.

### The calendar, on the screen called "Working days"

- The organization has one. It has the weekdays that are worked, at least one, and up to 200 holidays, which are listed by date. A working day is one of those weekdays that isn't a holiday, and any other is a day off.
- A new holiday is from today to 730 days ahead, on a date that isn't listed yet, and its name has at most 80 characters. A saved one that has passed, or that has a longer name, stops no other change. It stays, and counts toward the 200, until it's removed.
- The first screen prompts recruiters to set the calendar until it has been saved, even with all seven days.
- Before saving, the recruiter sees who would be newly lost on each open shortlist, and who would no longer be, or that there's nobody. Each shortlist with someone on that list gets an entry in its history, which names only its own backups.

### Turns and verdicts

- A newly entered deadline is from today to 365 days ahead, and may be a day off.
- A finalist needs 1 to 60 days, which include the day of the offer. Those are calendar days, unless they're recorded as working days, which skip days off. Rows, advice, warnings and history then say "working days", and count that way.
- However many openings there are, the finalists stand in one line, and no turn begins before today.
- Once someone has an offer, their turn runs to the end of its reply date, however many days they asked for. With a reply by Wednesday, the next turn begins on Thursday. If a reply is overdue, its opening is taken to be free today.
- A backup who would be lost still uses their days. Only the advice looks past them.
- A finalist with no dates is drawn as needing one day. Anyone behind them who is late even then is shown as lost, by at least that much.
- "Safe by" counts the working days after a turn's first day, up to and including the deadline, and says "working" if that skipped any day. With none, it's "just in time". "Lost by" counts calendar days.

### Offers

- To get past the first finalist in line, the hiring manager can move them down, or a recruiter can mark them as gone.
- A reply date is from today to 90 days ahead, and may be a day off. An offer can be saved on one too, and runs from that day, though that isn't one of a finalist's working days. So 2 working days from a Saturday run out on Tuesday.
- An offer may lose a backup, give someone fewer days than they need, or go to someone whose deadline has passed. The recruiter is warned of each, and decides. The history records whom it stood to lose.
- The offer screen starts on the day that the finalist's days would run out if the offer were saved today, or 90 days ahead if that's sooner.
- A date that's picked or typed there stays through Back, a reload, and any spell in which the offer can't be made, as when its finalist is outranked. "Plan the offer" and "Change date" start afresh.
- The first Save there is stopped if the line, its dates, the calendar or today's date has changed since the screen was opened or reloaded, even while the recruiter was on another screen. A change that came and went while the planner wasn't showing stops nothing.
- The first screen says that an offer is due on the last day that it can wait without losing anyone who isn't lost already. That isn't the same as a backup's spare days, since waiting from Friday to Monday can use up several.
- If the next finalist's own deadline comes before their turn could begin, their offer is due on that deadline. If they have no dates, recording those is due when their offer would be.
- Someone behind a finalist with no dates isn't called safe, but counts toward the due date and the last safe reply date, after which they'd certainly be lost.

### Advice, on the next offer's card, the offer screen and the card of a live offer that isn't overdue

- To find who "has a chance", the advice goes down the line, passing over each backup whose turn would begin after their deadline. Anyone who is lost, but isn't passed over, has one. It supposes the live offer's reply date, or a reply today if the offer is new or overdue.
- It looks again from today only if nobody has a chance under a live offer's reply date. So a second backup, whom only a shorter offer would give a chance, can still be "lost whatever the date".
- It ends by naming those passed over ahead of anyone with a chance, all who have one, and the last reply date that could be chosen without losing any of those, were the former marked as gone. That date is "at most" if a backup ahead of someone with a chance lacks dates. Whoever the offer is for doesn't count.
- A headline that would say that the reply date "won't change who is kept" says instead that it "could still cost you" those with a chance. It does so even if their chance outlasts every reply date, and their date is then 90 days ahead.
- A backup with no chance is "lost whatever the date" if they'd be lost with a reply today to this offer and to every other live one. An offer that hasn't been made yet isn't shortened, so they may be called that although giving a later finalist fewer days would keep them.
- Anyone else with no chance whom a reply today to this offer would lose is named next: "To keep Dan, you'd need an earlier reply to another offer."
- While two or more openings have no acceptance, "won't change who is kept" and "Every backup is safe" both end "if everyone says no".
- The offer screen then also supposes that all the other openings are filled: by everyone else who has a live offer, even an overdue one, and then by the next in line, whatever their dates. If the chosen date would then lose more backups, it warns "If Ada and Bob accept, you'd lose Cleo and Dan", with both lists in ranked order. Hiring managers see that too, and it doesn't stop Save.

### Answers

- A refusal, a withdrawn offer or a finalist who has gone elsewhere frees their opening, even if they had accepted.
- Anyone who has answered or left can be put back in line. They then have no offer, as its question says, and nothing is left to undo.
- An acceptance, a refusal, a withdrawal or a move elsewhere can be undone, unless it was logged before the app had Undo. That brings back a live offer with both of its dates, even if it's now overdue; an acceptance, which can be undone in turn; or a place in line.
- Undo asks first, saying what will come back, and its entry in the history says the same.
- An undo isn't a new offer, so the ranking doesn't stop it. It's refused if it needs an opening and none is free, or if the finalist is no longer as shown.

### Hints about a finalist's other jobs

- Hints are on the timeline of an open shortlist and of its offer screen, and not in Settled. Anyone who is in line or has a live offer gets one for each other shortlist that has their name. Names match just when one shortlist would refuse them as a repeat.
- A hint says "Has accepted Engineer", whether that's open or closed; "Has an offer for Engineer until Mar 4", even once that's overdue; or "Also in line for Engineer", only while that's open. The title links to that shortlist. Someone who declined, had their offer withdrawn or is marked as gone there gets no hint for it.
- Hints come in that order, and then alphabetically by title. Case and accents are ignored, and "Level 2" comes before "Level 10".
- An old shortlist may have two finalists whose names now count as the same. It still gives one hint, whichever would come first.

### Every screen

- Today is the date in the server's time zone, and is the same for everyone. Open pages follow other people's changes without a reload.
- No date shows its year, apart from those in the list of holidays. If a deadline is nearly a year ahead, its row says "Safe by 354 days".
- The timeline shades the days off, and the reply calendar marks them. Each names the holidays among its days, just below it.
- No screen cuts off what was typed, or scrolls sideways to fit it, even on a phone.
