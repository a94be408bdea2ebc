# Notes

## Open questions

Each has the answer that the app gives today. Questions 1 to 20 are decided, under Other rules.

- Question 21: **Should "lost whatever the date" allow for shortening an offer that hasn't been made yet?** It doesn't. Only live offers, and the one being planned, are brought forward, and everyone else keeps the days that they need. So with two free openings and Ada, Ben, Cy and Dan in line, Dan can be "lost whatever the date" on Ada's card, though giving Ben less than the ten days that he needs would keep him.
- Question 22: **Should someone who isn't in line keep their number when a finalist ahead of them is removed?** They move up one, as everyone behind does. Keeping the number would put someone in line ahead of them, so a recruiter's removal would change the hiring manager's ranking.

## Rules that always hold

- Live and accepted offers never outnumber the openings, even when two recruiters act together, or one of them undoes an answer or lowers the number of openings.
- A backup is called safe only if their turn would begin on a working day, by their own deadline, with everyone ahead using all their days, of either kind. Nobody is called safe while their dates, or those of anyone ahead, are missing.
- Nobody is called "lost whatever the date" if earlier reply dates alone could keep them (but see question 21).
- An offer or a new reply date is saved only if the line, its dates, the calendar and today's date are still as the recruiter saw them.
- An offer is saved only with the reply date that the recruiter chose. It changes no other finalist, and nor does an answer.
- An undo restores exactly what the answer replaced, and changes nobody else.
- A shortlist is closed or deleted only if its job and its finalists are still as that person saw them.
- A live offer holds its opening until a recruiter logs what happened, even after its reply date.
- Only recruiters and a shortlist's own hiring manager can see it or change it.
- A hiring manager learns nothing of anyone else's shortlists through the calendar, or through the lines about a finalist's other jobs.
- Each line about a finalist's other job is true of the shortlist that it names.
- Such a line never changes a verdict, a date or a history, and never stops an offer from being saved.
- Only recruiters change the calendar, and only if it, and the list of whom the change would lose or no longer lose, are still as they saw them.
- Changing the calendar never moves a deadline or a saved reply date.
- Only a shortlist's hiring manager moves a finalist ahead of another (but see question 8).
- A drag never changes the place of anyone who isn't in line.
- Only recruiters record dates, offers, acceptances and refusals.
- A hiring manager who isn't a recruiter never puts another name on recorded dates, an offer or an answer.
- Every change to a shortlist goes in its history, under the name of whoever made it. The history is never rewritten, and goes only when its shortlist is deleted.

## Other rules

Decided by the owner, under the numbers that the questions had:

- Question 1: A backup who would be lost still uses their days, in verdicts, the timeline, last safe dates and due dates. Only the advice looks past them (see Advice).
- Question 2: A finalist may answer until the end of their reply date, so the next turn begins on the first working day after.
- Question 3: Turns are planned around the organization's working days (see The calendar, and Dates).
- Question 4: One shortlist can fill several openings. Its finalists stand in one line, and each turn begins when the next opening comes free.
- Question 5: The next offer goes to the first finalist in line, and a recruiter can't skip them. The hiring manager can move someone down, or a recruiter can mark them as gone.
- Question 6: An offer that loses a backup isn't refused. The recruiter is shown who would be lost, and decides. The history records it.
- Question 7: Someone behind a finalist with no dates counts toward an offer's due date, as they do toward the last safe reply date. They aren't called safe, but the offer is due before they'd certainly be lost.
- Question 8: A recruiter can change the order by removing someone and adding them again, swapping two names, or making themselves the hiring manager. Recruiters are trusted, and the history is enough.
- Question 9: Only recruiters and admins rename a finalist who has dates, or who isn't in line, even to mend a capital. The hiring manager can still edit anyone's note, and their form says why the name is fixed. A refused rename saves nothing, even the note.
- Question 10: A recruiter can undo a mistaken answer, which brings the offer back (see Answers).
- Question 11: Once a shortlist has had 2,000 changes, only recruiters can change it. They have no limit, so one could fill the server, and an admin would have to delete their shortlists.
- Question 12: Deleting a shortlist doesn't erase its names from the disk at once. Nobody can see them in the app, but they stay in the store's log until that's next rewritten, and in any backup.
- Question 13: No date shows its year. If a deadline is nearly a year ahead, its row says "Safe by 354 days". The list of holidays is the exception.
- Question 14: If nobody has a chance from a live offer's reply date, its advice looks again from today (see Advice).
- Question 15: The headline says "could still cost you" even of someone whose chance outlasts every reply date. Their date is then the last that can be chosen, 90 days ahead.
- Question 16: Dates are refused if the finalist was renamed while that form was open. The form says so, and keeps the old name in its heading. It has to be opened again to save dates under the new one.
- Question 17: If an offer is saved on a day off, that isn't one of a finalist's working days. With 2 working days from a Saturday, the offer screen starts on Tuesday.
- Question 18: A live offer's advice doesn't look from today when someone already has a chance. So a second backup, whom only a shorter offer would give a chance, is still "lost whatever the date".
- Question 19: A new holiday's name has at most 80 characters. A longer one that's already saved stays, and doesn't stop other changes.
- Question 20: A hiring manager isn't told that a finalist is up for someone else's job, and gets lines only for the shortlists that they manage. Otherwise they could add any name, and learn whether that person is a finalist elsewhere.

Who may do what:

- One server serves one organization, and people join by invitation.
- A **hiring manager** sees the shortlists that name them. There they add, describe, rank and remove finalists, and try out reply dates without saving them. They can read the calendar, but can't ask whom a change to it would lose.
- A **recruiter** sees every shortlist. They start, edit, hand over, close and reopen shortlists; add, describe and remove finalists; record dates; log offers and answers; and undo answers. They also change the calendar, and invite and disable hiring managers.
- An **admin** is a recruiter who also gives out roles, and deletes closed shortlists.
- Anyone with an account that isn't disabled can be named as a hiring manager, including a recruiter. An invitation can't be withdrawn while its invitee manages a shortlist.

Shortlists and finalists:

- A shortlist has 1 to 20 openings, and up to 30 finalists, no two with the same name. Case, extra spaces, invisible marks and a curled apostrophe don't make a name different, but accents do. Someone who is on two shortlists is planned for as two people (but see Other jobs).
- A new finalist joins the end of the line. Only one who is in line can be removed (see question 22).
- Anyone who has an offer, has answered or has left keeps their numbered place among all the finalists. A drag only rearranges those in line, among the other places.
- A drag changes nothing if its finalist has just left the line. If the one whom they were dropped above has, they go just ahead of whoever is next in line after that one.
- Settled shows each name and note whole, open or closed. No screen cuts off what was typed, or scrolls sideways to fit it, even on a phone.
- A closed shortlist can be read but not changed. It can't be closed while an offer is live.

Other jobs, under a finalist's name on the timeline of an open shortlist and of its offer screen:

- Anyone who is in line or has a live offer gets one line for each other shortlist that has their name, if the reader may see that shortlist (question 20). Names match just when one shortlist would refuse them as a repeat.
- It says "Has accepted Engineer", whether that's open or closed; "Has an offer for Engineer until Mar 4", even once that's overdue; or "Also in line for Engineer", only while that's open. The title links to that shortlist.
- Someone who declined, had their offer withdrawn or is marked as gone there gets no line for it.
- The lines come in that order, and then alphabetically by title. Case and accents are ignored, and "Level 2" comes before "Level 10".
- An old shortlist may have two finalists whose names now count as the same. It still gives one line, whichever would come first.
- A closed shortlist shows no such lines, and nor does the Settled list. Open pages follow a change without a reload.

The calendar, on the screen called "Working days":

- The organization has one. It has the weekdays that are worked, at least one, and up to 200 holidays, each with a date and a name. A working day is one of those weekdays that isn't a holiday, and any other is a day off.
- A new holiday is from today to 730 days ahead, on a date that isn't listed yet. One that has passed stays, and counts toward the 200, until it's removed. Holidays are listed by date.
- Until it's first saved, every day is a working day, and the first screen prompts recruiters to set it. Saving it with all seven days ends the prompt too.
- Before saving, the recruiter sees who would be newly lost on each open shortlist, and who would no longer be, or that there's nobody.
- Each shortlist with someone on that list gets an entry in its history, which names only its own backups.
- Open pages follow a change without a reload.
- The timeline shades the days off, and the reply calendar marks them. Each names the holidays among its days, in a line below it.

Dates:

- A finalist needs 1 to 60 days, which include the day of the offer. With 3 days from Monday, they answer by Wednesday, and the next turn begins on Thursday.
- Those are calendar days, unless they're recorded as working days, which skip days off. Rows, advice, warnings and history then say "working days", and count that way.
- A backup's turn begins on the first working day, from today, on which an opening would be free.
- "Safe by" counts the working days after a turn's first day, up to and including the deadline, and says "working" if that skipped any day. With none, it's "just in time". "Lost by" counts calendar days.
- A backup's spare days aren't how long the next offer can wait. Putting it off from Friday to Monday can use up several, if someone ahead would have spent calendar days on the weekend. The due date allows for that.
- A deadline or a reply date may be a day off. An offer can be saved on one too, and runs from that day, though that isn't one of a finalist's working days.
- The offer screen starts on the day that the finalist's days would run out if the offer were saved today, or 90 days ahead if that's sooner.
- A date that's picked or typed there stays through Back, a reload, and any spell in which the offer can't be made, as when its finalist is outranked. "Plan the offer" and "Change date" start afresh.
- The first Save there is stopped if the line, its dates, the calendar or today's date has changed since the screen was opened or reloaded, even while the recruiter was on another screen. A change that came and went while the planner wasn't showing stops nothing.
- A newly entered deadline is from today to 365 days ahead. A reply date is from today to 90 days ahead.
- A reply date may give someone fewer days than they need, and an offer may go to someone whose deadline has passed. The recruiter is warned of each.
- The "last safe reply date" is the last one that loses no more backups than a reply today would.
- Once someone has an offer, their turn runs to its reply date, however many days they asked for.
- A finalist with no dates is drawn as needing one day. Anyone behind them who is late even then is shown as lost, by at least that much.
- The first screen says that an offer is due on the last day that it can wait without losing anyone who isn't lost already. If the next finalist's own deadline comes before their turn could begin, it's due on that deadline. If they have no dates, recording those is due when their offer would be.
- If a reply is overdue, its opening is taken to be free today.
- Today is the date in the server's time zone, and is the same for everyone.

Advice, on the next offer's card, the offer screen and the card of a live offer that isn't overdue:

- It starts from the live offer's reply date, or from today for a new or overdue offer, and goes down the line, passing over each backup whose turn would begin after their deadline. Anyone who is lost under that reply date, but isn't passed over, "has a chance". If nobody has one from a live offer's reply date, it starts again from today.
- It then ends by naming those passed over ahead of anyone with a chance, all who have one, and the last reply date that could be chosen without losing any of those, were the former marked as gone.
- That date is given as "at most" if a backup ahead of someone with a chance lacks dates. Whoever the offer is for doesn't count, since their turn runs to its reply date.
- It calls a backup "lost whatever the date" only if they'd be lost with a reply today to this offer and to every other live one. An overdue offer's opening stays free today (and see question 21).
- Anyone else whom a reply today to this offer would lose is named next: "To keep Dan, you'd need an earlier reply to another offer."
- Nobody with a chance is named in either sentence. A headline that would say that the reply date "won't change who is kept" says that it "could still cost you" them.

Several openings, while two or more have no acceptance:

- "Won't change who is kept" and "Every backup is safe" both end "if everyone says no".
- The offer screen also supposes that all the other openings are filled: by everyone else who has a live offer, even an overdue one, and then by the next in line, whatever their dates.
- If the chosen date would then lose backups whom it doesn't lose now, it warns "If Ada and Bob accept, you'd lose Cleo and Dan", with both lists in ranked order. Hiring managers see that too, and it doesn't stop Save.
- Verdicts, last safe dates, due dates, the reply calendar and the history still suppose that everyone says no.

Answers:

- A refusal, a withdrawn offer or a finalist who has gone elsewhere frees their opening, even if they had accepted.
- Anyone who has answered or left can be put back in line, at their numbered place. They then have no offer, as its question says, and nothing is left to undo.
- An acceptance, a refusal, a withdrawal or a move elsewhere can be undone. That brings back what it replaced: a live offer with both of its dates, even if it's now overdue; an acceptance, which can be undone in turn; or a place in line.
- Undo asks first, saying what will come back, and its entry in the history says the same.
- An undo isn't a new offer, so the ranking doesn't stop it. It's refused if it needs an opening and none is free, if the shortlist is closed, or if the finalist is no longer as shown.
- An answer that was logged before the app had Undo can't be undone.
