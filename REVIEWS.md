# Reviews

These say what was found at the time. Since then, the second review's bugs 1 and 2 and its gap on two live offers have been fixed, and so have the first review's bug 1 and its gap on several openings. Question 20 has been decided.

## January 8, 2027, second review, at 2a83c25

I looked where the review below didn't. The code hasn't changed since, so its three bugs still stand. I ran the built server, by HTTP and in Chromium, and wrote some scenes that aren't committed. These showed no bug:

- Accounts: invitations to odd addresses, and ones that were expired, repeated, withdrawn or disabled. Two admins disabling each other at once, a recruiter disabled with their page open, a changed password, and Back after signing out.
- Ranking by keyboard and by touch, and a finalist removed or given an offer in mid-drag. After each of 100 rounds of 16 moves at once, the history's newest ranking was the saved one.
- A question left open while its finalist changed, a reload in the dates form, half-typed dates, and a double click on a holiday's Remove. Lost and repeated messages during an undo or a calendar's save, and saving an offer just after midnight.
- Markup and control characters in names, six browser languages, a width of 320 pixels, and the dark theme.
- 5,000 shortlists, of which 4,800 were closed. The Closed tab opened within a second, and 15 open pages followed an offer in half a second.
- README.md's first start, and good and bad values of TZ, SITE_URL, SMTP, DATA_THERE and ADMIN_EMAIL. `stet release` passes. Its `--verify`, `stet deploy docker` and out/backup need tools that weren't installed, so they're untried.

### Bugs, worst first

**1. The offer screen drops a reply date that was picked on its calendar, with no notice, and Save then saves another.**

- Input: One opening, on January 8, with no saved calendar. The order is Ada (must hear by Jan 10, needs 7 days), Ben (Jan 16, 4) and Cleo (Jan 18, 2). Rita opens "Plan the offer", which starts on Jan 14, and clicks Jan 12, "all safe". Then either of these happens, and she presses "Save offer":
  - She follows the link in "Also in line for Engineer" under Ben, and comes back with Back.
  - While she's looking away, Hana moves Ben above Ada, and a few seconds later moves Ada back.
- Right answer: The offer runs to Jan 12, or Rita is told that her date has gone. NOTES.md says that an offer is saved with the reply date that was chosen. A date that's typed does survive Back, and gets a notice after Hana's moves.
- What it did: It went back to Jan 14, and the first press saved that, which loses Cleo. The form did show Jan 14 and "You'd lose Cleo", but nothing said that the date had changed.
- "Change date" does the same if another recruiter logs a refusal and undoes it. Rita had picked Jan 13 to keep both backups, and her press left the reply date at Jan 16, which loses both.
- After such a change, Save also isn't stopped for a line that's now different. With Ada needing 5 days, Hana moved Cleo to the top and then down to second, and the first press saved an offer against Ada, Cleo, Ben. NOTES.md says that the line has to be still as the recruiter saw it.

**2. On a closed shortlist, the end of a settled finalist's note can't be read.**

- Input: Ada's note is "Agreed 92k plus relocation. Starts on March 15, but only if the visa has come by then. Call her, do not email." She accepts, and Rita closes the shortlist. Hana opens it in Chromium, 1,280 pixels wide.
- Right answer: The whole note. It may have 300 characters, and NOTES.md says that a closed shortlist can be read.
- What it did: Settled cut it to one line, which ends "only if the visa has come b…". An open shortlist cuts it too, to about 16 characters on a small phone, but has "Edit name or note". A closed one has no such menu, and the history doesn't quote notes. The page's text is whole, so only a picture shows it.

**3. Working days says that there are unsaved changes when there are none.** This is minor.

- Input: Monday to Friday is saved. Rita unticks Monday, and ticks it again.
- Right answer: No warning, since the form shows just what's saved.
- What it did: It showed "Your changes haven't been saved yet."

### Gaps for the owner to decide

- **With two live offers, "lost whatever the date" can be said of a backup who could be kept.** Each card tries only its own reply date. With two openings, Ann and Bob both have until Jan 17, and behind them are Cy (must hear by Jan 19, needs 10 days) and Dan (Jan 12, 2). Both cards say "Dan would be lost whatever the date", yet moving both dates to Jan 11 makes him safe. Someone could let him go on that advice. Should a card say that the other offer matters?
- **Inviting someone again replaces their role, without saying so.** An admin who renews a recruiter's expired invitation, and leaves "Their role" as it starts, makes them a hiring manager. People also shows an expired invitation as just "invited".
- **Nobody's name can be corrected once they've joined.** Every admin who is added by ADMIN_EMAIL is called "Admin", and the history shows only names, so it can't tell two of them apart.
- **An invitation looks sent while the mail relay is down.** It's retried, but only the server's log says that it failed.

## January 8, 2027, at 7d1f27a

I ran the built server, by HTTP and in Chromium, and wrote some scenes that aren't committed. These showed no bug:

- 150 random shortlists and calendars, whose verdicts, turns, last safe dates, reply calendars and due dates on the page all matched a separate day-by-day model.
- A visitor, another manager, a demoted recruiter and a handover. Inviting an address that's taken or outranks the caller. A repeated call, 16 offers at once, and an undo racing an offer. Two recruiters in the same calendar or dates form.
- Killing the server while it saved, a page left open over a restart and over midnight, and a store from the build at 03941d5, before Undo. A log that was cut in half opened, with a warning.
- The largest input: 30 finalists with the longest names and notes, 20 openings, 200 holidays, 2,000 changes and 300 shortlists. The slowest screen took 2.5 seconds.
- A phone's width, a tap on a line's link, and browsers in other time zones.

### Bugs, worst first

**1. Someone who is put back in line can come back ahead of a finalist whom the hiring manager always ranked above them.**

- Input: One opening, on January 8, with no saved calendar. The order is Ada (must hear by Jan 10, needs 5 days), Ben (Jan 16, 4) and Cleo (Jan 18, 2). Rita marks Ben as gone. Hana drags Ada below Cleo, changes her mind, and drags her back to the top, so the line reads Ada, Cleo again. Rita chooses Undo or "Put back in line" for Ben.
- Right answer: Ada, Ben, Cleo. NOTES.md says that he comes back at his old rank, and Hana never put him ahead of Ada.
- What it did: Ben, Ada, Cleo, with no warning. Ada is "Lost by 2 days", and an offer to her is refused with "Ben is ranked ahead of Ada, and gets the next offer." The history's last ranking is "Ada, then Cleo."
- One drag is enough. Start with the same three, mark Cleo as gone, drag Ada below Ben, and put Cleo back. That should give Ben, Ada, Cleo, and gave Ben, Cleo, Ada. Dragging Ben above Ada instead looks the same to Hana, and gave the right order.

**2. Some names that differ only in case, or in a curled apostrophe, count as two people.**

- Input: "Ayşe Yılmaz" and "AYŞE YILMAZ", which is that Turkish name in capitals. Or "Jan van 't Hof" and "Jan van ‘t Hof", where the apostrophe is curled to the left (U+2018), as smart punctuation does after a space.
- Right answer: Each pair is one name. NOTES.md says that case and a curled apostrophe don't make a name different. So a shortlist should refuse the second, and two shortlists should each get a line.
- What it did: One shortlist took both of each pair. With Ayşe listed twice between the Ada and Cleo above, her 4 days counted twice, and Cleo was "Lost by 3 days" where she'd be safe by 1. When "AYŞE YILMAZ" had accepted another job, "Ayşe Yılmaz" had no line. Nor did Jan. "İpek Işık" and "İPEK IŞIK" don't match either.

**3. With names that are written from right to left, the advice shows them in each other's place.** This is minor.

- Input: One opening, on March 1, with no saved calendar. The order is Ada (Mar 3, 5 days), David (Mar 1, 20) and Sara (Mar 11, 2), with the last two entered in Hebrew, as דוד and שרה. Look at the next offer's card in Chromium.
- Right answer: "Without David, Sara would have a chance", with David's name next to "Without", since he's the one to mark as gone.
- What it did: From left to right, it drew "Without Sara ,David would have a chance". The page's text is in the right order, so only a picture shows it.

### Gaps for the owner to decide

These follow the rules as they're written, but could hurt someone.

- **With several openings, a yes can lose a backup who was called safe.** The forecast supposes that everyone ahead says no, and the page doesn't say so. With two openings and Ada's offer running to Mar 2, Cleo must hear by Mar 5. Ben's offer screen says "Ben's reply date won't change who is kept", and for Mar 26, "Every backup is safe." Once that's saved and Ada accepts, Cleo is "Lost by 22 days", though Ben's opening isn't filled. Should the offer screen warn of that?
- **A hiring manager isn't told that their backup has accepted a colleague's job** (NOTES.md, question 20, which is still open). After Ben accepted Omar's job, Hana saw "Safe by 3 days" and no line. Her page gives no hint that lines are left out.
- **Someone who has accepted another of our jobs still sets the last safe date.** Rita sees the line under Ben, but is also told "Any later, and you'd lose Ben" and "Every backup is safe", and the first screen counts him as safe. The ticket asks for that, so someone has to notice the line and mark him as gone.
- **Holidays that haven't been saved are dropped without a question.** Add two with "Add to the list", go to Shortlists and come back, and they're gone. The only warning is the small line under the form.
- **A hiring manager can erase a finalist's recorded dates,** by removing them and adding them again. The history shows both steps, and still has the dates.
- Two gaps that the owner has already accepted are as described. A deleted finalist's name was still in the store's file (question 12), and a backup whom a shorter offer would give a chance was "lost whatever the date" (question 18).
