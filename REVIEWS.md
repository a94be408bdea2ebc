# Reviews

## January 8, 2027, at 7d1f27a

I ran the built server, by HTTP and in Chromium, and wrote some scenes that aren't committed. These showed no bug:

- 150 random shortlists and calendars, whose verdicts, turns, last safe dates, reply calendars and due dates on the page all matched a separate day-by-day model.
- A visitor, another manager, a demoted recruiter and a handover. Inviting an address that's taken or outranks the caller. A repeated call, 16 offers at once, and an undo racing an offer. Two recruiters in the same calendar or dates form.
- Killing the server while it saved, a page left open over a restart and over midnight, and a store from the build at 03941d5, before Undo. A log that was cut in half opened, with a warning.
- The largest input: 30 finalists with the longest names and notes, 20 openings, 200 holidays, 2,000 changes and 300 shortlists. The slowest screen took 2.5 seconds.
- A phone's width, a tap on a line's link, and browsers in other time zones.

### Bugs, worst first

**1. Someone who is put back in line can come back ahead of a finalist whom the hiring manager always ranked above them.**

- Input: One opening, on January 8, with no saved calendar. The order is Ada (must hear by Jan 10, needs 5 days), Ben (Jan 16, 4) and Cleo (Jan 18, 2). Rita marks Ben as gone. Hana drags Ada below Cleo, changes her mind, and drags her back to the top, so the line reads Ada, Cleo again. Rita chooses Undo or "Put back in line" for Ben.
- Right answer: Ada, Ben, Cleo. NOTES.md says that he comes back at his old rank, and Hana never put him ahead of Ada.
- What it did: Ben, Ada, Cleo, with no warning. Ada is "Lost by 2 days", and an offer to her is refused with "Ben is ranked ahead of Ada, and gets the next offer." The history's last ranking is "Ada, then Cleo."
- One drag is enough. Start with the same three, mark Cleo as gone, drag Ada below Ben, and put Cleo back. That should give Ben, Ada, Cleo, and gave Ben, Cleo, Ada. Dragging Ben above Ada instead looks the same to Hana, and gave the right order.

**2. Some names that differ only in case, or in a curled apostrophe, count as two people.**

- Input: "Ayşe Yılmaz" and "AYŞE YILMAZ", which is that Turkish name in capitals. Or "Jan van 't Hof" and "Jan van ‘t Hof", where the apostrophe is curled to the left (U+2018), as smart punctuation does after a space.
- Right answer: Each pair is one name. NOTES.md says that case and a curled apostrophe don't make a name different. So a shortlist should refuse the second, and two shortlists should each get a line.
- What it did: One shortlist took both of each pair. With Ayşe listed twice between the Ada and Cleo above, her 4 days counted twice, and Cleo was "Lost by 3 days" where she'd be safe by 1. When "AYŞE YILMAZ" had accepted another job, "Ayşe Yılmaz" had no line. Nor did Jan. "İpek Işık" and "İPEK IŞIK" don't match either.

**3. With names that are written from right to left, the advice shows them in each other's place.** This is minor.

- Input: One opening, on March 1, with no saved calendar. The order is Ada (Mar 3, 5 days), David (Mar 1, 20) and Sara (Mar 11, 2), with the last two entered in Hebrew, as דוד and שרה. Look at the next offer's card in Chromium.
- Right answer: "Without David, Sara would have a chance", with David's name next to "Without", since he's the one to mark as gone.
- What it did: From left to right, it drew "Without Sara ,David would have a chance". The page's text is in the right order, so only a picture shows it.

### Gaps for the owner to decide

These follow the rules as they're written, but could hurt someone.

- **With several openings, a yes can lose a backup who was called safe.** The forecast supposes that everyone ahead says no, and the page doesn't say so. With two openings and Ada's offer running to Mar 2, Cleo must hear by Mar 5. Ben's offer screen says "Ben's reply date won't change who is kept", and for Mar 26, "Every backup is safe." Once that's saved and Ada accepts, Cleo is "Lost by 22 days", though Ben's opening isn't filled. Should the offer screen warn of that?
- **A hiring manager isn't told that their backup has accepted a colleague's job** (NOTES.md, question 20, which is still open). After Ben accepted Omar's job, Hana saw "Safe by 3 days" and no line. Her page gives no hint that lines are left out.
- **Someone who has accepted another of our jobs still sets the last safe date.** Rita sees the line under Ben, but is also told "Any later, and you'd lose Ben" and "Every backup is safe", and the first screen counts him as safe. The ticket asks for that, so someone has to notice the line and mark him as gone.
- **Holidays that haven't been saved are dropped without a question.** Add two with "Add to the list", go to Shortlists and come back, and they're gone. The only warning is the small line under the form.
- **A hiring manager can erase a finalist's recorded dates,** by removing them and adding them again. The history shows both steps, and still has the dates.
- Two gaps that the owner has already accepted are as described. A deleted finalist's name was still in the store's file (question 12), and a backup whom a shorter offer would give a chance was "lost whatever the date" (question 18).
