# Keep the Runner-Up

A hiring shortlist that works out how long your first choice can consider an offer before the backups are lost to other employers.

A hiring manager drags the finalists into order. A recruiter records when each must hear back and how many days each needs, and logs offers and answers. Before an offer is saved, a calendar shows what each reply date would cost, above a timeline of everyone's turns. NOTES.md has the rules, and the questions that the brief left open.

## Starting it

    ADMIN_EMAIL=you@example.com ADMIN_PASSWORD='a long password' stet run --watch

Open http://127.0.0.1:8081, and sign in with those. Invite recruiters and hiring managers under People, and `stet run` prints the links that it would mail them. To try it alone, start a shortlist with yourself as its hiring manager. Admins can demote or disable each other.

It needs Node 22.15 or later, and some tests need Chromium. To check a change, run `stet prove --thorough` and `stet test --thorough --scripts`.

## What's proved, and what's only tested

Proved, taking Stet's store on trust:

- Live and accepted offers never outnumber a shortlist's openings.
- Making an offer never skips someone who is ahead in line.
- The forecast calls a backup safe exactly when their turn begins by their deadline and nobody ahead lacks dates. It gives everyone in line all their days, and begins each turn on the first day, from today, on which an opening would be free for it. Finding today's date and showing the forecast are only tested.
- A hiring manager can't change someone else's shortlist, or start, hand over or delete one.
- The functions that open a saved shortlist or its history do so only for recruiters, admins and its own hiring manager. The compiler checks that nothing else can open one, apart from the store's rules. That a history has only its own shortlist's entries is only tested.
- Each change to a shortlist adds an entry to its history, unless it deletes both. What the entry says is only tested.

Checked on every change as the server runs, and tested: only a shortlist's hiring manager ranks it, only recruiters and admins record dates, offers and answers, and the history isn't rewritten.

Only tested: the last safe reply date; refusing an offer whose preview is out of date; what two recruiters are told when they act at once; lost replies, crashes and restarts; closing and deleting; accounts; and everything on the page.

## Where things are

- share/ has the rules that the server and the page both use. Start with lineup.stet, and then read forecast.stet and reply_dates.stet.
- src/ is the server. state.stet has the saved data and its rules, and access.stet says who may do what. src/scenes/ tests the page against the server.
- site/ is the page, which starts in site/src/app.stet.

The page uses Stet's look, data table, sortable list, dialogs, menus, tabs, toasts and icons. The timeline is a sortable list and not a data table, since its order is the ranking and a table's rows can't be dragged. People is the starter's list. A hiring manager is chosen from a plain select and not a combobox, since one organization's list is short. There are no tooltips, since each row spells out its dates.

## Putting it online
Stet's pages are experimental, and `stet doc KNOWN.pages` lists their known bugs.

For a hosting service, run `stet release --verify --target x86_64-linux-gnu` and then `stet deploy docker`, which adds a Dockerfile and out/backup. Ship everything in out/, and give it these settings. `stet doc DEPLOY BACKUPS` has the rest.
- HOST=0.0.0.0 serves other machines, and PORT is 8080 by default. HOSTS lists the names that people call it by, separated by commas, such as notes.example.com or a router's nas.lan or nas.fritz.box. The server refuses any other, apart from an address or a local name such as localhost.
- STET_BEHIND_PROXY=https says that a proxy in front of it handles TLS. With no proxy, as on a local network, set it to `none`. Passwords and cookies then travel unencrypted.
- DATA is the folder that it saves in, which has to be on a disk that lasts. After the first start, set DATA_THERE=1, so that it won't start empty if that disk is missing. Back it up with `out/backup --from FOLDER --to NEW_FOLDER`, and never with cp.
- ADMIN_EMAIL and ADMIN_PASSWORD add an admin. Use an address that's yours, since its mail can reset the password. If no admin can sign in, a new address adds another.
- TZ is your time zone, such as America/New_York. It decides when a day ends, and so when a deadline has passed. The default is the machine's zone, which on a hosting service is often UTC.
- SMTP is the mail relay's HOST:PORT, and SMTP_LOGIN is user:password@HOST if it needs a login. MAIL_FROM is the sender's address, and SITE_URL is where a mail's links lead.
