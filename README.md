# Tandem

A science team's private register of planned papers. Each researcher registers a paper's subject, regions and data months. When two plans share a subject, a region and a month, each author sees just that part. If both agree to meet they're introduced, and record together whether to join forces or continue separately. NOTES.md has the rules.

    ADMIN_EMAIL=you@example.com ADMIN_PASSWORD=a-long-password stet run --watch

Open http://127.0.0.1:8081 and sign in as that team lead. Fill in **Team lists**, which offers a set to start from, and invite the team under **People**. With no mail settings, each mail is printed. It needs Node 22.15 or later.

Start reading at src/state.stet, which has the data and its rules, and src/access.stet, which says who may see what. The page starts in site/src/app.stet.

## What's proved, and what's only tested
`stet prove --thorough` proves these:
- Comparing two plans finds an overlap exactly when they share a subject, a region and a month, and gives just the regions and months that are in both.
- The function that opens an overlap lets in its two authors and nobody else. It gives a name and a whole plan exactly when both have agreed to meet. That they're the right person's, and that each query passes it the real caller, is only tested.
- Until then, what an author may know of an overlap is the same whoever is on its other side.
- Opening a plan or an overlap reads nothing from someone else's saved plan or name. It has only the shared part, and the copy that an introduction hands over.
- No mutation lets anyone change another's plan, answer for another, undo an introduction, or record a decision that the other author didn't propose. Only a lead changes the lists, and no subject or region is deleted.

The server checks on every change that each saved overlap is what its plans share, and that none is missed. That isn't proved.

The rest is only tested, by `stet test --thorough --scripts`: that lists and refusals give away no name, title or remaining plan, that plans keep to the team's lists, stale screens, races, crashes, accounts, mail, and everything that the page shows.

Whoever runs the server can read its data, which isn't encrypted.

## Parts
The page uses Stet's look, data table, dialogs, menus, toasts, tooltips, icons and MultiSelect. Months are chosen with selects and not the range slider, since one month out of 300 is hard to hit with a thumb. The map isn't zoomable, since it's a sketch with no detail to find. The team's lists are side by side and not in tabs, since both fit.

## Putting it online
Stet's pages are experimental, and `stet doc KNOWN.pages` lists their known bugs.

For a hosting service, run `stet release --verify --target x86_64-linux-gnu` and then `stet deploy docker`, which adds a Dockerfile and out/backup. Ship everything in out/, and give it these settings. `stet doc DEPLOY BACKUPS` has the rest.
- HOST=0.0.0.0 serves other machines, and PORT is 8080 by default. HOSTS lists the names that people call it by, separated by commas, such as notes.example.com or a router's nas.lan or nas.fritz.box. The server refuses any other, apart from an address or a local name such as localhost.
- STET_BEHIND_PROXY=https says that a proxy in front of it handles TLS. With no proxy, as on a local network, set it to `none`. Passwords and cookies then travel unencrypted.
- DATA is the folder that it saves in, which has to be on a disk that lasts. After the first start, set DATA_THERE=1, so that it won't start empty if that disk is missing. Back it up with `out/backup --from FOLDER --to NEW_FOLDER`, and never with cp.
- ADMIN_EMAIL and ADMIN_PASSWORD add a team lead. Any lead can demote or disable another. Use an address that's yours, since its mail can reset the password. If no lead can sign in, a new address adds another.
- SMTP is the mail relay's HOST:PORT, and SMTP_LOGIN is user:password@HOST if it needs a login. MAIL_FROM is the sender's address, and SITE_URL is where a mail's links lead.
