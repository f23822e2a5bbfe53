# Tandem

Tandem helps the scientists on a team find out, before they write, that two of them are planning the same paper. Each privately registers a planned paper's subject, regions and data months, from lists that the team lead keeps. When two plans share a subject, a region and a month, each author sees just that overlap, and not whose it is. If both agree to meet, they're introduced, and record whether to join forces or continue separately.

## Try it
You need Stet, and Node 22.15 or later. Start the server from this folder. It keeps its data in data/, and logs each mail instead of sending it.

    ADMIN_EMAIL=lead@example.com ADMIN_PASSWORD=a-long-password stet run 2>&1 | tee tandem.log

1. **Set up the team.** Once it prints `ready 8080`, open http://127.0.0.1:8080, and sign in with that address and password. Under "Team lists", press "Start from suggested lists". Under "People", invite Ann at ann@example.com, and Bo at bo@example.com.
2. **Find the invitations.** In a second terminal, this prints each one, with its link on the next line:

       grep -A1 "invited to Tandem" tandem.log

3. **Register Ann's plan.** Open her link, set a password, press "Sign in with it", and sign in as her. Press "Register a plan", and enter the title "Melt seasons" and the subject "Ice sheet mass balance". Under Regions, type Alaska and then Greenland, with Enter after each. Choose Jan 2005 to Dec 2015, and press "Register plan".
4. **Register Bo's plan.** Do the same with his link, for "Firn and runoff" on that subject, in Greenland and Patagonia, from Jan 2010 to Dec 2020.
5. **See the overlap.** It shows at once, under "Overlaps" on his plan. Open it, and he reads "An overlap in Greenland", over "Ice sheet mass balance · Jan 2010 – Dec 2015 · 72 months". He can't see Ann's name, her title or Alaska.
6. **Introduce them.** Press "Ask to meet", and then "Send request". Sign out with the button beside his name, and sign in as Ann. Open the overlap under "Waiting for you", and press "Agree to meet" and then "Introduce us". Each now sees the other's name, address and whole plan.
7. **Record a decision.** As Ann, choose "Join forces", and press "Propose". Sign in as Bo again, open the overlap, and press "Confirm". He reads "You and Ann decided to join forces". That's only a record, and each keeps their own plan.

NOTES.md has the rules in full, and AGENTS.md says where to start in the code.

## Limits
Regions lie inside one another, and a plan covers all that's inside its own. When a lead changes what a region lies inside, that's a *move*. When two plans stop overlapping after an introduction, its record *closes* for good, so the page asks a question before an edit that can end an overlap.

- **Two regions can't partly cross.** A region lies wholly inside one other, or inside none, so plans for two that only cross aren't found to overlap.
- **A new region is outside Global** until a lead puts it inside.
- **Names that differ in more than capitals, spaces, dashes and invisible characters are different names,** such as "Río de la Plata" and "Rio de la Plata", "Niño 3.4" and "Niño 34", or two with look-alike letters. Two copies that an earlier release accepted both stay. Plans for one don't overlap plans for the other, unless a lead moves one region inside the other.
- **The question before an edit can list an overlap that then goes on.** It goes by what's shared now, since an exact list would let anyone read another's plan by trying edits.
- **An introduction that's made while the question is open can close** with no further warning.
- **A move that closes a record mails nobody.**
- **An old introduction can have stayed open,** if its plans parted and met again before the release that began to close records. The two see the shared part by name until their plans next part.
- **Mail that can't be sent for three days is dropped,** and "There's more news" can come more than once. Mail that a disabled account missed under an earlier release isn't made up for.
- **About 20,000 overlaps of the largest plans lock their author out.** The limit of 50 plans is for each account, so several together can make that many.
- **A move compares every pair of plans,** and other changes wait for it. That took 0.7 s with 1,000 plans, 6 s with 3,000 and 23 s with 5,000. One that needs over 30 s, 256 MiB of memory or 64 MiB of writes is refused and changes nothing, as when it would have started 61,000 overlaps. Only then does its reply depend on what plans exist.

## What it can't keep secret
- **A wide enough plan on the same subject sees all of another's regions and months.** That's allowed, since a global study is a real paper. The other author is mailed, and the overlap shows them all that it has shared so far. If their account is disabled, they're mailed once it's enabled, and only that there was news.
- **An overlap that ends with no introduction disappears,** along with what it had shared. Mail is then the only trace, and doesn't say what was seen.
- **An overlap that changes with a move can hint that the other plan has the larger region,** and a lead could bring that about on purpose.
- **A decoy works.** Someone can agree to meet with a made-up title and summary, and get the other's real ones.
- **A leaver's request to meet stands,** so a later yes still hands over their name and plan.
- **Timing and subject can hint at an author,** above all on a small team. Two overlaps that appear or vanish together are probably with the same plan, and a new one that looks like a closed record may be with the same person.
- **Overlaps from one save have ids that begin alike,** so an introduction on one can tell who is behind another. The first release's overlaps keep their ids and their order, and gaps in those can tell an author how many other plans the other's met.
- **Whoever runs the server can read its data,** which isn't encrypted. Its log, the mail relay and MAIL_FROM's mailbox can each show whose an overlap is, so keep those from the team, leads included.

## What's proved
`stet prove --thorough` proves the following about the server, for calls that don't panic. It trusts Stet's store to work as it says, and its sign-in to pass each call its real caller. The proofs start from a new server. With data from a backup or another release, the nesting and the overlaps are only checked at run time, as they change.

**The lists** (src/change_rules.stet, src/nesting_rules.stet, src/lists.stet)
- Only a lead changes the lists, and no subject or region is deleted.
- No region ever lies inside itself, however indirectly. The check on a move lets a region go inside any other on the list, except one that lies inside it.

**Plans** (src/change_rules.stet, src/as_asked.stet)
- No change lets anyone touch another's plan, or adds a plan past the limit of 50.
- No change saves a plan with a subject, a region or a month that's neither on offer nor already in it.
- A new plan that keeps to the lists is saved as it was sent, unless its author already has 50. So is an author's edit by "Save anyway", unless it's stale.

**Overlaps** (src/in_step.stet, src/plan.stet, src/matching.stet, src/overlaps.stet)
- Comparing two plans finds an overlap exactly when they share a subject, a month and a region that both cover. It gives just the months that are in both, and the regions that both cover, without any that lies inside another of those.
- After every change, moves included, each saved overlap is just what its plans share, unless it's the closed record of an introduction. None is missed, and a closed record neither stands in for one nor ever shares anything again.
- A new overlap belongs to its plans' authors, and starts with no answers. One that goes on through an edit or a move keeps its answers and its decision.
- While an overlap or its record lasts, no change takes a region or a month out of what it has shared so far, or adds anything but what it then shares and the months in between.
- Opening an overlap gives what it shares now, and what it has shared so far whenever that's more, without any region that lies inside another.
- The edit's rule for "An overlap has grown" picks the other author, exactly when the overlap gains a month or a region outside all that has been shared so far. The move's rule picks both authors, exactly when a region is in the shared part for the first time.

**The question before an edit** (src/as_asked.stet, src/plans.stet)
- Its list has every overlap that the edit would end if it were saved at that moment. It has just those of that plan's overlaps that would lose all that they share now, and no closed record.
- "Save plan" accepts a valid edit exactly when that list is empty, and otherwise changes nothing and queues no mail. It refuses a stale or invalid edit in the same words as "Save anyway".

**Meeting and deciding** (src/change_rules.stet, src/access.stet, src/introducing.stet, src/as_asked.stet)
- Nobody but its two authors can open an overlap. No change lets anyone answer for another, undo an introduction, or record a decision that the other author didn't propose.
- An answer that's accepted is saved as it was given. It queues mail only for the other author, and none while their answer is no.
- Making a proposal or taking one back, if it's accepted, does just what was asked and leaves the decision as it was.
- Opening or listing an overlap gives a name, an address and a whole plan exactly when both have said yes. They're the other author's own, as they stood at that moment.

**Secrets** (src/privacy.stet, src/secrets.stet, src/sharing_rules.stet)
- Beyond what their own saved overlaps show, a researcher learns nothing of other people's names, plans or overlaps, not even how many there are. Until an introduction, an overlap looks the same whoever is on its other side. What it has shared so far isn't a secret.
- That covers opening and listing plans and overlaps, their own name, the team's lists, the reply to an edit, and the question before one. It also covers whether a change to a plan, an answer or a decision is refused, and in what words. It doesn't cover mail or the lead's list of accounts.
- The shared part has the same regions and months whether the other author chose just the shared regions or larger ones.
- A lead gets the same reply to a move whatever plans exist, within the server's limits above.

## What's checked on every change
The server refuses a change that breaks one of these, but they aren't proved.
- Two plans have one overlap at most, apart from closed records.
- No subject or region is given another's name, whatever its capitals, spaces, dashes or invisible characters, and only regions nest.
- Only a lead sets someone else's name.
- An account's missed news isn't forgotten until a mail to it is queued.

## What's only tested
`stet test --thorough --scripts` tests the following.
- **The lists.** A move that passes its check is accepted and saved as it was sent. Retiring a region changes no nesting. Tests also cover which spellings count as one name, and how the suggested set nests.
- **Plans.** An edit that "Save plan" saves at once is saved as it was sent, and withdrawing removes a plan. An edit that shares the same as before changes nothing for the other author.
- **What's shown.** Lists leave nothing out and put the newest first, even for a full register. Plans and overlaps have the right names, months and stage. The question's entries have the right order, regions, months, status and name. The list of overlaps gives what opening each does, and a closed record has one's own plan as it was handed over.
- **Meeting and deciding.** A fair answer or proposal is accepted, and confirming records the decision.
- **Mail.** An edit and a move each use their own rule for growth, and that mail is sent. An account that missed mail is told once it's enabled, and a lead can't tell. Tests also cover who else is mailed, how often and in what words.
- **Secrets.** Nothing is given away by an id, by the order of the shared regions, or by anything else that a change saves. Nothing checks how long a reply takes.
- **The page.** All of it is only tested. It asks before a yes, a withdrawal, a move or an edit that can end an overlap. The plan form saves only when it's asked to, with all that it shows, and can't change between "Save plan" and "Save anyway". Each of those buttons sends the right call, and "Keep editing" sends nothing.
- **The rest.** Older data opens, and mail that it has waiting goes out. Tests also cover accounts, stale screens, races and crashes.

## Parts
The page uses Stet's look, data table, tree view, drafts, dialogs, menus, toasts, tooltips, icons and MultiSelect. Months are chosen with selects and not the range slider, since one month out of 300 is hard to hit with a thumb. The map isn't zoomable, since it's a sketch with no detail to find. The team's lists are side by side and not in tabs, since both fit. A region is moved in its form and not by dragging it in the tree, since a move is rare, and a slip can close someone's record for good.

## Putting it online
Stet's pages are experimental, and `stet doc KNOWN.pages` lists their known bugs.

For a hosting service, run `stet release --verify --target x86_64-linux-gnu` and then `stet deploy docker`, which adds a Dockerfile and out/backup. Ship everything in out/, and give it these settings. `stet doc DEPLOY BACKUPS` has the rest.
- HOST=0.0.0.0 serves other machines, and PORT is 8080 by default. HOSTS lists the names that people call it by, separated by commas, such as notes.example.com or a router's nas.lan or nas.fritz.box. The server refuses any other, apart from an address or a local name such as localhost.
- STET_BEHIND_PROXY=https says that a proxy in front of it handles TLS. With no proxy, as on a local network, set it to `none`. Passwords and cookies then travel unencrypted.
- DATA is the folder that it saves in, which has to be on a disk that lasts. After the first start, set DATA_THERE=1, so that it won't start empty if that disk is missing. Back it up with `out/backup --from FOLDER --to NEW_FOLDER`, and never with cp.
- ADMIN_EMAIL and ADMIN_PASSWORD add a team lead. Any lead can demote or disable another. Use an address that's yours, since its mail can reset the password. If no lead can sign in, a new address adds another.
- SMTP is the mail relay's HOST:PORT, and SMTP_LOGIN is user:password@HOST if it needs a login. MAIL_FROM is the sender's address, and SITE_URL is where a mail's links lead.
