# Tandem

A science team's private register of planned papers. Each researcher registers a paper's subject, regions and data months. Regions lie inside one another, and a plan covers all that's inside its own. When two plans share a subject, a month and a region that both cover, each author sees just that part. If both agree to meet they're introduced, and record together whether to join forces or continue separately. NOTES.md has the rules.

    ADMIN_EMAIL=you@example.com ADMIN_PASSWORD=a-long-password stet run --watch

Open http://127.0.0.1:8081 and sign in as that team lead. Fill in **Team lists**, which offers a set to start from, and invite the team under **People**. With no mail settings, each mail is printed. It needs Node 22.15 or later.

Start reading at src/state.stet, which has the data and its rules, and src/access.stet, which says who may see what. The page starts in site/src/app.stet.

## Limits
- **The lists can't say that two regions partly cross.** A region lies wholly inside one other, or inside none. So plans for two regions that only cross aren't found to overlap.
- **Names that differ in more than capitals, spaces, dashes and invisible characters are different names.** So "Río de la Plata" and "Rio de la Plata" can both be listed, as can "Niño 3.4" and "Niño 34", or two that use look-alike letters. Plans for one don't overlap plans for the other, unless a lead moves one region inside the other. Two copies that an earlier release accepted both stay.
- **An old introduction can have stayed open.** If its plans parted and met again before the release that began to close records, the two go on seeing the shared part by name until their plans next part.
- **Mail that a disabled account missed under an earlier release isn't made up for,** since nothing recorded it.
- **The question before an edit can list an overlap that then goes on.** It goes by what's shared now. If it knew that the edit would meet the rest of the other's plan, anyone could read that plan by trying edits and saving none.
- **A move compares every pair of plans,** and other changes wait for it. That took 0.7 s with 1,000 plans, 6 s with 3,000 and 23 s with 5,000. One that needs over 30 s, 256 MiB of memory or 64 MiB of writes is refused and changes nothing, as when a move would have started 61,000 overlaps at once. Only then does its reply depend on what plans exist.

## What it can't keep secret
- **A wide plan sees a lot.** One that's wide enough, on the same subject, sees all of another's regions and months. Nothing stops that, but the other author is mailed, and the overlap shows them all that it has shared so far. If their account is disabled, they're mailed once it's enabled, and only that there was news.
- **An overlap that changes with a move can hint that the other plan has the larger region,** and a lead could bring that about on purpose.
- **An overlap that ends with no introduction disappears,** along with what it had shared. Mail is then the only trace, and doesn't say what was seen.
- **A decoy works.** Someone can agree to meet with a made-up title and summary, and get the other's real ones. A decoy could be registered from the start, so no rule can stop one.
- **Timing and subject can hint at an author,** above all on a small team. Two overlaps that appear or vanish together are probably with the same plan, and a new one that looks like a closed record may well be with the same person.
- **The first release's overlaps keep their ids and their order,** since mail links to them. Gaps in those ids can tell an author how many other plans the other's met.
- **Whoever runs the server can read its data,** which isn't encrypted. Its log, the mail relay and MAIL_FROM's mailbox can each show whose an overlap is, so keep those from the team, leads included.

The limit of 50 plans is for each account, so several together can still make a colleague's list of overlaps very long.

## What's proved, and what's only tested
`stet prove --thorough` proves the following, for calls that don't panic. It trusts Stet's store to work as it says, and its sign-in to pass each call its real caller. The proofs are about the server, and not the page. They start from a new server. With data from a backup or another release, the nesting and the overlaps are only checked at run time, as they change.

**Regions** (src/nesting_rules.stet, src/lists.stet)
- No region ever lies inside itself, however indirectly.
- The check on a move lets a region go inside any other region on the list, except one that lies inside it. That the move is then accepted, and saved as it was sent, is only tested.

**Plans and overlaps** (src/state.stet, src/in_step.stet, src/sharing_rules.stet, src/as_asked.stet)
- No change saves a plan with a subject, a region or a month that's neither on offer nor already in it.
- A new plan that keeps to the lists is saved as it was sent, unless its author already has 50. No change adds a plan past that limit.
- An author's edit that keeps to the lists, and isn't stale, is saved as it was sent. That's proved for "Save anyway", and only tested for an edit that "Save plan" saves at once.
- Comparing two plans finds an overlap exactly when they share a subject, a month and a region that both cover. It gives just the months that are in both, and the regions that both cover, without any that lies inside another of those.
- After every change, moves included, each saved overlap is just what its plans share, unless it's the closed record of an introduction. None is missed, and a closed record doesn't stand in for one. A new one belongs to those plans' authors, and starts with no answers.
- No change lets anyone touch another's plan, answer for another, undo an introduction, or record a decision that the other author didn't propose. Only a lead changes the lists, and no subject or region is deleted.

**Edits and moves** (src/state.stet, src/matching.stet, src/plan.stet, src/overlaps.stet)
- An overlap that goes on through an edit or a move keeps its answers and its decision.
- No change makes a closed record share anything again.
- While an overlap or its record lasts, no change takes a region or a month out of what it has shared so far, or adds anything but what it then shares and the months in between.
- Opening an overlap gives what it shares now, and what it has shared so far whenever that's more, without any region that lies inside another. That the list of overlaps gives the same is only tested.
- "An overlap has grown" has two rules. After an edit, it's for the other author, exactly when the overlap gains a month or a region outside all that has been shared so far. After a move, it's for both authors, exactly when a region is listed as shared for the first time. Each rule is proved by itself. That an edit or a move uses the right one, and that the mail is sent, are only tested.

**The question before an edit** (src/as_asked.stet, src/plans.stet)
- The list has every overlap that the edit would end if it were saved at that moment. It has just those of that plan's overlaps that would lose all that they share now, and no closed record. Its order, and each entry's regions, months, status and name, are only tested.
- "Save plan" accepts a valid edit exactly when that list is empty, and otherwise changes nothing and queues no mail. It refuses a stale or invalid edit in the same words as "Save anyway".
- What the buttons send, that the form can't change between "Save plan" and "Save anyway", and that "Keep editing" sends nothing, are only tested.

**Meeting** (src/access.stet, src/introducing.stet, src/overlaps.stet, src/as_asked.stet)
- Nobody but its two authors can open an overlap.
- An answer that's accepted is saved as it was given. It queues mail only for the other author, and none while their answer is no.
- Making a proposal or taking one back, if it's accepted, does just what was asked and leaves the decision as it was.
- Opening or listing an overlap gives a name, an address and a whole plan exactly when both have said yes. They're the other author's own, as they stood at that moment.

**Secrets** (src/privacy.stet, with src/secrets.stet to say what's secret)
- Beyond what their own overlaps show, a researcher learns nothing of other people's names, plans or overlaps, not even how many there are. Until an introduction, an overlap looks the same whoever is on its other side.
- That covers opening and listing plans and overlaps, their own name, the team's lists, the reply to an edit, and the question before one. It also covers whether a change to a plan, an answer or a decision is refused, and in what words.
- The shared part has the same regions and months whether the other author chose just the shared regions or larger ones (src/sharing_rules.stet).
- A lead gets the same reply to a move whatever plans exist, within the server's limits above.
- What an overlap has shared so far isn't a secret, so a researcher can see more of another's plan by widening their own.
- Those proofs take a researcher's own overlaps as they were saved. So it's only tested that nothing is given away by an id, by the order of the shared regions, or by anything else that a change saves. They don't cover mail or the lead's list of accounts, and nothing checks how long a reply takes.

**Checked at run time, on every change:** two plans have one overlap at most, apart from closed records, no subject or region is given another's name, whatever its capitals, spaces, dashes or invisible characters, only regions nest, only a lead sets someone else's name, and an account's missed news isn't forgotten until a mail to it is queued.

**Only tested,** by `stet test --thorough --scripts`: that the lists leave nothing out and put the newest first, that a saved plan or overlap is shown with the right names and months, that withdrawing removes a plan, which stage an overlap is at, that an edit which shares the same as before changes nothing for the other author, that a closed record has one's own plan as it was handed over, that older data opens, which spellings count as one name, how the suggested set nests, that retiring a region changes no nesting, that a fair answer or proposal is accepted, that confirming records the decision, stale screens, races, crashes, accounts, who else is mailed, how often and in what words, that an account which missed mail is told once it's enabled and that a lead can't tell, that a full register can be listed, and everything that the page shows, including that it asks before a yes, a withdrawal, a move or an edit that can end an overlap, and that the plan form saves only when it's asked to, with all that it shows.

## Parts
The page uses Stet's look, data table, tree view, drafts, dialogs, menus, toasts, tooltips, icons and MultiSelect. Months are chosen with selects and not the range slider, since one month out of 300 is hard to hit with a thumb. The map isn't zoomable, since it's a sketch with no detail to find. The team's lists are side by side and not in tabs, since both fit. A region is moved in its form and not by dragging it in the tree, since a move is rare, and a slip can close someone's record for good.

## Putting it online
Stet's pages are experimental, and `stet doc KNOWN.pages` lists their known bugs.

For a hosting service, run `stet release --verify --target x86_64-linux-gnu` and then `stet deploy docker`, which adds a Dockerfile and out/backup. Ship everything in out/, and give it these settings. `stet doc DEPLOY BACKUPS` has the rest.
- HOST=0.0.0.0 serves other machines, and PORT is 8080 by default. HOSTS lists the names that people call it by, separated by commas, such as notes.example.com or a router's nas.lan or nas.fritz.box. The server refuses any other, apart from an address or a local name such as localhost.
- STET_BEHIND_PROXY=https says that a proxy in front of it handles TLS. With no proxy, as on a local network, set it to `none`. Passwords and cookies then travel unencrypted.
- DATA is the folder that it saves in, which has to be on a disk that lasts. After the first start, set DATA_THERE=1, so that it won't start empty if that disk is missing. Back it up with `out/backup --from FOLDER --to NEW_FOLDER`, and never with cp.
- ADMIN_EMAIL and ADMIN_PASSWORD add a team lead. Any lead can demote or disable another. Use an address that's yours, since its mail can reset the password. If no lead can sign in, a new address adds another.
- SMTP is the mail relay's HOST:PORT, and SMTP_LOGIN is user:password@HOST if it needs a login. MAIL_FROM is the sender's address, and SITE_URL is where a mail's links lead.
