# Tandem

A science team's private register of planned papers. Each researcher registers a paper's subject, regions and data months. Regions lie inside one another, and a plan covers all that's inside its own. When two plans share a subject, a month and a region that both cover, each author sees just that part. If both agree to meet they're introduced, and record together whether to join forces or continue separately. NOTES.md has the rules.

    ADMIN_EMAIL=you@example.com ADMIN_PASSWORD=a-long-password stet run --watch

Open http://127.0.0.1:8081 and sign in as that team lead. Fill in **Team lists**, which offers a set to start from, and invite the team under **People**. With no mail settings, each mail is printed. It needs Node 22.15 or later.

Start reading at src/state.stet, which has the data and its rules, and src/access.stet, which says who may see what. The page starts in site/src/app.stet.

## Limits
- **The lists can't say that two regions partly cross.** A region lies wholly inside one other, or inside none. So plans for two regions that only cross aren't found to overlap.
- **An old introduction can have stayed open.** If its plans parted and met again before the release that began to close records, the two go on seeing the shared part by name until their plans next part.
- **The question before an edit can list an overlap that then goes on.** It goes by what's shared now. If it knew that the edit would meet the rest of the other's plan, anyone could read that plan by trying edits and saving none.
- **A move compares every pair of plans,** and other changes wait for it. That took 0.7 s with 1,000 plans, 6 s with 3,000 and 23 s with 5,000. One that needs over 30 s, 256 MiB of memory or 64 MiB of writes is refused and changes nothing, as when a move would have started 61,000 overlaps at once. Only then does its reply depend on what plans exist.

## What it can't keep secret
- **A wide plan sees a lot.** One that's wide enough, on the same subject, sees all of another's regions and months. Nothing stops that, but the other author is mailed, and the overlap shows them all that it has shared so far.
- **An overlap that changes with a move can hint that the other plan has the larger region,** and a lead could bring that about on purpose.
- **An overlap that ends with no introduction disappears,** along with what it had shared. Mail is then the only trace, and doesn't say what was seen.
- **A decoy works.** Someone can agree to meet with a made-up title and summary, and get the other's real ones. A decoy could be registered from the start, so no rule can stop one.
- **Timing and subject can hint at an author,** above all on a small team. Two overlaps that appear or vanish together are probably with the same plan, and a new one that looks like a closed record may well be with the same person.
- **The first release's overlaps keep their ids and their order,** since mail links to them. Gaps in those ids can tell an author how many other plans the other's met.
- **Whoever runs the server can read its data,** which isn't encrypted. Its log, the mail relay and MAIL_FROM's mailbox can each show whose an overlap is, so keep those from the team, leads included.

The limit of 50 plans is for each account, so several together can still make a colleague's list of overlaps very long.

## What's proved, and what's only tested
`stet prove --thorough` proves the following, for calls that don't panic. It trusts Stet's store to work as it says, and its sign-in to pass each call its real caller.

**Regions** (src/nesting_rules.stet, src/lists.stet)
- On a new server and after every change, no region lies inside itself, however indirectly.
- The test of where a region may lie passes exactly when the holder is a listed region that's neither that region nor inside it. That a move is then saved as it was sent is only tested.

**Plans and overlaps** (src/state.stet, src/in_step.stet, src/sharing_rules.stet, src/as_asked.stet)
- No change saves a plan with a subject, a region or a month that's neither on offer nor already in it. A plan or an edit that keeps to the lists is accepted and saved as it was sent, unless the edit is stale or of someone else's plan, or the new plan's author already has 50. No change adds a plan past that limit.
- Comparing two plans finds an overlap exactly when they share a subject, a month and a region that both cover. It gives just the months that are in both, and the regions that both cover, without any that lies inside another of those.
- On a new server and after every change, moves included, each saved overlap is just what its plans share, unless it's the closed record of an introduction. None is missed, and a closed record doesn't stand in for one. A new one belongs to those plans' authors, and starts with no answers. The data isn't proved to be so if it came from a backup or another release, but that's checked at run time.
- No change lets anyone touch another's plan, answer for another, undo an introduction, or record a decision that the other author didn't propose. Only a lead changes the lists, and no subject or region is deleted.

**Edits and moves** (src/state.stet, src/matching.stet, src/plan.stet, src/overlaps.stet)
- An overlap that goes on through an edit or a move keeps its answers and its decision.
- No change makes a closed record share anything again.
- While an overlap or its record lasts, no change takes a region or a month out of what it has shared so far, or adds anything but what it then shares and the months in between.
- Opening an overlap gives what it shares now, and what it has shared so far whenever that's more, without any region that lies inside another. That the list gives the same, and turning ids into names, are only tested.
- Bringing an overlap up to date asks for "An overlap has grown" to be mailed exactly when it should be. For an edit, that's when it shares a month or a region that's outside all that has been shared so far, and only the other author is told. For a move, it's when a region is listed for the first time, and both authors are told, and nobody else. Queuing and sending it are only tested.

**The question before an edit** (src/as_asked.stet, src/plans.stet)
- The server's list has each overlap of that plan which the edit would end. It has one that would go on only if nothing that it shares now would still be shared. It has no closed record, and no overlap of the author's other plans. Its order, and each entry's regions, months, status and name, are only tested.
- The call behind "Save plan" saves a valid edit exactly when that list is empty, and otherwise changes nothing and queues no mail. It refuses a stale or invalid edit in the same words as "Save anyway". That the buttons make those calls, and that "Keep editing" makes none, are only tested.

**Meeting** (src/access.stet, src/introducing.stet, src/overlaps.stet, src/as_asked.stet)
- The function that opens an overlap lets in its two authors and nobody else.
- An answer that's accepted is saved as it was given. It queues mail only for the other author, and none while their answer is no.
- Making a proposal or taking one back, if it's accepted, does just what was asked and leaves the decision as it was.
- Opening or listing an overlap gives a name, an address and a whole plan exactly when both have said yes. They're the other author's own, as they stood at that moment. Turning that plan's subject and regions into their names is only tested.

**Secrets** (src/privacy.stet, with src/secrets.stet to say what's secret)
- A researcher gets the same plan, overlap, own name and team lists, and the same lists of plans and overlaps in the same order, whatever other people's names, plans and overlaps are and however many. Until an introduction, that's so whoever is on an overlap's other side.
- The same goes for whether a change to a plan, an answer or a decision is refused, and in what words. An edit's reply is just what was sent.
- Whether the question before an edit is asked, and all that it lists, don't depend on those secrets either.
- The shared part has the same regions and months whether the other author chose just the shared regions or larger ones (src/sharing_rules.stet).
- A lead gets the same reply to a move whatever plans exist, within the server's limits above. That the page's question is the same is only tested.
- What has been shared so far doesn't count as a secret, and it grows with a researcher's own plan.
- Those proofs take a researcher's own overlaps as they were saved. So it's only tested that nothing is given away by an id, by the order of the shared regions, or by anything else that a change saves. They don't cover mail or the lead's list of accounts, and nothing checks how long a reply takes.

**Checked at run time, on every change:** two plans have one overlap at most, apart from closed records, no two subjects or regions share a name, only regions nest, and only a lead sets someone else's name.

**Only tested,** by `stet test --thorough --scripts`: that the lists leave nothing out and put the newest first, which stage an overlap is at, that an edit which shares the same as before changes nothing for the other author, that a closed record has one's own plan as it was handed over, that older data opens, how the suggested set nests, that retiring a region changes no nesting, that a fair answer or decision is accepted, stale screens, races, crashes, accounts, who else is mailed, how often and in what words, that a full register can be listed, and everything that the page shows, including that it asks before a yes, a withdrawal, a move or an edit that can end an overlap.

## Parts
The page uses Stet's look, data table, tree view, drafts, dialogs, menus, toasts, tooltips, icons and MultiSelect. Months are chosen with selects and not the range slider, since one month out of 300 is hard to hit with a thumb. The map isn't zoomable, since it's a sketch with no detail to find. The team's lists are side by side and not in tabs, since both fit. A region is moved in its form and not by dragging it in the tree, since a move is rare, and a slip can close someone's record for good.

## Putting it online
Stet's pages are experimental, and `stet doc KNOWN.pages` lists their known bugs.

For a hosting service, run `stet release --verify --target x86_64-linux-gnu` and then `stet deploy docker`, which adds a Dockerfile and out/backup. Ship everything in out/, and give it these settings. `stet doc DEPLOY BACKUPS` has the rest.
- HOST=0.0.0.0 serves other machines, and PORT is 8080 by default. HOSTS lists the names that people call it by, separated by commas, such as notes.example.com or a router's nas.lan or nas.fritz.box. The server refuses any other, apart from an address or a local name such as localhost.
- STET_BEHIND_PROXY=https says that a proxy in front of it handles TLS. With no proxy, as on a local network, set it to `none`. Passwords and cookies then travel unencrypted.
- DATA is the folder that it saves in, which has to be on a disk that lasts. After the first start, set DATA_THERE=1, so that it won't start empty if that disk is missing. Back it up with `out/backup --from FOLDER --to NEW_FOLDER`, and never with cp.
- ADMIN_EMAIL and ADMIN_PASSWORD add a team lead. Any lead can demote or disable another. Use an address that's yours, since its mail can reset the password. If no lead can sign in, a new address adds another.
- SMTP is the mail relay's HOST:PORT, and SMTP_LOGIN is user:password@HOST if it needs a login. MAIL_FROM is the sender's address, and SITE_URL is where a mail's links lead.
