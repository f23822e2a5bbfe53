# Notes

## Open questions
None.

## Rules that always hold
### Who may see and do what
- A **visitor** can sign in or reset a password, and nothing else. Nobody joins without an invitation.
- A **researcher** reads the team's lists, keeps their own plans, and sees and answers those plans' overlaps.
- A **team lead** is a researcher who also keeps the lists and the accounts. Nobody else can change those. A lead sees no more of other people's plans than anyone else, not even how many there are.
- The server's log and the app's mailbox are kept from the team, leads included, since either can unmask an author.

### The lists
- Nothing on the lists is ever deleted, so no plan loses its subject or a region.
- A lead can't list a second copy of a subject or a region, by adding, renaming or the suggested set. In comparing names, capitals and invisible characters are ignored, and any run of spaces and dashes is one space, or nothing at either end. A name can be changed to another spelling of itself. If older data has two copies, either can be retired, moved or given a free name, but not a third spelling.
- A region **lies inside** one other region, or none, to any depth, and never inside itself, however indirectly. Subjects don't nest.
- Only a lead makes a **move**, which changes what a region lies inside. All that's inside the region goes with it. The page asks first, and warns that a move can start or end other people's overlaps. That question, and the reply to the move, are the same whatever plans exist.

### Plans
- Only its author can register, open, change or withdraw a plan.
- A plan is saved only when its author asks, and with all that the form shows.
- A plan has one subject, at least one region and at least one month, all chosen from the lead's lists.
- Nobody can register a plan while they have 50, so one account can't make a colleague's list of overlaps too large to open.

### Overlaps
- A plan **covers** its regions and everything inside them, including regions that are added later. Choosing all of a region's parts doesn't cover that region.
- After every edit or move, two people's plans overlap exactly when they have the same subject, a month in common and a region that both cover. One person's plans don't overlap each other.
- The **shared part** has the regions that both cover, leaving out any that lies inside another of those.
- Each overlap is shown once to each of its two authors, and to nobody else.
- Until both agree to meet, each sees only the subject, regions and months that are or have been shared, and never the other's name, title or remaining plan. It looks the same whether the other chose just the shared regions or larger ones.
- While an overlap lasts, each author can see every region and month of theirs that it has shown to the other. What it has **shared so far** is every region that has been in its shared part, and the earliest and the latest month. Nothing shrinks that. Its screen shows it whenever it's more than is shared now, without any region that lies inside another of them, by the lists as they stand.
- An edit that leaves all that two authors share as it was changes nothing that the other sees or is mailed.
- A new plan's or overlap's id tells when it was made, and nothing else. No list's order depends on a secret.

### The question before an edit
- When an author presses "Save plan", every overlap that their edit would end is listed before anything is saved. The page asks "Save this change?" just if the edit keeps nothing of what one of that plan's overlaps shares when the press reaches the server, so the question depends only on what the author can already see. It lists those overlaps, newest first, each with its shared regions and months, its status, and the other author's name if they've been introduced, in which case it adds that the record closes for good. The list doesn't change while it's open. A stale or invalid edit is refused without the question.
- "Save anyway" saves only the edit that the question was about, even if the overlaps have changed since. If that edit has gone stale, it isn't saved, and the next "Save plan" asks afresh. "Keep editing", Escape or a click outside goes back to the form with all that was typed, changes nothing for anyone, and mails nobody.

### Meeting and deciding
- Nobody can agree to meet, or decline, for someone else.
- An introduction gives each author the other's own name, email address and whole plan, as it stands when the second author agrees. The question before a yes says so. An introduction is never undone or rewritten, so later edits aren't passed on, though the shared part is kept up to date.
- A decision is recorded only when one author proposes it and the other confirms that same proposal. Either can propose a new one, and the old one stands until that's confirmed.

### Closed records
- If an edit, a move or a withdrawal ends an overlap, it disappears with its answers, unless the authors have been introduced. Then both keep its **closed record** for good, and can still decide. That doesn't count as an overlap. It has what was shared so far, and both plans as they were handed over, even if one has been withdrawn. Nothing new about either plan is shown under its author's name unless they agree again.
- If the plans overlap again, that's a new, anonymous overlap, which nothing ties to the closed record. So the record's words are the same, and true, either way. It's headed "This record is closed", and is listed as "Closed record".

### Disabled accounts
- Disabling and enabling an account can't hide from it that there was news of its overlaps, and nothing that a lead sees shows whether there was. A disabled account gets no mail, not even what was already waiting. Once it's enabled, if it missed any, it gets one in their place: "There was news about your overlaps while your account was disabled", with a link to its overlaps. That waits its turn like any other, and is sent even if the news is out of date.

## Other rules that you'd notice
### Lists and plans
- The data months are one unbroken range, which is April 2002 to December 2026 until a lead changes it. A span includes its first and last months, and counts every calendar month between, even one with no data.
- The suggested set has Global, which holds all of its other regions, and Antarctica, which holds its three parts. Adding the set never moves a region that's already listed. One that it adds goes inside its suggested holder, even if that was already listed.
- Adding a region inside another isn't a move, and changes no overlap.
- Team lists shows each region indented under the one that holds it, and the plan form says what a chosen region includes.
- A retired subject or region, or a month that the lead has taken off the list, stays in the plans that have it and still overlaps, but can't be added to a plan. A retired region keeps its nesting, and can still be moved or be given regions to hold. A renamed subject or region changes its name everywhere.
- A plan is kept and handed over with its regions as chosen, even if one lies inside another.
- The plans of someone who has left stay, and go on overlapping, so a request to meet can go unanswered. If they vanished, a lead could learn whose an overlap is by disabling accounts one at a time.
- Plans and overlaps are listed newest first. Overlaps that were found by the same save are in a random order.

### The plan form
- It warns that a wide enough plan on the same subject sees all of one's regions and months.
- Enter under Regions never registers or saves a plan. It adds the highlighted region, which is the first in the open list until another is chosen, even if nothing is typed. With none highlighted, what's typed stays, and the list shows what matches it, or "No matches". Spaces around it are ignored.
- While Regions holds anything but spaces, "Register plan" and "Save plan" save nothing and ask nothing, and say "Pick this region from the list, or clear it."
- The form takes no changes from a press of "Register plan", "Save plan" or "Save anyway" until that's answered or has failed.
- A half-written plan or edit stays on the device until it's saved or canceled, or its author signs out. It may also be erased if their session ends while the page is closed.

### Overlaps and meeting
- "Where and when" gives a shared region its own lane under the author's larger one, which isn't marked as overlapping. The map marks the shared region. A region of the author's that lies inside a shared one is marked too. A region with no pin, such as Global, isn't on the map.
- A request to meet carries no message, since that could give its writer away. It can be taken back until it's accepted, and stands through edits and moves for as long as the plans overlap.
- If both authors ask, they have both agreed. A yes to a request that has just been taken back becomes a request of its own.
- Someone who declines isn't asked again for as long as that overlap lasts, but can change their mind. The asker sees that they declined. If the overlap ends and comes back, or a plan is registered again, they can be mailed and asked afresh. Remembering a refusal for the two people would tell each which other overlaps are with the same person.
- An introduction covers one pair of plans. Another overlap with the same person is anonymous again.
- An overlap that was saved before shared so far was kept starts from what it shared at the upgrade. A record that shared nothing then is closed, and has nothing as shared so far.

### Mail
- An author is mailed about a new overlap, one that has grown, a request, an introduction, a proposal and a decision, when the other author or a move caused it. The mail has a link, and nothing about either plan or person. A request that's taken back and made again is mailed again, but not if it has been answered or has ended by the time that its mail can be sent.
- An edit that adds to what has been shared so far mails the other author "An overlap has grown", before or after an introduction, and even if they've declined. A region inside one that's already there doesn't count. It's sent even if the overlap has since shrunk or ended.
- A move mails both authors, even if one of them made it: "Another plan overlaps one of yours" for a new overlap, and "An overlap has grown" when a region is in the shared part for the first time. Unlike with an edit, that's so even if the region lies inside one that was already there.
- One person is sent up to 20 of those mails at once, and then one an hour, though a restart starts that count again. Up to 20 more wait their turn, and "There's more news about your overlaps" stands for any beyond those. That mail can repeat, if more news comes while 20 are still waiting.
