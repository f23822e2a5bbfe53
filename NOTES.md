# Notes

## Open questions
None.

## Rules that always hold
### Who may see and do what
- A **visitor** can sign in or reset a password, and nothing else. Nobody joins without an invitation.
- A **researcher** reads the team's lists, keeps their own plans, and sees and answers those plans' overlaps.
- A **team lead** is a researcher who also keeps the lists and the accounts. Nobody else can change those. A lead sees no more of other people's plans than anyone else, not even how many there are.
- Disabling and enabling an account can't hide from it that there was news of its overlaps. Nothing that a lead sees shows whether there was.
- The server's log and the app's mailbox are kept from the team, leads included, since either can unmask an author.

### Regions
- A region **lies inside** one other region, or none, to any depth. Subjects don't nest.
- No region ever lies inside itself, however indirectly.
- Only a lead makes a **move**, which changes what a region lies inside. All that's inside the region goes with it.
- The question before a move, and the reply to it, are the same whatever plans exist.

### Names
- A lead can't list a second copy of a subject or a region by changing its capitals, spaces, dashes or invisible characters.

### Plans
- Only its author can register, open, change or withdraw a plan.
- A plan is saved only when its author asks, and with all that the form shows.
- A plan has one subject, at least one region and at least one month, all chosen from the lead's lists.
- Nobody can register a plan while they have 50, so one account can't make a colleague's list of overlaps too large to open.
- Nothing on the lists is ever deleted, so no plan loses its subject or a region.

### Overlaps
- A plan **covers** its regions and everything inside them, including regions that are added later. Choosing all of a region's parts doesn't cover that region.
- After every edit or move, two people's plans overlap exactly when they have the same subject, a month in common and a region that both cover.
- The shared part lists the regions that both cover, leaving out any that lies inside another of those.
- Until they meet, an overlap looks the same to one author whether the other chose just the shared regions or larger ones.
- Each overlap is shown once to each of its two authors, and to nobody else. A closed record doesn't count as one.
- Until both agree to meet, each sees only the subject, regions and months that are or have been shared, and never the other's name, title or remaining plan.
- While an overlap lasts, each author can see every region and month of theirs that it has shown to the other. What it has **shared so far** is every region that has been listed as shared, and the earliest and the latest month. Nothing shrinks that, and a closed record keeps it. It's shown without any region that lies inside another of them, by the lists as they stand.
- An edit that leaves all that two authors share as it was changes nothing that the other sees or is mailed.
- When an author presses "Save plan", every overlap that their edit would end is listed before anything is saved.
- "Save anyway" saves only the edit that the question was about.
- Choosing "Keep editing" changes nothing for anyone, and mails nobody.
- Whether an author is asked before an edit, and what's listed, depend only on what they can already see.
- A new plan's or overlap's id tells when it was made, and nothing else. No list's order depends on a secret.

### Meeting and deciding
- Nobody can agree to meet, or decline, for someone else.
- An introduction gives each author the other's own name, address and plan.
- An introduction is never undone or rewritten.
- Once two plans have stopped overlapping, nothing new about either is shown under its author's name unless they agree again. The record of their introduction is closed for good. If the plans overlap again, that's a new, anonymous overlap, which nothing ties to the closed record.
- A decision is recorded only when one author proposes it and the other confirms that same proposal.

## Other rules that you'd notice
- The data months are one unbroken range, which is April 2002 to December 2026 until a lead changes it.
- The suggested set has Global, which holds all of its other regions, and Antarctica, which holds its three parts. Adding the set never moves a region that's already listed. One that it adds goes inside its suggested holder, even if that was already listed.
- Team lists shows each region indented under the one that holds it, and the plan form says what a chosen region includes.
- A plan is kept and handed over with its regions as chosen, even if one lies inside another.
- A span includes its first and last months, and counts every calendar month between, even one with no data.
- Enter under Regions never registers or saves a plan. It adds the highlighted region, which is the first in the open list until another is chosen, even if nothing is typed. With none highlighted, what's typed stays, and the list shows what matches it, or "No matches". Spaces around it are ignored.
- While Regions holds anything but spaces, "Register plan" and "Save plan" save nothing and ask nothing, and say "Pick this region from the list, or clear it."
- The plan form takes no changes from a press of "Register plan", "Save plan" or "Save anyway" until that's answered or has failed.
- A half-written plan or edit stays on the device until it's saved or canceled, or its author signs out. The owner has settled that it may also be erased if their session ends while the page is closed.
- Your own plans don't overlap each other.
- A plan may be as wide as the lists, since a global study is a real paper. The plan form warns that a wide enough plan on the same subject sees all of one's regions and months.
- An overlap's screen shows both authors what it has shared so far, whenever that's more than it shares now.
- An edit that adds to what has been shared so far mails the other author "An overlap has grown", before or after an introduction, and even if they've declined, whose answer stands. A region inside one that's already there doesn't count. It's sent even if the overlap has since shrunk or ended.
- The page asks "Save this change?" if an edit keeps nothing of what one of that plan's overlaps shares now. It lists those overlaps, newest first, each with its shared regions and months, its status, and the other author's name if they've been introduced. If any has an introduction, it adds that the record closes for good. It never lists a closed record, or an overlap that only shrinks or grows. With nothing to list, the edit is saved at once.
- The owner has settled that the question may list an overlap that then goes on, as when an edit swaps Greenland for Patagonia and the other has both. An exact list would uncover the other's plan.
- The question goes by the overlaps as they stand when the press of "Save plan" reaches the server, and its list doesn't change while it's open. "Save anyway" saves even if they've changed since. "Keep editing", Escape or a click outside goes back to the form with all that was typed.
- A stale or invalid edit is refused without the question. One that goes stale while the question is open isn't saved, and the next "Save plan" asks afresh.
- The page asks a lead before a move, and warns that it can start or end other people's overlaps. Adding a region inside another isn't a move, and changes no overlap.
- A move brings every overlap up to date at once. One that goes on keeps its answers and its decision.
- A move mails both authors, even if one of them made it: "Another plan overlaps one of yours" for a new overlap, and "An overlap has grown" when one lists a region as shared for the first time. Unlike with an edit, that's so even if the region lies inside one that was already there.
- "Where and when" gives a shared region its own lane under the author's larger one, which isn't marked as overlapping. The map marks the shared region. A region of the author's that lies inside a shared one is marked too. A region with no pin, such as Global, isn't on the map.
- An overlap shows at once, with no delay.
- The plans of someone who has left stay, and go on overlapping, so a request to meet can go unanswered. If they vanished, a lead could learn whose an overlap is by disabling accounts one at a time.
- Plans and overlaps are listed newest first. Overlaps that were found by the same save are in a random order.
- A request to meet carries no message, since that could give its writer away. It can be taken back until it's accepted, and stands through edits and moves for as long as the plans overlap.
- A yes covers later edits. Each plan is handed over as it stands when the second author agrees, and the question before a yes says so.
- If both authors ask, they have both agreed. A yes to a request that has just been taken back becomes a request of its own.
- Someone who declines isn't asked again for as long as that overlap lasts, through any edits and moves, but can change their mind. The asker sees that they declined.
- A refusal ends with its overlap. If an edit or a move ends the overlap and another brings it back, or a plan is registered again, that's a new overlap, and they can be mailed and asked afresh. Remembering a refusal for the two people would tell each which other overlaps are with the same person.
- An introduction covers one pair of plans. Another overlap with the same person is anonymous again.
- An introduction hands over a name, an email address and the whole plan. Later edits aren't passed on, but the shared part is kept up to date for as long as the plans go on overlapping.
- If an edit, a move or a withdrawal ends an overlap, it disappears with its answers, unless the authors have been introduced. Then both keep its closed record, and can still decide. It shows both plans as they were handed over, even if one has been withdrawn.
- A closed record is headed "This record is closed", and is listed as "Closed record". Its words are the same, and true, whether or not the plans overlap again.
- An overlap that was saved before shared so far was kept starts from what it shared at the upgrade. A record that shared nothing then is closed, and has nothing as shared so far. An introduction whose plans had parted and met again before that upgrade stays open.
- Data that was saved before regions could nest opens with nothing nested, and mails nobody.
- Either author can propose a new decision. The old one stands until the other confirms the new.
- Joining forces doesn't merge the two plans.
- A retired subject or region, or a month that the lead has taken off the list, stays in the plans that have it and still overlaps. It can't be added to a plan. A renamed one changes its name everywhere.
- Retiring a region changes no nesting and no overlap. A retired region can still be moved, or be given regions to hold.
- In comparing two subjects' or two regions' names, capitals and invisible characters are ignored, and any run of spaces and dashes is one space, or nothing at either end. That goes for adding, renaming and the suggested set. A name can be changed to another spelling of itself.
- Older data that has two copies of a name keeps both, and they overlap only if one is moved inside the other. Either can be retired, moved or renamed to a free name, but not to a third spelling.
- An author is mailed about a new overlap, one that has grown, a request, an introduction, a proposal and a decision, when the other author or a move caused it. The mail has a link, and nothing about either plan or person. A request that's taken back and made again is mailed again, but not if it has been answered or has ended by the time that its mail can be sent.
- A disabled account gets no mail, not even what was already waiting. Once it's enabled, if it missed any, it gets one in their place: "There was news about your overlaps while your account was disabled", with a link to its overlaps. That waits its turn like any other, and is sent even if the news is out of date.
- One person is sent up to 20 of those mails at once, and then one an hour, though a restart starts that count again. Up to 20 more wait their turn, and one mail, "There's more news about your overlaps", stands for any beyond those.
