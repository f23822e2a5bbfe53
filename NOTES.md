# Notes

## Open questions
- **Should an old introduction be closed if its plans had already parted and met again before the upgrade?** It stays open, since an old overlap starts from what it shares now. So such a pair, like Ann and Bo with their earthquake plans, go on seeing each other's edits by name until the plans next stop overlapping. Old data doesn't say which pairs these are, except where the shared subject is no longer the one that was handed over. Those could be closed, but each pair would know whose the anonymous overlap that replaced it was.

## Rules that always hold
### Who may see and do what
- A **visitor** can sign in or reset a password, and nothing else. Nobody joins without an invitation.
- A **researcher** reads the team's lists, keeps their own plans, and sees and answers those plans' overlaps.
- A **team lead** is a researcher who also keeps the lists and the accounts. Nobody else can change those. A lead sees no more of other people's plans than anyone else, not even how many there are.
- The server's log and the app's mailbox are kept from the team, leads included, since either can unmask an author.

### Plans
- Only its author can register, open, change or withdraw a plan.
- A plan has one subject, at least one region and at least one month, all chosen from the lead's lists.
- Nobody can register a plan while they have 50, so one account can't make a colleague's list of overlaps too large to open.
- Nothing on the lists is ever deleted, so no plan loses its subject or a region.

### Overlaps
- Two people's plans overlap exactly when they share a subject, a region and at least one month.
- Each overlap is shown once to each of its two authors, and to nobody else. A closed record doesn't count as one.
- Until both agree to meet, each sees only the subject, regions and months that are or have been shared, and never the other's name, title or remaining plan.
- While an overlap lasts, each author can see every region and month of theirs that it has shown to the other. What it has **shared so far** is every region that has been in its shared part, and the earliest and the latest month. Nothing shrinks that, and a closed record keeps it.
- An edit that leaves all that two authors share as it was changes nothing that the other sees or is mailed.
- A new plan's or overlap's id tells when it was made, and nothing else. No list's order depends on a secret.

### Meeting and deciding
- Nobody can agree to meet, or decline, for someone else.
- An introduction gives each author the other's own name, address and plan.
- An introduction is never undone or rewritten.
- Once two plans have stopped overlapping, nothing new about either is shown under its author's name unless they agree again. The record of their introduction is closed for good. If the plans overlap again, that's a new, anonymous overlap, which nothing ties to the closed record.
- A decision is recorded only when one author proposes it and the other confirms that same proposal.

## Other rules that you'd notice
- The data months are one unbroken range, which is April 2002 to December 2026 until a lead changes it.
- A span includes its first and last months, and counts every calendar month between, even one with no data.
- A half-written plan or edit stays on the device until it's saved or canceled, or its author signs out.
- Your own plans don't overlap each other.
- A plan may be as wide as the lists, since a global study is a real paper. The plan form warns that a wide enough plan on the same subject sees all of one's regions and months.
- An overlap's screen shows both authors what it has shared so far, whenever that's more than it shares now.
- An edit that adds to what has been shared so far mails the other author "An overlap has grown", before or after an introduction, and even if they've declined, whose answer stands. It's sent even if the overlap has since shrunk or ended.
- An overlap shows at once, with no delay.
- The plans of someone who has left stay, and go on overlapping, so a request to meet can go unanswered. If they vanished, a lead could learn whose an overlap is by disabling accounts one at a time.
- Plans and overlaps are listed newest first. Overlaps that were found by the same save are in a random order.
- A request to meet carries no message, since that could give its writer away. It can be taken back until it's accepted, and stands through edits for as long as the plans overlap.
- A yes covers later edits. Each plan is handed over as it stands when the second author agrees, and the question before a yes says so.
- If both authors ask, they have both agreed. A yes to a request that has just been taken back becomes a request of its own.
- Someone who declines isn't asked again for as long as that overlap lasts, through any edits, but can change their mind. The asker sees that they declined.
- A refusal ends with its overlap. If a plan is edited out of the overlap and back, or is registered again, that's a new overlap, and they can be mailed and asked afresh. Remembering a refusal for the two people would tell each which other overlaps are with the same person.
- An introduction covers one pair of plans. Another overlap with the same person is anonymous again.
- An introduction hands over a name, an email address and the whole plan. Later edits aren't passed on, but the shared part is kept up to date for as long as the plans go on overlapping.
- If an edit or a withdrawal ends an overlap, it disappears with its answers, unless the authors have been introduced. Then both keep its closed record, and can still decide. It shows both plans as they were handed over, even if one has been withdrawn.
- An overlap that was saved before shared so far was kept starts from what it shared at the upgrade. A record that shared nothing then is closed, and has nothing as shared so far.
- Either author can propose a new decision. The old one stands until the other confirms the new.
- Joining forces doesn't merge the two plans.
- A retired subject or region, or a month that the lead has taken off the list, stays in the plans that have it and still overlaps. It can't be added to a plan. A renamed one changes its name everywhere.
- No two subjects, or two regions, have the same name, whatever its capitals.
- An author is mailed about a new overlap, one that has grown, a request, an introduction, a proposal and a decision, when the other author caused it. The mail has a link, and nothing about either plan or person. A request that's taken back and made again is mailed again, but not if it has been answered or has ended by the time that its mail can be sent. A disabled account gets none, not even mail that was already waiting, and isn't sent what it missed once it's enabled.
- One person is sent up to 20 of those mails at once, and then one an hour, though a restart starts that count again. Up to 20 more wait their turn, and one mail, "There's more news about your overlaps", stands for any beyond those.
