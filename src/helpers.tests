// The helpers that more than one file of tests uses. main.tests has those that start a scene.
//
// `Server.FILE.NAME(…)` makes the call that the page would. A client's `send` sends it and returns
// the result, or fails as it would on the page. `post_call` returns the whole reply.
import calls { Edit, ExportCall, Seen }
import test_tabs { BrowserTab }
import server/scenarios {
  Checkpoint, TestClient, anonymous, as_user, becomes_true, checkpoint, last_as_reply, wait,
}
import ../share/months { Span, years }
import ./account
import ./decisions { ShownProposal }
import ./lists { Details, Entry, Lists }
import ./meetings { Question }
import ./named_scope { NamedScope }
import ./overlap { Answer, Note, Outcome, Stage }
import ./overlaps
import ./people
import ./plan { Title }
import ./plans { Outline }
import ./reset
import ./roles { Role }

// ## People

// The settings in `play` add a lead, who is `signed_in("lead")`.
pub fn signed_in(name: Str) -> TestClient {
  signing_in = Server.account.sign_in("{name}@example.com", "a-password")
  as_user(name).with_login(anonymous().post_call(signing_in))
}

pub fn joined(name: Str) -> TestClient { invited(name).0 }

// Returns someone whom the lead has invited, and their account's id.
pub fn invited(name: Str, role: Role = :researcher) -> (TestClient, Text) {
  (lead, since) = (signed_in("lead"), checkpoint())
  lead.send(Server.people.invite(name, "{name}@example.com", role))
  anonymous().send(Server.reset.set_password(mailed_code(name, since), "a-password"))
  (signed_in(name), id_of(lead, name))
}

pub fn id_of(staff: TestClient, name: Str) -> Text {
  everyone = staff.send(Server.people.list())
  copy (everyone.first_where(it => it.email == "{name}@example.com") else panic("not listed")).id
}

// Returns the code in the newest mail to them, which starts with a link that ends in it.
pub fn mailed_code(name: Str, since: Checkpoint) -> Text {
  to_them: Text = "MAIL {name.lower_ascii()}@example.com"
  expect becomes_true(20s, () => not since.outgoing_calls(to_them).is_empty())
  line = copy last_as_reply(since.outgoing_calls(to_them)).body.lines()[0]
  Text(line.cut('#').1 else line)
}

pub fn set_disabled(name: Str, is_disabled: Bool) {
  lead = signed_in("lead")
  lead.send(Server.people.set_disabled(id_of(lead, name), is_disabled))
}

// ## The lists

pub fn entry_named(team: Lists, name: Str) -> Entry {
  (team.subjects + team.regions).first_where(it => it.details.name == name) else panic("not listed")
}

pub fn id_named(team: Lists, name: Str) -> Text { entry_named(team, name).id }

// The names of the regions that lie directly inside this one, or inside nothing.
pub fn held_by(holder: Str?) -> List<Text> {
  team = signed_in("lead").send(Server.lists.all())
  inside = holder.map(it => id_named(team, it))
  team.regions.filter(it => it.details.inside == inside).map(it => it.details.name)
}

pub fn list_region(name: Str, holder: Str? = none) {
  lead = signed_in("lead")
  inside = holder.map(it => id_named(lead.send(Server.lists.all()), it))
  lead.send(Server.lists.add(:region, Details { name, inside }))
}

// The call that makes this change to a subject or a region, as it's listed now.
fn updating(lead: TestClient, name: Str, change: fn(edit Details)) -> ExportCall<Details> {
  Entry { id, details } = entry_named(lead.send(Server.lists.all()), name)
  var now = copy details
  change(edit now)
  Server.lists.update(id, Edit.of(details, now))
}

pub fn update_term(lead: TestClient, name: Str, change: fn(edit Details)) {
  _ = lead.send(updating(lead, name, change))
}

// The call that moves a region into another, or with none, to lie inside nothing.
pub fn moving(name: Str, holder: Str?) -> ExportCall<Details> {
  lead = signed_in("lead")
  inside = holder.map(it => id_named(lead.send(Server.lists.all()), it))
  updating(lead, name, it => it.inside = inside)
}

pub fn move_region(name: Str, holder: Str?) { _ = signed_in("lead").send(moving(name, holder)) }

// ## Plans

// The subject and the months that a test's plans have, unless it needs others.
pub const ice = "Ice sheet mass balance"
pub const usual_months = years(2010, 2015)

// An outline whose subject and regions are given by their names on the suggested lists.
pub fn outline_for(
  author: TestClient,
  title: Title,
  regions: [Str],
  span: Span,
  subject: Str = ice,
) -> Outline {
  team = author.send(Server.lists.all())
  ids = regions.map(name => id_named(team, name))
  Outline { title, subject: id_named(team, subject), regions: ids, months: span }
}

pub fn registered(
  author: TestClient,
  title: Title,
  regions: [Str],
  span: Span,
  subject: Str = ice,
) -> Text {
  author.send(Server.plans.register(outline_for(author, title, regions, span, subject)))
}

// For a test in which only the regions matter. The mail that the plan causes has been sent.
pub fn plan_for(author: TestClient, regions: [Str]) -> Text {
  id = registered(author, "Mass trends", regions, usual_months)
  wait(20s)
  id
}

// What the form would send for this change to a plan, as it's saved now.
pub fn plan_edit(author: TestClient, id: Str, change: fn(edit Outline)) -> Edit<Outline> {
  was = author.send(Server.plans.one(id)).outline
  var now = copy was
  change(edit now)
  Edit.of(was, now)
}

// Saves the change as "Save anyway" does, whatever overlaps it ends.
pub fn revise_plan(author: TestClient, id: Str, change: fn(edit Outline)) {
  _ = author.send(Server.plans.revise(id, plan_edit(author, id, change)))
}

// The edit that leaves a plan with just these regions.
pub fn regions_edit(author: TestClient, id: Str, regions: [Str]) -> Edit<Outline> {
  team = author.send(Server.lists.all())
  plan_edit(author, id, outline => outline.regions = regions.map(name => id_named(team, name)))
}

pub fn set_regions(author: TestClient, id: Str, regions: [Str]) {
  _ = author.send(Server.plans.revise(id, regions_edit(author, id, regions)))
}

pub fn withdraw_plan(author: TestClient, id: Str) {
  author.send(Server.plans.withdraw(id, Seen.of(author.send(Server.plans.one(id)).outline)))
}

// ## Overlaps

// The regions, with the subject and the months only if those aren't the usual ones.
pub fn in_words(scope: NamedScope?) -> Text {
  NamedScope { subject, regions, months: span } = scope else return "nothing"
  about: Text = if subject == ice { "" } else { "{subject} in " }
  during: Text = if span == usual_months { "" } else { ", {span.label()}" }
  "{about}{regions.map(region => region.name).join(", ")}{during}"
}

// What each of their overlaps shares, newest first. A closed record has "nothing".
pub fn shared_with(author: TestClient) -> List<Text> {
  author.send(Server.overlaps.mine()).map(it => in_words(it.shared))
}

pub fn newest_overlap_id(author: TestClient) -> Text {
  copy author.send(Server.overlaps.mine())[0].id
}

pub fn stage(author: TestClient, id: Str) -> Stage { author.send(Server.overlaps.one(id)).stage }

// ## Meeting and deciding

// The call that this author's page would make if it were opened now.
pub fn answering(author: TestClient, id: Str, choice: Answer) -> ExportCall<()> {
  shown = author.send(Server.overlaps.one(id))
  question = Question { shared: shown.shared, own_answer: shown.own_answer }
  Server.meetings.answer(id, Seen.of(question), choice)
}

pub fn say(author: TestClient, id: Str, choice: Answer) {
  author.send(answering(author, id, choice))
}

pub fn introduce(asker: TestClient, asked: TestClient, id: Str) {
  for author in [asker, asked] { say(author, id, :yes) }
}

pub fn seen_by(author: TestClient, id: Str) -> Seen<ShownProposal?> {
  Seen.of(author.send(Server.overlaps.one(id)).proposal)
}

pub fn propose_as(author: TestClient, id: Str, outcome: Outcome, note: Note = "") {
  author.send(Server.decisions.propose(id, seen_by(author, id), outcome, note))
}

pub fn confirm_as(author: TestClient, id: Str) {
  author.send(Server.decisions.confirm(id, seen_by(author, id)))
}

pub fn take_back_as(author: TestClient, id: Str) {
  author.send(Server.decisions.take_back(id, seen_by(author, id)))
}

// ## Teams to start from

pub data Pair { ann: TestClient, bo: TestClient, anns_plan: Text, bos_plan: Text, id: Text }

// Ann and Bo share Greenland, by default for the usual months, and each has a region and some
// months besides. `id` is their overlap's, and the mail about it has been sent.
pub fn overlapping_pair(anns_months: Span = years(2005, 2015)) -> Pair {
  (ann, bo) = (joined("ann"), joined("bo"))
  anns_plan = registered(ann, "Melt seasons", ["Alaska", "Greenland"], anns_months)
  bos_plan = registered(bo, "Firn and runoff", ["Patagonia", "Greenland"], years(2010, 2020))
  wait(20s)
  Pair { ann, bo, anns_plan, bos_plan, id: newest_overlap_id(ann) }
}

// The same, once they've met.
pub fn introduced_pair() -> Pair {
  pair = overlapping_pair()
  introduce(pair.ann, pair.bo, pair.id)
  pair
}

// The same, once they've also decided to continue separately, and been mailed of that.
pub fn decided_pair() -> Pair {
  pair = introduced_pair()
  propose_as(pair.ann, pair.id, :continue_separately)
  confirm_as(pair.bo, pair.id)
  wait(20s)
  pair
}

pub const thwaites = "Thwaites Glacier"

// Ann's glacier lies inside nothing, so only Bo and Cy overlap.
pub fn with_loose_glacier() -> (TestClient, TestClient, TestClient) {
  (ann, bo, cy) = (joined("ann"), joined("bo"), joined("cy"))
  list_region(thwaites)
  for (author, region) in [(ann, thwaites), (bo, "Antarctica"), (cy, "East Antarctica")] {
    _ = plan_for(author, [region])
  }

  (ann, bo, cy)
}

// ## Mail

pub const found = "Another plan overlaps one of yours"
pub const grown = "An overlap has grown"
pub const requested = "Another author would like to meet"

// A mail about one overlap, as `mail_to` gives it.
pub fn mail_about(id: Str, headline: Str) -> Text {
  "{headline}. https://app.example/overlaps/{id}"
}

// The two mails that are about no one overlap.
pub const more_news = "There's more news about your overlaps. https://app.example/overlaps"

pub const missed =
  "There was news about your overlaps while your account was disabled. https://app.example/overlaps"

// Each mail to them about an overlap, as one line.
pub fn mail_to(name: Str, since: Checkpoint) -> List<Text> {
  wait(20s)
  bodies = since.outgoing_calls("MAIL {name}@example.com").map(call => last_as_reply([call]).body)
  bodies
    .filter(body => body.contains("/overlaps"))
    .map(body => body.lines().filter(line => not line.is_blank()).join(" "))
}

pub fn headlines_to(name: Str, since: Checkpoint) -> List<Text> {
  mail_to(name, since).map(line => Text(line.cut('.').0))
}

// The headlines of what Ann, Bo and Cy have each been mailed.
pub fn mailed(since: Checkpoint) -> List<List<Text>> {
  ["ann", "bo", "cy"].map(name => headlines_to(name, since))
}

// ## The page

pub fn sign_in_by_form(tab: BrowserTab, name: Str, password: Str) {
  tab.type("Email", "{name}@example.com")
  tab.type("Password", password)
  tab.click("Sign in")
}

pub fn open_edit_form(author: TestClient, plan_id: Str) -> BrowserTab {
  author.open_tab("/plans/{plan_id}/edit")
}

pub fn add_region(tab: BrowserTab, search: Str) {
  tab.type("Regions", search)
  tab.press("enter")
}

pub fn remove_region(tab: BrowserTab, name: Str) { tab.click("Remove: {name}") }
