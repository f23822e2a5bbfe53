import server/scenarios { Checkpoint, checkpoint, last_as_reply, wait }
import ./decisions { confirm_as, propose_as }
import ./main { play_with_lists }
import ./meetings { say }
import ./overlaps { Pair, overlapping_pair }

with scenarios

// Each mail to them about an overlap, as one line.
fn mail_to(name: Str, since: Checkpoint) -> List<Text> {
  wait(20s)
  bodies = since.outgoing_calls("MAIL {name}@example.com").map(call => last_as_reply([call]).body)
  bodies
    .filter(body => body.contains("/overlaps/"))
    .map(body => body.lines().filter(line => not line.is_blank()).join(" "))
}

test "each step is mailed to the other author, with a link and nothing else" {
  play_with_lists(() => {
    since = checkpoint()
    Pair { ann, bo, id, .. } = overlapping_pair()
    say(ann, id, :yes)
    say(bo, id, :yes)
    propose_as(ann, id, :join_forces, "Ann leads.")
    confirm_as(bo, id)

    link: Text = "https://app.example/overlaps/{id}"
    expect mail_to("ann", since).sorted() == [
      "Another plan overlaps one of yours. {link}",
      "You have both agreed to meet. {link}",
      "Your proposal has been confirmed. {link}",
    ]
    expect mail_to("bo", since).sorted() == [
      "Another author would like to meet. {link}",
      "There's a proposal for you to confirm. {link}",
    ]
  })
}

test "someone who has declined isn't asked again" {
  play_with_lists(() => {
    since = checkpoint()
    Pair { ann, bo, id, .. } = overlapping_pair()
    for _ in 0..2 { say(ann, id, :yes) }
    say(bo, id, :no)
    say(ann, id, :unanswered)
    say(ann, id, :yes)
    expect mail_to("bo", since).size == 1
  })
}
