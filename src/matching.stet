// Keeps the overlaps in step with the plans. They're saved, and not worked out when they're asked
// for, so that no query ever has to look inside someone else's plan.
part of state

// Why overlaps are being brought up to date.
type Cause = plan_changed | region_moved

// Call this in the change that adds, edits or removes the plan.
pub fn State.match_plan(edit self, edit tx: saved_state.Tx, plan_id: Str) {
  claim identical(self, State { ..old self, overlaps: @overlaps })
  claim every id: Text {
    (was, now) = ((old @overlaps).row(id), @overlaps.row(id))
    is_kept_or_fresh(@terms, @plans, was, now) or is_refreshed(@terms, @plans, was, now)
  }

  claim if (old self).is_in_step_but_for(plan_id) { @is_in_step() }

  recorded = @overlaps.all_with_key(it => it.plan, plan_id).keys()
  @announce(edit tx, @add_overlaps(tx.now, plan_id), :plan_changed)
  spec added = self
  prove if (old self).is_in_step_but_for(plan_id) { @is_in_step_but_for(plan_id) }
  prove every a: Text { @misses_no_overlap(a, plan_id) } by {
    overlapping_is_mutual(@terms, @plans, a, plan_id)
  }

  @refresh_overlaps(edit tx, recorded, :plan_changed)
  prove every a: Text {
    every b: Text {
      if added.misses_no_overlap(a, b) { @misses_no_overlap(a, b) }
    }
  }
}

// Call this in the change that moves a region.
pub fn State.match_move(edit self, edit tx: saved_state.Tx) {
  claim identical(self, State { ..old self, overlaps: @overlaps })
  claim every id: Text {
    (was, now) = ((old @overlaps).row(id), @overlaps.row(id))
    is_kept_or_fresh(@terms, @plans, was, now) or is_refreshed(@terms, @plans, was, now)
  }

  claim if (old self).closes_only_introductions() { @is_in_step() }

  var added = List<Text>()
  (plan_ids, recorded) = (@plans.all().keys(), @overlaps.all().keys())
  for done, plan_id in plan_ids {
    invariant identical(self, State { ..old self, overlaps: @overlaps })
    invariant every id: Text {
      is_kept_or_fresh(@terms, @plans, (old @overlaps).row(id), @overlaps.row(id))
    }

    invariant every a in plan_ids[..done] {
      every b: Text { @misses_no_overlap(a, b) }
    }

    added.append(@add_overlaps(tx.now, plan_id))
  }

  spec complete = self
  prove every a: Text {
    every b: Text { @misses_no_overlap(a, b) }
  }

  // Mail in the order that they were found would tell an author which plan was registered first.
  @announce(edit tx, added.sorted(), :region_moved)
  @refresh_overlaps(edit tx, recorded, :region_moved)
  prove every a: Text {
    every b: Text {
      if complete.misses_no_overlap(a, b) { @misses_no_overlap(a, b) }
    }
  }
}

// Returns the new overlaps' ids.
fn State.add_overlaps(edit self, time: Moment, plan_id: Str) -> List<Text> {
  claim identical(self, State { ..old self, overlaps: @overlaps })
  claim every id: Text {
    is_kept_or_fresh(@terms, @plans, (old @overlaps).row(id), @overlaps.row(id))
  }

  claim every other_id: Text { @misses_no_overlap(plan_id, other_id) }

  var added = List<Text>()
  maker = ids.Maker(time)
  unrecorded = @unrecorded_overlaps(plan_id)
  for done, found in unrecorded {
    invariant every id: Text {
      is_kept_or_fresh(@terms, @plans, (old @overlaps).row(id), @overlaps.row(id))
    }

    invariant every i in 0..done {
      any id: Text { identical(@overlaps.row(id), some(unrecorded[i])) }
    }

    id = maker.id_for(found.second.plan_id)
    @overlaps.insert(id, found)
    added.push(id)
  }

  added
}

fn State.announce(self, edit tx: saved_state.Tx, added: [Text], cause: Cause) {
  for id in added {
    found = @overlaps.get(id) else panic("it has just been added")
    tell_authors(edit tx, id, found, :found, cause)
  }
}

// An author isn't told of what their own edit did. A move is news to both, even if one made it.
fn tell_authors(edit tx: saved_state.Tx, id: Str, row: Overlap, news: News, cause: Cause) {
  (own, other) = (row.own_side(tx.user_id), row.other_side(tx.user_id))
  notices.send(edit tx, other.author_id, id, news)
  if cause is :region_moved { notices.send(edit tx, own.author_id, id, news) }
}

// The overlaps of this plan that have no row yet, or only closed ones.
fn State.unrecorded_overlaps(self, plan_id: Str) -> List<Overlap> {
  claim every new in result {
    new.first.plan_id == plan_id and is_fresh(@terms, @plans, new)
  }

  claim every other_id: Text {
    @misses_no_overlap(plan_id, other_id) or any new in result { new.second.plan_id == other_id }
  }

  changed = @plans.get(plan_id) else return []
  var found = List<Overlap>()
  for row in @plans.all() {
    invariant every id: Text {
      _rest.rows_left().has(id)
        or @misses_no_overlap(plan_id, id)
        or any new in found { new.second.plan_id == id }
    }

    (other_id, other) = (row.key(), row.value())
    shared = compare_sealed(@terms, changed, other) else continue
    if @overlaps.find(it => it.pair, pair_key(plan_id, other_id)) is not none { continue }

    first = Side { author_id: changed.owner, plan_id }
    second = Side { author_id: other.owner, plan_id: other_id }
    found.push(Overlap { first, second, shared })
  }

  found
}

fn State.refresh_overlaps(edit self, edit tx: saved_state.Tx, recorded: [Text], cause: Cause) {
  proved require recorded.strictly_sorted((a, b) => a < b)
  claim identical(self, State { ..old self, overlaps: @overlaps })
  claim every id: Text {
    was = (old @overlaps).row(id)
    if recorded.has(id) {
      is_refreshed(@terms, @plans, was, @overlaps.row(id))
    } else {
      identical(@overlaps.row(id), was)
    }
  }

  for done, id in recorded {
    invariant identical(self, State { ..old self, overlaps: @overlaps })
    invariant every key: Text {
      was = (old @overlaps).row(key)
      if recorded[..done].has(key) {
        is_refreshed(@terms, @plans, was, @overlaps.row(key))
      } else {
        identical(@overlaps.row(key), was)
      }
    }

    @refresh_overlap(edit tx, id, cause)
  }
}

fn State.refresh_overlap(edit self, edit tx: saved_state.Tx, id: Str, cause: Cause) {
  // An edit is mailed exactly when it shows a month or a region that's outside all that has been
  // shared so far, and a move when a region is in the shared part for the first time.
  spec was = (old @overlaps).row(id)
  claim notices.send called == match cause {
    :plan_changed => not plan.adds_nothing(@terms, @overlaps.row(id)?.shared, was?.shared_so_far())
    :region_moved =>
      not plan.is_within_ignoring_nesting(@overlaps.row(id)?.shared, was?.shared_so_far())
  }

  claim before notices.send(_, recipient_id, overlap_id, news) {
    overlap_id == id
      and news is :grown
      and was is some(row)
      and (recipient_id == own_then_other(row, (old tx).user_id).1.author_id
        or (cause is :region_moved and is_author(was, recipient_id)))
  }

  claim if cause is :region_moved and notices.send called and was is some(row) {
    notices.send(recipient_id: row.first.author_id) called
      and notices.send(recipient_id: row.second.author_id) called
  }

  saved = @overlaps.get(id) else return
  if saved.is_closed() { return }

  (shared, so_far) = (@shared_now(saved), saved.shared_so_far())
  if shared is none and saved.introduction is none {
    @overlaps.remove(id)
  } else if shared != saved.shared {
    @overlaps.put(id, Overlap { ..saved, shared, shared_earlier: so_far })
    is_old_news = match cause {
      :plan_changed => plan.is_within_counting_nesting(@terms, shared, so_far)
      :region_moved => plan.is_within_ignoring_nesting(shared, so_far)
    }

    if not is_old_news { tell_authors(edit tx, id, saved, :grown, cause) }
  }
}

fn State.shared_now(self, saved: Overlap) -> Scope? {
  claim is_comparison(@terms, @plans, saved.first.plan_id, saved.second.plan_id, result)

  compare_sealed(@terms, try @plans.get(saved.first.plan_id), try @plans.get(saved.second.plan_id))
}

// Looks inside two people's plans, and lets out only what's in both.
pub fn compare_sealed(terms: Terms, a: Private<Plan>, b: Private<Plan>) -> Scope? {
  claim if a.owner == b.owner { result is none }
  claim match result {
    some(shared) => is_sealed_part(terms, a, b, shared)
    none => not do_sealed_overlap(terms, a, b)
  }

  if a.owner == b.owner { return none }
  first = try a.read(private_rows.read_as(a.owner))
  second = try b.read(private_rows.read_as(b.owner))
  plan.shared_part(terms, first.scope, second.scope)
}
