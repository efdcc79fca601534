// The terms that the history's claims use. Those that state a promise look only at the events, as a
// subscriber would. `index_is_right` and `may_come_next` tie them to the table `latest`.
part of history

spec fn History.is_verdict_at(self, position: Int) -> Bool {
  @events.row(position) is some(event) and event.body is :verdict(_, _)
}

spec fn History.is_about(self, position: Int, claim_id: Text) -> Bool {
  @events.row(position) is some(event) and event.claim_id == claim_id
}

pub spec fn History.has_id(self, id: EventId) -> Bool {
  @events.row(id.position) is some(event) and event.stamp.tag == id.tag
}

// Whether the event at `position` is a tombstone for the one at `target`.
spec fn History.withdraws(self, position: Int, target: Int) -> Bool {
  @events.row(position) is some(event)
    and event.body is :tombstone(tombstone)
    and tombstone.withdraws.position == target
    and @has_id(tombstone.withdraws)
}

// A verdict stands from when it's published until a tombstone names it.
spec fn History.stands(self, id: EventId) -> Bool {
  @has_id(id)
    and @is_verdict_at(id.position)
    and every position: Int { not @withdraws(position, id.position) }
}

// Whether a claim may be given a verdict by someone who last saw the event `seen` on it.
spec fn History.is_open(self, claim_id: Text, seen: EventId?) -> Bool {
  id = seen else return every position: Int { not @is_about(position, claim_id) }
  @has_id(id)
    and @is_about(id.position, claim_id)
    and not @is_verdict_at(id.position)
    and every later: Int {
      if later > id.position { not @is_about(later, claim_id) }
    }
}

// Whether these are the very next events after `position`, in order, and there's at least one
// unless the history has no more.
pub spec fn History.come_next(self, position: Int, entries: [Entry]) -> Bool {
  entries.is_empty() == (position >= @last) and every i, entry in entries {
    entry.position == position + 1 + i and @events.row(entry.position) == entry.event
  }
}

// Whether `found` is the newest event on a claim, or is none because the claim has no events.
pub spec fn History.is_newest_on(self, claim_id: Text, found: Entry?) -> Bool {
  entry = found else return every position: Int { not @is_about(position, claim_id) }
  @events.row(entry.position) == entry.event
    and entry.event.claim_id == claim_id
    and every later: Int {
      if later > entry.position { not @is_about(later, claim_id) }
    }
}

// Whether the newest event is this one, and has this id.
spec fn History.ends_with(self, id: EventId, event: Event) -> Bool {
  id.position == @last and @has_id(id) and @events.row(@last) == event
}

spec fn History.has_no_gaps(self) -> Bool {
  every position: Int {
    (@events.row(position) is not none) == (1 <= position <= @last)
  }
}

// Someone who reads the events in order meets a verdict's tombstone no later than any other event
// on its claim, and so never has two verdicts on one claim.
spec fn History.withdraws_before_replacing(self) -> Bool {
  every earlier: Int {
    every later: Int {
      if earlier < later
          and @is_verdict_at(earlier)
          and @events.row(later) is some(event)
          and @is_about(earlier, event.claim_id) {
        any between: Int { earlier < between <= later and @withdraws(between, earlier) }
      }
    }
  }
}

// A tombstone names an earlier verdict on its own claim.
spec fn History.tombstones_name_verdicts(self) -> Bool {
  every position: Int {
    if @events.row(position) is some(event) and event.body is :tombstone(tombstone) {
      target = tombstone.withdraws.position
      target < position and @is_verdict_at(target) and @is_about(target, event.claim_id)
    }
  }
}

// No verdict is withdrawn twice, so of all who try to correct or retract it, only one can win.
spec fn History.withdraws_only_once(self) -> Bool {
  every target: Int {
    every first: Int {
      every second: Int {
        if @withdraws(first, target) and @withdraws(second, target) { first == second }
      }
    }
  }
}

spec fn History.index_is_right(self) -> Bool {
  is_newest = every position: Int {
    if @events.row(position) is some(event) {
      @latest.row(event.claim_id) is some(newest) and position <= newest
    }
  }

  is_newest and every claim_id: Text {
    if @latest.row(claim_id) is some(newest) { @is_about(newest, claim_id) }
  }
}

pub spec fn History.is_valid(self) -> Bool {
  @has_no_gaps()
    and @withdraws_before_replacing()
    and @tombstones_name_verdicts()
    and @withdraws_only_once()
    and @index_is_right()
}

// Neither half of a correction is there without the other: a tombstone that promises a replacement
// is followed by it, and a replacement follows the tombstone that promised it. This isn't part of
// `is_valid`, which also holds between a correction's two appends.
spec fn History.has_whole_corrections(self) -> Bool {
  every position: Int {
    if @events.row(position) is some(event) {
      match event.body {
        :tombstone(tombstone) => tombstone.replaced_by is none or @is_correction_at(position)
        :verdict(_, replaces) => replaces is none or @is_correction_at(position - 1)
      }
    }
  }
}

// Whether the events at `position` and the one after are a tombstone and its replacement.
spec fn History.is_correction_at(self, position: Int) -> Bool {
  @events.row(position) is some(first)
    and @events.row(position + 1) is some(second)
    and first.body is :tombstone(tombstone)
    and second.body is :verdict(_, replaces)
    and replaces == tombstone.withdraws
    and tombstone.replaced_by is some(id)
    and id.position == position + 1
    and @has_id(id)
    and first.claim_id == second.claim_id
    and first.stamp == second.stamp
}

// Only new verdicts are held to this, since a history may have older ones with invisible text.
spec fn History.adds_no_blank_verdict(self, before: History) -> Bool {
  every position: Int {
    if @events.row(position) is some(event) and event.body is :verdict(verdict, _) {
      before.events.row(position) == event or verdict.is_filled_in()
    }
  }
}

// A tombstone may come next if it names its claim's current verdict, and a verdict if its claim has
// none.
spec fn History.may_come_next(self, event: Event) -> Bool {
  newest = @latest.row(event.claim_id) else 0
  match event.body {
    :verdict(_, _) => not @is_verdict_at(newest)
    :tombstone(tombstone) => @is_verdict_at(newest)
      and tombstone.withdraws.position == newest
      and @has_id(tombstone.withdraws)
  }
}

pub proof fn new_history_is_valid() {
  claim History {}.is_valid() and History {}.has_whole_corrections()
  claim History {}.tombstones_have_topics()
}

// ## Selections

spec fn History.has_topic(self, position: Int, topic: Topic) -> Bool {
  @events.row(position) is some(event) and event.topics.has(topic)
}

// Whether the verdict that a tombstone withdraws, or the one that replaces it, has this topic.
spec fn History.either_side_has(self, tombstone: Tombstone, topic: Topic) -> Bool {
  @has_topic(tombstone.withdraws.position, topic)
    or (tombstone.replaced_by is some(id) and @has_topic(id.position, topic))
}

// This also holds of a history that was saved before there were topics, where no event has any.
spec fn History.tombstones_have_topics(self) -> Bool {
  every position: Int {
    if @events.row(position) is some(event) and event.body is :tombstone(tombstone) {
      every topic: Topic {
        event.topics.has(topic) == @either_side_has(tombstone, topic)
      }
    }
  }
}

pub spec fn History.is_ready_for_selections(self) -> Bool {
  @is_valid() and @has_whole_corrections() and @tombstones_have_topics()
}

// A selection only looks at one event, but picks just those that README.md says it does.
pub proof fn selects_by_claim_or_topic(history: History, selection: Selection, position: Int) {
  require history.is_ready_for_selections()
  claim if history.events.row(position) is some(event) {
    selection.has(event) == match selection {
      :everything => true
      :only(topics, claims) => claims.has(event.claim_id) or any topic: Topic {
        topics.has(topic) and match event.body {
          :verdict(_, _) => history.has_topic(position, topic)
          :tombstone(tombstone) => history.either_side_has(tombstone, topic)
        }
      }
    }
  }
}

spec fn History.is_sent_to(self, selection: Selection, position: Int) -> Bool {
  @events.row(position) is some(event) and selection.has(event)
}

// No selection leaves a withdrawn verdict on display, or has a replacement without its tombstone.
pub proof fn no_withdrawal_is_missed(
  history: History,
  selection: Selection,
  position: Int,
  target: Int,
) {
  require history.is_ready_for_selections()
  claim if history.withdraws(position, target) and history.is_sent_to(selection, target) {
    history.is_sent_to(selection, position)
  }

  claim if history.is_correction_at(position) and history.is_sent_to(selection, position + 1) {
    history.is_sent_to(selection, position)
  }
}

// ## Skipping withdrawn verdicts

spec fn History.is_withdrawn(self, target: Int) -> Bool {
  any position: Int { @withdraws(position, target) }
}

// Whether `skip_withdrawn` spares a subscriber the event at this position.
spec fn History.is_left_out(self, filter: Filter, position: Int) -> Bool {
  filter.skips_withdrawn_in is some(range)
    and position <= range.through
    and @events.row(position) is some(event)
    and match event.body {
      :verdict(_, _) => @is_withdrawn(position)
      :tombstone(tombstone) => tombstone.withdraws.position > range.after
        and not (tombstone.replaced_by is some(id)
          and @is_sent_to(filter.selection, id.position)
          and not @is_withdrawn(id.position))
    }
}

spec fn History.passes(self, filter: Filter, position: Int) -> Bool {
  @is_sent_to(filter.selection, position) and not @is_left_out(filter, position)
}

// Only the search for withdrawn verdicts depends on the history's rules.
spec fn History.can_apply(self, filter: Filter) -> Bool {
  filter.skips_withdrawn_in is none or (@is_valid() and @has_whole_corrections())
}

spec fn History.has_all(self, entries: [Entry]) -> Bool {
  every entry in entries { @events.row(entry.position) == entry.event }
}

// Whether, of these saved entries, `picked` has the positions of just those that pass the filter.
pub spec fn History.picks_just(self, entries: [Entry], filter: Filter, picked: Set<Int>) -> Bool {
  if @can_apply(filter) and @has_all(entries) {
    every entry in entries {
      picked.has(entry.position) == @passes(filter, entry.position)
    }
  }
}

// Whether this history has all the events of an earlier one, as every later state does.
spec fn History.continues(self, earlier: History) -> Bool {
  every position: Int {
    if earlier.events.row(position) is some(event) { @events.row(position) == event }
  }
}

// Whether this was the history when a subscriber with this filter asked to skip withdrawn verdicts.
spec fn History.is_start_of(self, filter: Filter) -> Bool {
  @is_ready_for_selections() and filter.skips_withdrawn_in is some(range) and range.through == @last
}

// These hold of every read, however much has been saved since the subscription began.
pub proof fn only_withdrawn_verdicts_are_skipped(
  start: History,
  now: History,
  filter: Filter,
  id: EventId,
) {
  require start.is_start_of(filter) and now.is_ready_for_selections() and now.continues(start)
  claim if start.is_withdrawn(id.position) { not now.passes(filter, id.position) }
  claim if now.stands(id) or id.position > start.last {
    now.passes(filter, id.position) == now.is_sent_to(filter.selection, id.position)
  }

  claim if now.is_correction_at(id.position - 1) and now.passes(filter, id.position) {
    now.passes(filter, id.position - 1)
  }
}

// Skipping leaves no withdrawn verdict on display, whether an earlier read sent it or the
// subscriber had it already.
pub proof fn no_needed_tombstone_is_skipped(
  start: History,
  earlier: History,
  now: History,
  filter: Filter,
  position: Int,
  target: Int,
) {
  require start.is_start_of(filter) and earlier.continues(start) and now.continues(earlier)
  require now.is_ready_for_selections() and now.withdraws(position, target)
  claim if earlier.passes(filter, target) { now.passes(filter, position) }
  claim if filter.skips_withdrawn_in is some(range)
      and target <= range.after
      and now.is_sent_to(filter.selection, target) {
    now.passes(filter, position)
  }
}
