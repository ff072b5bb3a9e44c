// The terms that claims about a waitlist are written in, and the lemmas about them. None of this is
// compiled.

part of waitlist

pub spec fn Waitlist.queue_size(self) -> Int { @queue.waiting().size }

// Whether its offers are of the ledger's pack types, and its queue's turns are current.
pub spec fn Waitlist.is_in_step_with(self, ledger: Ledger) -> Bool {
  ledger.is_in_step_with(@queue) and every offer in @offers { is_offer(ledger, offer) }
}

// Whether each recipient that would gain by one of the offers is in the queue if it has changed,
// and otherwise no further on than the hopeful.
pub spec fn Waitlist.is_true_of(self, ledger: Ledger, changed: Set<Int>) -> Bool {
  opaque

  claim if result { @is_in_step_with(ledger) }

  @is_in_step_with(ledger)
    and is_first_hopeful(@hopeful, ledger, changed, @offers)
    and every who: Int { @accounts_for(who, ledger, changed) }
}

// The same, while one recipient is out of the waitlist to take its turn. If that's the hopeful, the
// next has yet to be found.
pub spec fn Waitlist.is_true_without(self, absent: Int, ledger: Ledger, changed: Set<Int>) -> Bool {
  opaque

  claim if result { ledger.has_recipient(absent) }

  ledger.has_recipient(absent)
    and @is_in_step_with(ledger)
    and not @queue.has(absent)
    and ((@hopeful is some(turn) and turn.recipient == absent)
      or (changed.has(absent) and is_first_hopeful(@hopeful, ledger, changed, @offers)))
    and every who: Int { who == absent or @accounts_for(who, ledger, changed) }
}

// Whether a recipient is in the queue only if it has changed, and is there if it would also gain.
spec fn Waitlist.accounts_for(self, recipient: Int, ledger: Ledger, changed: Set<Int>) -> Bool {
  if @queue.has(recipient) {
    changed.has(recipient)
  } else {
    not changed.has(recipient) or not gains_by_any(ledger, recipient, @offers)
  }
}

// Whether a turn is that of the worst covered who hasn't changed and would gain by one of some
// offers, or there's no such recipient.
pub spec fn is_first_hopeful(
  hopeful: Turn?,
  ledger: Ledger,
  changed: Set<Int>,
  offers: [Offer],
) -> Bool {
  (hopeful is not some(turn)
      or (ledger.is_current(turn)
        and not changed.has(turn.recipient)
        and gains_by_any(ledger, turn.recipient, offers)))
    and every who: Int {
      if not changed.has(who) and gains_by_any(ledger, who, offers) {
        hopeful is some(first) and ledger.is_ahead(first, who)
      }
    }
}

// What a recipient does in its turn leaves the others' places as they were.
pub proof fn others_keep_their_places(
  waitlist: Waitlist,
  absent: Int,
  earlier: Ledger,
  later: Ledger,
  was_changed: Set<Int>,
  changed: Set<Int>,
) {
  require waitlist.is_true_without(absent, earlier, was_changed)
  require identical(later.request, earlier.request)
    and only_changes(earlier.holdings, later.holdings, absent)
  require every who: Int { changed.has(who) == (who == absent or was_changed.has(who)) }
  claim waitlist.is_true_without(absent, later, changed)

  others_gain_alike(earlier, later, absent, waitlist.offers)
}

proof fn others_gain_alike(earlier: Ledger, later: Ledger, mover: Int, offers: [Offer]) {
  require identical(later.request, earlier.request)
    and only_changes(earlier.holdings, later.holdings, mover)
  claim every who: Int {
    who == mover or gains_by_any(later, who, offers) == gains_by_any(earlier, who, offers)
  }

  claim every turn: Turn {
    turn.recipient == mover or later.is_current(turn) == earlier.is_current(turn)
  }

  claim every turn: Turn {
    every who: Int {
      who == mover or later.is_ahead(turn, who) == earlier.is_ahead(turn, who)
    }
  }
}
