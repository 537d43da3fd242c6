// The rules that every change has to follow, whichever mutation or job makes it. If one is broken,
// nothing is saved. Each `proved require` has `stet prove` show that no code can break its rule.
part of state

pub State is saved_state.Stored {
  keeps_members = true
  keeps_jobs = true
  staff_role = Role.admin.rank()  // The lowest rank for an export that takes `Staff`.

  fn rules(before: State, after: State, edit tx: saved_state.Tx) {
    State {
      employees,
      transfers,
      groups,
      announcements,
      wordings,
      former_audiences,
      acknowledgments,
      entered_at,
      daily_mails,
      drafts,
    } = after

    is_admin = tx.role >= Role.admin.rank()

    admin_keeps_records = transfers.all_changes(before.transfers, (_, _, _) => is_admin)
      and employees.all_changes(before.employees, (_, _, _) => is_admin)

    kept_records =
      tx.keeps_rule("only an administrator changes people's records", admin_keeps_records)
    proved require kept_records

    // A proof can't see the accounts, so this one is only checked. The claims in main.stet show
    // that an account only goes when its unused invitation is withdrawn.
    records_stay = employees.all_changes(before.employees, (id, _, now) => {
      now is not none or tx.members.get(id) is none
    })

    tx.guard_rule("a record is only removed with its account", records_stay)

    moves_stay = transfers.all_changes(before.transfers, (key, was, now) => {
      was is none or (now is none and not employees.has(key.0))
    })

    kept_moves = tx.keeps_rule("a move never changes, and only goes with its record", moves_stay)
    proved require kept_moves

    admin_keeps_groups = groups.all_changes(before.groups, (_, _, _) => is_admin)
    kept_groups = tx.keeps_rule(
      "only an administrator changes the departments and locations",
      admin_keeps_groups,
    )
    proved require kept_groups

    // Otherwise a department could stop being one without being removed.
    kinds_are_fixed = groups.all_changes(before.groups, (_, was, now) => {
      was is none or now is none or was?.kind == now?.kind
    })

    kept_kinds = tx.keeps_rule("a group keeps its kind", kinds_are_fixed)
    proved require kept_kinds

    is_publisher = tx.role >= Role.publisher.rank()
    publishers_write = announcements.all_changes(before.announcements, (_, _, _) => is_publisher)
      and wordings.all_changes(before.wordings, (_, _, _) => is_publisher)
      and former_audiences.all_changes(before.former_audiences, (_, _, _) => is_publisher)
    kept_publishers = tx.keeps_rule("only a publisher changes announcements", publishers_write)
    proved require kept_publishers

    // Its groups have to exist too, so this keeps an audience no longer than the company's lists.
    are_concise = announcements.all_new_values(
      before.announcements,
      announcement => announcement.audience,
      addressed => not addressed.has_repeats(),
    )
    kept_concise = tx.keeps_rule("an audience names each group once", are_concise)
    proved require kept_concise

    history_is_fixed = wordings.all_old_rows(before.wordings, _ => false)
      and announcements.all_changes(before.announcements, (_, was, now) => {
        earlier = was else return true
        now is some(later) and only_grew(earlier.versions, later.versions)
      })

    kept_history = tx.keeps_rule("a published version never changes", history_is_fixed)
    proved require kept_history

    are_current = announcements.all_changes(before.announcements, (_, was, now) => {
      later = now else return true
      known = was?.versions.size else 0
      known >= later.versions.size or later.versions[known..].all(version => version.at == tx.now)
    })

    kept_version_dates = tx.keeps_rule("a new version is dated now", are_current)
    proved require kept_version_dates

    // These two make `was_addressed` true to what happened: nothing is made up, and nothing missed.
    were_real = former_audiences.all_changes(before.former_audiences, (key, was, now) => {
      before.announcements.get(key.0) is some(earlier)
        and key.1 == earlier.versions.size
        and now?.audiences == (was?.audiences else []) + [earlier.audience]
    })

    kept_real = tx.keeps_rule("a version only gains an audience that it had", were_real)
    proved require kept_real

    are_remembered = announcements.all_changes(before.announcements, (id, was, now) => {
      (some(earlier), some(later)) = (was, now) else return true
      number = earlier.versions.size
      (later.versions.size == number and later.audience == earlier.audience)
        or former_audiences.get((id, number))?.audiences.last() == earlier.audience
    })

    kept_former = tx.keeps_rule("a version's audience is remembered", are_remembered)
    proved require kept_former

    // These two do the same for `own_due`.
    are_real_entries = entered_at.all_changes(before.entered_at, (key, _, now) => {
      at = now else return not employees.has(key.0)
      at == tx.now and enters(before, after, key.1, key.0)
    })

    kept_entries = tx.keeps_rule("only entering an audience is an entry", are_real_entries)
    proved require kept_entries

    moves_are_noted = employees.all_changes(before.employees, (employee_id, _, _) => {
      announcements.all().keys().all(id => is_noted(before, after, tx.now, id, employee_id))
    })

    readdressings_are_noted = announcements.all_changes(before.announcements, (id, was, now) => {
      was?.audience == now?.audience
        or employees.all().keys().all(who => is_noted(before, after, tx.now, id, who))
    })

    kept_noted = tx.keeps_rule("every entry is noted", moves_are_noted and readdressings_are_noted)
    proved require kept_noted

    archived_is_fixed = announcements.all_changes(before.announcements, (_, was, now) => {
      (some(earlier), some(later)) = (was, now) else return true
      earlier.archived_at is none
        or later == Announcement {
          ..earlier,
          archived_at: later.archived_at,
          restored_at: later.restored_at,
        }
    })

    kept_archived = tx.keeps_rule("an archived announcement is only restored", archived_is_fixed)
    proved require kept_archived

    restorings_are_dated = announcements.all_changes(before.announcements, (_, was, now) => {
      (some(earlier), some(later)) = (was, now) else return true
      is_restored = earlier.archived_at is not none and later.archived_at is none
      later.restored_at == if is_restored { some(tx.now) } else { earlier.restored_at }
    })

    kept_restorings =
      tx.keeps_rule("each restoring is noted, and nothing else as one", restorings_are_dated)
    proved require kept_restorings

    are_spaced = announcements.all_changes(before.announcements, (_, was, now) => {
      if now?.reminded_at == was?.reminded_at { return true }
      if now?.reminded_at != tx.now { return false }
      earlier = was else return true
      last = earlier.reminded_at else return true
      tx.now >= last + 24h or earlier.versions.any(it => it.kind == :substantial and it.at > last)
    })

    kept_spacing =
      tx.keeps_rule("reminders are 24 hours or a substantial revision apart", are_spaced)
    proved require kept_spacing

    only_own = acknowledgments.all_changes(before.acknowledgments, (key, _, _) => {
      key.1 == tx.user_id and after.is_asked(key.0, key.1)
    })

    kept_own = tx.keeps_rule("people acknowledge only for themselves, when asked", only_own)
    proved require kept_own

    only_current = acknowledgments.all_changes(before.acknowledgments, (key, _, _) => {
      after.standing(key.0, key.1) == :acknowledged
    })

    kept_current = tx.keeps_rule("nobody acknowledges superseded wording", only_current)
    proved require kept_current

    // Otherwise an employee could open a hidden version by acknowledging it.
    only_addressed = acknowledgments.all_changes(before.acknowledgments, (key, _, now) => {
      given = now?.last() else return true
      is_publisher or after.was_addressed(key.0, given.version, key.1)
    })

    kept_addressed = tx.keeps_rule("nobody acknowledges a hidden version", only_addressed)
    proved require kept_addressed

    only_added = acknowledgments.all_changes(before.acknowledgments, (_, was, now) => {
      earlier = was else return true
      now is some(later) and only_grew(earlier, later)
    })

    kept_acknowledgments = tx.keeps_rule("an acknowledgment never changes", only_added)
    proved require kept_acknowledgments

    // Someone who is no longer asked reads up to their last, so that has to cover all the others.
    are_in_order = acknowledgments.all_changes(before.acknowledgments, (_, was, now) => {
      (some(earlier), some(later)) = (was?.last(), now?.last()) else return true
      earlier.version < later.version
    })

    tx.guard_rule("each acknowledgment is of a later version than the last", are_in_order)
    if not tx.skips_proof {
      proved require if before.is_whole() { are_in_order }
    }

    // One at a time, so that none slips in behind the last, which is what the rules above test.
    are_dated = acknowledgments.all_changes(before.acknowledgments, (_, was, now) => {
      now is some(given) and given.size == (was?.size else 0) + 1 and given.last()?.at == tx.now
    })

    kept_dates = tx.keeps_rule("acknowledgments are added one at a time, dated now", are_dated)
    proved require kept_dates

    // Forgetting one would let someone be mailed twice in a day.
    mails_stay = daily_mails.all_changes(before.daily_mails, (_, _, now) => now is not none)
    kept_mails = tx.keeps_rule("someone's last daily mail is remembered", mails_stay)
    proved require kept_mails

    only_own_drafts = drafts.all_changes(before.drafts, (key, _, _) => key.0 == tx.user_id)
    kept_drafts = tx.keeps_rule("only its author changes a draft", only_own_drafts)
    proved require kept_drafts
  }

  fn invariants(before: State, after: State, edit checks: saved_state.Checks) {
    placements_exist = after.employees.all_new_values(
      before.employees,
      employee => employee.placement,
      placed => if placed is some(placement) { after.has_placement(placement) } else { true },
    )
    kept_placements = checks.keeps_rule("people are placed in groups that exist", placements_exist)
    proved require kept_placements

    audiences_exist = after.announcements.all_new_values(
      before.announcements,
      announcement => announcement.audience,
      addressed => after.has_groups_of(addressed),
    )
    kept_audiences = checks.keeps_rule("audiences name groups that exist", audiences_exist)
    proved require kept_audiences

    used_groups_stay = after.groups.all_changes(before.groups, (id, _, now) => {
      now is not none or not (after.has_people_in(id) or after.has_announcements_to(id))
    })

    kept_used_groups = checks.keeps_rule("a group that's in use isn't removed", used_groups_stay)
    proved require kept_used_groups

    // Every change is proved to keep this, so the slow test is for a start, where `before` is
    // empty.
    starts_whole = before.announcements.size() > 0 or after.has_no_row_missing()
    checks.guard_rule("no wording or acknowledged version is missing", starts_whole)
    proved require if before.is_whole() and starts_whole and checks.have_passed() {
      after.is_whole()
    }
  }
}

// Returns whether this change takes this person into the audience of something already published.
fn enters(before: State, after: State, id: Str, employee_id: Str) -> Bool {
  before.announcements.has(id)
    and not before.is_in_audience(id, employee_id)
    and after.is_in_audience(id, employee_id)
}

fn is_noted(before: State, after: State, now: Moment, id: Str, employee_id: Str) -> Bool {
  not enters(before, after, id, employee_id) or after.entered_at.get((employee_id, id)) == now
}

fn State.is_in_audience(self, id: Str, employee_id: Str) -> Bool {
  @announcements.get(id) is some(saved)
    and @employees.get(employee_id) is some(employee)
    and employee.is_in(saved.audience)
}

// No row that a query looks for is missing. The claims that a query isn't refused rest on this.
pub spec fn State.is_whole(self) -> Bool {
  are_worded = every id: Text {
    if @announcements.row(id) is some(saved) {
      every number in 1..=saved.versions.size { @wordings.row((id, number))?.owner == id }
    }
  }

  are_worded and every key: (Text, Text) {
    if @acknowledgments.row(key)?.last() is some(given) { @has_version(key.0, given.version) }
  }
}

pub proof fn new_state_is_whole() { claim State {}.is_whole() }

fn State.has_no_row_missing(self) -> Bool {
  claim if result { @is_whole() }

  @announcements.all().to_list().all(((id, saved)) => @has_wordings(id, saved.versions.size))
    and @acknowledgments.all().to_list().all(((key, given)) => {
      if given.last() is some(last) { @has_version(key.0, last.version) } else { true }
    })
}

fn State.has_wordings(self, id: Str, count: Size) -> Bool {
  claim result == every number in 1..=count { @wordings.row((id, number))?.owner == id }

  for number in 1..=count {
    if @wordings.get((id, number))?.owner != id { return false }
  }

  true
}

fn State.has_version(self, id: Str, number: Int) -> Bool {
  @announcements.get(id) is some(saved) and 1 <= number <= saved.versions.size
}

fn only_grew<T: Equal>(earlier: [T], later: [T]) -> Bool {
  earlier.size <= later.size and later[..earlier.size] == earlier
}
