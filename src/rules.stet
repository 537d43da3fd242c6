// The rules that every change has to follow, whichever mutation or job makes it. If one is broken,
// nothing is saved. Each `proved require` has `stet prove` show that no code can break its rule.
//
// That line only works in `rules` itself, which therefore lists every rule, by subject. What each
// one tests comes further down, under the same headings.
part of state

pub State is saved_state.Stored {
  keeps_members = true
  keeps_jobs = true
  staff_role = Role.admin.rank()  // The lowest rank for an export that takes `Staff`.

  fn rules(before: State, after: State, edit tx: Tx) {
    // A new table won't compile until it's listed here, which is the time to give it rules.
    State {
      employees: _,
      transfers: _,
      groups: _,
      announcements: _,
      wordings: _,
      former_audiences: _,
      acknowledgments: _,
      entered_at: _,
      daily_mails: _,
      drafts: _,
    } = after

    // ## Acknowledgments

    kept_for_self = tx.keeps_rule(
      "people acknowledge only for themselves, when asked",
      acknowledges_for_self(before, after, tx),
    )
    proved require kept_for_self

    kept_not_superseded = tx.keeps_rule(
      "nobody acknowledges superseded wording",
      acknowledges_no_superseded_version(before, after),
    )
    proved require kept_not_superseded

    kept_not_hidden = tx.keeps_rule(
      "nobody acknowledges a hidden version",
      acknowledges_no_hidden_version(before, after, tx),
    )
    proved require kept_not_hidden

    kept_acknowledgments =
      tx.keeps_rule("an acknowledgment never changes", acknowledgments_stay(before, after))
    proved require kept_acknowledgments

    kept_one_at_a_time = tx.keeps_rule(
      "acknowledgments are added one at a time, dated now",
      acknowledges_once_and_now(before, after, tx),
    )
    proved require kept_one_at_a_time

    is_later = acknowledges_a_later_version(before, after)
    tx.guard_rule("each acknowledgment is of a later version than the last", is_later)
    if not tx.skips_proof {
      proved require if before.is_whole() { is_later }
    }

    // ## Announcements and drafts

    kept_publishers = tx.keeps_rule(
      "only a publisher changes announcements",
      only_publishers_write(before, after, tx),
    )
    proved require kept_publishers

    kept_no_repeats =
      tx.keeps_rule("an audience names each group once", audiences_have_no_repeats(before, after))
    proved require kept_no_repeats

    kept_versions = tx.keeps_rule("a published version never changes", versions_stay(before, after))
    proved require kept_versions

    kept_version_dates =
      tx.keeps_rule("a new version is dated now", new_versions_are_dated(before, after, tx))
    proved require kept_version_dates

    kept_drafts = tx.keeps_rule(
      "only its author changes a draft",
      only_authors_change_drafts(before, after, tx),
    )
    proved require kept_drafts

    // ## Former audiences

    kept_real_audiences = tx.keeps_rule(
      "a version only gains an audience that it had",
      former_audiences_are_real(before, after),
    )
    proved require kept_real_audiences

    kept_former_audiences =
      tx.keeps_rule("a version's audience is remembered", audiences_are_remembered(before, after))
    proved require kept_former_audiences

    // ## The archive

    kept_archived =
      tx.keeps_rule("an archived announcement is only restored", archived_is_fixed(before, after))
    proved require kept_archived

    kept_restorings = tx.keeps_rule(
      "each restoring is noted, and nothing else as one",
      restorings_are_dated(before, after, tx),
    )
    proved require kept_restorings

    // ## People

    kept_records = tx.keeps_rule(
      "only an administrator changes people's records",
      only_admins_change_records(before, after, tx),
    )
    proved require kept_records

    kept_moves = tx.keeps_rule(
      "a move never changes, and only goes with its record",
      moves_stay(before, after),
    )
    proved require kept_moves

    // A proof can't see the accounts, so this one is only checked. The claims in main.stet show
    // that an account only goes when its unused invitation is withdrawn.
    tx.guard_rule("a record is only removed with its account", records_stay(before, after, tx))

    // ## Departments and locations

    kept_groups = tx.keeps_rule(
      "only an administrator changes the departments and locations",
      only_admins_change_groups(before, after, tx),
    )
    proved require kept_groups

    kept_kinds = tx.keeps_rule("a group keeps its kind", group_kinds_are_fixed(before, after))
    proved require kept_kinds

    // ## Newcomers

    kept_real_entries =
      tx.keeps_rule("only entering an audience is an entry", entries_are_real(before, after, tx))
    proved require kept_real_entries

    kept_noted_entries = tx.keeps_rule("every entry is noted", entries_are_noted(before, after, tx))
    proved require kept_noted_entries

    // ## Mail

    kept_reminders_apart = tx.keeps_rule(
      "reminders are 24 hours or a substantial revision apart",
      reminders_are_spaced(before, after, tx),
    )
    proved require kept_reminders_apart

    kept_daily_mails =
      tx.keeps_rule("someone's last daily mail is remembered", daily_mails_stay(before, after))
    proved require kept_daily_mails
  }

  fn invariants(before: State, after: State, edit checks: saved_state.Checks) {
    placements_exist = after.employees.all_new_values(
      before.employees,
      employee => employee.placement,
      placed => if placed is some(placement) { after.has_placement(placement) } else { true },
    )
    kept_placements = checks.keeps_rule("people are placed in groups that exist", placements_exist)
    proved require kept_placements

    audiences_exist = after.announcements.all_new_values(
      before.announcements,
      announcement => announcement.audience,
      addressed => after.has_groups_of(addressed),
    )
    kept_audiences = checks.keeps_rule("audiences name groups that exist", audiences_exist)
    proved require kept_audiences

    used_groups_stay = after.groups.all_changes(before.groups, (id, _, now) => {
      now is not none or not (after.has_people_in(id) or after.has_announcements_to(id))
    })

    kept_used_groups = checks.keeps_rule("a group that's in use isn't removed", used_groups_stay)
    proved require kept_used_groups

    // Every change is proved to keep this, so the slow test is for a start, where `before` is
    // empty.
    starts_whole = before.announcements.size() > 0 or after.has_no_row_missing()
    checks.guard_rule("no wording or acknowledged version is missing", starts_whole)
    proved require if before.is_whole() and starts_whole and checks.have_passed() {
      after.is_whole()
    }
  }
}

// ## Acknowledgments

fn acknowledges_for_self(before: State, after: State, tx: Tx) -> Bool {
  after.acknowledgments.all_changes(before.acknowledgments, (key, _, _) => {
    key.1 == tx.user_id and after.is_asked(key.0, key.1)
  })
}

fn acknowledges_no_superseded_version(before: State, after: State) -> Bool {
  after.acknowledgments.all_changes(before.acknowledgments, (key, _, _) => {
    after.standing(key.0, key.1) == :acknowledged
  })
}

// Otherwise an employee could open a hidden version by acknowledging it.
fn acknowledges_no_hidden_version(before: State, after: State, tx: Tx) -> Bool {
  is_publisher = tx.role >= Role.publisher.rank()
  after.acknowledgments.all_changes(before.acknowledgments, (key, _, now) => {
    given = now?.last() else return true
    is_publisher or after.was_addressed(key.0, given.version, key.1)
  })
}

fn acknowledgments_stay(before: State, after: State) -> Bool {
  after.acknowledgments.all_changes(before.acknowledgments, (_, was, now) => {
    earlier = was else return true
    now is some(later) and only_grew(earlier, later)
  })
}

// One at a time, so that none slips in behind the last, which is what the rules above test.
fn acknowledges_once_and_now(before: State, after: State, tx: Tx) -> Bool {
  after.acknowledgments.all_changes(before.acknowledgments, (_, was, now) => {
    now is some(given) and given.size == (was?.size else 0) + 1 and given.last()?.at == tx.now
  })
}

// Someone who is no longer asked reads up to their last, so that has to cover all the others.
fn acknowledges_a_later_version(before: State, after: State) -> Bool {
  after.acknowledgments.all_changes(before.acknowledgments, (_, was, now) => {
    (some(earlier), some(later)) = (was?.last(), now?.last()) else return true
    earlier.version < later.version
  })
}

// ## Announcements and drafts

fn only_publishers_write(before: State, after: State, tx: Tx) -> Bool {
  is_publisher = tx.role >= Role.publisher.rank()
  after.announcements.all_changes(before.announcements, (_, _, _) => is_publisher)
    and after.wordings.all_changes(before.wordings, (_, _, _) => is_publisher)
    and after.former_audiences.all_changes(before.former_audiences, (_, _, _) => is_publisher)
}

// Its groups have to exist too, so this keeps an audience no longer than the company's lists.
fn audiences_have_no_repeats(before: State, after: State) -> Bool {
  after.announcements.all_new_values(
    before.announcements,
    announcement => announcement.audience,
    addressed => not addressed.has_repeats(),
  )
}

fn versions_stay(before: State, after: State) -> Bool {
  after.wordings.all_old_rows(before.wordings, _ => false)
    and after.announcements.all_changes(before.announcements, (_, was, now) => {
      earlier = was else return true
      now is some(later) and only_grew(earlier.versions, later.versions)
    })
}

fn new_versions_are_dated(before: State, after: State, tx: Tx) -> Bool {
  after.announcements.all_changes(before.announcements, (_, was, now) => {
    later = now else return true
    known = was?.versions.size else 0
    known >= later.versions.size or later.versions[known..].all(version => version.at == tx.now)
  })
}

fn only_authors_change_drafts(before: State, after: State, tx: Tx) -> Bool {
  after.drafts.all_changes(before.drafts, (key, _, _) => key.0 == tx.user_id)
}

fn only_grew<T: Equal>(earlier: [T], later: [T]) -> Bool {
  earlier.size <= later.size and later[..earlier.size] == earlier
}

// ## Former audiences

// These make `was_addressed` true to what happened: nothing is made up, and nothing missed.

fn former_audiences_are_real(before: State, after: State) -> Bool {
  after.former_audiences.all_changes(before.former_audiences, (key, was, now) => {
    before.announcements.get(key.0) is some(earlier)
      and key.1 == earlier.versions.size
      and now?.audiences == (was?.audiences else []) + [earlier.audience]
  })
}

fn audiences_are_remembered(before: State, after: State) -> Bool {
  after.announcements.all_changes(before.announcements, (id, was, now) => {
    (some(earlier), some(later)) = (was, now) else return true
    number = earlier.versions.size
    (later.versions.size == number and later.audience == earlier.audience)
      or after.former_audiences.get((id, number))?.audiences.last() == earlier.audience
  })
}

// ## The archive

fn archived_is_fixed(before: State, after: State) -> Bool {
  after.announcements.all_changes(before.announcements, (_, was, now) => {
    (some(earlier), some(later)) = (was, now) else return true
    earlier.archived_at is none
      or later == Announcement {
        ..earlier,
        archived_at: later.archived_at,
        restored_at: later.restored_at,
      }
  })
}

fn restorings_are_dated(before: State, after: State, tx: Tx) -> Bool {
  after.announcements.all_changes(before.announcements, (_, was, now) => {
    (some(earlier), some(later)) = (was, now) else return true
    is_restored = earlier.archived_at is not none and later.archived_at is none
    later.restored_at == if is_restored { some(tx.now) } else { earlier.restored_at }
  })
}

// ## People

fn only_admins_change_records(before: State, after: State, tx: Tx) -> Bool {
  is_admin = tx.role >= Role.admin.rank()
  after.transfers.all_changes(before.transfers, (_, _, _) => is_admin)
    and after.employees.all_changes(before.employees, (_, _, _) => is_admin)
}

fn moves_stay(before: State, after: State) -> Bool {
  after.transfers.all_changes(before.transfers, (key, was, now) => {
    was is none or (now is none and not after.employees.has(key.0))
  })
}

fn records_stay(before: State, after: State, tx: Tx) -> Bool {
  after.employees.all_changes(before.employees, (id, _, now) => {
    now is not none or tx.members.get(id) is none
  })
}

// ## Departments and locations

fn only_admins_change_groups(before: State, after: State, tx: Tx) -> Bool {
  is_admin = tx.role >= Role.admin.rank()
  after.groups.all_changes(before.groups, (_, _, _) => is_admin)
}

// Otherwise a department could stop being one without being removed.
fn group_kinds_are_fixed(before: State, after: State) -> Bool {
  after.groups.all_changes(before.groups, (_, was, now) => {
    was is none or now is none or was?.kind == now?.kind
  })
}

// ## Newcomers

// These make `own_due` true to what happened: no entry is made up, and none missed.

fn entries_are_real(before: State, after: State, tx: Tx) -> Bool {
  after.entered_at.all_changes(before.entered_at, (key, _, now) => {
    at = now else return not after.employees.has(key.0)
    at == tx.now and enters(before, after, key.1, key.0)
  })
}

fn entries_are_noted(before: State, after: State, tx: Tx) -> Bool {
  moves_are_noted = after.employees.all_changes(before.employees, (employee_id, _, _) => {
    after.announcements.all().keys().all(id => is_noted(before, after, tx.now, id, employee_id))
  })

  readdressings_are_noted = after.announcements.all_changes(
    before.announcements,
    (id, was, now) => {
      was?.audience == now?.audience
        or after.employees.all().keys().all(who => is_noted(before, after, tx.now, id, who))
    },
  )

  moves_are_noted and readdressings_are_noted
}

// Returns whether this change takes this person into the audience of something already published.
fn enters(before: State, after: State, id: Str, employee_id: Str) -> Bool {
  before.announcements.has(id)
    and not before.is_in_audience(id, employee_id)
    and after.is_in_audience(id, employee_id)
}

fn is_noted(before: State, after: State, now: Moment, id: Str, employee_id: Str) -> Bool {
  not enters(before, after, id, employee_id) or after.entered_at.get((employee_id, id)) == now
}

fn State.is_in_audience(self, id: Str, employee_id: Str) -> Bool {
  @announcements.get(id) is some(saved)
    and @employees.get(employee_id) is some(employee)
    and employee.is_in(saved.audience)
}

// ## Mail

fn reminders_are_spaced(before: State, after: State, tx: Tx) -> Bool {
  after.announcements.all_changes(before.announcements, (_, was, now) => {
    if now?.reminded_at == was?.reminded_at { return true }
    if now?.reminded_at != tx.now { return false }
    earlier = was else return true
    last = earlier.reminded_at else return true
    tx.now >= last + 24h or earlier.versions.any(it => it.kind == :substantial and it.at > last)
  })
}

// Forgetting one would let someone be mailed twice in a day.
fn daily_mails_stay(before: State, after: State) -> Bool {
  after.daily_mails.all_changes(before.daily_mails, (_, _, now) => now is not none)
}

// ## Missing rows

// No row that a query looks for is missing. The claims that a query isn't refused rest on this.
pub spec fn State.is_whole(self) -> Bool {
  are_worded = every id: Text {
    if @announcements.row(id) is some(saved) {
      every number in 1..=saved.versions.size { @wordings.row((id, number))?.owner == id }
    }
  }

  are_worded and every key: (Text, Text) {
    if @acknowledgments.row(key)?.last() is some(given) { @has_version(key.0, given.version) }
  }
}

pub proof fn new_state_is_whole() { claim State {}.is_whole() }

fn State.has_no_row_missing(self) -> Bool {
  claim if result { @is_whole() }

  @announcements.all().to_list().all(((id, saved)) => @has_wordings(id, saved.versions.size))
    and @acknowledgments.all().to_list().all(((key, given)) => {
      if given.last() is some(last) { @has_version(key.0, last.version) } else { true }
    })
}

fn State.has_wordings(self, id: Str, count: Size) -> Bool {
  claim result == every number in 1..=count { @wordings.row((id, number))?.owner == id }

  for number in 1..=count {
    if @wordings.get((id, number))?.owner != id { return false }
  }

  true
}

fn State.has_version(self, id: Str, number: Int) -> Bool {
  @announcements.get(id) is some(saved) and 1 <= number <= saved.versions.size
}
