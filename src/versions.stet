// When an acknowledgment still counts. An announcement's versions are numbered from 1, and an
// acknowledgment names the one that the person read.

pub type Kind = minor | substantial

pub data Version { kind: Kind, author_id: Text, at: Moment }

pub data Acknowledgment { version: Int, at: Moment }

// `outdated` is for someone who acknowledged it, but before a substantial revision.
pub type Standing = unacknowledged | outdated | acknowledged

// Returns whether acknowledging the version with this number satisfies the announcement.
pub fn satisfies(versions: [Version], number: Int) -> Bool {
  1 <= number <= versions.size and versions[number..].all(later => later.kind == :minor)
}

// Returns the number of the newest substantial version, or 0 if there's none.
pub fn last_substantial(versions: [Version]) -> Int {
  claim every number in 1..=versions.size { satisfies(versions, number) == (number >= result) }

  at = versions.find_last_where(version => version.kind == :substantial) else return 0
  at + 1
}

pub fn has_substantial_since(versions: [Version], since: Moment) -> Bool {
  versions.any(version => version.kind == :substantial and version.at > since)
}

pub fn standing(versions: [Version], latest: Acknowledgment?) -> Standing {
  acknowledgment = latest else return :unacknowledged
  if satisfies(versions, acknowledgment.version) { :acknowledged } else { :outdated }
}

pub proof fn acknowledging_the_newest_version_counts(versions: [Version], given: Acknowledgment) {
  require given.version == versions.size > 0
  claim standing(versions, given) == :acknowledged
}

pub proof fn survives_a_minor_revision(
  before: [Version],
  after: [Version],
  revision: Version,
  given: Acknowledgment,
) {
  require revision.kind == :minor and after == before + [revision]
  require standing(before, given) == :acknowledged
  claim standing(after, given) == :acknowledged
}

// This holds whatever comes after that revision, so a minor one can't bring an old acknowledgment
// back.
pub proof fn never_satisfies_a_later_substantial_revision(
  versions: [Version],
  given: Acknowledgment,
  later: Int,
) {
  require 1 <= later <= versions.size and versions[later - 1].kind == :substantial
  require given.version < later
  claim standing(versions, given) == :outdated
}
