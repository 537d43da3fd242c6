# Must Read

A company notice board that aims policies at departments and locations, and tracks who still owes an acknowledgment as people transfer and the wording changes.

- **Employees** see what they owe and when it's due. When they're asked again, they see what changed. A newcomer gets a due date of their own, and a mail at 12:00 UTC tells people when something is new, nearly due or overdue.
- **Publishers** draft, publish, revise and archive announcements. Each has a live report by department and by person, which counts who is overdue, with email reminders and a CSV download.
- **Administrators** keep the departments and locations, invite people, and record transfers and departures. Only they see email addresses, so a CSV's "Email" column is empty unless one of them downloads it. Any administrator can demote or disable another.

## Starting it

    ADMIN_EMAIL=you@example.com ADMIN_PASSWORD=choose-a-password stet run --watch

Sign in at http://127.0.0.1:8081, where the first screen lists what to set up. Everyone else joins by invitation, and `stet run` prints each mail, with its link, in place of sending it. It needs Node 22.15 or later.

To check a change, run `stet prove --thorough` and `stet test --thorough --scripts`. The page tests need Chromium.

**Older data.** Announcements that were saved before former audiences were recorded have no record of them. Their newest version counts as addressed to their audience as saved, and earlier versions as addressed to nobody, so an employee reads one of those only if they acknowledged it.

Drafts and announcements that were saved before own due dates get 14 days for newcomers. Everyone already in an audience counts as there since publishing, and as never yet mailed. So all who owe anything get a daily mail at the first noon after the upgrade. Once this build has saved anything, going back to an earlier one may take a backup.

**Size.** Drafts and versions have no limit, but a reader is sent all the versions that they may read, so an announcement stops opening once those come to about 130 MB. At the greatest length, 20,000 characters of four bytes each, it opens with 1,600 versions and is refused with 1,650. With 20,000 plain letters, it opens with 6,000 and is refused with 6,600. Short versions get slow first: 3,000 took 0.7 s to open, and 10,000 took 9 s. With 2,000 people who each owe 100 announcements as newcomers, the overview took 0.25 s, other changes waited up to 0.5 s at noon, and a local relay had all the daily mails in 9 s. A CSV of 5,000 people took 0.07 s.

## What's proved
These rest on Stet's store and sign-in working as documented. They stop at what the server saves and replies, and say nothing of a call that panics.

**Acknowledgments**
- An acknowledgment survives a minor revision, and never satisfies a later substantial one.
- The server refuses an acknowledgment of a version that a substantial revision has followed. If only minor ones have, it accepts it from anyone who is asked, so long as it was addressed to where they work or they're a publisher.
- What's saved is the version that was sent and the time that it was accepted. A refusal or a second press saves nothing.

**Who reads which version**
- Anyone who is asked gets the newest version, and a publisher gets them all. An employee who is no longer asked gets the last that they acknowledged, and none later.
- Of the versions before that, an employee gets just those that they acknowledged, or that were addressed to their present department and location while they were the newest.
- Each version is sent with its own title, text, note, marking and date. The title that's opened for a reminder is the newest.

**Who owes what**
- Someone owes an announcement just when it's on the board, they're a current employee in its departments and locations, and they haven't acknowledged it as it stands.
- A board lists just what its employee owes, has acknowledged and is no longer asked for. The count beside it and their record agree on what they owe. A card has the title and the date of the version that it opens, and the employee's own due date. The order, and the rest of a card, are only tested.
- An administrator's transfer is accepted just when its form is up to date and names a person, a department and a location that exist. It saves that placement, moves nobody else, and leaves them owing by the rule above. Someone who has left owes nothing, and renaming someone moves nobody. Inviting is only tested.
- Publishing and revising save the title, text, audience, due date and days for newcomers that were sent, and a revision's note unless it's blank. Everyone who is asked then owes a new announcement or a substantial revision. Archiving and restoring change nobody's standing. That these are accepted when they should be is only tested.

**Own due dates**
- Someone with a recorded entry has the later of the announcement's date and their entry day plus its days, so they aren't overdue until both have run out. Everyone else has the announcement's date, and if it has none, nobody has one.
- The reading screen, a person's record and a report are sent that date. Who owes what depends on no date.

**The daily mail**
- The test of whether someone needs one is true just when something that they owe wasn't in their last, has been substantially revised, restored or entered since, is due tomorrow, was due yesterday, or is overdue after seven days with no mail.
- The list for a mail has all that its recipient owes and nothing else, with the newest titles and their own dates. It's empty once its day is over, or if a mail is recorded for them on that day.
- Choosing the recipients and recording a mail change nobody's standing.
- That these are used at the right times, and that what's sent and recorded is that list, is only tested. So is the rule of one mail a day.

**Reports**
- A report names just the current audience, with each person's true department, location, standing and last acknowledgment.
- Its acknowledged and outstanding figures are the true counts of those people, so they add up to the audience. So are each department's, under that department's name, and the departments add up to the whole.
- Whatever the reader's day, the overdue figure that's worked out from a report is the true count of outstanding people whose own date is before it, overall and in each department.
- The overview has every announcement that isn't archived, with the same true figures.
- A report and the overview give the newest version's number, title and date, and the saved due date and times of archiving and reminding. A person's record and the archive's list give the newest title. The audience's names are only tested.
- Reports, the overview and records only go to publishers and administrators. Those are never refused the overview or a report, and nobody is refused their own board.
- The list that a CSV is written from has each of the report's people who still has an account, in the report's order. For an administrator each has their own account's address, even among namesakes, and for anyone else none has an address. Writing that list into cells is only tested.
- The page works out 100% just when there's an audience and nobody is outstanding.

**Every change, including any that's added later**
- None records an acknowledgment for someone else, for someone who isn't asked or with another time, or alters or removes an acknowledgment or a published version.
- Only publishers and administrators change announcements, only administrators change people's records, departments and locations, and only its author changes a draft.
- None alters a recorded move, or removes one unless it removes that person's record too. No code removes an account except by withdrawing its unused invitation. That a record only goes with its account is checked on every change.
- None places someone in, or addresses an announcement to, a department or a location that doesn't exist, or removes one that either names. Drafts aren't covered.
- None gives an announcement an audience that names a department or a location twice.
- None takes someone into the audience of a published announcement without recording an entry at that time, or records any other entry, or removes one without that person's record.
- None restores an announcement without noting when, or removes the record of someone's last daily mail.
- None revises an archived announcement, or records a round of reminders within 24 hours of its last, unless it has been substantially revised since. That mail only goes with a recorded round, and doesn't pile up in an outage, is only tested.
- None gives a new version any date but that of the change.
- None makes up, alters or forgets an audience that a version had.
- None records an employee's acknowledgment of a version that wasn't addressed to where they work, or anyone's of a version that's no later than their last.
- A version's wording is only opened for a publisher or an administrator, for someone who acknowledged it, or for someone whose present department and location it was addressed to. The last must also be asked, or have acknowledged a later version. A saved draft is only opened for its author. Where the text goes from there is only tested.

## What's checked at run time
The rules in src/rules.stet are also checked on every change. One is only checked, since a proof can't see the accounts: a change that removes the record of someone who still has an account is refused. No proof covers rows that another build saved, so the server checks those as it starts. It won't start if a person or an announcement names a department or a location that doesn't exist, if someone's last acknowledgment names a version that doesn't, or if a version has no wording.

Just before the relay has the whole of a daily mail, its list is made again. If that differs, the mail is withdrawn and tried afresh.

## What's only tested
- The rest of the page, including that it shows the wording that it's sent, sends the number of the version that it shows, marks what has changed, and sends the audience that was picked.
- Who is reminded, who gets the daily mail and what it says, and the editor's count of an audience. These, the boards, the readable versions, people's histories, the reports and their CSVs are compared with a plain model, through random audiences, invitations, transfers, departures, revisions, archiving, due dates, passing days, restarts and late acknowledgments.
- That no route gives away an email address, a draft, another audience's wording, a hidden version or a colleague's acknowledgment.
- Accounts and roles, the board of someone with no placement, which due dates are refused, when something is marked overdue, marking a revision, unique names, and the CSV's cells, including that none runs as a formula.
- That no request panics. The search for one can't follow a mailed link, so only scenes test choosing a password.
- The daily mail through restarts, outages, midnight and a slow relay. A crash, a disk that fails or a lost reply between sending one and recording it may repeat it.
- Races, lost replies, crashes and restarts, and the built server with 2,000 people and 100 announcements, with a CSV of 5,000, and on older data.

## Reading the code
NOTES.md has the rules and the open questions. Start with src/versions.stet and src/audience.stet, which hold the two main ideas. src/state.stet is what's saved, src/rules.stet is how that may change, and src/access.stet is who may see it. src/due_dates.stet and src/newcomers.stet give people their own dates, and src/daily_mail.stet chases them. The screens are in site/src/.

The page uses Stet's look, drafts, data_table, diff_view, icons and avatar, and its dialog, toasts, tabs, menus, tooltips and combobox widgets. It leaves out panes, since no screen has two areas worth resizing, and shortcuts, since acknowledging should take a deliberate press.

## Putting it online
For a hosting service, run `stet release --verify --target x86_64-linux-gnu` and then `stet deploy docker`, which adds a Dockerfile and out/backup. Ship everything in out/, and give it these settings. `stet doc DEPLOY BACKUPS` has the rest.
- HOST=0.0.0.0 serves other machines, and PORT is 8080 by default. HOSTS lists the names that people call it by, separated by commas, such as notes.example.com or a router's nas.lan or nas.fritz.box. The server refuses any other, apart from an address or a local name such as localhost.
- STET_BEHIND_PROXY=https says that a proxy in front of it handles TLS. With no proxy, as on a local network, set it to `none`. Passwords and cookies then travel unencrypted.
- DATA is the folder that it saves in, which has to be on a disk that lasts. After the first start, set DATA_THERE=1, so that it won't start empty if that disk is missing. Back it up with `out/backup --from FOLDER --to NEW_FOLDER`, and never with cp.
- ADMIN_EMAIL and ADMIN_PASSWORD add an admin. Use an address that's yours, since its mail can reset the password. If no admin can sign in, a new address adds another.
- SMTP is the mail relay's HOST:PORT, and SMTP_LOGIN is user:password@HOST if it needs a login. MAIL_FROM is the sender's address, and SITE_URL is where a mail's links lead. Without these nobody can be invited or reminded, and there's no daily mail. For a trial, SMTP=log prints the mail.
