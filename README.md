# Must Read

Must Read is a company notice board. It aims policies at departments and locations, and tracks who still owes an acknowledgment as people transfer and the wording changes. It's a web app with its own server, and people join it only by invitation.

- **Employees** see what they owe and when it's due, and press a button to acknowledge it. When they're asked again, they see what changed. A newcomer gets a due date of their own, and a mail at 12:00 UTC tells people when something is new, nearly due or overdue.
- **Publishers** draft, publish, revise and archive announcements. Each announcement has a live report by department and by person, from which they can send reminders and download a CSV.
- **Administrators** keep the departments and locations, invite people, and record transfers and departures. Only they see email addresses. Any administrator can demote or disable another.

## Trying it
You need Stet, and Node 22.15 or later. Start the server from this folder:

    ADMIN_EMAIL=you@example.com ADMIN_PASSWORD=choose-a-password stet run

It keeps its data in the folder data/, and prints each mail in the terminal in place of sending it. Once it says `ready 8080`, follow these steps.

1. **Sign in.** Open http://127.0.0.1:8080, and sign in as you@example.com with the password choose-a-password.
2. **Set up the company.** Open "Organization", and add the department Warehouse and the location Leeds.
3. **Invite someone.** Open "People" and press "Invite someone". Enter Ann and ann@example.com, choose Warehouse and Leeds, and press "Send invitation". Among the terminal's log lines is her mail, with a link in quotation marks that begins `http://127.0.0.1:8080/reset#`.
4. **Publish.** Open "Publishing" and press "New announcement". Enter the title "Forklift" and the text "Sound the horn at corners.", and pick Warehouse under "Departments". Press "Save and preview", and then "Publish to 1 person". The report opens, and shows Ann as outstanding.
5. **Acknowledge.** Open Ann's link in a private window, so that you stay signed in. Set a password such as anns-own-password, press "Sign in with it", and sign in as ann@example.com. Open "Forklift" on her board, and press "Acknowledge".
6. **See the report.** In your first window, the report now shows an audience of 1, with 1 acknowledged, 0 outstanding and a progress of 100%.

To ask Ann again, press "Revise" on the report, change the text, mark it "Substantial", say what changed, and press "Publish revision". A minor revision would leave her acknowledgment standing.

## What's proved
The proofs cover what the server saves and replies, and two figures that the page works out. They assume that Stet's store and sign-in work as documented, and say nothing of a call that panics or runs out of memory. Whatever isn't listed here is at most tested, as "What's only tested" describes.

Below, someone is *asked* if they're in the audience of an announcement that isn't archived. A version was *addressed to them* if, while it was the newest, its audience included the department and location where they work now. "Publishers" includes administrators.

**Acknowledgments**
- An acknowledgment survives a minor revision, and never satisfies a later substantial one.
- The server refuses an acknowledgment of a version that a substantial revision has followed. If only minor revisions have followed a version, anyone who is asked can acknowledge it. For an employee, it must also have been addressed to them.
- The server saves the version that was sent, and the time. A refusal or a second press saves nothing.

**Who reads which version**
- Publishers get every version. An employee who is asked gets the newest. One who is no longer asked gets the last that they acknowledged, and none later.
- Of the earlier versions, an employee gets just those that they acknowledged or that were addressed to them.
- Each version comes with its own title, text, note, marking and date. The title that's looked up for a reminder is the newest.

**Who owes what**
- Someone owes an announcement exactly when it isn't archived, they're a current employee in its departments and locations, and they have no acknowledgment that still counts.
- A board lists exactly what its employee owes, what they've acknowledged, and what they acknowledged but are no longer asked for. The count beside it and their record agree with it on what they owe.
- A card has the title and date of the version that it opens, and the employee's own due date.
- An administrator's transfer is accepted exactly when the form is up to date and the person, department and location exist. It moves that person alone, who then owes the announcements for their new place.
- Someone who has left owes nothing, and renaming someone moves nobody.
- When publishing or revising is accepted, it saves the title, text, audience, due date and days for newcomers that were sent, and any note on a revision. Everyone who is asked then owes the new announcement or the substantial revision.
- Archiving and restoring don't change whose acknowledgment counts.

**Own due dates**
- A newcomer's due date is the announcement's, or the day that they entered its audience plus its days for newcomers, whichever is later. So they aren't overdue until both have passed.
- Everyone else has the announcement's date. If it has none, nobody has one.
- The reading screen, a person's record and a report all get that date. No date changes who owes what.

**The daily mail**
- Someone counts as needing a mail exactly when they owe something that:
  - wasn't in their last daily mail,
  - has been substantially revised or restored since that mail,
  - has an audience that they've entered since that mail,
  - is due tomorrow or was due yesterday, or
  - is overdue, when they've had no daily mail for seven days.
- The list for a mail has all that they owe and nothing else, with the newest titles and their own dates. It's empty once its day is over, or if that day's mail is already recorded.
- Choosing the recipients and recording a mail don't change who owes what.

**Reports**
- A report lists exactly the current audience, with each person's department, location and last acknowledgment, and whether that still counts.
- Its acknowledged and outstanding figures are the true counts, so they add up to the audience. That holds for each department too, and the departments add up to the whole.
- Given the reader's date, the page's overdue figure counts exactly the outstanding people whose own date has passed, overall and in each department.
- The page works out 100% exactly when there's an audience and nobody is outstanding.
- The overview has every announcement that isn't archived, with the same figures.
- A report and the overview give the newest version's number, title and date, the due date, and the times of archiving and of the last reminder.
- Each line of a person's record, and of the archive's list, has its announcement's newest title.
- Only publishers get a report, the overview, or the list of what someone else owes. They're never refused a report or the overview, and nobody is refused their own board.

**Addresses in the CSV**
- The step that adds addresses keeps a report's people in order, and drops only those whose account has gone. For an administrator it gives each person their own address, even among namesakes. For anyone else it gives none.

**Rules for all code, including any that's added later**
- People acknowledge only for themselves, only while they're asked, and only a later version than their last. An employee acknowledges only a version that was addressed to them.
- An acknowledgment or a new version is dated when it's saved, and is never altered or removed.
- Only publishers change announcements, and only its author changes a draft.
- Only administrators change the departments and locations, or someone's name, placement, history or departure.
- A recorded move is never altered, and is only removed along with that person's record. An account is only removed by withdrawing its unused invitation.
- People and published announcements name only departments and locations that exist, so one that's in use can't be removed. A draft can still name a removed one.
- A published audience always passes the check for a repeated department or location.
- Whenever someone enters a published announcement's audience, the time is recorded. No entry is made up, and one is only removed along with that person's record.
- Every audience that a version has had is remembered, and none is made up or altered.
- An archived announcement can't be revised, and restoring it records the time.
- An announcement's recorded rounds of reminders are at least 24 hours apart, unless a substantial revision comes between them.
- The record of someone's last daily mail is never removed.
- The server only looks up a version's wording for someone who may read it, by "Who reads which version" above, and a draft for its author.

## What's checked at run time
The rules in src/rules.stet are also checked on every change. One is only checked, since a proof can't see the accounts: a change that removes the record of someone who still has an account is refused. No proof covers rows that another build saved, so the server checks those as it starts. It won't start if a person or an announcement names a department or a location that doesn't exist, if someone's last acknowledgment names a version that doesn't, or if a version has no wording.

Just before the relay has the whole of a daily mail, its list is made again. If that differs, the mail is withdrawn and tried afresh.

## What's only tested
**The page**
- Apart from the two figures above, all that a screen shows or sends is only tested. That includes showing the wording that it's sent, marking what has changed, and sending the version that it shows and the audience that was picked.
- A substantial revision takes the button until its change has been shown. The server can't tell what was read, so the page alone keeps this rule, and it's tested through random links, Back, Forward and outages.
- A revision is stopped once if its audience has changed since it was begun, however its editor was left. The page alone keeps this rule too.
- Tests check that the forms keep an address as it's typed, that a whole name is picked first, when something is marked overdue, and the board of someone with no placement.
- The direction of titles, notes and lines is measured in Chromium. For a mail, the tests only see that a title is marked.

**The server**
- Tests check that a valid request to publish, revise, archive or restore is accepted. They also check that a due date that has passed, an unmarked revision and a name that's taken are refused, and that the check of an audience finds every repeat.
- Inviting, accounts, who may change a role or an account, and adding a move to someone's history are only tested.
- So are the order of a board's cards, all of a card but its title and dates, the names that describe an audience, and the editor's count of one.
- Tests check that a person's record has all that they've acknowledged, and the archive's list all that's archived.
- The CSV's download is only tested: that it has the right report for whoever is signed in, what goes in each cell, and that no cell runs as a formula.
- Tests check that no route gives away an email address, a draft, another audience's wording, a hidden version or a colleague's acknowledgment.
- A search looks for a request that panics. It can't follow a mailed link, so choosing a password has only hand-written tests.

**Mail**
- All that happens to a mail is only tested, including that it goes to its own mailbox alone.
- Tests check who is reminded, that reminders only go out with a recorded round, and that they don't pile up in an outage.
- They check that those who need the daily mail get it at noon, that it has the right list and is recorded correctly, and that nobody gets two in a day. That's tried through restarts, outages, midnight and a slow relay.

**The whole app**
- The boards, readable versions, people's histories, reports, CSVs and mail are compared with a plain model. That goes through random audiences, invitations, transfers, departures, revisions, archiving, due dates, passing days, restarts and late acknowledgments.
- Other tests try races, lost replies, crashes and older data. Scripts run the built server with 2,000 people and 100 announcements, and with a CSV of 5,000.

## Limits
**Mail and addresses**
- With no mail settings, "Invite again" ends the working link, yet says that a new one is on its way.
- A relay that takes a mail and never answers is sent it again and again. A crash or a failing disk between sending a daily mail and recording it may repeat it too.
- An invitation that the relay refuses, or that can't be mailed, such as to a%b@example.com, only shows in the log.
- An address that isn't ASCII before its @, such as zoë@example.com, needs a relay that offers SMTPUTF8.
- The two spellings of a domain such as bücher.example, whose other is xn--bcher-kva.example, can be invited as two people.
- A CSV's "Email" column is empty unless an administrator downloads it, so a publisher's can't tell namesakes apart.

**Writing**
- A reload drops a department or a location that's typed but not picked.
- A revision may be stopped once when it needn't be, after an earlier one was discarded or abandoned.
- A line runs in the direction of its first letter. So a Hebrew or Arabic line that begins with a Latin word runs left to right, and an English one that begins with a Hebrew word runs right to left. Begin a line with a word of its own language.

**Size**
- A title may have 120 characters, a text 20,000, and a revision's note 300.
- There's no limit on the number of drafts or versions. But a reader is sent all the versions that they may read, so an announcement stops opening once those come to about 130 MB. At 20,000 characters of four bytes each, it opens with 1,600 versions and is refused with 1,650. At 20,000 plain letters, it opens with 6,000 and is refused with 6,600.
- Short versions get slow first: 3,000 took 0.7 s to open, and 10,000 took 9 s.
- With 2,000 people who each owe 100 announcements as newcomers, the overview took 0.25 s, other changes waited up to 0.5 s at noon, and a local relay had all the daily mails in 9 s. A CSV of 5,000 people took 0.07 s.

## Putting it online
For a hosting service, run `stet release --verify --target x86_64-linux-gnu` and then `stet deploy docker`, which adds a Dockerfile and out/backup. Ship everything in out/, and give it these settings. `stet doc DEPLOY BACKUPS` has the rest.
- HOST=0.0.0.0 serves other machines, and PORT is 8080 by default. HOSTS lists the names that people call it by, separated by commas, such as notes.example.com or a router's nas.lan or nas.fritz.box. The server refuses any other, apart from an address or a local name such as localhost.
- STET_BEHIND_PROXY=https says that a proxy in front of it handles TLS. With no proxy, as on a local network, set it to `none`. Passwords and cookies then travel unencrypted.
- DATA is the folder that it saves in, which has to be on a disk that lasts. After the first start, set DATA_THERE=1, so that it won't start empty if that disk is missing. Back it up with `out/backup --from FOLDER --to NEW_FOLDER`, and never with cp.
- ADMIN_EMAIL and ADMIN_PASSWORD add an admin. Use an address that's yours, since its mail can reset the password. If no admin can sign in, a new address adds another.
- SMTP is the mail relay's HOST:PORT, and SMTP_LOGIN is user:password@HOST if it needs a login. MAIL_FROM is the sender's address, and SITE_URL is where a mail's links lead. Without these nobody can be invited or reminded, and there's no daily mail. For a trial, SMTP=log prints the mail.

## Upgrading
Data that an earlier build saved still opens. Once this build has saved anything, going back to an earlier one may take a backup.

- **Unsaved text** in an editor comes back after an upgrade. If the revision form has changed, a revision's marking has to be chosen again, and its note is quoted in a notice in place of being put back.
- **Addresses** that are already saved stay as they are, even one that an earlier form rewrote, such as ute@xn--bcher-kva.example for ute@bücher.example. Those people sign in with what the People screen shows.
- **Announcements from before former audiences were recorded** have no record of them. Their newest version counts as addressed to their audience as saved, and earlier versions as addressed to nobody, so an employee reads one of those only if they acknowledged it.
- **Drafts and announcements from before own due dates** get 14 days for newcomers. Everyone already in an audience counts as there since publishing, and as never yet mailed. So all who owe anything get a daily mail at the first noon after the upgrade.

## Reading the code
NOTES.md has the rules. Start with src/versions.stet and src/audience.stet, which hold the two main ideas. src/state.stet is what's saved, src/rules.stet is how that may change, and src/access.stet is who may see it. src/due_dates.stet and src/newcomers.stet give people their own dates, and src/daily_mail.stet chases them. The screens are in site/src/.

The tests are in src/, and each file is named for the module, screen or subject that it tests. src/app_model.tests has the model of the whole app. The shared helpers are in src/company.tests and src/*_helpers.tests, and the scripts in test/ run the built server.

While you work, `stet run --watch` serves the app at http://127.0.0.1:8081. To check a change, run `stet prove --thorough` and `stet test --thorough --scripts`. The page tests need Chromium.

The page uses Stet's look, drafts, data_table, diff_view, icons and avatar, and its dialog, toasts, tabs, menus, tooltips and combobox widgets. It leaves out panes, since no screen has two areas worth resizing, and shortcuts, since acknowledging should take a deliberate press.
