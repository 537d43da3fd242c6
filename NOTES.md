# Notes

## Open questions
- **Should a reload keep the button away too?** Someone who is told of a substantial revision, and reloads in place of pressing "Show me what changed", gets the new version with its button, as they would on another device. It counts as opening it afresh. Stopping that everywhere would take a record on the server of what each person has opened.

## Rules that must always hold

### Who may see and do what
- An **employee** reads the announcements that are addressed to them, and acknowledges them. They never see who else has.
- No employee is shown a version that was never addressed to their present department and location while it was the newest, unless they acknowledged that very version. That goes for its title, text and note, even in a comparison.
- Anyone who is asked can read the newest version, and everyone can reread what they acknowledged. Hiding a version changes nobody's standing.
- An employee who is no longer asked reads nothing later than their last acknowledgment.
- A **publisher** is an employee who can also publish, revise and archive announcements, read all of them, and see who has acknowledged each.
- A draft is seen and changed only by its author.
- An **administrator** is a publisher who can also invite people, give roles, keep the lists of departments and locations, and record transfers and departures. Nobody else can do those, or see an email address.
- A visitor who isn't signed in sees nothing.

### Acknowledgments
- An acknowledgment survives a minor revision.
- An acknowledgment never satisfies a later substantial revision, even when it's sent from a screen that was left open.
- Nobody can acknowledge a substantial revision that replaced what they were reading until they've been shown the change.
- Nobody acknowledges for someone else, or acknowledges what isn't addressed to them.
- An acknowledgment is never changed or removed, and nor is a published version.

### Audiences
- Someone who transfers into an audience owes its announcements, and someone who transfers out stops owing them.
- The people who have acknowledged and the people who are outstanding add up to the current audience, overall and in each department.
- Nobody is placed in, and no announcement is addressed to, a department or a location that doesn't exist.
- An audience names each department and location at most once.
- A revision never goes to an audience that someone else changed after it was begun, unless its author was told.

### The CSV
- It has one row for each person in the current audience, and agrees with the report.
- An address in it is always that of the person on its row, even among people who share a name.

### Due dates
- No newcomer is overdue until both the announcement's due date and their own days have run out.
- Overdue people are always among the outstanding, and no date or mail changes who owes what.

### The daily mail
- It names only what its recipient owes when it's sent, under the newest titles.
- Nobody gets two in one UTC day, even through restarts. Only a crash or a lost reply in the middle of sending may repeat one.

### People
- Only withdrawing a person's unused invitation removes their record or any of their transfer history.
- A recorded move is never altered.
- An address is saved as it was typed, and its mail goes to that mailbox alone.

## Other rules
- People join only by invitation. Inviting someone again sends a new link, and leaves their record as it is.
- With departments and locations both chosen, a person has to match both. Choosing neither reaches everyone.
- An acknowledgment survives a transfer out of the audience and back.
- Someone who has been invited is in their audiences at once, even before they've signed in.
- Someone who has left the company is in no audience. Nor is an administrator who has no department and location. Until they're placed, their board says so in place of "You're up to date", and links to their record. If they've since lost that role, it tells them to ask an administrator.
- An employee reads the earlier versions that were addressed to where they work now, including those from before they worked there. A revision that changes both text and audience gives the new audience only the new version.
- Versions keep their numbers. The history compares each with the last readable one before it, and shows the first readable one whole.
- An employee can't acknowledge a version that's hidden from them, even if only minor revisions have followed it, since that would open it. They acknowledge the newest instead.
- Publishers owe the announcements that are addressed to them, including their own.
- Any publisher may revise any announcement, and their marking of minor is final.
- Drafts and versions have no limit.
- Two departments can't share a name, whatever its capitals, and nor can two locations. Renaming one changes no audience.
- A department or a location can't be removed while anyone's record or any published announcement names it, even an archived one. A former audience doesn't stop that. Nor does a draft, which then can't be published until its audience is changed.
- What's in an editor stays on the device until it's saved or canceled, or its author signs out. Since devices are shared, it may also be erased if their session has ended and the page is then loaded afresh. A revision's marking and note may have to be entered again.
- If an announcement's audience has changed since a revision or its note was begun, the first press saves nothing and says so, even after leaving, reloading or closing the tab. The text is kept, and a second press publishes to the audience that's shown. An unsaved revision whose audience the device has no record of is stopped once too.
- The editor doesn't save while a department or a location is typed but not picked, and Enter in those fields only picks.
- A whole name that's typed there, whatever its capitals, comes first in the list, and Enter picks it. If it's already picked, the list says so and Enter only clears the field.
- A revision has to be marked minor or substantial, and neither is the default. A substantial one needs a note that says why, and asks everyone again even if the wording is the same.
- Changing only the audience, the due date or the days for newcomers needs no marking, makes no new version, and leaves acknowledgments as they are. With a note it's a revision like any other, so readers find the note in the history.
- If a substantial revision arrives while someone is reading, they're shown what has changed since the version that they opened, and since the last that they acknowledged, before they can acknowledge it. That's so even if the substantial version is hidden from them.
- Back and Forward go on with the same reading, even after a long absence. A link starts a new one, with the button at once, unless a change is still waiting to be shown in that tab. A reload or another tab always starts a new one.
- A due date is optional. It can't be set to a day that has ended everywhere, and a substantial revision can't keep such a day.
- Each draft and announcement has "Days for newcomers", a whole number from 1 to 90, and 14 by default.
- A newcomer is anyone who enters the audience after publishing: by invitation, transfer, first placement, return to the company or a change of audience, even while it's archived. Their latest entry counts, by its day in UTC. Moving within the audience isn't an entry, and nor is restoring from the archive.
- A newcomer's own due date is the later of the announcement's due date and their entry day plus those days. Everyone else's is the announcement's. If it has none, nobody has one.
- Someone is overdue while they're outstanding after their own date, by the reader's own calendar. They can still acknowledge.
- Boards, their order, the reading screen and a person's record use the own date. A report shows it for each outstanding person, and can list just the overdue.
- Reports count overdue people overall and by department, and the overview does for each announcement. An announcement is marked overdue only while someone is. If its date has passed and only newcomers with time left are outstanding, it just says when it was due.
- Nobody owes an archived announcement, and it can't be acknowledged or revised until it's restored. Its report and its CSV show how it would stand if it were, with own dates and overdue people.
- Every row of the CSV has the announcement's newest title, its current version, and the time that it was archived, if it is. "Due" is the person's own date, like 2027-03-24, and is empty if they've acknowledged or have none.
- The CSV's last column, "Email", has each person's address as the People screen shows it, even if they're only invited or the announcement is archived. One that a spreadsheet could run as a formula gets an apostrophe in front. For a publisher who isn't an administrator, every cell under that heading is empty, even their own, so matching against HR takes an administrator's download.
- A row of the CSV that has an address has every cell in double quotes, which a spreadsheet doesn't show.
- Each title, note and line of text runs in the direction of its own first letter, wherever it's shown or edited. So a card keeps its text's lines apart, and a comparison shows a line whose direction has changed as removed and added. In a mail or a tab's name, a title with Hebrew or Arabic in it has an invisible mark at each end.
- A percentage is rounded down, so 100% means everyone.
- A reminder goes by email to those who have accepted their invitation and still owe the announcement when it's sent. Each announcement gets at most one round of reminders in 24 hours, but a substantial revision ends that wait. Mail that can't be sent is tried for three days, or until that announcement's next round replaces it.
- Each day at 12:00 UTC, a current employee who has accepted their invitation gets the daily mail if any of these is true of something that they owe. Reminders have no effect on it.
  1. No daily mail has listed it to them since it was published, last substantially revised or restored, or since they last entered its audience.
  2. Their own date is tomorrow, or was yesterday, in UTC.
  3. Their own date has passed, and their last daily mail went seven or more calendar days ago.
- The daily mail lists everything that they owe at the moment it's sent, in their board's order: the newest title, their own date, whether that has passed in UTC, and a link. Its subject gives the count. One that's held up goes so long as they owe anything, even if not what it was for.
- If the server or the relay is down, that day's mail is tried until midnight UTC. Then it's dropped, and counts as never sent, as does one that the relay refuses for good. Missed days aren't made up. One that the relay only confirms after midnight counts as the new day's mail.
