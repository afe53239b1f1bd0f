# Reviews

## 2027-01-08, a second look (664cd6d)
Five small bugs, all seen in Chromium on the built server. None is in how the server fills the page or keeps stories from readers. The review below is of the same code, so its bug and its questions are still open.

### Bug 1: "Pin it here" pins a story that the editor didn't choose
- **Input:** Bridge is first in Top, and Road works is due at the next minute. Eve has the pointer on Bridge's "Pin it here". Road works takes the position on her Desk, and her click lands 0.15 seconds later. A story that's filed just then does the same.
- **Right answer:** Bridge is pinned, or nothing is and she's told that the position has changed. Nobody can stop a click that fast, and no owner would want a lead that nobody chose.
- **What it did:** it pinned Road works with no times, and gave no notice. Road works then stayed the lead above a newer story.

### Bug 2: a draft that's restored in another time zone shows the wrong embargo
- **Input:** in New York, Ann types 6:00 PM as a new story's earliest time, and closes the tab. Her laptop moves to Chicago's zone, and she opens "File a story" again.
- **Right answer:** the field says 5:00 PM. NOTES.md says that times are shown and entered in the device's zone.
- **What it did:** the field said 6:00 PM, and filing saved 5:00 PM, so the story is due an hour before the time in the field. Only the small line under "Run for" said 5:00. In London's zone the field also said 6:00 PM, for 11:00 PM. Changing just its minutes to 30 then moved the embargo four and a half hours earlier.

### Bug 3: a device whose clock is fast holds a story back, while the form says that it won't
- **Input:** Ann's browser has a clock that's an hour fast. At 1:52 PM she files a story, and leaves both times as the form gave them.
- **Right answer:** readers get it at once, since the form says "That time has come, so it isn't held back." Or else the form says that it's held.
- **What it did:** it saved the story for 2:52 PM, and readers' front page didn't have it. The screen that follows does say "Scheduled".

### Bug 4: a reporter can take an editor's name by writing it backward
- **Input:** Bo is an editor. Ann, a reporter, saves the name U+202E, "oB", U+202C. The first of those makes text run from right to left. She and Bo each file a story.
- **Right answer:** the name is refused, or isn't shown as "Bo". NOTES.md says that nobody can take a colleague's name, or write in the log under one (rule 14).
- **What it did:** the Log shows both filings as by "Bo", with no difference to see, and People lists two Bos. The Log does have the change of name. Refusing U+2800, for the bug below, wouldn't stop this.

### Bug 5: a name in Arabic scrambles the byline
- **Input:** a reporter named محمد علي files a story at 1:49 PM.
- **Right answer:** the name and then the time, as in "Bo · 1:49 PM".
- **What it did:** the front page and the Desk put the name in the middle of the time, as in "1:49 · NAME PM".

### For the owner to decide
README.md and NOTES.md allow each of these, or don't mention it. I saw each happen.
1. **"Keep mine" can erase a correction that the writer never saw.** While Ann was editing, Eve changed a word in the first paragraph, and replaced "Smith stole the money" in the last. Ann's form quoted only the first change. She kept hers, and the accusation was back in the live story. No earlier wording is kept, so Eve's can't be got back.
2. **A slip in the date breaks an embargo.** At 1:52 PM Ann typed 6:00 AM, left today's date, and pressed Enter. The story went live with no question. Only the small line under "Run for" warned of it.
3. **Moving the earliest time shortens the run.** Ann pressed "1 day", and then set an embargo 23 hours off. The story was filed to run for one hour.
4. **A pin's dialog doesn't notice that its story has changed.** While Eve had it open, Ann gave the story another headline and postponed it by 15 hours. The dialog kept the old headline, and saving removed the running lead's pin for a story that wasn't live.
5. **The Log has no invitation, change of role or disabling,** though every account can read embargoed stories. An editor invited a second address of her own, and was then disabled. The invitation still worked, and nothing says who sent it. An editor can also enable a reporter whom an admin disabled.
6. **A reporter can file a withdrawn story again.** Ann filed the same words after Eve had withdrawn them, and they led the page at once.
7. **An invitation that can't be delivered looks like any other.** The relay refused the address, and People listed the person all the same.

### What I tried
- **Accounts:** inviting twice, or over a member. Links after a disabling or a new password, and a session that ends under an open dialog. A new ADMIN_EMAIL, odd addresses, and a mail relay that was down until after the server was killed and restarted.
- **Readers:** the HTML that the server draws for hidden stories and topics, and markup in a story. Back from another document, Back after signing out, and a story's or a topic's page coming back by itself. An open page was sent nothing when embargoed stories were filed.
- **Forms:** pasting past each limit, two new stories in two tabs, a draft whose topic was removed or whose story an editor had changed, double clicks, dragging blocks, and odd block sizes. Search with accents and other scripts, and odd page numbers.
- **Phones:** ten screens at 375 pixels. The only thing that I got to overflow was the longest names with no spaces.
- **Size:** in Chromium, with 24 blocks of 12 and 2,000 stories, the Desk took 2 seconds and the Outlook 8. With 80,000 expired stories the server started in about a second, and no call that I timed took over half a second.
- **Not tried:** a release, a backup, or running behind a proxy.

## 2027-01-08, after "Topic page only" (6a3ace7)
One small bug, in names. I found none in the page, the reasons, the pins or the box.

### Bug: a reporter can take an editor's name by adding a blank character
- **Input:** Eve is an editor. Ann, a reporter, opens her account and saves the name "Eve" followed by U+2800, the Braille blank. She then ticks "Topic page only" on her story, and Eve clears it.
- **Right answer:** "Someone else in the newsroom has that name", as with U+200B or U+3164. NOTES.md says that nobody can take a colleague's name, that names are compared without regard to spaces or invisible characters, and that nobody writes in the log under another's name (rule 14).
- **What it did:** it saved the name. In Chromium the Log shows both the tick and the clearing as by "Eve", with no difference to see, and readers get Ann's stories under "Eve". The Log does have the change of name.

### For the owner to decide
README.md or NOTES.md allows each of these. I saw each happen, and each could hurt someone.
1. **A pin puts a "Topic page only" story on the front page,** though the ticket says that it stays off. Eve chose the ticked Road works under "Choose a story to pin…", and it led the paper. Neither the list nor the pin's dialog said that it was ticked, and after that nor did the Desk. Ticking a story that's already pinned leaves it there too.
2. **One click can remove the morning's lead.** Eve pinned a story that's due at 6 AM with no From. At 10 PM she clicked "Pin it here" on the story that was filling that position. The morning's pin went with no question, and only the Log says so.
3. **A reporter can undo what a pin was for.** Ann postponed a story that was pinned from 6 AM until a minute before it expires, so it missed the morning. The Outlook did warn of it. She also replaced the headline and the body of a live pinned lead, and readers got those at once.
4. **A reporter can keep a story the newest.** Ann re-dated and rewrote hers every nine minutes. An hour on, it was dated 11:03 PM in place of 10:00, and wasn't "Updated".
5. **"Run for" counts from the click.** Ann pressed "6 hours" at 10 PM and filed at 3 AM. The button still showed as chosen, and the story ran for one hour.
6. **A reader's open page can keep a withdrawn story,** though the brief says never. Offline, it keeps it under a notice that doesn't say that anything was withdrawn. A tab in the background keeps it until it's shown again and the server answers.
7. **An embargo can end an hour early when the clocks go back.** 1:30 AM on 7 November in New York is saved as the first 1:30, and the form doesn't say that there are two.
8. **"Еve" with a Cyrillic Е is accepted beside Eve.** That does the same harm as the bug above, and would outlast its cure.

### What I tried
- **The rules:** about 1,000 random filings, ticks, edits, pins, withdrawals and block moves on the built server, with ties, and killing the server along the way. After each, the front page, a preview, the reasons and the Outlook matched a model of my own.
- **The box:** against a pin, a locked time, a colleague's edit, a restored draft, a lost or repeated request, and four ticks at once. Ticking changed nothing else, even with odd line breaks or a time in the repeated hour.
- **People:** a stranger on the staff's queries and on hidden stories' pages, a disabled reporter, an editor inviting over an admin, two admins disabling each other, and a draft on a shared browser.
- **Chromium:** typing times a key at a time, Back after a withdrawal, and a story coming and going on an open page. In scenes, the years 1969 and 10000, both changes of the clocks, and junk in addresses.
- **Data:** a folder reached through a link works, and a second server waits for it. A journal that's cut short is refused after a clean stop. After a kill it's trimmed with a line in the server's log, and the withdrawal that I'd cut off was undone.
- **Size:** 24 blocks and 2,000 stories of 40,000 characters. The front page took 17 ms, and the Outlook under a second.
