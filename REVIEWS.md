# Reviews

## 2027-01-08, after "Topic page only" (6a3ace7)
One small bug, in names. I found none in the page, the reasons, the pins or the box.

### Bug: a reporter can take an editor's name by adding a blank character
- **Input:** Eve is an editor. Ann, a reporter, opens her account and saves the name "Eve" followed by U+2800, the Braille blank. She then ticks "Topic page only" on her story, and Eve clears it.
- **Right answer:** "Someone else in the newsroom has that name", as with U+200B or U+3164. NOTES.md says that nobody can take a colleague's name, that names are compared without regard to spaces or invisible characters, and that nobody writes in the log under another's name (rule 14).
- **What it did:** it saved the name. In Chromium the Log shows both the tick and the clearing as by "Eve", with no difference to see, and readers get Ann's stories under "Eve". The Log does have the change of name.

### For the owner to decide
README.md or NOTES.md allows each of these. I saw each happen, and each could hurt someone.
1. **A pin puts a "Topic page only" story on the front page,** though the ticket says that it stays off. Eve chose the ticked Road works under "Choose a story to pin…", and it led the paper. Neither the list nor the pin's dialog said that it was ticked, and after that nor did the Desk. Ticking a story that's already pinned leaves it there too.
2. **One click can remove the morning's lead.** Eve pinned a story that's due at 6 AM with no From. At 10 PM she clicked "Pin it here" on the story that was filling that position. The morning's pin went with no question, and only the Log says so.
3. **A reporter can undo what a pin was for.** Ann postponed a story that was pinned from 6 AM until a minute before it expires, so it missed the morning. The Outlook did warn of it. She also replaced the headline and the body of a live pinned lead, and readers got those at once.
4. **A reporter can keep a story the newest.** Ann re-dated and rewrote hers every nine minutes. An hour on, it was dated 11:03 PM in place of 10:00, and wasn't "Updated".
5. **"Run for" counts from the click.** Ann pressed "6 hours" at 10 PM and filed at 3 AM. The button still showed as chosen, and the story ran for one hour.
6. **A reader's open page can keep a withdrawn story,** though the brief says never. Offline, it keeps it under a notice that doesn't say that anything was withdrawn. A tab in the background keeps it until it's shown again and the server answers.
7. **An embargo can end an hour early when the clocks go back.** 1:30 AM on 7 November in New York is saved as the first 1:30, and the form doesn't say that there are two.
8. **"Еve" with a Cyrillic Е is accepted beside Eve.** That does the same harm as the bug above, and would outlast its cure.

### What I tried
- **The rules:** about 1,000 random filings, ticks, edits, pins, withdrawals and block moves on the built server, with ties, and killing the server along the way. After each, the front page, a preview, the reasons and the Outlook matched a model of my own.
- **The box:** against a pin, a locked time, a colleague's edit, a restored draft, a lost or repeated request, and four ticks at once. Ticking changed nothing else, even with odd line breaks or a time in the repeated hour.
- **People:** a stranger on the staff's queries and on hidden stories' pages, a disabled reporter, an editor inviting over an admin, two admins disabling each other, and a draft on a shared browser.
- **Chromium:** typing times a key at a time, Back after a withdrawal, and a story coming and going on an open page. In scenes, the years 1969 and 10000, both changes of the clocks, and junk in addresses.
- **Data:** a folder reached through a link works, and a second server waits for it. A journal that's cut short is refused after a clean stop. After a kill it's trimmed with a line in the server's log, and the withdrawal that I'd cut off was undone.
- **Size:** 24 blocks and 2,000 stories of 40,000 characters. The front page took 17 ms, and the Outlook under a second.
