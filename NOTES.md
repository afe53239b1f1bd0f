# Notes

## Rules that must always hold

### The page
1. No story appears on the front page twice.
2. Of a position's running pins of live stories, the latest to begin always *holds* it. A story is *live* from its earliest time until just before its expiration, unless it's withdrawn. A pin *runs* from its From until just before its Until. Either may be blank, and a blank From counts as earliest.
3. Every other position gets the newest live story of its block's topic that isn't "Topic page only", doesn't hold a position and isn't already placed. Higher blocks choose first.
4. The same stories, layout and time always give the same page.
5. Readers are never sent a story early, after it expires or after its withdrawal, even when it's pinned. They can't tell that it exists.
6. The reason that staff are given for a story being left off is true.

### Who may see and do what
| Person | Sees | Does |
|-|-|-|
| Reader, with no account | The front page as it is now, and live stories | Nothing |
| Reporter | Also every story, the layout, a preview of any hour, and the log | Files stories, and edits their own |
| Editor | Also the staff's email addresses | Also edits any story, pins, withdraws and restores stories, arranges blocks and topics, names the paper, and invites and disables reporters |
| Admin | The same | Also gives out roles |

7. Only an editor changes the layout, the pins, the topics or the paper's name, or withdraws or restores a story. A reporter changes only their own stories, and editing a story doesn't restore it.
8. A story is filed under its writer's name, keeps that name, and is never deleted.
9. Nobody rewrites the log, or writes in it under another's name.

### What's saved
10. A story expires after it appears.
11. No story has two pins running at once. A position has at most six pins, and no two with the same From.
12. No story, block or pin refers to something that's gone, and no two blocks have the same id.

### What a change may do
13. A reporter can't undo the desk's timing. Nothing that they do takes a live story out of a position that it holds or is due to hold, or brings back an expired story whose pin hasn't ended. While a story's times are the desk's, nothing that they do lets readers open it sooner, or changes when it expires. Once any story's earliest time is 10 minutes past, only an editor changes it.
14. Adding or removing a pin for later changes nothing on the page between now and its From.
15. Ticking or clearing "Topic page only" never changes when readers can open a story, by its link or under its topic. Ticking it and then clearing it leaves the front page as it would have been, at every hour.

### What people are shown first
16. Saving over a colleague's edit never drops wording that the writer wasn't shown.
17. Readers never get a story before the earliest time that its form showed.
18. No click pins a story that the editor had no time to see.

## Other rules

### Stories
- A story needs no editor's approval, and filing has no quota.
- The *newest* story is the one whose earliest time is latest. Of two with the same time, it's the one that was filed later.
- A story can't be backdated. If its earliest time has passed when it's filed, it's dated from that minute, and an edit can't date it earlier than both its old time and now. A new expiration has to be in the future, but an expired story can still be corrected.
- A story's times are *the desk's* while it has a pin that hasn't ended, whether or not that has begun or the story is live, and for good once an editor or an admin has saved an edit that changes either time. Edits from before that was recorded don't count. Its writer can then only postpone an earliest time that's still to come, even past a pin's Until, and the pin doesn't move. Otherwise they can change its expiration at any time, and its earliest time until the present one is 10 minutes past. Its words and topic are never locked. An edit that breaks a lock, going by the time as it was typed, saves and logs nothing. Its refusal names the field, gives the reason and says to ask an editor.
- The "Topic page only" box begins clear, as it does on a story from before there was one. Whoever may edit the story may tick or clear it, whoever set it last and even while it's pinned. That acts at once, in previews too, and has a line of its own in the log, as does a tick at filing. It doesn't re-date the story, make it "Updated" or stop a restore. A pin outranks the box whichever came first, and the form says so. While a ticked story is live and off the page, its reason is "Topic page only", and the outlook doesn't list it under "Not reaching the page".
- A withdrawal needs a reason, which only staff see, and acts at once, even if it's made while previewing another hour. A story isn't restored if its words, topic or times have changed since the editor read it.

### The story forms
- Times are shown and entered in the device's zone. A story form's fields show the moments that will be saved, even in a draft that was typed in another zone, though until "Continue here" the notice of that draft quotes them as typed. A time that the clocks skip moves forward when its field is left.
- The edit form tells a reporter which times are locked and why. They can't type in one that can't be postponed, or press "Run for" while the expiration is locked. If a field is locked after they've typed in it, the form puts the saved time back and keeps the rest of the edit. A notice gives the typed time and the reason, until it's dismissed.
- "Run for" counts from when the story would be dated if it were saved at that moment. It moves an earliest time that the form suggested up to then, and leaves one that was typed.
- The form asks first if a typed earliest time is more than 10 minutes past, by the server's clock, and saving would give readers a story that they can't open now, even an expired one. Declining saves and logs nothing, and a save that would be refused anyway gets its reason instead. A time counts as typed unless it's the saved one, or the latest that the form has suggested since it opened, so a restored draft's old suggestion may be asked about.
- While the form asks whose headline, summary or story to keep, it shows in full each paragraph that's in only one of the two. Each line is a paragraph, and one that's repeated counts each time. If only their order or the blank lines differ, it says so.

### Readers
- A live story that the front page has no room for can still be read, by its link and under its topic. An expired story leaves the whole site, so there's no public archive.
- Readers aren't shown a block that has no stories, or a topic that has no live one. An empty position above a pinned story is left as a space.
- Readers see "Updated" on a story whose words changed after the minute in which it appeared.
- Back and Forward load a reader's page afresh, so that they can't bring back a story that has gone. So they don't work offline.

### Blocks and pins
- A block has one topic, or takes any. It holds 1 to 12 stories, and a page has at most 24 blocks.
- A block can't be made too small for its pins, until they end. Removing a block removes them, and is refused if they have changed since the editor looked.
- A story of any topic can be pinned anywhere, even before its time, and may have several pins. A pin that was saved before pins had times has neither. Whenever a story holds no position it's an ordinary story, on the page and in the reasons.
- A pin stays until it ends, or an editor removes or replaces it, so a restored story gets its position back. Once its Until comes, it counts for nothing and isn't listed.
- Any new pin replaces its position's pins of expired stories, even withdrawn ones. One with no From acts at once, even in a preview of another hour, and also replaces its position's running pins and its story's running pin. A new or changed pin replaces nothing else.
- An editor can remove any one pin, change or clear its Until, or move a From that's still to come. A From can't be cleared, or given to a pin that has none.
- A new or changed pin is refused, with the reason, if a new From or Until isn't in the future, if the Until isn't after the From, if its story wouldn't be live at any time from now on while it runs, or if it would break rule 11, not counting the pins that it replaces. Nothing is saved or logged, and the form keeps what was typed.
- Making, changing or removing a pin is refused if the position's pins, or their times, have changed since the editor saw them. A pin's ending isn't such a change.
- The log has every pin that's made, changed, removed or replaced, with its times. That includes one that goes with its block.

### The Desk and the Outlook
- On the page as it is now, one click pins a story where it stands, with no times. Every other way of pinning shows the position's pins, and offers both times. From begins as the later of the previewed time and the story's earliest time, or blank if neither is still to come.
- For two seconds after the story in a position changes on an open Desk, that one click pins nothing, and says that the position has changed. Any cause counts, including the editor's own unpinning, leaving a preview, a new position, and the refresh after Back. Opening the Desk doesn't, and nor does a new headline or a change in another position.
- The desk lists each position's pins in order of From, with their times. It marks the one that holds at the time shown, and says why each other doesn't. Of several reasons, it gives one that waiting wouldn't cure. A preview lists a pin that will have ended by then, and says so.
- A preview of a past hour shows today's stories, layout and withdrawals, with the clock set back. It isn't a record of what readers saw, and the screen says so. It may or may not go by a pin that has since ended, and lists one only if that holds the position.
- The outlook goes by whole minutes, so it may show a change up to a minute late if a story's or a pin's times have seconds. The desk and a story's screen open without waiting for it.

### People and topics
- Nobody joins by themselves, since every account can read stories before their time. Any editor is the duty editor, and there's no rota.
- No two topics have the same name, and nobody can take or be invited under a colleague's. Names are compared without regard to case, the kind or amount of space between words, or invisible characters. A person's new name holds only letters of any script, marks, decimal digits, spaces, punctuation, and the joiners U+200C and U+200D, and a refusal gives the code of the first other character, such as +. Names that are already saved stay. People can change their own, which changes their past bylines and log lines too, and the log has every change of name. An admin whom ADMIN_EMAIL adds is named "Admin", or if that's taken, "Admin 2" and so on.
- A topic can be removed only if no story or block uses it.
- The sample is offered only to an admin, and only while there are no topics or blocks. Its stories are the only ones that are dated in the past.
