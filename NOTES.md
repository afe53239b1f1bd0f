# Notes

## Rules that must always hold

### The page
1. No story appears on the front page twice.
2. Of a position's running pins of live stories, the latest to begin always *holds* it. A story is *live* from its earliest time until just before its expiration, unless it's withdrawn. A pin *runs* from its From until just before its Until. Either may be blank, and a blank From counts as earliest.
3. Every other position gets the newest live story of its block's topic that isn't "Topic page only", doesn't hold a position and isn't already placed. Higher blocks choose first.
4. The same stories, layout and time always give the same page.
5. Readers never see a story early, after it expires or after its withdrawal, even when it's pinned. They can't tell that it exists.
6. The reason that staff are given for a story being left off is true.

### Who may see and do what
| Person | Sees | Does |
|-|-|-|
| Reader, with no account | The front page as it is now, and live stories | Nothing |
| Reporter | Also every story, the layout, a preview of any hour, and the log | Files stories, and edits their own |
| Editor | Also the staff's email addresses | Also edits any story, pins, withdraws and restores stories, arranges blocks and topics, names the paper, and invites and disables reporters |
| Admin | The same | Also gives out roles |

7. Only an editor changes the layout, the pins, the topics or the paper's name.
8. Only an editor withdraws or restores a story. Editing a story doesn't restore it.
9. A reporter changes only their own stories.
10. A story is filed under its writer's name, keeps that name, and is never deleted.
11. A story expires after it appears.
12. No story has two pins running at once. A position has at most six pins, and no two with the same From.
13. No story, block or pin refers to something that's gone, and no two blocks have the same id.
14. Nobody rewrites the log, or writes in it under another's name.

### A story's times
15. Nothing that a reporter does takes a live story out of a position that it holds or is due to hold, or brings back an expired story whose pin hasn't ended.
16. Nothing that a reporter does lets readers open a story sooner, or changes when it expires, while its times are the desk's.
17. Once a story's earliest time is 10 minutes past, only an editor changes it.

### Pins for later
18. Adding or removing a pin for later changes nothing on the page between now and its From.

### Topic page only
19. Ticking or clearing the box never changes when readers can open a story, by its link or under its topic.
20. Ticking the box and then clearing it leaves the front page as it would have been, at every hour.

### What people are shown first
21. Saving over a colleague's edit never drops wording that the writer wasn't shown.
22. Readers never get a story before the earliest time that its form showed.
23. No click pins a story that the editor had no time to see.

## Other rules
- Nobody joins by themselves, since every account can read stories before their time.
- Any editor is the duty editor. There's no rota.
- A story needs no editor's approval, and filing has no quota.
- The *newest* story is the one whose earliest time is latest. Of two with the same time, it's the one that was filed later.
- A story can't be backdated. If its earliest time has passed when it's filed, it's dated from that minute. An edit can't date it earlier than both its old time and now.
- A story's times are *the desk's* while it has a pin that hasn't ended, whether or not that has begun or the story is live, and for good once an editor or an admin has saved an edit that changes either time. Filing, withdrawing, restoring, or editing only words, topic or "Topic page only" doesn't make them so. A story that was saved before this rule counts as not yet retimed.
- A reporter can't change the desk's times, except to make an earliest time that's still to come later, even past a pin's Until. The pin's times don't move. They can always correct their story's words and topic.
- If a story's times aren't the desk's, its writer can change its expiration at any time, and its earliest time until that's 10 minutes past. The minutes count from its current earliest time, so a change starts them again.
- A refusal names the field, gives the reason and says to ask an editor. Nothing in that edit is saved or logged. It goes by the time that was typed, even one that the rule against backdating would have put back.
- The edit form tells a reporter which times they can't change, and why. They can't type there, or press "Run for" while the expiration is the desk's.
- If a field is locked after a reporter has typed in it, the form puts the saved time back and keeps the rest of the edit. A notice gives the time that was typed and the reason, until it's dismissed.
- While the form asks whose headline, summary or story to keep, it shows in full each paragraph that's only in the saved text, and each that's only in the writer's. Each line is a paragraph, and one that's repeated counts each time. If only their order or the blank lines differ, it says so.
- The form's "Run for" buttons count from when the story would be dated if it were saved at that moment. They move an earliest time that the form suggested up to then, and leave one that was typed as it is.
- The form asks first if a typed earliest time is more than 10 minutes past, by the server's clock, and saving would give readers a story that they can't open now. That includes bringing back an expired one. Declining saves and logs nothing. A save that would be refused anyway gets its reason instead.
- A time counts as typed unless it's the story's saved one, or the latest that the form has suggested since it opened. So a restored draft's old suggestion may be asked about.
- A new expiration has to be in the future. An expired story can still be corrected.
- Readers see "Updated" on a story whose words changed after the minute in which it appeared.
- A live story that the front page has no room for can still be read, by its link and under its topic.
- A story's "Topic page only" box begins clear, and is clear on one that was saved before there was a box. Whoever may edit the story may tick or clear it, whoever set it last, and even while it's pinned. That acts at once, in previews of any hour too, and doesn't re-date the story or make it "Updated".
- A pin outranks "Topic page only". A ticked story is on the front page just while a pin of it holds a position, whichever of the tick and the pin came first. It can be pinned like any other, and the box changes no pin. The form says that a pin overrides the box.
- A ticked story keeps its place on its topic's page, and its topic is named at the top of the page.
- While a ticked story is live and off the page, its reason is "Topic page only", in place of "No room" or "No block". The outlook never lists it under "Not reaching the page".
- The log has a line of its own for each tick or clearing, including a tick that a story is filed with.
- Withdrawing and restoring leave the box as it was. A change to the box alone doesn't stop a restore.
- An expired story leaves the whole site, and not only the front page, so there's no public archive.
- Rule 5 is about what readers are sent. While a reader's open page can't reach the server, it keeps what it has, and says that it's out of date.
- Back and Forward load a reader's page afresh, so that they can't bring back a story that has gone. So they don't work offline.
- A block has one topic, or takes any. It holds 1 to 12 stories, and a page has at most 24 blocks.
- Readers aren't shown a block that has no stories, or a topic that has no live one. An empty position above a pinned story is left as a space.
- A story of any topic can be pinned anywhere, even before its time. It may have several pins whose times don't overlap. A pin that was saved before pins had times has neither.
- A position that no pin holds fills itself. A story that holds no position at some moment is an ordinary story then, on the page and in the reasons.
- A pin stays until it ends, or an editor removes or replaces it, so a restored story gets its position back. Once its Until comes, it counts for nothing and isn't listed.
- A new pin with no From acts at once, even if it's made while previewing another hour. It replaces its position's running pins, moves its story from a running pin elsewhere, and leaves pins that are still to come.
- Any new pin replaces its position's pins of expired stories, including those that were also withdrawn. One with a From replaces nothing else, and nor does a change to a pin's times.
- An editor can remove any one pin, change or clear its Until, or move a From that's still to come. A From can't be cleared, or given to a pin that has none.
- A new or changed pin is refused, with the reason, if a new From or Until isn't in the future, if the Until isn't after the From, if its story wouldn't be live at any time from now on while it runs, or if it would break rule 12. The pins that it replaces don't count toward that. Nothing is saved or logged, and the form keeps what was typed.
- Making, changing or removing a pin is refused if the position's pins, or their times, have changed since the editor saw them. A pin's ending isn't such a change.
- On the page as it is now, one click pins a story where it stands, with no times. Every other way of pinning shows the position's pins, and offers both times. From begins as the later of the previewed time and the story's earliest time, or blank if neither is still to come.
- For two seconds after the story in a position changes on an open Desk, that one click pins nothing, and says that the position has changed. Any cause counts, including the editor's own unpinning, leaving a preview, a new position, and the refresh after Back. Opening the Desk doesn't, and nor does a new headline or a change in another position.
- The desk lists each position's pins in order of From, with their times. It marks the one that holds at the time shown, and says why each other doesn't. Of several reasons, it gives one that waiting wouldn't cure. A preview lists a pin that will have ended by then, and says so.
- The outlook warns of each pin whose From is in the next 24 hours, if its story won't be live then.
- The log has every pin that's made, changed, removed or replaced, with its times. That includes one that goes with its block.
- A preview of a past hour shows today's stories, layout and withdrawals, with the clock set back. It isn't a record of what readers saw, and the screen says so. It may or may not go by a pin that has since ended, and lists one only if that holds the position.
- A withdrawal takes effect at once, even if it's made while previewing another hour.
- A block can't be made too small for its pins, until they end. Removing a block removes them, and is refused if they have changed since the editor looked.
- A withdrawal needs a reason, which only staff see. A story isn't restored if its words, topic or times have changed since the editor read it.
- The desk's "Left off" lists a story from a week before it appears until a day after it expires. A story's own screen explains it at any time.
- The outlook goes by whole minutes, so it may show a change up to a minute late if a story's or a pin's times have seconds. The desk and a story's screen open without waiting for it.
- No two topics have the same name. A topic can be removed only if no story or block uses it.
- People can change their own name, which changes their past bylines and log lines too, but not to a colleague's. Nobody can be invited under a colleague's name either.
- A person's new name, in a change or an invitation, holds only letters of any script, marks, decimal digits, spaces, punctuation, and the joiners U+200C and U+200D. So a symbol such as + is refused too, and the refusal gives the first such character's code. Names that are already saved stay.
- Names of people and topics are compared without regard to case, the kind or amount of space between words, or invisible characters. The log has every change of name.
- An admin whom ADMIN_EMAIL adds is named "Admin", or if that's taken, "Admin 2" and so on.
- Times are shown and entered in the zone of the person's device. A time that comes twice, when the clocks go back, means the first.
- A story form's time fields show the moments that will be saved, in the device's present zone, even in a draft that was typed in another. A time that the clocks skip moves forward when its field is left. Until "Continue here", the notice of a waiting draft quotes its times as they were typed.
- Any paper offers the sample, but only to an admin, and only while there are no topics or blocks. Its stories are the only ones that are dated in the past. Readers see them, and they can be withdrawn but not deleted.
