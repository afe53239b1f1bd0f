# Front Page Assembly

This is a news site for a small newsroom that can't tend its front page all night. The page fills itself whenever it's read, first with the stories that an editor has pinned, and then with the newest ones of each block's topic. Staff can preview any hour, and see why each story was left off.

- **Readers** need no account. They get the front page, each story and a page for each topic, and these keep up as stories come and go.
- **Reporters** file stories with a topic, an earliest time and an expiration. A story is *live* between those times, unless it's withdrawn. Ticking **Topic page only** keeps it off the front page, unless it's pinned there. The **Desk** previews the page, and a story's own screen explains it at any time. The **Outlook** charts the next 24 hours, and warns of blocks that will run short and pins that will begin without their story.
- **Editors** also arrange the blocks, pin and withdraw stories, and invite reporters. A pin can have a **From** and an **Until**, so the morning's lead can be set tonight. The **Log** tells the next shift what was done.
- **Admins** also give out roles, and can demote or disable each other.

NOTES.md has the rules in full.

## Trying it
You need Stet, and Node 22.15 or later. Start the server from this folder:

    ADMIN_EMAIL=you@example.com ADMIN_PASSWORD=a-long-password stet run --watch

1. Open http://127.0.0.1:8081/desk, and sign in with that address and password.
2. Press **Load a sample paper**, and then **Load it**. Five blocks fill with stories.
3. Find "Water main work closes Alder Street" under **Left off**, and press the pin beside it. Choose **Around town**, then **Position 1…**, and press **Save pin**.
4. That pushes "Volunteers count a record 61 seals on the bar" off the page. It's now under **Left off**, with this reason:

   > **No room** Top stories and Around town are full, with 2 pinned stories and 5 newer stories.

5. Open http://127.0.0.1:8081/ to see what readers get.

The paper is saved in the folder data/. Readers see the sample's stories, which can be withdrawn but not deleted, so begin a real paper without that folder. Add its topics and blocks under **Layout**, and invite its staff under **People**. Until mail is set up, the server prints the link that it would send them.

## What's proved
`stet prove` shows that these hold for every input.

- **The front page follows its rules,** and so does a preview "as readers see it". No story appears twice. A live pinned story holds its position while its pin runs, and the latest From wins. Every other position gets the newest live story that's left for it and isn't "Topic page only", with higher blocks choosing first. The same layout, live stories and time always put the same story in each position.
- **Readers' pages have only live stories,** each with its own words and byline. Any live story can be opened by its link and under its topic. Any other gets the same refusal as one that never existed.
- **The reason that staff are sent for a story is true,** along with its blocks, counts and times. "Left off" has every story that isn't on the page, from a week before it appears until a day after it expires.
- **A reporter can't do an editor's job.** No request lets them change the layout, the pins, the topics, the masthead or a colleague's name or story, or withdraw or restore a story. Nor can they undo the desk's timing, in the ways that rule 13 of NOTES.md lists.
- **The record is kept.** No request deletes a story, changes who wrote it, rewrites the log or writes in it as another account.
- **A story is saved with the times that were sent,** except that an earliest time that has passed may be moved up as far as now. Only an admin's first stories in a paper with no topics can be backdated, which is how the sample is loaded. A withdrawal hides a story at every hour, and an edit doesn't restore it.
- **A pin is saved where it was asked for,** with its times, and replaces just the pins that NOTES.md names. Adding or removing a pin for later moves no story between now and its From.
- **"Topic page only" is only about the front page.** An edit that just ticks or clears it changes nothing else about any story, block or pin. Withdrawing and restoring leave it as it was.

The proofs are about what the server answers and saves. They don't cover signing in, who has which role, the clock, the store's own code or a call that crashes, and most say only what happens if a call succeeds. Those about the page rely on valid data, such as that a pinned story exists. It's proved that every change keeps the data valid, and data from another release is checked at the start.

## What's only checked or tested
Every change is checked to see that a story expires after it appears, that a new block's id is unused, and that a person's new name isn't a colleague's and has no forbidden character.

The rest is only tested, by `stet test --scripts`. That includes the accounts, the Desk's board of pins, the Outlook, what the log says, that a story's words are saved as typed, that a fair filing or pin is accepted, that no other route gives a hidden story away, races and restarts. It also includes what the browser shows and does, such as the wording of a reason, the question about a time that has passed, and the comparison of two clashing edits, though parts of those last two are proved. The tests play random shifts against a plain model, run the built server with the largest layout and 11,000 stories, and open papers that earlier releases saved.

## Limits
For readers:
- An open page keeps a withdrawn or expired story while it can't reach the server, and says that it's out of date. A tab in the background keeps one until it's shown again.
- A name in a right-to-left script, such as Arabic, scrambles the time in its byline.
- A very long name with no spaces can overflow a phone's screen.

For writers:
- A time that comes twice when the clocks go back means the first, so an embargo or a pin that's meant for the second is an hour early.
- A device whose clock is fast suggests a time that holds a new story back, though the form says that it won't.
- Moving the earliest time doesn't move the expiration, so it can shorten a run that was chosen with "Run for".
- "Run for" counts from the click, so a story that's filed hours later has a shorter run, though the button still shows as chosen.
- No earlier wording of a story is kept, so words that were saved over can't be got back.

For editors:
- "Pin it here" removes, with no question, a pin with no From whose story isn't live yet, such as the morning's lead.
- A pin's dialog doesn't notice that its story has been reworded or postponed since it opened.
- An open pin dialog keeps a typed time's old text if the device changes zone.
- Neither the story picker nor a pin's dialog says that a story is "Topic page only", and nor does the Desk while it holds a position.
- A reporter can file a withdrawn story's words again, as a new story.
- A reporter can keep an unlocked story the newest, and never "Updated", by re-dating it every nine minutes.
- The Desk and the Outlook get slower with more stories, and have taken 2 and 8 seconds to open with the largest layout and 2,000.

For admins:
- Letters that look alike in two alphabets count as different, so "Eve" with a Cyrillic first letter is allowed beside Eve.
- The Log has no invitation, change of role or disabling.
- An invitation still works after whoever sent it has been disabled.
- An editor can enable a reporter whom an admin disabled.
- An invitation that can't be delivered looks like any other.

## The code
The server is in src/ and the screens are in site/src/. Start with src/story.stet, src/schedule.stet, src/layout.stet and src/assembly.stet, and read AGENTS.md before changing anything.

The page uses Stet's look, data_table, sortable, icons, dialog, toasts, tabs, menus, tooltips and combobox. It leaves out relative_time, since a preview's times mustn't be counted from the real clock, and shortcuts, since no command is repeated often enough to need keys. It also leaves out diff_view, since a writer who is choosing between two wordings has to see each whole. Sortable orders the blocks but not their stories, since those fill themselves.

## Putting it online
Stet's pages are experimental. Back up before deploying over a release that has no "Topic page only" box, since that one can't open the data afterwards.

For a hosting service, run `stet release --verify --target x86_64-linux-gnu` and then `stet deploy docker`, which adds a Dockerfile and out/backup. Ship everything in out/, and give it these settings. `stet doc DEPLOY BACKUPS` has the rest.
- HOST=0.0.0.0 serves other machines, and PORT is 8080 by default. HOSTS lists the names that people call it by, separated by commas, such as notes.example.com or a router's nas.lan or nas.fritz.box. The server refuses any other, apart from an address or a local name such as localhost.
- STET_BEHIND_PROXY=https says that a proxy in front of it handles TLS. With no proxy, as on a local network, set it to `none`. Passwords and cookies then travel unencrypted.
- DATA is the folder that it saves in, which has to be on a disk that lasts. After the first start, set DATA_THERE=1, so that it won't start empty if that disk is missing. Back it up with `out/backup --from FOLDER --to NEW_FOLDER`, and never with cp.
- ADMIN_EMAIL and ADMIN_PASSWORD add an admin, and without one nobody can sign in. Use an address that's yours, since its mail can reset the password. If no admin can sign in, a new address adds another.
- SMTP is the mail relay's HOST:PORT, and SMTP_LOGIN is user:password@HOST if it needs a login. MAIL_FROM is the sender's address, and SITE_URL is where a mail's links lead.
