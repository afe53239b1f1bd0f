# Front Page Assembly

A news front page that fills itself from pinned stories and topic rules whenever it's read, and tells staff why a story was left off. It's for a small newsroom that can't tend its page all night.

- **Readers** need no account. They get the front page, each live story and a page for each topic, and these keep up as stories come and go.
- **Reporters** file stories with a topic, an earliest time and an expiration. Ticking **Topic page only** keeps a notice off the front page, unless an editor pins it there, and readers still get it by its link and under its topic. On the **Desk** they preview any hour, with the reason that each story missed it. The **Outlook** charts every position for the next 24 hours, and says which blocks will run short and which pins will begin without their story.
- **Editors** also arrange the blocks, pin and withdraw stories, and invite reporters. A pin can have a **From** and an **Until**, and a position up to six pins, so the morning's lead can be set tonight. While a story has a pin that hasn't ended, or once an editor has changed one of its times, those times are *the desk's*, and its writer can only postpone it. The **Log** tells the next shift what they did.
- **Admins** also give out roles, and can demote or disable each other.

NOTES.md has the rules, and the choices that were made where the brief is silent.

## Three limits
- **A reader's open page keeps what it has while it can't reach the server.** It says that it's out of date, but a story that's withdrawn or expires meanwhile stays until it reconnects.
- **A time that comes twice when the clocks go back means the first.** So an embargo that's meant for the second 1:30 ends an hour early, and a pin begins or ends an hour early.
- **Letters that look alike in two alphabets count as different.** So "Eve" with a Cyrillic first letter is allowed beside Eve, and looks the same in bylines and the Log. The Log does have every change of name.

## Starting it
It's written in Stet, and needs Node 22.15 or later for these.

    ADMIN_EMAIL=you@example.com ADMIN_PASSWORD=a-long-password stet run --watch
    stet prove && stet test --scripts

Open http://127.0.0.1:8081/desk and sign in. Load the sample paper there, or add topics and blocks under Layout. Invite others under People, and the server prints the link that it would mail them. With no settings, it serves an empty front page that nobody can sign in to.

## What's proved
Of the front page that readers are sent, and of a preview "as readers see it" at any time (src/page_rules.stet, src/paper_rules.stet):
- No story appears twice.
- A story is *live* unless it's early, expired or withdrawn. A live pinned story *holds* its position while its pin is running. If several could, the pin with the latest From wins.
- Every other position gets the newest live story of its topic that isn't "Topic page only", doesn't hold a position and isn't higher up, and is empty only if there's none. Higher blocks choose first, and are sent first.
- A "Topic page only" story is only ever in a position that its pin holds.
- The same layout, live stories and time put the same story in each position. A story that isn't live makes no difference to that, even if it's pinned.

Of all that readers are sent (src/paper.stet):
- It has no story that's early, expired or withdrawn. Each story comes with its own words, topic, byline and earliest time.
- The top of the page names just the topics that have a live story. A topic's page has all of its live stories, newest first. "Topic page only" makes no difference to either.
- A live story is never refused. Any other gets the same refusal as one that never existed, and so does a topic with no live story.

Of the reasons that staff are sent (src/desk.stet, src/verdict.stet):
- Each is true, for any story and time, and so are the blocks, topic, position, counts and times in it. The headline, writer and status that are shown with it are only tested.
- For "No room", every position that could take the story is held by a pin or has a newer story. A live story that's off the page is given "Topic page only" just when its box is ticked.
- "Left off" has every story that isn't on the page, from a week before it appears until a day after it expires.

Of changes (src/state.stet, and the code that makes each one):
- No request lets a reporter change the layout, the pins, the topics or the masthead, withdraw or restore a story, or edit someone else's. None deletes a story, changes who wrote it, rewrites the log or writes in it as another account.
- Every change leaves the data *valid*: each story has its topic and its words, each block has its own id, no story has two pins running at once, a position has at most six pins and no two with the same From, and blocks and pins refer to things that exist.
- A new pin is saved where it was asked for, with the times that were sent. It replaces its position's pins of expired stories. If it has no From, it also replaces that position's running pins and its story's running pin. Every other pin that hasn't ended stays.
- Adding or removing a pin whose From is still to come changes no position's story between now and then.
- Changing or removing a pin leaves every other where it was. Adding, changing, moving or removing a block does the same for those that haven't ended, apart from a removed block's own.
- A new or changed pin is saved only if its story will be live at some time while it runs. A new From is in the future, and only one that's still to come is moved.
- A withdrawal hides the story at every hour, and an edit doesn't restore it.
- Making, changing or removing a pin, withdrawing and restoring change no story's embargo or expiration.
- A block isn't removed if it has changed since the editor saw it. That includes its pins, apart from those that have ended. Picking out which pins to compare is only tested.
- A story isn't restored if its topic, its times or its words have changed since the editor saw it. Noticing that the words have changed is only tested.
- A story is saved with the expiration that was typed, and with the earliest time too, unless that has passed. Then it may be moved up, but never past now.
- No change backdates a story, unless an admin makes it in a paper that had no topics, which is how the sample is loaded.

Of a story's times (src/state.stet, src/filing.stet):
- While a story's times are the desk's, nothing that a reporter does lets readers open it sooner, or changes when it expires. They can postpone it only before its time has come.
- Nothing that a reporter does takes a live story out of a position that it holds or is due to hold, or brings back an expired story whose pin hasn't ended. A pinned story that isn't live yet can still be postponed, even past its pin.
- Once a story's earliest time is 10 minutes past, only an editor changes it.
- Once an editor or an admin changes one of a story's times, both are the desk's for good. Nothing else has that lasting effect.
- These rules refuse nothing else. An edit that keeps to them is saved if its topic exists, and its times are left alone or give it a run that ends in the future, unless the form has to ask about it, as below. But it first has to come from the writer or an editor, and not be out of date. That those two checks let every fair edit through is only tested.
- A save that's sent with `asks_first` never gives readers a story that they can't open now, if its earliest time is new and more than 10 minutes past. An edit is stopped for that question in no other case. That the forms send it so for every typed time, and then ask, is only tested, and so is that a new story isn't stopped needlessly.

Of a clash between two edits (site/src/differences.stet):
- The paragraphs that are picked out of each text are just those that the other lacks, counting repeats. Splitting the texts into lines, and showing the result whenever the form asks whose to keep, are only tested.

Of the "Topic page only" box (src/filing.stet, src/withdrawals.stet):
- A story is saved with the box as it was sent, and withdrawing and restoring leave every box as it was.
- An edit that only ticks or clears it changes nothing else about any story, and no block or pin. So it never changes when readers can open a story, by its link or under its topic.
- Ticking it and then clearing it leaves the same story in each position, at every hour. With other changes in between, that's only tested.

The Outlook is worked out from at most one page for each minute (src/forecast.stet). It still gets slower with more stories.

### Where the proofs stop
- They're about what the server answers or saves. Signing in, who has which role, the clock, sending the reply and drawing it are outside them, and they say nothing of a call that crashes.
- That readers get no hidden story or topic is proved for any data. The other claims about the page and the reasons are for valid data. A new paper is valid, and data that another release saved is checked at the start.
- They take the store's word for what it reads and writes, and for ids sorting in the order that stories were filed, which settles a tie.
- Most say what happens if a call succeeds. That a preview, or a fair change such as a filing or a pin, is accepted is only tested.

## What's checked or only tested
That a story expires after it appears, and that a new block's id is unused, is checked on every change. So are the rules in src/state.stet, as well as being proved. That only an editor sets someone else's name, that nobody is given a colleague's, and that a new name has only the allowed characters, are only checked.

The rest is only tested. That includes the desk's board of positions and why each pin doesn't hold, what the forecast says and warns of, which stories it lists as not reaching the page, what the log says, why a pin is refused, that it's refused if the position has changed since the editor looked, that a paper from an earlier release keeps its page, the order of topics, "Updated", which names look the same and which characters are allowed, that a story's words and topic are saved as typed, the field and the reason that a refused edit is given, the accounts, that no other route gives a hidden story away, races, restarts, and everything in the browser, such as the wording of a reason, the times that a restored draft shows, and the two seconds that "Pin it here" waits for. src/edition.tests plays random shifts on the server, and compares the front page, the board and the outlook with a plain model after each step. A reader's open page drops a withdrawn story within a few seconds, or if its tab is in the background, once it's shown again. test/full_size.mjs runs the built server with the largest layout and 2,000 current stories, then with 3,000 and six pins in each position, and then with 8,000 more. test/old_paper.mjs opens data that was saved before pins had times, before stories had the box, and before a name's characters were limited.

## The code
Start with src/story.stet, src/schedule.stet, src/layout.stet and src/assembly.stet. src/state.stet has what's saved and its rules, src/access.stet says who may see what, and src/time_locks.stet says which times a reporter can't change. The screens are in site/src/. After changing a saved type, run `stet accept`.

The page uses Stet's look, data_table, sortable, icons, dialog, toasts, tabs, menus, tooltips and combobox. It leaves out relative_time, since a preview's times mustn't be counted from the real clock, and shortcuts, since no command is repeated often enough to need keys. It also leaves out diff_view, which weaves two wordings into one paragraph, since a writer who is choosing between them has to see each whole. Sortable orders the blocks but not the stories in them, since a pin holds one position and the rest fill themselves.

## Putting it online
Stet's pages are experimental. Back up before deploying over a release that has no "Topic page only" box, since that one can't open the data afterwards.

For a hosting service, run `stet release --verify --target x86_64-linux-gnu` and then `stet deploy docker`, which adds a Dockerfile and out/backup. Ship everything in out/, and give it these settings. `stet doc DEPLOY BACKUPS` has the rest.
- HOST=0.0.0.0 serves other machines, and PORT is 8080 by default. HOSTS lists the names that people call it by, separated by commas, such as notes.example.com or a router's nas.lan or nas.fritz.box. The server refuses any other, apart from an address or a local name such as localhost.
- STET_BEHIND_PROXY=https says that a proxy in front of it handles TLS. With no proxy, as on a local network, set it to `none`. Passwords and cookies then travel unencrypted.
- DATA is the folder that it saves in, which has to be on a disk that lasts. After the first start, set DATA_THERE=1, so that it won't start empty if that disk is missing. Back it up with `out/backup --from FOLDER --to NEW_FOLDER`, and never with cp.
- ADMIN_EMAIL and ADMIN_PASSWORD add an admin. Use an address that's yours, since its mail can reset the password. If no admin can sign in, a new address adds another.
- SMTP is the mail relay's HOST:PORT, and SMTP_LOGIN is user:password@HOST if it needs a login. MAIL_FROM is the sender's address, and SITE_URL is where a mail's links lead.
