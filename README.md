# Front Page Assembly

A news front page that fills itself from pinned stories and topic rules whenever it's read, and tells staff why a story was left off. It's for a small newsroom that can't tend its page all night.

- **Readers** need no account. They get the front page, each live story and a page for each topic, and these keep up as stories come and go.
- **Reporters** file stories with a topic, an earliest time and an expiration. On the **Desk** they preview any hour, with the reason that each story missed it. The **Outlook** charts every position for the next 24 hours, and says which blocks will run short.
- **Editors** also arrange the blocks, pin and withdraw stories, and invite reporters. The **Log** tells the next shift what they did.
- **Admins** also give out roles, and can demote or disable each other.

NOTES.md has the rules, and the choices that were made where the brief is silent.

## Starting it
It's written in Stet, and needs Node 22.15 or later for these.

    ADMIN_EMAIL=you@example.com ADMIN_PASSWORD=a-long-password stet run --watch
    stet prove && stet test --scripts

Open http://127.0.0.1:8081/desk and sign in. Load the sample paper there, or add topics and blocks under Layout. Invite others under People, and the server prints the link that it would mail them. With no settings, it serves an empty front page that nobody can sign in to.

## What's proved
Of `assemble`, in src/assembly.stet, for any positions, stories and time:
- No story appears twice, and a live pinned story keeps its position.
- Every other position gets the newest live story of its topic that isn't pinned or higher up, and is empty only if there's none.
- The same stories give the same page, whatever order they're read in.
- The kind of reason that's given for leaving a story off is true (src/verdict.stet). For "No room", every position that could take it holds a pinned story or a newer one.

Of the server:
- The three queries that send readers stories never return one that's early, expired or withdrawn (src/paper.stet).
- No mutation lets a reporter change the layout, the pins, the topics or the masthead, withdraw or restore a story, or edit someone else's. None deletes a story, changes who wrote it, leaves it without a topic, rewrites the log or writes in it as someone else (src/state.stet).

## What's checked or only tested
That a story expires after it appears and is pinned in one place at most, and that blocks and pins refer to things that exist, is checked on every change.

The rest is only tested. That includes reading the unexpired stories for `assemble`, putting the blocks in order for it and its answer back into blocks, the names and counts in a reason, the forecast, that a reader can't tell that a hidden story exists, races, restarts, and everything in the browser. A reader's open page drops a withdrawn story within a few seconds, but not while it's offline. test/full_size.mjs runs the built server with the largest layout and 2,000 current stories.

## The code
Start with src/story.stet, src/layout.stet and src/assembly.stet. src/state.stet has what's saved and its rules, and src/access.stet says who may see what. The screens are in site/src/. After changing a saved type, run `stet accept`.

The page uses Stet's look, data_table, sortable, icons, dialog, toasts, tabs, menus, tooltips and combobox. It leaves out relative_time, since a preview's times mustn't be counted from the real clock, and shortcuts, since no command is repeated often enough to need keys. Sortable orders the blocks but not the stories in them, since a pin holds one position and the rest fill themselves.

## Putting it online
Stet's pages are experimental.

For a hosting service, run `stet release --verify --target x86_64-linux-gnu` and then `stet deploy docker`, which adds a Dockerfile and out/backup. Ship everything in out/, and give it these settings. `stet doc DEPLOY BACKUPS` has the rest.
- HOST=0.0.0.0 serves other machines, and PORT is 8080 by default. HOSTS lists the names that people call it by, separated by commas, such as notes.example.com or a router's nas.lan or nas.fritz.box. The server refuses any other, apart from an address or a local name such as localhost.
- STET_BEHIND_PROXY=https says that a proxy in front of it handles TLS. With no proxy, as on a local network, set it to `none`. Passwords and cookies then travel unencrypted.
- DATA is the folder that it saves in, which has to be on a disk that lasts. After the first start, set DATA_THERE=1, so that it won't start empty if that disk is missing. Back it up with `out/backup --from FOLDER --to NEW_FOLDER`, and never with cp.
- ADMIN_EMAIL and ADMIN_PASSWORD add an admin. Use an address that's yours, since its mail can reset the password. If no admin can sign in, a new address adds another.
- SMTP is the mail relay's HOST:PORT, and SMTP_LOGIN is user:password@HOST if it needs a login. MAIL_FROM is the sender's address, and SITE_URL is where a mail's links lead.
