# Notes

## Open questions
The brief is silent on these. Each has the answer that the app gives today.

- **Can a reader open a story after it expires?** No. It leaves the whole site, and not only the front page, so there's no public archive.
- **What does a preview of a past hour show?** Today's stories, layout and withdrawals, with the clock set back. It isn't a record of what readers saw, and the screen says so.
- **Which story is the "newest"?** The one whose earliest time to appear is latest. Of two with the same time, it's the one that was filed later.
- **Does an editor approve a story first?** No. The page has to fill itself while nobody is at the desk.
- **Who is the duty editor?** Anyone who is an editor. There's no rota.

## Rules that must always hold

### The page
1. No story appears on the front page twice.
2. A live pinned story keeps its position. A story is *live* from its earliest time until just before its expiration, unless it's withdrawn.
3. Every other position gets the newest live story of its block's topic that isn't pinned or already placed. Higher blocks choose first.
4. The same stories, layout and time always give the same page.
5. Readers never see a story early, after it expires or after its withdrawal, even when it's pinned. They can't tell that it exists.
6. The reason that staff are given for a story being left off is true.

### Who may see and do what
| Person | Sees | Does |
|-|-|-|
| Reader, with no account | The front page as it is now, and live stories | Nothing |
| Reporter | Also every story, the layout, a preview of any hour, and the log | Files stories, and edits their own |
| Editor | Also the staff's email addresses | Also edits any story, pins, withdraws and restores stories, arranges blocks and topics, names the paper, and invites and disables reporters |
| Admin | The same | Also gives out roles |

7. Only an editor changes the layout, the pins, the topics or the paper's name.
8. Only an editor withdraws or restores a story. Editing a story doesn't restore it.
9. A reporter changes only their own stories.
10. A story is filed under its writer's name, keeps that name, and is never deleted.
11. A story expires after it appears.
12. A story is pinned in at most one place.
13. No story, block or pin refers to something that's gone.
14. Nobody rewrites the log, or writes in it under another's name.

## Other rules
- Nobody joins by themselves, since every account can read stories before their time.
