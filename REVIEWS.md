# Reviews

## 2027-01-08, of cfbda50

### What was tried
The built server was driven by its calls and in Chromium, at a desktop's width and a phone's, and also in scenes. That covered posting, editing, reporting, removing, restoring, accepting and deleting, the fingerboard, pasted ABC and invitations. Leads were tried with drafts, a lost reply, no network, accents and apostrophes, a visitor, and four callers at once as their tune was deleted, followed by a kill and a restart. Each of 4,375 random texts that were accepted as both a tune and a fragment found itself exactly. The tunebook still loads with one member's 3,000 tunes of the longest names.

### Bugs

**1. "Board" in the navigation bar goes nowhere, for everyone, on every screen.**
- Input: sign in, open Tunebook or Find, and click Board. On a phone it's the first of the three buttons at the bottom.
- Right: the board opens, as Find and Tunebook open their screens. It's the app's main screen.
- Seen: in Chromium the screen and its address stay as they were, with no message, and the console has an uncaught error. The link has no `href`. In a scene, `joined("bo").open_tab("/tunes").click("Board")` panics with "this link has data that doesn't fit in its address, such as an empty part of its path". The app's name at the top does still lead to the board.

**2. One member can stop the board from opening for everyone, by saving searches.**
- Input: an ordinary member calls `searches/post` 16,000 times, which took 10 seconds. Each has a headline of 100 🎻, a story of 1,000, and the notes `ABcd"…"` with 994 between the quotes. With `a` in place of 🎻, it takes 54,000. Anyone can join.
- Right: the extra searches are refused, or the board still shows its ten. NOTES.md says that a member sees every search, and README.md's limits only warn that someone with several accounts can slow the board.
- Seen: every post was taken. `board/list` for the open shelf then gave 507, "this needs more than a request's memory limit". The first screen was just "Something went wrong." for another member and for the admin, and a restart didn't help. A curator takes a search down from its page, and the board is the only list of those pages.

### For the owner to decide
README.md or NOTES.md allows each of these.

- **A member can ruin someone else's search with leads.** README.md gives only the server's time, but the page slows long before that. With leads that name a tune of `DEFG` 1,000 times, the page took 9 s to open with 100 of them, and 25 s with 300. With 500 that name The Kesh it took 3 s. After 4,500 one-letter leads that name a tune with the longest texts, posted in 4 s, the page is just "Something went wrong." for the seeker and the admin. That page has the only buttons for deleting a lead or taking the search down, so neither can clear it.
- **The seeker can't accept a lead's tune that doesn't match,** such as The Kesh in the ticket's case 1. The ticket says both that the tune needn't match, and that the seeker gets "That's the one" on the lead. The only way to credit the right tune is to rewrite the fragment. This is NOTES.md's open question.
- **A scrap that's copied from inside a first ending misses its own tune, with no warning about endings.** For the tune `|:CEG|ceg|1 Bdf|dBG:|2 acA|FDC||`, the fragment `dBG:|2 acA|FDC||` isn't a match of any kind. Those bars are neighbors on paper, but are never played in that order. `ceg|1 Bdf|dBG:|2 acA` is exact.
- **With hyphens, a scrap can work in one key and not in another.** `E-F-E-F-E-F` is six notes. A semitone higher, `F-F#-F-F#-F-F#` is read as tied, and is refused as too short. SPEC.md says that the key never changes what's matched.
