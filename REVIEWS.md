# Reviews

## 2027-01-08, of cfbda50

### What was tried
The built server was driven by its calls and in Chromium, at a desktop's width and a phone's, and also in scenes. That covered posting, editing, reporting, removing, restoring, accepting and deleting, the fingerboard, pasted ABC and invitations. Leads were tried with drafts, a lost reply, no network, accents and apostrophes, a visitor, and four callers at once as their tune was deleted, followed by a kill and a restart. Each of 4,375 random texts that were accepted as both a tune and a fragment found itself exactly. The tunebook still loads with one member's 3,000 tunes of the longest names.

### Bugs

**1. "Board" in the navigation bar goes nowhere, for everyone, on every screen.**
- Input: sign in, open Tunebook or Find, and click Board. On a phone it's the first of the three buttons at the bottom.
- Right: the board opens, as Find and Tunebook open their screens. It's the app's main screen.
- Seen: in Chromium the screen and its address stay as they were, with no message, and the console has an uncaught error. The link has no `href`. In a scene, `joined("bo").open_tab("/tunes").click("Board")` panics with "this link has data that doesn't fit in its address, such as an empty part of its path". The app's name at the top does still lead to the board.

**2. One member can stop the board from opening for everyone, by saving searches.**
- Input: an ordinary member calls `searches/post` 16,000 times, which took 10 seconds. Each has a headline of 100 🎻, a story of 1,000, and the notes `ABcd"…"` with 994 between the quotes. With `a` in place of 🎻, it takes 54,000. Anyone can join.
- Right: the extra searches are refused, or the board still shows its ten. NOTES.md says that a member sees every search, and README.md's limits only warn that someone with several accounts can slow the board.
- Seen: every post was taken. `board/list` for the open shelf then gave 507, "this needs more than a request's memory limit". The first screen was just "Something went wrong." for another member and for the admin, and a restart didn't help. A curator takes a search down from its page, and the board is the only list of those pages.

### For the owner to decide
README.md or NOTES.md allows each of these.

- **A member can ruin someone else's search with leads.** README.md gives only the server's time, but the page slows long before that. With leads that name a tune of `DEFG` 1,000 times, the page took 9 s to open with 100 of them, and 25 s with 300. With 500 that name The Kesh it took 3 s. After 4,500 one-letter leads that name a tune with the longest texts, posted in 4 s, the page is just "Something went wrong." for the seeker and the admin. That page has the only buttons for deleting a lead or taking the search down, so neither can clear it.
- **The seeker can't accept a lead's tune that doesn't match,** such as The Kesh in the ticket's case 1. The ticket says both that the tune needn't match, and that the seeker gets "That's the one" on the lead. The only way to credit the right tune is to rewrite the fragment. This is NOTES.md's open question.
- **A scrap that's copied from inside a first ending misses its own tune, with no warning about endings.** For the tune `|:CEG|ceg|1 Bdf|dBG:|2 acA|FDC||`, the fragment `dBG:|2 acA|FDC||` isn't a match of any kind. Those bars are neighbors on paper, but are never played in that order. `ceg|1 Bdf|dBG:|2 acA` is exact.
- **With hyphens, a scrap can work in one key and not in another.** `E-F-E-F-E-F` is six notes. A semitone higher, `F-F#-F-F#-F-F#` is read as tied, and is refused as too short. SPEC.md says that the key never changes what's matched.

## 2027-01-08, a second look, of fd48696

The code is the same as in the review above, so its two bugs are still open.

### What was tried
This went where that review didn't, with the built server and Chromium. These all held:
- **Accounts:** joining, changing and resetting a password, disabling someone with a screen open, two members' drafts on one device, inviting again or over a member, and two admins demoting each other at once, 200 times.
- **Editing:** jumping through the browser's history between two half-edited tunes or leads, or out of an open dialog. A tune edited on two devices, edited as a curator removes it, and removed as it's edited.
- **The store:** a kill with four callers posting lost none of 1,985 tunes that had been taken. A second server on the same folder is refused, and a file that's cut short gets a warning in the log. An open page follows changes again after a restart, and ten tabs can be open at once.
- **The page:** 398 random tunes were searched for, drawn, played and tapped onto, with no error. The tunebook's filter, odd addresses, and long names on a phone were fine. The desk opens with 3,000 of the longest reports, and a search that matches ten of the longest tunes opens in about 3 s.

Backups weren't tried, since `stet deploy docker` needs a tool that this copy of Stet lacks.

### Bugs
Both are small, and are in what the staff shows. No wrong list of matches, lost data or leak was found.

**1. Where a match shows a bar twice, it marks notes that aren't in the passage, and rings a note that's right.**
- Input: with the ten standards, find `dEBE|E2BE AFDF|E2BE dEBE|BABc dAFD|E2BE` in E dorian. That's Drowsy Maggie from the middle of bar 1, round the repeat, to the middle of bar 1 again.
- Right: 29 notes are marked, as many as the fragment has, from the `d` in the first showing of bar 1 to the third note of the second. NOTES.md says that only the exact passages are marked, and that a match shows its passage as it's played.
- Seen: all 36 notes are marked, so the passage seems to start three notes early and end four late.
- So too with a variation. Post `|:CEG Bdf|ace gec:|`, and find `CEG Bdf ace gec CEG Baf`. The card says "Note 17 differs", but rings both note 17 and note 5, which is just as the seeker typed it.

**2. Many triplets are drawn as three ordinary notes.**
- Input: in a tune's notes, type `(3A2B2c2 d4`, or `(3A B c d2`, or `ABc (3def gfe dcB AG`.
- Right: each has a 3 by its triplet, as `(3ABc d2` does. The form's guide offers `(3` for a triplet, and without the 3 a reader gets the wrong rhythm and a bar that's too long.
- Seen: none of them has a 3. The first has the same three quarter notes as `A2B2c2 d4`.

### For the owner to decide
- **Five accounts can stop the Tunebook screen from opening.** README.md only warns that several accounts can slow the board. Each posted 3,000 tunes, with a title and 20 other names of 100 characters, nearly all 🎻. `tunes/list` then gave 507, and another member's Tunebook was just "Something went wrong." With four it still opened, from a reply of 107 MB. The board went on working.
- **A sign doesn't reach a second ending that starts inside its bar.** In `|:DEF2|^G A [1 G B:|[2 G c||`, the G is sharp in the first ending and natural in the second. So `DEF ^G A ^G c` is only a variation. A test expects this, but NOTES.md says of such an ending that "that bar's signs go on through it".
- **Filling in the form from ABC drops some of it without a word.** `R: mazurka` leaves the rhythm as Reel, and not Other. `L:` is ignored, so a tune with `L:1/4` becomes eighth notes, and one whose `L:` changes partway gets the wrong rhythm. Matches aren't affected.
- **A curator can't turn down a correction.** Once a poster edits a removed tune, it counts on the Desk's badge, and they're told that it's waiting for a curator. If it's still faulty, the curator's only button is "Put it back". To clear the badge or give a new reason, they have to put it back and remove it again.
