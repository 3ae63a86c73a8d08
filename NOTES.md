# Notes

## Rules that always hold

### Matching
- A search lists every tune in the tunebook that's an exact match, a variation or a loose match, and no other.
- A match is exact if every step between neighboring notes is the same. It's a variation if changing one note's pitch would make it exact. A note that's added or left out isn't a variation.
- A melody's outline is its notes with octaves ignored, and then each run of one pitch taken as one note. A fragment's is cut to its first 24 notes, for loose matches alone.
- A slip is one note of an outline changed, added or left out. A tune's slips are the fewest that turn the fragment's outline, in any key, into an unbroken passage of the tune's.
- A tune is a loose match if it's neither exact nor a variation, and has no more slips than README.md's table allows.
- Striking one of a fragment's notes again, or moving one by an octave, never loses a tune that was a loose match, so long as the fragment is still accepted. That goes by the notes as they're read, so `Ab` is still A flat, and not `AB` with a note moved.
- A fragment that's accepted, and is typed just as a tune was, in the same key, finds that tune exactly.
- Moving a tune or a fragment to another key or octave never changes what it matches, where, or with how many slips.
- Where a match shows its passage as it's played, it marks the notes of that passage and no others, however often a bar appears.
- An exact match always ranks above a variation, and a variation above a loose match. Loose matches make no difference to which of the others are listed, or to their order.

### Leads
- A lead names one tune or none, and is never edited.
- A lead never shows any tune but the one that its author picked, even if another has the same name.
- Leaving or deleting a lead never changes a search's matches, their order or their counts.

### Who may do what
- A visitor can only join, sign in or reset a password. They can't read the board.
- A member sees the tunebook and every search, and can post tunes and searches.
- Nobody posts as someone else's account.
- A member may have up to 3,000 tunes, with up to 1,000,000 notes among them as they're played. Nothing that they post or edit takes them past either limit, or further past it, even from two devices at once. Curators have no limit.
- A member may have up to 500 searches, and up to 20 leads of their own under any one search, even their own. Nothing that they post takes them past either limit, or further past, even from two devices at once. Curators have no limit.
- Only the person who posted a tune can edit or delete it. A curator can't.
- Only the seeker can edit their search, declare it solved or reopen it. A curator can't.
- Only the seeker or a curator can take a search down.
- Any member can leave a lead on a search, within that limit. It may name anyone's tune that's in the tunebook at that moment, whether or not it matches. Only its author or a curator can delete it, though it goes if the search does.
- A search can only be solved by a tune that's in the tunebook and matches it at that moment, in any of the three ways, even if it's accepted from a lead. It stays solved whatever happens to that tune, until its seeker reopens it.
- Only a curator can remove a tune from the tunebook, or put it back.
- A removed tune matches nothing. Only its poster and the curators can see it, or why it was removed.
- Only curators see email addresses, and members' reports of faulty tunes.
- An admin is a curator who also gives out roles.

### Upgrades
- No saved tune, search or lead is lost, and no solved search is reopened.

## Other rules that a user would notice
- Rhythm and bar lines make no difference to a match.
- Notes can be plain letters (`F#`, `Bb`) or ABC (`^F`, `_B`). A sign after a letter is for that note alone, and one before it lasts to the end of the bar. A tie holds its note with either kind of sign, even over a bar line.
- `b` is a flat straight after a capital letter, and the high B anywhere else. Whenever it's read as a flat, the form says so, and that `B b` is two notes. When the form is filled in from ABC with its headers, `Bb` becomes `B b`, since that's what ABC means.
- In a tune or a fragment, hyphens only separate notes if more than half of the gaps between its notes, as written, have one, and at least one of those joins notes that differ in letter or octave. The form then says so. Otherwise they're ties. A rest is part of the gap that it's in.
- A hyphen has to follow a note or a rest, so one after a bar line is refused. Spaces beside it make no difference to the notes.
- Bars are numbered from 1 as they're written, and a pickup counts as a bar. So does an ending that starts inside a bar.
- A sign goes on through a first ending that starts inside its bar. It doesn't reach a second ending that starts inside its bar, since the `:|` before that ends it. So in `^G A [1 G B:|[2 G c`, the last G is natural.
- A fragment has 4 to 128 notes, counted in its own key. A tune has at least 4, in up to 4,000 characters.
- A new tune, or an edit that adds notes, is refused if it would leave a member over either limit on tunes. The form names the limit, which is the one on tunes if they'd be over both, and keeps what was typed. Removed tunes count until they're deleted. Someone who's over already keeps their tunes, and can delete them or make edits that add no notes.
- A new search is refused if it would leave a member over 500. The form names the limit, and keeps what was typed. Solved searches count until they're taken down. Someone who's over already keeps theirs, and editing, solving and reopening are never refused for this limit.
- A new lead is refused if it would leave a member over 20 under its search. The form names the limit, and keeps the words and the tune. Deleted leads don't count, and someone who's over already keeps theirs.
- Saved tunes and searches are read by today's rules. A tune or a fragment that an earlier release miscounted is kept as it was typed, and has to fit those limits when it's next edited. Such a search says so, and matches nothing if it has under 3 notes.
- A tune is matched as it's played, with its repeats and endings. So is a fragment, but it doesn't go round a repeat at its start or its end, unless that has both endings and a sign where it begins. Its limit of 128 notes counts those that it repeats.
- A second ending that no double bar or `|:` closes is as long as the first, so `|:A|1B:|2c|d|e:|` repeats `d|e`. A `:|` that closes the second ending itself repeats the whole part.
- If a fragment has both endings, and no `|:`, `:|` or double bar comes before its first ending, it's matched and counted as going straight into the second ending. The form says so, and that `|:` at the start brings the first ending back. Both endings means a first that's closed by `:|`, with a second straight after it. So `A|1B|2c` is played straight through, as such a tune is.
- Any double bar before a fragment's first ending keeps that ending in, even one right before it, as in `gfg dBG||1 ABA AGF:|2 AGF G3||`.
- A fragment that's left with under 4 notes once its first ending is out is refused, even if a tune was typed just so, as in `AB|1 cd:|2 e`.
- Rests, grace notes and ornaments are ignored, and tied notes count as one. A tune's ties follow the order that it's played in.
- A triplet is the three notes or rests after a `(3`. On every staff that shows the first of them, it has one 3, in a bracket over them. The bracket goes on over a bar line, and stops early at another `(3`.
- A `!` starts an ornament if another closes it before any space or bar line. Otherwise it's a line break, as in older ABC. A chord or a grace note has to be closed within its bar. Where that would refuse notes that were already saved, the spaces and bar lines between the marks became `_`.
- In a tune that has a fragment exactly, only the exact passages are marked. A match shows its first passage as it's played, so a bar may appear twice. It has at most 16 notes either side of the passage, and like a card on the board it stops after 256 notes and rests, even partway through a loose match's long run.
- Each showing of a bar rings only the notes that differ that time through, and lights up only when that time is played. "Show the whole tune" has each bar once, and marks or rings a note if any time through does.
- A loose match marks one passage, which is the one with the fewest slips. Among equals, it's the one that starts first as it's played, and then the longest. Every note of its runs is marked, and every note of a changed or extra run is picked out.
- A loose match says how many slips it has and what each is, or that the outline is the same. It names a run by its first note, and numbers the fragment's notes as they're played. Its change of key is the shorter way, and upward for a tritone.
- Loose matches with fewer slips come first. Among matches that are equally close, the newest tune comes first.
- The finder, a search's page and an open search's card count loose matches apart from the other two kinds.
- Once a fragment has 4 to 128 notes, the form says if its outline is too short for loose matches, or if only its opening is used for them.
- A tune or a search that's being typed or edited is kept on the device, for that account, until it's saved or canceled. So are a new lead's words and tune.
- A solved search can't be edited until it's reopened. It keeps the name that its tune had when it was accepted, even if that tune is removed, and says so if the tune has gone or is no longer a match of any kind.
- A lead needs words, even if it names a tune. It shows that tune as it is now, with its first two bars as they're written, up to 256 notes and rests.
- If a lead's tune is deleted or removed, the lead keeps its words, and tells everyone that its tune has left the tunebook. That includes the tune's poster and the curators. The tune shows again if a curator puts it back, but not if it's posted afresh.
- The lead's form offers each tune in the tunebook whose title, or one of whose other names, contains what's typed. Capitals, accents, the kind of apostrophe and spaces at either end make no difference. They're in order of title, with the newest of any namesakes first, and come 50 at a time.
- The seeker only gets "That's the one" on a lead whose tune is a match. On any other that shows a tune, they're told why not.
- A lead isn't sent while a tune's name is typed but none is picked. One whose tune has just been deleted or removed is refused. Either way, the form keeps its words.
- A curator has to say why they remove a tune. Its poster can still edit it, and it stays out until a curator puts it back. They may also post it again, as a new tune.
- Members' names needn't be unique.
- A member has one report per tune, and a second replaces it. A tune's reports close when it's removed or deleted.
- A tune has one key signature and one line of melody, so ABC with a change of key, a second voice or double stops is refused.
