# Notes

[SPEC.md](SPEC.md) is the brief. [README.md](README.md) defines the three kinds of match, and gives the limits.

## Rules that always hold

### Matching
- A search lists every tune in the tunebook that's an exact match, a variation or a loose match, in that order, and no other. Loose matches make no difference to the other two kinds, and leads make none to any match, order or count.
- Moving a tune or a fragment to another key or octave never changes what it matches, where, or with how many slips.
- Striking one of a fragment's notes again, or moving one by an octave, never loses a loose match, so long as the fragment is still accepted. That goes by the notes as they're read.
- A fragment that's accepted, and is typed just as a tune was, in the same key, finds that tune exactly.
- Where a match shows its passage as it's played, it marks the notes of that passage and no others, however often a bar appears.

### Who may do what
- A visitor can only join, sign in or reset a password. A member sees the tunebook and every search, and can post tunes, searches and leads, but never as someone else.
- Nothing that a member posts or edits takes them past one of README.md's limits, or further past, even from two devices at once. Curators have no limit.
- Only the person who posted a tune can edit or delete it. Only the seeker can edit their search, declare it solved or reopen it. A curator can do none of those for them.
- Only the seeker or a curator can take a search down. Only its author or a curator can delete a lead, though it goes if its search does.
- A search can only be solved by a tune that's in the tunebook and matches it at that moment, even if it's accepted from a lead. It stays solved whatever happens to that tune, until its seeker reopens it.
- A lead is never edited. It may name one tune that's in the tunebook at that moment, whether or not that matches, and it never shows any other, even a namesake.
- Only a curator can remove a tune or put it back. A removed tune matches nothing, and only its poster and the curators can see it, or why it was removed.
- Only curators see email addresses, and members' reports of faulty tunes. An admin is a curator who also gives out roles.

### Upgrades
- No saved tune, search or lead is lost, and no solved search is reopened.

## Other rules that a user would notice

### Reading notes
- Rhythm, bar lines, rests, grace notes and ornaments make no difference to a match, and tied notes count as one. Ties follow the order that the notes are played in.
- A sign after a letter (`F#`) is for that note alone, and one before it (`^F`) lasts to the end of the bar. A tie holds its note with either kind, even over a bar line. A sign goes on through a first ending that starts inside its bar, but the `:|` before a second ends it, so in `^G A [1 G B:|[2 G c` the last G is natural.
- When the form is filled in from ABC with its headers, `Bb` becomes `B b`, since that's what ABC means. ABC with a change of key, a second voice or double stops is refused.
- A hyphen has to follow a note or a rest, and spaces beside it make no difference. README.md's rule on hyphens counts the gaps as they're written, and a rest is part of its gap.
- A `!` starts an ornament if another closes it before any space or bar line, and is otherwise a line break. A chord or a grace note has to be closed within its bar.
- Bars are numbered from 1 as they're written. A pickup counts as a bar, and so does an ending that starts inside a bar.
- A tune is matched as it's played, with its repeats and endings. A second ending that no double bar or `|:` closes is as long as the first, so `|:A|1B:|2c|d|e:|` repeats `d|e`. A `:|` that closes the second ending itself repeats the whole part.
- A fragment is played in the same way, but doesn't go round a repeat at its start or its end, unless that has both endings and a sign where it begins. Both endings means a first that's closed by `:|`, with a second straight after it. Any double bar before a first ending keeps it in, even one right before it. An ending that's left out isn't counted, so `AB|1 cd:|2 e` is refused as too short.
- Saved tunes and searches are read by today's rules. Where those would refuse an ornament, a chord or a grace note, its spaces and bar lines became `_`. One that now has too few notes or too many is kept, and has to fit when it's next edited. Such a search says so, and matches nothing if it has under 3 notes.

### Showing a match
- Among matches that are equally close, the newest tune comes first. Each count of matches gives the three kinds apart.
- A match shows its first passage as it's played, with at most 16 notes either side, so a bar may appear twice. Each showing rings and lights up only its own time through. "Show the whole tune" has each bar once, and marks or rings a note if any time through does, in any passage that's as close as the first.
- A loose match has one passage, which has the fewest slips, and among equals starts first and then is the longest. Every note of its runs is marked, and every note of a changed or extra run is ringed.
- A loose match says what each slip is, or that the outline is the same. It names a run by its first note, and numbers the fragment's notes as they're played. Its change of key is the shorter way, and upward for a tritone.
- A match's passage, a card on the board and a lead's tune each stop after 256 notes and rests.
- A triplet is the three notes or rests after a `(3`. On every staff that shows the first of them, it has one 3, in a bracket that goes on over a bar line and stops early at another `(3`.

### Posting and searching
- A form that's refused for a limit names it, and keeps what was typed. If a tune is over both limits, it names the one on tunes. Someone who's over a limit keeps what they have, and is only refused what would add a tune, a note, a search or a lead.
- Once a fragment has 4 to 128 notes, counted in its own key, the form says if its outline is too short for loose matches, or if only its opening is used for them.
- A tune, a search or a lead that's being typed is kept on the device, for that account, until it's saved or canceled.
- A solved search can't be edited until it's reopened. It keeps the name that its tune had when it was accepted, and says so if the tune has gone or no longer matches.
- Members' names needn't be unique.

### Leads
- A lead needs words, even if it names a tune. It shows that tune as it is now, with its first two bars as they're written. The seeker gets "That's the one" there if it's a match, and is otherwise told why not.
- If a lead's tune is deleted or removed, the lead keeps its words, and tells everyone that its tune has left the tunebook. The tune shows again if it's put back, but not if it's posted afresh.
- The lead's form offers each tune that has what's typed in one of its names, whatever the capitals, accents, kind of apostrophe or spaces at either end. They're in order of title, with the newest namesake first, and come 50 at a time.
- A lead isn't sent while a tune's name is typed but none is picked, and is refused if its tune has just gone. Either way, the form keeps its words.

### Curating
- A member has one report per tune, and a second replaces it. A tune's reports close when it's removed or deleted.
- A curator has to say why they remove a tune. Its poster can still edit it, and it stays out until a curator puts it back. They may also post it again, as a new tune.
