// Text that could be read in two ways: how it's read, what it finds, and what the form says of it.
import test_tabs { BrowserTab, css }
import server/scenarios
import ./account { joined }
import ./helpers/members { post_tune }
import ./helpers/tabs { look_for, remarks }
import ./main { play }

with scenarios, test_tabs

// loose_matches.tests has the remarks about an outline's size.
fn reading_remarks(tab: BrowserTab) -> List<Text> {
  remarks(tab).filter(it => not it.contains("for loose matches"))
}

const about_hyphens = "These hyphens only separate notes, and aren't read as ties."

test "notes that are separated by hyphens are all looked for, and the form says so" {
  play(() => {
    ann = joined("ann")
    _ = post_tune(ann, "DEE FGA|B2A G3")
    tab = ann.open_tab("/find")
    for (notes, count) in [("D-E-E-F-G-A", 6), ("D-E-E | F-G-A", 6), ("D - E - E - F", 4)] {
      look_for(tab, notes)
      expect tab.is_visible("{count} notes") and tab.texts(css(".tally")) == ["1 exact match"]
      expect tab.texts(css(".finding")) == ["In bar 1, at the same pitch."]
      expect reading_remarks(tab) == [about_hyphens]
    }

    look_for(tab, "D2-D2|E2-E2|F2-F2|G2-G2")
    expect tab.is_visible("4 notes") and reading_remarks(tab).is_empty()
  })
}

test "a tune's hyphens are read by the same rule" {
  play(() => {
    tab = joined("ann").open_tab("/tunes/new")
    tab.type("Name", "Hyphens")
    tab.type("Notes", "D-E-E-F")
    expect tab.is_visible("4 notes") and reading_remarks(tab) == [about_hyphens]
    tab.click("Post this tune")
    tab.visit("/find")
    look_for(tab, "D E E F")
    expect tab.texts(css(".tally")) == ["1 exact match"]
  })
}

test "a tie holds its sharp, whether that's typed after the letter or comes from the key" {
  play(() => {
    ann = joined("ann")
    _ = post_tune(ann, "D E F#-|F G A B")
    _ = post_tune(ann, "D E F2 -|F G A B", key: :d_major)
    tab = ann.open_tab("/find")
    look_for(tab, "D E F# G A B")
    expect tab.texts(css(".tally")) == ["2 exact matches"]
    expect tab.texts(css(".finding")) == List.filled(2, Text("In bars 1–2, at the same pitch."))
  })
}

const about_endings = "The first ending was left out, since there's no telling where its part began. Type |: at the start to bring it back."

test "a scrap that starts partway through a part goes straight into its second ending" {
  play(() => {
    ann = joined("ann")
    _ = post_tune(ann, "|:GFG BAB|gfg dBG|1 ABA AGF:|2 AGF G3||", key: :g_major)
    tab = ann.open_tab("/find")
    tab.type("Key", "G major")
    look_for(tab, "gfg dBG|1 ABA AGF:|2 AGF G3||")
    expect tab.texts(css(".tally")) == ["1 exact match"]
    expect tab.texts(css(".finding")) == ["In bars 2, 4, at the same pitch."]
    expect tab.is_visible("10 notes") and reading_remarks(tab) == [about_endings]

    look_for(tab, "|:gfg dBG|1 ABA AGF:|2 AGF G3||")
    expect tab.texts(css(".tally")) == ["1 loose match"]
    expect reading_remarks(tab) == ["As it's played, with its repeats, that's 22 notes."]
  })
}

fn note_count(tab: BrowserTab) -> List<Text> { tab.texts(css(".preview .row small")) }

test "a note that's tied into both endings counts as it's written, unless one is left out" {
  play(() => {
    tab = joined("ann").open_tab("/find")
    look_for(tab, "|:C D C-|1 C E:|2 C F")
    expect note_count(tab) == ["6 notes"]
    expect reading_remarks(tab) == ["As it's played, with its repeats, that's 8 notes."]

    look_for(tab, "C D E-|1 E F:|2 E G")
    expect note_count(tab) == ["4 notes"]
      and remarks(tab) == [
        about_endings,
        "That's too short for loose matches. They need 6 notes, and this has 4 once repeated notes and octaves are set aside.",
      ]
  })
}

test "a tune keeps its first ending, even with no sign at its start" {
  play(() => {
    tab = joined("ann").open_tab("/tunes/new")
    tab.type("Name", "Endings")
    tab.type("Notes", "gfg dBG|1 ABA AGF:|2 AGF G3||")
    expect tab.is_visible("16 notes") and reading_remarks(tab).is_empty()
    tab.click("Post this tune")
    tab.visit("/find")
    look_for(tab, "dBG ABA AGF gfg")
    expect tab.texts(css(".tally")) == ["1 exact match"]
  })
}

const about_b_flat = "“Bb” was read as B flat. “B b”, with a space, is two notes."

test "the form says when Bb is read as a flat, and how to type two notes" {
  play(() => {
    (path, field) = each(("/find", "The notes you remember"), ("/tunes/new", "Notes"))
    tab = joined("ann").open_tab(path)
    tab.type("Key", "B dorian")
    tab.type(field, "Bbba fecB")
    expect tab.is_visible("7 notes") and reading_remarks(tab) == [about_b_flat]
    tab.type(field, "B bba fecB")
    expect tab.is_visible("8 notes") and reading_remarks(tab).is_empty()
  })
}

test "the form says when eb is read as two notes, even beside a mistake" {
  play(() => {
    about_eb = "“eb” was read as two notes. For a flat, type _e instead."
    tab = joined("ann").open_tab("/find")
    look_for(tab, "c d|eb f")
    expect note_count(tab) == ["5 notes"] and reading_remarks(tab) == [about_eb]

    look_for(tab, "c d|eb f H")
    expect tab.is_visible("“H” in bar 2 isn't a note. Use the letters A to G.")
    expect note_count(tab).is_empty() and remarks(tab) == [about_eb]
  })
}

// Each word has the letters that it loses a "b" to.
const words: List<(Text, List<Text>)> = [
  ("Bb", ["B"]), ("Eb'", ["E"]), ("AbGb2", ["A", "G"]), ("CbDbFb", ["C", "D", "F"]),
  ("Bbb", ["B"]), ("B b", []), ("B♭", []), ("_Bb", []), ("B2b", []), ("B,b", []), ("B-b", []),
  ("gab", []), (`"Bb"A`, []), ("\{Eb}A", []),
]

test "every b that's read as a flat gets a remark, once for each letter, and nothing else does" (
  lines: [[u8; 3]; 6],
) {
  play(() => {
    tab = joined("ann").open_tab("/find")
    for picks in lines {
      chosen = picks.map(pick => words[Int(pick) % words.size])
      tab.type("The notes you remember", chosen.map(((word, _)) => word).join(" "))
      due = Set.of(chosen.flat_map(((_, letters)) => letters)).keys()
      expect reading_remarks(tab).filter(it => it != about_hyphens) == due.map(
        it => Text("“{it}b” was read as {it} flat. “{it} b”, with a space, is two notes.")
      )
    }
  })
}
