// The tunes, searches and messages that several files of tests use.
import ../../share/fragment { Fragment }
import ../../share/search_details { SearchDetails }
import ../../share/tune_details { TuneDetails }

pub const kesh = TuneDetails {
  title: "The Kesh",
  other_names: ["The Castle", "The Kincora"],
  rhythm: :jig,
  key: :g_major,
  notes: "|: GAG GAB | ABA ABd | edd gdd | edB dBA :|",
}

pub const cooleys = TuneDetails {
  title: "Cooley's",
  key: :e_dorian,
  notes: "EBBA B2EB | B2AB dBAG | FDAD BDAD | FDFA dAFD",
}

pub const near_kesh = TuneDetails { title: "Nearly the Kesh", notes: "c2B | GAG GAB | AcA ABd" }

// The start of The Kesh, a fourth below where it's posted.
pub const kesh_in_d = Fragment { notes: "D E D D E F# | E F# E" }

pub const doolin_jig = SearchDetails { headline: "A jig from Doolin", scrap: kesh_in_d }

// ## What a member is told at each limit

pub const too_many_notes = "One account's tunes can have up to 1,000,000 notes among them as they're played, and that would leave yours with more. Removed tunes count until they're deleted."

pub const too_many_tunes = "One account can have up to 3,000 tunes, and that would leave yours with more. Removed tunes count until they're deleted."

pub const too_many_searches = "One account can have up to 500 searches, and that would leave yours with more. Solved ones count until they're taken down."

pub const too_many_leads = "One account can have up to 20 leads under a search, and that would leave yours with more. Deleted ones don't count."
