// Traditional tunes that nearly every session plays. A curator can post them to get a new board
// going.
import server/backend { Tx, User }
import ../share/tune_details { TuneDetails }
import ./access
import ./state { State, Tune }

// This skips any that are there already, in case two curators both press the button.
export mutation post_all(user: User, edit db: State, edit tx: Tx) {
  access.check_curator(user)
  titles = access.tunebook(db).map(id => access.tune_in_book(db, id).details.title)
  for details in standards.filter(it => not titles.has(it.title)) {
    // No tune goes, so no report is left without one.
    invariant every id: Text {
      if (old db).tunes.row(id) is not none { db.tunes.row(id) is not none }
    }

    db.tunes.insert(tx.new_id(), Tune(user.id, tx.now, details))
  }
}

const standards: List<TuneDetails> = [
  TuneDetails {
    title: "The Kesh",
    other_names: ["The Kincora", "The Castle"],
    rhythm: :jig,
    key: :g_major,
    notes: """
      |: GAG GAB | ABA ABd | edd gdd | edB dBA | GAG GAB | ABA ABd | edd gdd | BAF G3 :|
      |: B2B d2d | ege dBA | B2B dBG | ABA AGA | BAB d^cd | ege dBd | gfg aga | bgg g3 :|
      """,
  },
  TuneDetails {
    title: "Cooley's",
    other_names: ["Joe Cooley's", "Luttrell's Pass"],
    rhythm: :reel,
    key: :e_dorian,
    notes: """
      |: EBBA B2EB | B2AB dBAG | FDAD BDAD | FDFA dAFD |
      EBBA B2EB | B2AB defg | afec dBAF | DEFD E4 :|
      |: eBB2 efge | eBB2 gedB | A2FA DAFA | A2FA defg |
      eBB2 eBgB | eBB2 defg | afec dBAF | DEFD E4 :|
      """,
  },
  TuneDetails {
    title: "Drowsy Maggie",
    rhythm: :reel,
    key: :e_dorian,
    notes: """
      |: E2BE dEBE | E2BE AFDF | E2BE dEBE | BABc dAFD :|
      d2fd c2ec | defg afge | d2fd c2ec | BABc dAFA |
      d2fd c2ec | defg afge | afge fdec | BABc dAFD |]
      """,
  },
  TuneDetails {
    title: "Morrison's",
    other_names: ["The Stick Across the Hob"],
    rhythm: :jig,
    key: :e_dorian,
    notes: """
      |: E3 B3 | EBE AFD | EDE B3 | dcB AFD | E3 B3 | EBE AFD | G3 FGA | dAG FED :|
      Bee fee | aee fee | Bee fee | a2g fed | Bee fee | aee fee | gfe d2A | BAG FGA |
      Bee fee | aee fee | Bee fee | faf def | g3 gfe | def g2d | edc d2A | BAG FED |]
      """,
  },
  TuneDetails {
    title: "The Swallowtail",
    other_names: ["The Dancingmaster"],
    rhythm: :jig,
    key: :e_dorian,
    notes: """
      |: GEE BEE | GEG BAG | FDD ADD | dcd AGF | GEE BEE | GEG B2c | dcd AGF | GEE E3 :|
      |: Bcd e2f | e2f edB | Bcd e2f | edB d3 | Bcd e2f | e2f edB | dcd AGF | GEE E3 :|
      """,
  },
  TuneDetails {
    title: "Out on the Ocean",
    other_names: ["The Portroe"],
    rhythm: :jig,
    key: :g_major,
    notes: """
      |: D2B BAG | BdB A2B | GED G2A | B2B AGE | D2B BAG | BdB A2B | GED G2A | BGF G3 :|
      |: e2e edB | ege edB | d2B def | gfe dBA | G2A B2d | ege d2B | AGE G2A | BGF G3 :|
      """,
  },
  TuneDetails {
    title: "The Silver Spear",
    other_names: ["The New Mown Meadow"],
    rhythm: :reel,
    key: :d_major,
    notes: """
      |: FA (3AAA BAFA | dfed BddA | FA (3AAA BAFA | dfed B2AG |
      FA (3AAA BAFA | dfed Bdef | g2ge f2fe | dfed B2A2 :|
      |: fa (3aaa bfaf | gfed Bdde | fa (3aaa bfaf | gfed B2A2 |
      fa (3aaa bfaf | gfed Bdef | g2ge f2fe | dfed B2A2 :|
      """,
  },
  TuneDetails {
    title: "The Boys of Bluehill",
    other_names: ["The Beaux of Oak Hill"],
    rhythm: :hornpipe,
    key: :d_major,
    notes: """
      |: B>AF>A D2F>A | B>A (3Bcd e2d>e | f>ag>f e>gf>e | d>fe>d B2d>B |
      B>AF>A D2F>A | B>A (3Bcd e2d>e | f>ag>f e>gf>e | d2f2 d4 :|
      |: a>fd>f a2g>f | e>fg>a b2a>g | f>ag>f e>gf>e | d>fe>d B2d>B |
      B>AF>A D2F>A | B>A (3Bcd e2d>e | f>ag>f e>gf>e | d2f2 d4 :|
      """,
  },
  TuneDetails {
    title: "Egan's",
    other_names: ["The Kerry Polka", "Peg Ryan's"],
    rhythm: :polka,
    key: :d_major,
    notes: """
      |: fA BA | fA BA | d2 e>f | ed BA | fA BA | fA BA | d2 e>f | ed d2 :|
      |: fa f>e | ed BA | d2 e>f | ed BA | fa f>e | ed BA | d2 e>f | ed d2 :|
      """,
  },
  TuneDetails {
    title: "John Ryan's",
    other_names: ["The Keadue Polka"],
    rhythm: :polka,
    key: :d_major,
    notes: """
      |: dd B/c/d/B/ | AF AF | dd B/c/d/B/ | AF ED | dd B/c/d/B/ | AF Ad/e/ | fd ec | d4 :|
      |: fd de/f/ | gf ed/e/ | fd Ad | fd/f/ a>g | fd de/f/ | gf ed/e/ | fd ec | d4 :|
      """,
  },
]
