// Draws a melody as sheet music, with each note's letter under it for those who learn by ear.
import ../../../share/keys { Key }
import ../../../share/places { PlayedPlace }
import ../../../share/score { Bar }
import ./engraving { Bracket, Head, Piece, Stems }
import ./glyphs
import ./marking { Marking }

// The room above a row for bar numbers, and below it for letters.
const headroom = 16.0
const footroom = 22.0

pub view Staff(bars: List<Bar>, in_key: Key, marks: Marking, sounding: PlayedPlace?) {
  live pieces = bars.flat_map(bar => engraving.engrave(bar, in_key))
  live extent = engraving.extent(@pieces)
  live top = @extent.0 - headroom
  live height = @extent.1 + footroom - @top
  live margin = 32 + 8 * in_key.sharps.abs()

  <div class="staff" dir="ltr" style.padding-left="{@margin}px">
    // The browser decides where the bars wrap. So there's a clef for each row that there could be,
    // and the spare ones are clipped.
    <svg class="clefs" aria-hidden="true" width={@margin} height="100%">
      for row in 0..@pieces.size {
        <g transform="translate(0 {F64(row) * @height - @top})"><RowStart in_key={in_key}/></g>
      }
    </svg>
    for i, piece in @pieces key i {
      <svg
        class="bar"
        class.marked={piece.heads.any(head => marks.is_matched(piece.bar, head.id))}
        role="img"
        aria-label="Bar {piece.bar.number}: {piece.bar.letters()}"
        height={@height}
        style.--width={piece.width}
      >
        if piece.starts_bar { <BarHeading bar={piece.bar}/> }
        <g transform="translate(0 {-@top})">
          if piece.heads.first_where(head => is_sounding(piece.bar, head.id, sounding))
              is some(head) {
            <circle class="glow" cx="{head.x}%" cy={head.y} r="11"/>
          }
          <BarContents piece={piece} marks={marks} letters_y={@extent.1 + 14.0}/>
        </g>
      </svg>
    }
  </div>
}

// A bar as it's written lights up on every time through.
fn is_sounding(bar: Bar, id: Int, sounding: PlayedPlace?) -> Bool {
  sounding is some(place) and place.id == id and (bar.turn is none or bar.turn == place.turn)
}

view BarHeading(bar: Bar) {
  <text class="bar-number" x="4" y="12">"{bar.number}"</text>
  if bar.ending is some(time) {
    <line x1="22" y1="3" x2="96%" y2="3"/>
    <line x1="22" y1="3" x2="22" y2="14"/>
    <text class="ending" x="26" y="14">
      if time == 1 { "1st time" } else { "2nd time" }
    </text>
  }
}

view StaffLines() {
  for line in 0..5 {
    <line class="rule" x1="0" x2="100%" y1={line * 8} y2={line * 8}/>
  }
}

view RowStart(in_key: Key) {
  <StaffLines/>
  <g transform="translate(14 24)"><glyphs.TrebleClef/></g>
  for i, y in engraving.signature(in_key) key i {
    <g transform="translate({33 + 8 * i} {y})">
      <glyphs.Accidental alteration={in_key.sharps.clamp(-1, 1)}/>
    </g>
  }
}

view BarContents(piece: Piece, marks: Marking, letters_y: F64) {
  <StaffLines/>
  if piece.bar.opens_repeat {
    <g transform="scale(-1 1)"><DoubleBarLine has_dots={true}/></g>
  }
  if piece.ends_bar {
    <svg x="100%">
      if piece.bar.closed_by is :single {
        <path d="M-0.5 0 V32"/>
      } else {
        <DoubleBarLine has_dots={piece.bar.closed_by is :repeat}/>
      }
    </svg>
  }
  for i, group in piece.groups key i { <StemsAndBeams group={group}/> }
  for i, bracket in piece.brackets key i { <TripletBracket bracket={bracket}/> }
  for head in piece.heads {
    is_odd = marks.is_odd(piece.bar, head.id)
    <svg class.matched={marks.is_matched(piece.bar, head.id)} class.odd={is_odd} x="{head.x}%">
      if is_odd { <circle class="ring" cy={head.y} r="9.5"/> }
      <NoteHead head={head}/>
      if head.symbol.struck_note() is some(note) {
        <text class="letter" y={letters_y}>{note.letter()}</text>
      }
    </svg>
  }
}

view DoubleBarLine(has_dots: Bool) {
  <rect x="-3" y="0" width="3" height="32"/>
  <path d="M-6 0 V32"/>
  if has_dots {
    <circle cx="-10" cy="12" r="1.7"/>
    <circle cx="-10" cy="20" r="1.7"/>
  }
}

view NoteHead(head: Head) {
  for i, y in head.ledger_lines() key i { <line x1="-8" x2="8" y1={y} y2={y}/> }
  <g transform="translate(0 {head.y})">
    if head.symbol.note is none {
      <glyphs.Rest flags={head.flags()} is_long={head.is_hollow()}/>
    } else {
      <ellipse class.hollow={head.is_hollow()} rx="5" ry="3.6" transform="rotate(-22)"/>
    }
    if head.sign is some(alteration) {
      <g transform="translate(-11 0)"><glyphs.Accidental alteration={alteration}/></g>
    }
    if head.is_dotted() { <circle cx="9.5" cy="-2.5" r="1.6"/> }
    if head.symbol.is_tied { <path d="M-20 5 Q-12 11 -4 5"/> }
  </g>
}

view StemsAndBeams(group: Stems) {
  live direction = if group.point_up { 1.0 } else { -1.0 }

  <g transform="translate({4.2 * @direction} 0)">
    for i, stem in group.stems key i {
      <line x1="{stem.x1}%" y1={stem.y1} x2="{stem.x2}%" y2={stem.y2}/>
      for flag in 0..group.flags {
        <svg x="{stem.x2}%" y={stem.y2}>
          <g transform="scale(1 {@direction}) translate(0 {flag * 6})"><glyphs.Flag/></g>
        </svg>
      }
    }
    for i, beam in group.beams key i {
      <line class="beam" x1="{beam.x1}%" y1={beam.y1} x2="{beam.x2}%" y2={beam.y2}/>
    }
  </g>
}

// Its halves are moved apart, which takes in the outer heads and leaves room for the 3.
view TripletBracket(bracket: Bracket) {
  live middle = bracket.three else 0.0

  <g class="bracket" transform="translate(0 {bracket.y})">
    if bracket.from is some(x) {
      <g transform="translate(-5 0)">
        <line x1="{x}%" x2="{x}%" y2="4"/>
        <line x1="{x}%" x2="{@middle}%"/>
      </g>
    }
    <g transform="translate(5 0)">
      <line x1="{@middle}%" x2="{bracket.to else 100.0}%"/>
      if bracket.to is some(x) { <line x1="{x}%" x2="{x}%" y2="4"/> }
    </g>
  </g>
  if bracket.three is some(x) {
    <text class="triplet" x="{x}%" y={bracket.y + 4.0}>"3"</text>
  }
}
