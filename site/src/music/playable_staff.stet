// A staff with a button that plays it, and lights up each note as it sounds.
import icons { Icon }
import page
import ../../../share/keys { Key }
import ../../../share/repeats
import ../../../share/score { Bar, Score }
import ./marking { Marking }
import ./player
import ./staff { Staff }
import ./tones

// Only a whole tune is played with its repeats, since an excerpt may have just one end of one.
pub view PlayableStaff(
  name: Str,
  bars: List<Bar>,
  in_key: Key,
  marks: Marking = :unmarked,
  is_whole: Bool = false,
) {
  var id = page.uuid()
  live sounding = if player.cursor is some(cursor) and cursor.staff == @id {
    some(cursor.symbol)
  } else {
    none
  }

  fn toggle() {
    if @sounding is not none { return player.stop() }
    player.play(@id, tones.tones_of(if is_whole { repeats.unfold(Score { bars }) } else { bars }))
  }

  // Without this, a melody would play on after its Stop button had gone.
  task stop_when_gone {
    own_id = copy @id
    on_exit(() => if player.cursor?.staff == own_id { player.stop() })
    loop { await sleep(1h) }
  }

  <div class="playable">
    <button
      type="button"
      class="icon play"
      aria-label="{if @sounding is none { "Play" } else { "Stop" }} {name}"
      on.click={toggle()}
    >
      if @sounding is none { <Icon name={icons.play}/> } else { <Icon name={icons.square}/> }
    </button>
    <Staff bars={bars} in_key={in_key} marks={marks} sounding={@sounding}/>
  </div>
}
