// What a visitor sees: what the board does, by example, and the way in.
import ../../share/fragment { Fragment }
import ../../share/places { Marks, WrittenPlace }
import ./music/playable_staff { PlayableStaff }
import ./sign_in { SignInForm }

const remembered = Fragment { key: :d_major, notes: "DED DEF | EDE" }
const kesh = Fragment { key: :g_major, notes: "GAG GAB | ABA ABd" }

const marks = Marks {
  matched: List.filled_by(9, id => WrittenPlace { id }),
  odd: [WrittenPlace { id: 7 }],
}

pub view Welcome() {
  <main class="welcome">
    <hgroup>
      <h1>"Has anyone heard this tune?"</h1>
      <p>"A board where fiddlers leave a scrap of melody, and see every tune that has it."</p>
    </hgroup>
    <SignInForm/>
    <div class="example">
      <h2>"You remember this much…"</h2>
      <PlayableStaff name="the fragment" bars={remembered.score().bars} in_key={remembered.key}/>
      <h2>"…and it's The Kesh, in another key, but for one note."</h2>
      <PlayableStaff
        name="the match"
        bars={kesh.score().bars}
        in_key={kesh.key}
        marks={:written(marks)}
      />
    </div>
  </main>
}
