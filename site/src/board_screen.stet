// The first screen, where everyone's fragments are pinned.
import icons { Icon }
import extra/data_table/pagination { Pagination }
import widgets/tabs
import ../../src/board { Card, Shelf }
import ./layout { Shell }
import ./music/excerpts
import ./music/playable_staff { PlayableStaff }
import ./wording
import ./curation_views { MyRemovedTunes }
import ./time_ago { TimeAgo }

view BoardScreen(edit shelf: Shelf = :open, edit page: Int = 1) at "/" in Shell {
  live pinned = await Server.board.list(@shelf, @page)

  <header>
    <hgroup>
      <h1>"Has anyone heard this tune?"</h1>
      <p>"Leave the few bars that you remember, and see every tune that has them, in any key."</p>
    </hgroup>
    <a class="button primary" href="/find"><Icon name={icons.search}/>"Find a tune"</a>
  </header>
  <MyRemovedTunes/>
  <tabs.Tabs
    id="shelves"
    aria-label="Searches"
    items={Shelf.all}
    selected={@shelf}
    on.select={
      @shelf = value
      @page = 1
    }
  >
    view label(choice) {
      match choice {
        :open => "Still hunting ({@pinned.counts.open})"
        :solved => "Solved ({@pinned.counts.solved})"
        :mine => "Mine ({@pinned.counts.mine})"
      }
    }
  </tabs.Tabs>
  <tabs.Panel id="shelves">
    if @pinned.cards.is_empty() { <p class="empty">{empty_message(@shelf)}</p> }
    <div class="board">
      for card in @pinned.cards { <SearchCard card={card}/> }
    </div>
  </tabs.Panel>
  if @pinned.page_count > 1 {
    <Pagination page={@pinned.page} page_count={@pinned.page_count} on.change={@page = value}/>
  }
}

table empty_message(shelf: Shelf) -> Str {
  :open   => "Nobody is hunting for a tune just now. Is there one going round in your head?"
  :solved => "A search moves here when its seeker accepts a match."
  :mine   => "The searches that you save will be here."
}

view SearchCard(card: Card) {
  live scrap = card.details.scrap

  <article class="card fragment pinned">
    <hgroup>
      <h2><a href="/searches/{card.id}">{card.details.headline}</a></h2>
      <small class="muted">
        "{card.seeker} · " <TimeAgo at={card.posted_at}/>
      </small>
    </hgroup>
    <PlayableStaff
      name={card.details.headline}
      bars={excerpts.opening(@scrap.score().bars)}
      in_key={@scrap.key}
    />
    <div class="row">
      if card.answer is some(answer) {
        <span class="badge success"><Icon name={icons.check}/>"It's {answer.title}"</span>
      } else {
        <span
          class="badge"
          class.success={card.tally.exact > 0}
          class.warning={card.tally.exact == 0 and card.tally.variations > 0}
          class.hue-1={card.tally.exact + card.tally.variations == 0 and card.tally.loose > 0}
        >
          {wording.tally(card.tally)}
        </span>
      }
      if card.lead_count > 0 {
        <small class="lead-count muted end">{card.lead_count.with_noun("lead", "leads")}</small>
      }
    </div>
  </article>
}
