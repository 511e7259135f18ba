// The part of the shelf that lists the free bubbles and earlier daily ones that have been played.
import time { Date }
import ../state/play
import ../state/saved
import ./labels { StarRow, Title, UnderWayMark }
import ./shelf

const shown_at_a_time = 10

pub view MyList(today: Date) {
  var limit = shown_at_a_time
  live levels = saved.listed(today)

  fn show_more() {
    Window.focus("listed-{@limit}")
    @limit += shown_at_a_time
  }

  <section class="my-list" aria-label="My list">
    <h3>"My list"</h3>
    if @levels.is_empty() {
      <p>"Free bubbles and earlier daily ones are listed here once you've begun or won them."</p>
    } else {
      <ul>
        for i, level in @levels[..min(@limit, @levels.size)] key level.key() {
          <li>
            <button
              id="listed-{i}"
              aria-current={if level == play.level { "true" }}
              on.click={shelf.choose(level)}
            >
              <span><Title level={level}/></span>
              if saved.is_under_way(level) { <UnderWayMark/> }
              <StarRow stars={saved.stars_at(level)}/>
            </button>
          </li>
        }
      </ul>
    }
    if @levels.size > @limit { <button on.click={show_more()}>"More"</button> }
  </section>
}
